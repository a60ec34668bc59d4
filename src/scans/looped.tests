// Scans of tracks that are one turn over and over.
import random
import system { FakeDisk }
import ../helpers { jingle, second, sped }
import ./recordings {
  Recording, expect_plays, expect_whole, patient, scanned, silence, talk, talked_over, ten_ms,
  up_to,
}

with Fs, Disk, FileInfo, FileControl = FakeDisk.new()

test "a short loop that airs whole isn't shortened" {
  track = jingle(1, 3001).repeat(20)
  expect_whole(scanned([track], talk(100) + track + talk(second)), [(0, 100, 60_120)])
}

test "a short loop that airs three times, just after the recording starts, isn't shortened" {
  track = jingle(each(1, 2), 7030).repeat(7)
  found = scanned([track], talk(1752) + track.repeat(3) + talk(second))
  expect_whole(found, [(0, 1752, 50_962), (0, 50_962, 100_172), (0, 100_172, 149_382)])
}

test "a short loop that airs whole, fast or slow, isn't shortened" {
  track = jingle(1, each(5001, 6121)).repeat(7)
  var made = Recording { air: talk(9999), real: [] }
  made.add(0, sped(track, each(-28_460, 5330)))
  expect_whole(scanned([track], made.air + talk(second), up_to("3")), made.real, ten_ms)
}

fn check_loop(seed: Int) {
  var rng = random.new(seed)
  turn = jingle(rng.between(1, 2), rng.between(second / 2, 3 * second))
  track = turn.repeat(rng.between(5 * second, 9 * second).ceil_div(turn.size))
  (before, times) = (talk(rng.below(2 * second)), rng.between(1, 3))
  real = List.filled_by(
    times,
    n => (0, before.size + n * track.size, before.size + (n + 1) * track.size),
  )
  expect_whole(scanned([track], before + track.repeat(times) + talk(second)), real)
}

test "each play of a loop is placed to the sample" (seed: Int) { check_loop(seed) }

test "a loop's plays are placed to the sample if the votes make four plays of three" {
  check_loop(each(24_001, 2_621_447_999))
}

// Airs `size` samples of a loop's turns, as whole plays and then a part of one.
fn Recording.add_turns(edit self, track: [i16], size: Size) {
  for at in 0..size by track.size { @add(0, track[..min(track.size, size - at)]) }
}

// Expects just these plays of a track, each from its start, with no overlap and edges within 10 ms.
fn expect_laid(track: [i16], made: Recording) {
  found = scanned([track.list()], made.air, patient)
  expect_plays(found, made.real, ten_ms)
  for at, (_, start, end) in made.real {
    play = found[at]
    expect play.is_shortened() == (end - start < track.size) and play.origin == play.start
    expect at == 0 or found[at - 1].end <= play.start
  }
}

test "a looped bed's last, partial play is shortened, on the bar or in the middle of one" {
  bed = jingle(1, 2 * second).repeat(10)
  var made = Recording { air: talk(20_847), real: [] }
  made.add_turns(bed, 2 * bed.size + each(14, 9) * second)
  made.air.append(talk(20_847))
  expect_laid(bed, made)
}

test "three whole plays of a loop are three, with talk before the last" {
  sting = jingle(each(1, 2), 6121).repeat(8)
  var made = Recording { air: talk(18_840), real: [] }
  made.add_turns(sting, 2 * sting.size)
  made.air.append(talk(each(11_921, 12_242, 12_500)))
  made.add_turns(sting, sting.size)
  expect_laid(sting, made)
}

test "a loop's plays are laid end to end from each break" (seed: Int) {
  var rng = random.new(seed)
  turn = jingle(rng.between(1, 2), rng.between(second / 2, 5 * second))
  track = turn.repeat(max(rng.between(6 * second, 8 * second).ceil_div(turn.size), 2))
  var made = Recording { air: talk(rng.below(2 * second)), real: [] }
  for _ in 0..rng.between(1, 2) {
    // What's left over is long enough to have its votes.
    (whole, rest) = (rng.below(3), rng.between(5 * second, track.size - second / 2))
    made.add_turns(track, whole * track.size + if whole > 0 and rng.chance(0.4) { 0 } else { rest })
    gap = rng.between(second / 2, 2 * second)
    made.air.append(if rng.chance(0.7) { talk(gap) } else { silence(gap) })
  }

  expect_laid(track, made)
}

test "what's left of a loop is unknown if it has too few votes" {
  track = jingle(1, second).repeat(6)
  found = scanned([track], talk(999) + track + track[..second / 2].list() + talk(second))
  expect_whole(found, [(0, 999, 999 + track.size)])
}

test "a loop's plays are laid across a talk-over, with no overlap" {
  track = jingle(1, 2 * second).repeat(5)
  var made = Recording { air: talk(999), real: [] }
  made.add_turns(track, 2 * track.size + 7 * second)
  at = 999 + each(3, 13) * second
  made.air[at..at + 4 * second].copy_from(talk(4 * second))
  expect_laid(track, made)
}

test "a loop's play that's talked over isn't moved onto the next one" {
  track = jingle(each(1, 2), each(10_001, 15_001)).repeat(each(2, 3))
  found = scanned([track], talked_over(track, each(0, track.size - 4000), 4000) + track)
  expect found.size == 2 and found[0].end == track.size
}

test "a loop that's drowned for a while and comes back in step is still one play" {
  track = jingle(1, 2 * second).repeat(7)
  air = track[..5 * second].list() + talk(4 * second) + track[9 * second..].list()
  expect_whole(scanned([track], air, patient), [(0, 0, track.size)])
}

test "a loop's plays don't take the turns that a promo on that loop starts or ends with" {
  bed = jingle(1, 2 * second).repeat(6)
  tracks = [copy bed, talked_over(bed, 4 * second, 4 * second, voice: 2)]
  var made = Recording { air: talk(999), real: [] }
  for number in [1, 0, 1] { made.add(number, tracks[number]) }
  expect_whole(scanned(tracks, made.air, patient), made.real)
}

test "a loop's whole plays stay separate in a recording that drifts and slips" {
  track = jingle(1, 7001).repeat(8)
  var perfect = Recording { air: talk(9999), real: [] }
  perfect.add_turns(track, 3 * track.size)
  made = perfect.drifted(each(100, -100)).slipped(90_000, each(40, -40))
  expect_whole(scanned([track], made.air + talk(second), patient), made.real, ten_ms)
}
