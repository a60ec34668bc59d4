// Scans that also look for tracks at other speeds.
import random
import system { FakeDisk }
import ../helpers { jingle, second, sped }
import ../plays { Play }
import ../scan { Settings }
import ../spectrum { hop }
import ../speeds
import ./recordings {
  Recording, any_tune, badly_recorded, expect_plays, expect_whole, patient, reverberant, scanned,
  talk, talked_over, ten_ms, up_to,
}

with Fs, Disk, FileInfo, FileControl = FakeDisk.new()

// Expects each play to have run so many parts in a million fast, as nearly as the log promises.
fn expect_speeds(found: [Play], real: [Int]) {
  expect found.size == real.size
  for at, parts in real {
    slack = if found[at].end - found[at].start >= 10 * second { 200 } else { 1000 }
    expect (100 * speeds.in_hundredths(found[at].speed) - parts).abs() <= slack
  }
}

test "a play that's just too fast or slow to be drift is whole, and has its speed" {
  (track, parts) = (jingle(1, 20 * second), each(-1000, -300, 130, 600))
  var made = Recording { air: talk(9999), real: [] }
  made.add(0, sped(track, parts))
  found = scanned([track], made.air + talk(second), up_to("0.1"))
  expect_whole(found, made.real, ten_ms)
  expect_speeds(found, [parts])
}

// Airs a whole track so many parts in a million fast, and returns those.
fn Recording.add_at_any_speed(edit self, edit rng: random.Rng, number: Size, track: [i16]) -> Int {
  parts = [0, 40_000, -40_000, rng.between(-3000, 3000), rng.between(-40_000, 40_000)][rng.below(5)]
  @add(number, sped(track, parts))
  parts
}

test "each whole play is one row with its own speed, at any chunk size" (seed: Int) {
  set_time_limit(120s)
  var rng = random.new(seed)
  tracks = [
    jingle(1, rng.between(3 * second, 4 * second)),
    jingle(2, rng.between(9 * second, 12 * second)),
  ]
  var made = Recording { air: talk(rng.below(2 * second)), real: [] }
  real = [0, rng.below(2)].map(number => made.add_at_any_speed(edit rng, number, tracks[number]))
  found = scanned(tracks, made.air, up_to("4"))
  expect_whole(found, made.real, ten_ms)
  expect_speeds(found, real)
  if rng.chance(0.2) {
    expect scanned(tracks, made.air, Settings { ..up_to("4"), chunk: 1 }) == found
  }
}

test "a play's votes are counted once, however many speeds it nearly fits" {
  song = jingle(1, 6 * second)
  air = talk(999) + sped(song, each(700, 1700))
  [alone] = scanned([copy song], air, up_to("2")) else panic("there should be one play")
  [play] = scanned([sped(song, each(10_000, -10_000)), song], air, up_to("2"))
    else panic("there should be one play")
  expect (play.track, play.votes) == (1, alone.votes)
}

test "--varispeed changes no play at its own speed, however the recorder drifts and slips" (
  seed: Int,
) {
  var rng = random.new(seed), made = Recording { air: talk(rng.below(2 * second)), real: [] }
  track = any_tune(edit rng, 4, 12)
  made.add(0, track)
  air = badly_recorded(edit rng, made).air
  found = scanned([track], air, up_to("1"))
  expect found.map(play => Play { ..play, speed: 0 }) == scanned([track], air, patient)
  expect found.all(play => speeds.in_hundredths(play.speed).abs() <= 2)
}

test "a play that's well beyond the range is unknown" {
  track = jingle(1, 6 * second)
  expect scanned([track], sped(track, each(30_000, -30_000)), up_to("1")).is_empty()
}

test "an echo doesn't hide a play's speed, or give it one" {
  (track, parts) = (jingle(each(1, 2), 30 * second), each(0, 31_400))
  aired = sped(track, parts)
  found = scanned([track], reverberant(talk(second) + aired + talk(second)), up_to("4"))
  expect_whole(found, [(0, second, second + aired.size)], hop)
  expect_speeds(found, [parts])
  expect (found[0].speed == 0) == (parts == 0)
}

test "a fast or slow play is bridged across a talk-over, and marked if it's cut" {
  (track, parts) = (jingle(2, 16 * second), each(27_500, -12_345))
  aired = talked_over(sped(track, parts), each(0, 4 * second), 5 * second)
  air = talk(999) + aired
  expect_whole(scanned([track], air + talk(second), up_to("3")), [(0, 999, air.size)], ten_ms)

  [play] = scanned([track], air[..air.size - 3 * second].list() + talk(4 * second), up_to("3"))
    else panic("there should be one play")
  expect play.start == 999 and (play.cut() - 3 * second).abs() <= ten_ms
}

test "a jingle over a fast song is logged at its own speed" {
  (tracks, parts) = ([jingle(1, 10 * second), jingle(2, 4 * second)], each(0, -20_000))
  (song, over) = (sped(tracks[0], 30_000), sped(tracks[1], parts))
  air = List.filled_by(song.size, i => song[i] + (over.get(i - 25_000) else 0))
  found = scanned(tracks, air, up_to("3"))
  expect_whole(found, [(0, 0, song.size), (1, 25_000, 25_000 + over.size)], ten_ms)
  expect_speeds(found, [30_000, parts])
}

test "a fast song's cut is placed even if a jingle is on by then" {
  tracks = [jingle(1, 12 * second), jingle(2, 4 * second)]
  (song, overlap) = (sped(tracks[0], 27_500), each(0, second))
  var made = Recording { air: talk(999), real: [] }
  if each(true, false) {
    made.add(0, song[..8 * second])
    made.add(1, tracks[1], overlap)
  } else {
    made.add(1, tracks[1])
    made.add(0, song[song.size - 8 * second..], overlap)
  }

  found = scanned(tracks, made.air + talk(second), up_to("3"))
  expect_plays(found, made.real, 400)
  expect found.all(play => play.is_shortened() == (play.track == 0))
}

test "of promos on one bed, just the one that aired fast is logged" {
  tracks = [2, 3].map(voice => talked_over(jingle(1, 10 * second), 3 * second, 3 * second, voice))
  number = each(0, 1)
  var made = Recording { air: talk(9999), real: [] }
  made.add(number, sped(tracks[number], each(2000, 20_000)))
  expect_whole(scanned(tracks, made.air, up_to("2")), made.real, ten_ms)
}

test "a play goes to the song or its sped-up copy, whichever is nearer to its own speed" (
  seed: Int,
) {
  var rng = random.new(seed)
  (song, faster, number) = (any_tune(edit rng, 4, 7), rng.between(5000, 30_000), rng.below(2))
  var tracks: List<List<i16>> = [copy song, sped(song, faster)]
  tracks.swap(0, number)
  parts = [0, faster, faster / 2 - 300, faster / 2 + 300, rng.between(-9000, 0)][rng.below(5)]
  var made = Recording { air: talk(rng.below(2 * second)), real: [] }
  made.add(if 2 * parts < faster { number } else { 1 - number }, sped(song, parts))
  expect_whole(scanned(tracks, made.air + talk(second), up_to("4")), made.real, ten_ms)
}

test "in a tie between a song and its sped-up copy, a play goes to the first by name" {
  song = jingle(1, 10 * second)
  var tracks: List<List<i16>> = [copy song, sped(song, 20_202)]
  tracks.swap(0, each(0, 1))
  [play] = scanned(tracks, sped(song, 10_000), up_to("2")) else panic("there should be one play")
  expect play.track == 0 and speeds.in_hundredths(play.speed).abs() == 100
}

test "a copy that would be just beyond the range doesn't take a song's play" {
  song = jingle(each(1, 2), 5 * second)
  var made = Recording { air: talk(999), real: [] }
  made.add(1, sped(song, each(-22_000, -24_000)))
  expect_whole(scanned([sped(song, 20_000), song], made.air, up_to("4")), made.real, ten_ms)
}
