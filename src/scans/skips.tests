// Scans of songs that skip, or are started again.
import random
import system { FakeDisk }
import ../helpers { jingle, second }
import ../plays { Play }
import ../scan { Settings }
import ../spectrum { hop }
import ./recordings {
  Recording, bar, expect_plays, made_up, patient, quarter_second, repetitive_song, scanned, silence,
  talk,
}

with Fs, Disk, FileInfo, FileControl = FakeDisk.new()

// Expects just these plays, all shortened, with each edge right to within a quarter second.
fn expect_parts(found: [Play], real: [(Int, Int, Int)]) {
  expect_plays(found, real, quarter_second)
  expect found.all(Play.is_shortened)
}

test "a song that's trimmed by five seconds on the beat keeps its airtime" {
  song = made_up("song-027")
  found = scanned([copy song], song[..904_000].list() + song[944_000..].list(), patient)
  expect_parts(found, [(0, 0, 904_000), (0, 904_000, 1_714_557)])
}

test "a song that's trimmed by a second doesn't pass as whole" {
  song = made_up("song-027")
  air = silence(72_000) + song[..592_000].list() + song[600_000..].list() + silence(40_000)
  expect_parts(scanned([song], air, patient), [(0, 72_000, 664_000), (0, 664_000, 1_818_557)])
}

test "a song that skips is a shortened play for each part, on the beat or off it" (seed: Int) {
  set_time_limit(120s)
  var rng = random.new(seed), made = Recording { air: talk(rng.below(2 * second)), real: [] }
  song = repetitive_song(edit rng)

  // No skip is as long as a verse, so none lands in step with a repeat.
  var from = 0
  for _ in 0..rng.between(1, 2) {
    to = from + rng.between(6 * second, 9 * second)
    made.add(0, song[from..to])
    size = if rng.chance(0.8) { rng.between(1, 3) * bar } else { rng.between(bar / 4, 3 * bar) }
    from = to + if rng.chance(0.8) { size } else { -size }
  }

  made.add(0, song[from..])
  found = scanned([song], made.air + talk(second), patient)
  expect_parts(found, made.real)
  if rng.chance(0.2) {
    expect scanned([song], made.air + talk(second), Settings { ..patient, chunk: 1 }) == found
  }
}

// Airs a track up to `cut`, and then again from its start up to `again`.
fn check_restart(track: [i16], cut: Size, again: Size) {
  found = scanned([track.list()], track[..cut].list() + track[..again].list(), patient)
  expect found.map(play => play.start) == [0, cut]
  expect (found[0].end - cut).abs() < second / 2 and (found[1].end - cut - again).abs() < second / 2
}

test "a song that's started again is two plays, even if its verse comes back in step" {
  verse = jingle(2, 6 * second)
  track = jingle(1, 5 * second) + verse.repeat(4)
  check_restart(track, 12 * second + 100, 16 * second)
}

fn check_any_restart(seed: Int) {
  var rng = random.new(seed)
  opening = jingle(1, rng.between(6 * second, 9 * second))
  verse = jingle(2, rng.between(6 * second, 8 * second))

  // Most cuts are about where the replay's verses line up with those that would have followed.
  cut = 2 * verse.size + [0, rng.between(-hop, hop), rng.below(4 * second)][rng.below(3)]
  check_restart(opening + verse.repeat(5), cut, opening.size + rng.below(2 * verse.size))
}

test "a song that's started again is two plays, wherever it was cut" (seed: Int) {
  check_any_restart(seed)
}

test "a song that's started again is two plays if the replay starts late in a window" {
  check_any_restart(1_099_511_627_782)
}
