// Scans against tracks that share their music: edits, promos on one bed and identical files.
import random
import system { FakeDisk }
import ../helpers { jingle, second }
import ./recordings {
  Recording, any_tune, expect_whole, patient, places, scanned, talk, talked_over,
}

with Fs, Disk, FileInfo, FileControl = FakeDisk.new()

test "a jingle that's taken from a song isn't logged when the song airs" {
  song = jingle(1, 20 * second)
  for lead in 0..256 by 32 {
    found = scanned([song, song[40_128..120_000].list()], talk(lead) + song)
    expect_whole(found, [(0, lead, lead + song.size)])
  }

  found = scanned([song, song[..10 * second].list()], song[..14 * second])
  expect places(found) == [(0, 0, 14 * second)]
}

test "of two tracks that share their audio, only the one that aired is logged" (seed: Int) {
  var rng = random.new(seed)
  long = any_tune(edit rng, 20, 24)
  short = long[rng.below(4 * second)..rng.between(9 * second, 14 * second)].list()
  (number, before) = (rng.below(2), talk(rng.below(2 * second)))
  tracks = if number == 0 { [copy long, copy short] } else { [copy short, copy long] }
  (track, aired) = match rng.below(3) {
    0 => (number, copy long)
    1 => (number, long[..rng.between(18 * second, 20 * second)].list())
    else => (1 - number, copy short)
  }

  expect places(scanned(tracks, before + aired)) == [(track, before.size, before.size + aired.size)]
}

test "a promo that never aired isn't logged on top of one with the same music" {
  tracks = [2, 3].map(voice => talked_over(jingle(2, 20 * second), 3 * second, 9 * second, voice))
  (next, overlap) = each((0, 0), (1, second / 2))
  var made = Recording { air: talk(25_190), real: [] }
  made.add(0, tracks[0])
  made.add(next, tracks[next], overlap)
  expect_whole(scanned(tracks, made.air, patient), made.real)
}

test "of promos on one bed, just those that aired are logged" (seed: Int) {
  var rng = random.new(seed)
  music = any_tune(edit rng, 8, 12)
  size = rng.between(second, music.size - 3 * second)
  (at, divisor) = (rng.below(music.size - size), [4, 2, 1][rng.below(3)])
  var tracks = [2, 3].map(voice => talked_over(music, at, size, voice, divisor))
  if rng.chance(0.3) { tracks.insert(rng.below(3), music) }

  var made = Recording { air: talk(rng.between(second, 3 * second)), real: [] }
  for n in 0..2 {
    number = rng.below(tracks.size)
    made.add(number, tracks[number], n * rng.below(2) * rng.below(second))
  }

  expect_whole(scanned(tracks, made.air + talk(second), patient), made.real)
}

test "a jingle over one of two promos on a bed is still logged beside it" {
  promos = [2, 3].map(voice => talked_over(jingle(1, 14 * second), second, 4 * second, voice))
  (tracks, number) = (promos + [jingle(2, 4 * second)], each(0, 1))
  air = List.filled_by(14 * second, i => tracks[number][i] + (tracks[2].get(i - 57_000) else 0))
  expect_whole(scanned(tracks, air, patient), [(number, 0, 14 * second), (2, 57_000, 89_000)])
}

test "of two identical files, the first gets every play" {
  track = jingle(1, 5 * second)
  var made = Recording { air: talk(1000), real: [] }
  for overlap in [0, 0, second / 2] { made.add(0, track, overlap) }
  expect_whole(scanned([copy track, copy track], made.air), made.real)
}

fn check_twins(seed: Int) {
  var rng = random.new(seed)
  turn = any_tune(edit rng, 1, 8)
  track = turn.repeat((6 * second).ceil_div(turn.size))
  var made = Recording { air: talk(rng.between(second, 3 * second)), real: [] }
  for n in 0..2 { made.add(0, track, n * rng.below(2) * rng.below(second)) }
  expect scanned([copy track, copy track], made.air)
    == scanned([track, jingle(3, second)], made.air)
}

test "the first of two identical files gets every play, even of a loop or in a crossfade" (
  seed: Int,
) {
  check_twins(seed)
}

test "the first of two identical files gets every play, even if the second is left with more votes" {
  check_twins(65)
}
