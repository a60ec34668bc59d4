// Scans of files that have padding, hiss or a pause.
import random
import system { FakeDisk }
import ../helpers { jingle, second }
import ./recordings {
  Recording, any_tune, expect_whole, made_up, patient, quarter_second, scanned, silence, talk,
}

with Fs, Disk, FileInfo, FileControl = FakeDisk.new()

test "back-to-back plays stay separate when the station skips a file's closing silence" {
  sound = jingle(1, 3 * second)
  expect scanned([sound + silence(5 * second)], sound.repeat(2) + talk(6 * second)).size == 2
}

test "a play covers its track's sound, whatever silence pads the file" (seed: Int) {
  var rng = random.new(seed)
  sound = any_tune(edit rng, 3, 4)
  padding = List.filled_by(2, _ => silence(rng.below(2) * rng.between(second / 2, 9 * second)))
  var air = List<i16>(), real = List<(Int, Int, Int)>()
  for _ in 0..rng.between(1, 3) {
    if rng.chance(0.3) { air.extend(padding[0]) }
    real.push((0, air.size, air.size + sound.size))
    air.extend(sound)
    if rng.chance(0.3) { air.extend(padding[1]) }
    if rng.chance(0.3) { air.append(talk(rng.below(3 * second))) }
  }

  expect_whole(scanned([padding[0] + sound + padding[1]], air), real, 20)
}

test "three plays are three if the station skips six seconds of hiss at the file's end" {
  sound = made_up("jingle-019")
  hiss = List.filled_by(6 * second, n => i16(n * 7919 % 81 - 40))
  found = scanned([sound + hiss], sound.repeat(3) + silence(10 * second), patient)
  expect found.map(play => play.start) == [0, 42_244, 84_488]
  expect found[..2].map(play => play.end) == [42_244, 84_488]
}

test "back-to-back plays stay separate, whatever faint sound the station skips" (seed: Int) {
  var rng = random.new(seed), made = Recording { air: talk(rng.below(2 * second)), real: [] }
  (sound, loudest) = (any_tune(edit rng, 4, 6), rng.between(33, 50))
  edges = [[0, 1], [1, 0], [1, 1]][rng.below(3)].map(times => {
    List.filled_by(
      times * rng.between(2 * second, 8 * second),
      _ => i16(rng.between(-loudest, loudest)),
    )
  })

  for _ in 0..rng.between(2, 3) { made.add(0, sound) }
  found = scanned([edges[0] + sound + edges[1]], made.air + talk(second), patient)
  expect found.size == made.real.size
  for at in 1..found.size {
    expect found[at - 1].end <= found[at].start
    expect (found[at].start - made.real[at].1).abs() <= quarter_second
  }
}

test "a track with a long pause in it is logged once" {
  track = jingle(1, 4 * second) + silence(12 * second) + jingle(2, 4 * second)
  expect_whole(scanned([track], track), [(0, 0, track.size)])
}

test "a track with a pause is one play, which ends there only if it was cut there" (seed: Int) {
  var rng = random.new(seed)
  opening = jingle(1, rng.between(4 * second, 6 * second))
  track = opening + silence(rng.between(2 * second, 14 * second)) + jingle(2, 6 * second)
  before = talk(rng.below(2 * second))
  expect_whole(scanned([track], before + track), [(0, before.size, before.size + track.size)])

  other = jingle(rng.between(3, 1000), track.size - opening.size)
  [play] = scanned([track], before + opening + other) else panic("there should be one play")
  expect play.start == before.size and (play.end - before.size - opening.size).abs() <= second
}
