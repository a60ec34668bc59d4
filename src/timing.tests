import random
import system { FakeDisk }
import ./helpers { jingle, second, sped }
import ./wav

with Fs, Disk, FileInfo, FileControl = FakeDisk.new()

fn opened(name: Str, samples: [i16]) -> Audio {
  Fs.files[name] = wav.file_of(samples)
  wav.open("./{name}")
}

fn speed_of(parts: Int) -> Speed { parts * one / 1_000_000 }

test "a timing has the track where it was told to" (at: i32, place: Int, speed: Speed) {
  expect Timing.through(at, place, speed).place_at(at) == place
}

test "a rough guess leads to the speed, upside down or across a slip" (seed: Int) {
  var rng = random.new(seed)
  (track, parts) = (jingle(rng.between(1, 2), 5 * second), rng.between(-40_000, 40_000))
  (sign, slip) = ([i16(1), -1][rng.below(2)], rng.below(2) * rng.between(10, 40))
  var air = List.filled(999, i16(0)) + sped(track, parts).map(sample => sign * sample)
  slip_at = rng.between(second, 4 * second)
  air.remove_range(slip_at, slip_at + slip)

  at = rng.between(second, 4 * second)
  real = Timing { origin: 999, pace: Pace { speed: speed_of(parts) } }
  guess = Timing.through(
    at + rng.between(-300, 300),
    real.place_at(at),
    speed_of(parts + rng.between(-4000, 4000)),
  )

  found = find(opened("air", air), opened("track", track), guess, at, one / 200)?.timing
    else panic("it's on air")
  expect (found.pace.speed - real.pace.speed).abs() <= speed_of(30)
  expect found.origin == 999 or found.origin == 999 - slip
}

test "a clean play is timed to a small part of a sample, from one end to the other" {
  (track, parts) = (opened("track", jingle(2, 13 * second)), each(-293, 17_777))
  real = Timing { origin: 0, pace: Pace { speed: speed_of(parts), phase: one / 3 } }
  air = opened("air", track.read_at(real.pace, 0, 12 * second))
  guess = Timing.through(50_100, real.place_at(50_000), speed_of(parts + 1000))
  found = find(air, track, guess, 50_000, one / 200) else panic("it's on air")
  for at in [0, air.size] {
    expect (found.timing.place_at(at) - real.place_at(at)).abs() <= one / 30
  }
}

test "the notes' starts give the speed where an echo has spoiled the waveform" {
  (track, parts) = (jingle(1, 20 * second), each(-23_456, 700))
  clean = sped(track, parts)
  air = List.filled_by(clean.size, n => clean[n] / 2 - (clean.get(n - 37) else 0) / 2)
  real = Timing { origin: 0, pace: Pace { speed: speed_of(parts) } }
  guess = Timing.through(50_200, real.place_at(50_000), speed_of(parts + 2000))
  found = onsets.follow(opened("air", air), opened("track", track), guess, 50_000)
    else panic("it's on air")
  expect (found.timing.pace.speed - real.pace.speed).abs() <= found.doubt <= speed_of(400)
}

test "another tune has no timing at any speed" {
  (air, track) =
    (opened("air", jingle(each(2..6), 3 * second)), opened("track", jingle(1, 3 * second)))
  expect find(air, track, Timing { origin: 0, pace: Pace {} }, second, one / 200) is none
}
