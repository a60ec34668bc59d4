import random
import ./helpers { jingle, padded, second }
import ./sounds

const full_level = Fit { lag: 0, gain: 1.0, share: 1.0, power: 4_000_000.0 }

test "a fit gives the lag and the gain" {
  excerpt = jingle(1, 4000)
  (lag, divisor) = (each(0, 37, 100), each(2, -2))
  air = padded(excerpt, -lag, 4100 - lag).map(sample => i16(sample / divisor))
  found = fit(air, excerpt)
  expect found.lag == lag and found.share > 0.999
  expect found.gain.is_near(1.0 / F64(divisor), 0.001)
}

test "locating the air in a track gives its offset, and the same gain as a fit" {
  (track, divisor) = (jingle(1, 4100), each(2, -2))
  found = locate(track[37..4037].map(sample => i16(sample / divisor)), track)
  expect found.offset == 37 and found.share > 0.999
  expect found.gain.is_near(1.0 / F64(divisor), 0.001)
  expect locate(List.filled(4000, i16(0)), track).gain == 0.0
}

// Tries every lag in full.
fn plain_fit(air: [i16], excerpt: [i16]) -> Fit {
  (heard, known) = (air.map(each => F32(each)), excerpt.map(each => F32(each)))
  excerpt_energy = F64(energy(excerpt))
  var best = Fit { lag: 0, gain: 0.0, share: 0.0, power: excerpt_energy / F64(excerpt.size) }
  var air_energy = energy(air[..excerpt.size - 1])
  for lag in 0..=air.size - excerpt.size {
    air_energy += square(air[lag + excerpt.size - 1])
    product = F64(dot(heard[lag..lag + known.size], known))
    if product != 0.0 {
      share = product * product / (F64(air_energy) * excerpt_energy)
      if share > best.share {
        best = Fit { ..best, lag, gain: product / excerpt_energy, share }
      }
    }

    air_energy -= square(air[lag])
  }

  best
}

test "ruling lags out never changes the fit" (seed: Int) {
  var rng = random.new(seed)

  // A short period makes ties, and a late start leaves the first rounds with nothing to go by.
  (size, lag, start) = (rng.between(1, 2000), rng.below(40), rng.below(2) * rng.below(1000))
  wave = List.filled_by([1, 7, 2000][rng.below(3)], _ => i16(rng.between(-16_000, 16_000)))
  excerpt = List.filled_by(size, at => if at < start { i16(0) } else { wave[at % wave.size] })
  noise = [0, 1, 300, 16_000][rng.below(4)]
  air = padded(excerpt, -lag, size + 40 - lag).map(each => each + i16(rng.between(-noise, noise)))
  part = excerpt[..rng.between(max(size - 30, 1), size)]
  expect fit(air, part) == plain_fit(air, part)
}

test "ruling lags out doesn't change the fit of any samples" (excerpt: List<i16>, more: List<i16>) {
  air = more + excerpt.reversed()
  if not excerpt.is_empty() { expect fit(air, excerpt) == plain_fit(air, excerpt) }
}

test "silence and other music don't fit" {
  expect fit(List.filled(4100, i16(0)), jingle(1, 4000)).share == 0.0
  expect fit(jingle(1, 4100), List.filled(4000, i16(0))).share == 0.0
  expect fit(jingle(2, 4100), jingle(1, 4000)).share < 0.5
}

test "the vector product is the plain one" (pairs: List<(i8, i8)>) {
  repeated = pairs.first_items(100).repeat(7)
  expect dot(repeated.map(pair => F32(pair.0)), repeated.map(pair => F32(pair.1)))
    == F32(repeated.sum(pair => Int(pair.0) * pair.1))
}

fn extent_of(air: [i16], track: [i16], fitted: Fit, patience: Int) -> Size {
  extent(
    track.size,
    fitted,
    patience,
    (from, to) => air[from..to].list(),
    (from, to) => track[from..to].list(),
  )
}

test "a cut is found to a millisecond, whatever follows it" {
  track = jingle(1, 4 * second)
  cut = each(5000, 12_345, 20_001)
  next: List<i16> = if each(true, false) {
    jingle(2, track.size - cut)
  } else {
    List.filled(track.size - cut, 0)
  }

  expect (extent_of(track[..cut].list() + next, track, full_level, second) - cut).abs() <= 8
}

test "a track lasts to its end under a voice, and doesn't if the voice replaces it" {
  track = jingle(1, 4 * second)
  voice = wav.quantize(sounds.talk(1, 3 * second))
  ducked = List.filled_by(voice.size, i => voice[i] + track[second + i] / 4)
  expect extent_of(track[..second].list() + ducked, track, full_level, second) == track.size
  expect (extent_of(track[..second].list() + voice, track, full_level, second) - second).abs() <= 8
}

test "a cut under a voice is found roughly" {
  (track, voice) = (jingle(1, 8 * second), wav.quantize(sounds.talk(each(1..4), 8 * second)))
  air = List.filled_by(track.size, i => {
    if i < second {
      track[i]
    } else {
      voice[i] + if i < 5 * second { track[i] / 4 } else { 0 }
    }
  })

  expect (extent_of(air, track, full_level, 2 * second) - 5 * second).abs() < second / 4
}

test "a track that's lost for too long has ended" {
  track = jingle(1, 6 * second)
  var air = copy track
  air[second..3 * second].fill(0)
  expect extent_of(air, track, full_level, 3 * second) == track.size
  expect (extent_of(air, track, full_level, second) - second).abs() <= 8
}

test "silence at a track's end isn't a cut" {
  track = padded(jingle(1, second), 0, 8 * second)
  expect extent_of(jingle(1, second) + jingle(2, 7 * second), track, full_level, second)
    == track.size
}

test "a cut into silence is exact, even if rounding makes the fit a little more than perfect" {
  track = jingle(1, 4 * second)
  fitted = Fit { ..full_level, share: 1.000_000_156_251 }
  air = padded(track[..12_345], 0, track.size)
  expect (extent_of(air, track, fitted, second) - 12_345).abs() <= 8
}
