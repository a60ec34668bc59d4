// Votes place a play to within a few frames. Comparing the recording's samples with the track's
// then places it exactly, and shows where it was cut.
import ./wav { sample_rate }

// How an excerpt of a track best fits the air: it's `gain` times as loud, and begins `lag` samples
// in. `share` is how much of the air's energy it explains there, from 0 to 1. `power` is its own.
pub data Fit { lag: Size, gain: F64, share: F64, power: F64 }

// Of the lags that fit equally well, this takes the first.
//
// Most lags can be ruled out from the excerpt's first samples, since even a perfect match of the
// rest wouldn't make up for those. So it takes in twice as much at each round, tries the most
// promising lag in full, and keeps only the lags that could still do as well as the best.
pub simd fn fit(air: [i16], excerpt: [i16]) -> Fit {
  require 0 < excerpt.size <= air.size

  (heard, known) = (air.map(each => F32(each)), excerpt.map(each => F32(each)))
  (air_energies, excerpt_energy) = (energies(air, excerpt.size), F64(energy(excerpt)))
  var best = Fit { lag: 0, gain: 0.0, share: 0.0, power: excerpt_energy / F64(excerpt.size) }
  var trials = List<Trial>(), done = 0
  for lag, air_energy in air_energies {
    if air_energy * excerpt_energy > 0.0 {
      trials.push(Trial { lag, scale: (air_energy * excerpt_energy).sqrt() })
    }
  }

  while not trials.is_empty() {
    end = min(max(2 * done, first_round), excerpt.size)
    (air_left, left) = (energies(air[end..], excerpt.size - end), F64(energy(excerpt[end..])))
    for edit trial in trials {
      trial.product += F64(dot(heard[trial.lag + done..trial.lag + end], known[done..end]))
      trial.ceiling = (trial.product.abs() + (air_left[trial.lag] * left).sqrt()) / trial.scale
    }

    lag = trials.swap_remove(
      trials.find_max_by(trial => trial.ceiling) else panic("there's a trial")
    ).lag
    product = F64(dot(heard[lag..lag + known.size], known))
    share = product * product / (air_energies[lag] * excerpt_energy)
    if share > best.share or (share == best.share and lag < best.lag) {
      best = Fit { ..best, lag, gain: product / excerpt_energy, share }
    }

    bar = best.share.sqrt() - 2.0 * dot_error(excerpt.size)
    trials.retain(trial => trial.ceiling >= bar)
    done = end
  }

  best
}

const first_round = 256

// `product` is over the samples so far. The whole product is at most `ceiling` times `scale`.
data Trial { lag: Size, scale: F64, product: F64 = 0.0, ceiling: F64 = 1.0 }

// Returns the energy of each `size` samples in a row.
simd fn energies(samples: [i16], size: Size) -> List<F64> {
  var total = energy(samples[..size])
  List.filled_by(samples.size - size + 1, at => {
    if at > 0 {
      total += square(samples[at + size - 1]) - square(samples[at - 1])
    }

    F64(total)
  })
}

fn square(sample: i16) -> Int { Int(sample) * Int(sample) }
fn energy(samples: [i16]) -> Int { exact_dot(samples, samples) }

simd fn exact_dot(a: [i16], b: [i16]) -> Int {
  require a.size == b.size

  var total = 0
  for at, sample in a { total += Int(i32(sample) * i32(b[at])) }
  total
}

// Rounding puts `dot` off by less than this, as a share of the most that it could be.
fn dot_error(size: Size) -> F64 { F64(size / 32 + 64) * F64(F32.epsilon()) }

simd fn dot(a: [F32], b: [F32]) -> F32 {
  require a.size == b.size

  var sums = [F32(0); 32], at: Size = 0
  while at + 32 <= a.size {
    for k in 0..32 { sums[k] += a[at + k] * b[at + k] }
    at += 32
  }

  var total = sums.sum()
  for rest in at..a.size { total += a[rest] * b[rest] }
  total
}

// A track that's turned down to this share of its level is taken to be off the air.
const faintest_gain = 0.125

// If what follows a cut shares a few notes with the track, the track can seem to last this long.
const rough_error = 2 * sample_rate

const block_size = 128

// Returns how many of these samples of a track aired, given that the first did. The track may be
// lost for `patience` samples and come back. To search backward, reverse both lists.
pub fn extent(air: [i16], track: [i16], fitted: Fit, patience: Int) -> Size {
  require air.size == track.size, fitted.share > 0.0

  rough = rough_extent(air, track, fitted.gain, patience)
  if is_negligible(track[rough..], fitted.power) { return track.size }

  (from, to) = (max(rough - rough_error - sample_rate, 0), min(rough + sample_rate, air.size))
  clean = from + clean_extent(air[from..to], track[from..to], fitted)
  if clean < rough - rough_error {
    // It ended under a voice, where a cut of less than a second could just be noise.
    return if track.size - rough < sample_rate { track.size } else { rough }
  }

  if is_negligible(track[clean..], fitted.power) { track.size } else { clean }
}

// Follows a track even under a voice, but only roughly. Each block is evidence of how loud the
// track is, and counts for more the quieter the air is, as between syllables.
fn rough_extent(air: [i16], track: [i16], gain: F64, patience: Int) -> Size {
  // While the total keeps reaching new lows after its best, the track is lost.
  var total = 0.0, best = 0.0, worst = 0.0, size: Size = 0
  for from in 0..air.size by block_size {
    to = min(from + block_size, air.size)
    (heard, known) = (air[from..to], track[from..to])
    expected = gain * gain * F64(energy(known))
    excess = gain * F64(exact_dot(heard, known)) - faintest_gain * expected
    total += excess / (F64(energy(heard)) + faintest_gain * expected + 1.0)
    if total > best {
      (best, worst, size) = (total, total, to)
    } else if total <= worst {
      if to - size > patience { break }
      worst = total
    }
  }

  size
}

// Finds a cut to a few samples, but only if the track was alone on the air until then. A sample is
// evidence for the track if taking the track away leaves little more than the usual noise.
fn clean_extent(air: [i16], track: [i16], fitted: Fit) -> Size {
  noise = fitted.gain * fitted.gain * fitted.power * (1.0 - fitted.share) / fitted.share
  var total = 0.0, best = 0.0, size: Size = 0
  for at, sample in air {
    rest = F64(sample) - fitted.gain * F64(track[at])
    (allowed, left) = (F64(square(sample)) + 8.0 * noise + 1.0, 4.0 * rest * rest)
    total += (allowed - left) / (allowed + left)
    if total > best { (best, size) = (total, at + 1) }
  }

  size
}

// Says whether so little of a track is left that its loss can't be told from a fade under the next
// one: a quarter of a second's worth of sound in the last five seconds, or near silence.
fn is_negligible(rest: [i16], power: F64) -> Bool {
  allowed = if rest.size <= 5 * sample_rate { sample_rate / 4 } else { rest.size / 1000 }
  F64(energy(rest)) <= power * F64(allowed)
}
