// Votes place a play to within a few frames. Comparing the recording's samples with the track's
// then places it exactly, and shows where it was cut.
import math
import cpu/simd512
import ./wav { sample_rate }

// How an excerpt of a track best fits the air: it's `gain` times as loud, and begins `lag` samples
// in. `share` is how much of the air's energy it explains there, from 0 to 1. `power` is its own.
pub data Fit { lag: Size, gain: F64, share: F64, power: F64 }

// Where a track explains less of the air than this even at its clearest, its waveform can't place a
// cut.
pub const trusted_share = 0.8

// Of the lags that fit equally well, this takes the first.
//
// Most lags can be ruled out from the excerpt's first samples, since even a perfect match of the
// rest wouldn't make up for those. So it takes in twice as much at each round, tries the most
// promising lag in full, and keeps only the lags that could still do as well as the best.
pub simd fn fit(air: [i16], excerpt: [i16]) -> Fit {
  require 0 < excerpt.size <= air.size

  (heard, known) = (air.map(each => F32(each)), excerpt.map(each => F32(each)))
  (air_energies, excerpt_energy) = (energies(air, excerpt.size), F64(energy(excerpt)))
  var best = Fit { lag: 0, gain: 0.0, share: 0.0, power: excerpt_energy / F64(excerpt.size) }
  var trials = List<Trial>(), done = 0, left = excerpt_energy
  for lag, air_energy in air_energies {
    if air_energy * excerpt_energy > 0.0 {
      trials.push(Trial { lag, air_left: air_energy, scale: (air_energy * excerpt_energy).sqrt() })
    }
  }

  while not trials.is_empty() {
    end = min(max(2 * done, first_round), excerpt.size)
    air_taken = energies(air[done..air.size - excerpt.size + end], end - done)
    left -= F64(energy(excerpt[done..end]))
    for edit trial in trials {
      trial.product += F64(math.dot(heard[trial.lag + done..trial.lag + end], known[done..end]))
      trial.air_left -= air_taken[trial.lag]
      trial.ceiling = (trial.product.abs() + (trial.air_left * left).sqrt()) / trial.scale
    }

    lag = trials.swap_remove(
      trials.find_max_by(trial => trial.ceiling) else panic("there's a trial")
    ).lag
    product = F64(dot(heard[lag..lag + known.size], known))
    share = product * product / (air_energies[lag] * excerpt_energy)
    if share > best.share or (share == best.share and lag < best.lag) {
      best = Fit { ..best, lag, gain: product / excerpt_energy, share }
    }

    bar = best.share.sqrt() - dot_error(excerpt.size / 32 + 64) - dot_error(end)
    trials.retain(trial => trial.ceiling >= bar)
    done = end
  }

  best
}

const first_round = 256

// `product` is over the samples so far, and `air_left` is the energy of the rest. The whole product
// is at most `ceiling` times `scale`.
data Trial { lag: Size, scale: F64, air_left: F64, product: F64 = 0.0, ceiling: F64 = 1.0 }

// Returns the energy of each `size` samples in a row.
simd fn energies(samples: [i16], size: Size) -> List<F64> {
  var total = energy(samples[..size])
  List.filled_by(samples.size - size + 1, at => {
    if at > 0 {
      total += square(samples[at + size - 1]) - square(samples[at - 1])
    }

    F64(total)
  })
}

fn square(sample: i16) -> Int { Int(sample) * Int(sample) }
pub fn energy(samples: [i16]) -> Int { exact_dot(samples, samples) }

simd fn exact_dot(a: [i16], b: [i16]) -> Int {
  require a.size == b.size

  simd512.enable()
  var total = 0, at: Size = 0
  while at + block_size <= a.size {
    // A block's sum can't overflow, so it needs no guard.
    var sum = 0
    for k in 0..block_size { sum += Int(i32(a[at + k]) * i32(b[at + k])) }
    (total, at) = (total + sum, at + block_size)
  }

  for rest in at..a.size { total += Int(a[rest]) * Int(b[rest]) }
  total
}

// If each term of a product goes through this many sums, rounding puts it off by less than this
// share of the most that it could be. `dot` has 32 running sums, and any order has at most one for
// each term.
fn dot_error(sums: Size) -> F64 { F64(sums + 1) * F64(F32.epsilon()) }

simd fn dot(a: [F32], b: [F32]) -> F32 {
  require a.size == b.size

  var sums = [F32(0); 32], at: Size = 0
  while at + 32 <= a.size {
    for k in 0..32 { sums[k] += a[at + k] * b[at + k] }
    at += 32
  }

  var total = sums.sum()
  for rest in at..a.size { total += a[rest] * b[rest] }
  total
}

// Where some air is in a longer part of a track: it begins `offset` samples in, and is `gain` times
// as loud, as in a Fit. The track explains this `share` of it.
pub data Location { offset: Size, gain: F64, share: F64 }

// This is `fit` the other way around. Its share is the same either way, and is the product of the
// two ways' gains.
pub fn locate(air: [i16], track: [i16]) -> Location {
  reversed = fit(track, air)
  gain = if reversed.share > 0.0 { reversed.share / reversed.gain } else { 0.0 }
  Location { offset: reversed.lag, gain, share: reversed.share }
}

// A track that's turned down to this share of its level is taken to be off the air.
pub const faintest_gain = 0.125

// If what follows a cut shares a few notes with the track, the track can seem to last this long.
pub const rough_error = 2 * sample_rate

// A track is nearly silent where it has this many times less than its usual power.
const near_silence = 1000

const block_size = 128

// The audio is read this many samples at a time, since a search often ends early.
const read_size = 256 * block_size

// Returns how many of `size` samples of a track aired, given that the first did. The track may be
// lost for `patience` samples of its sound and come back. `air` and `track` have to give the
// samples from one up to another. To search backward, reverse both.
pub fn extent<E>(
  size: Size,
  fitted: Fit,
  patience: Int,
  air: fn(Size, Size) -> List<i16> fails E,
  track: fn(Size, Size) -> List<i16> fails E,
) -> Size {
  require fitted.share > 0.0
  claim if succeeds { result <= size }

  var evidence = Evidence {}
  for from in 0..size by read_size {
    to = min(from + read_size, size)
    if not evidence.follow(from, air(from, to)[..to - from], track(from, to), fitted, patience) {
      break
    }
  }

  if is_negligible(evidence.size, size, fitted.power, track) { return size }

  // A few lucky notes after a pause don't show that the track lasted through it.
  var rough = evidence.size
  if evidence.pause is some((start, end)) and start < rough < end + rough_error { rough = start }

  (from, to) = (max(rough - rough_error - sample_rate, 0), min(rough + sample_rate, size))
  clean = from + clean_extent(air(from, to)[..to - from], track(from, to), fitted)
  if clean < rough - rough_error {
    // It ended under a voice, where a cut of less than a second could just be noise.
    return if size - rough < sample_rate { size } else { rough }
  }

  if is_negligible(clean, size, fitted.power, track) { size } else { clean }
}

// The evidence that a track is on air was at its `best` after `size` samples. While the total keeps
// reaching new lows after that, the track is lost. `alone` counts up while the track is nearly all
// that's heard, and down while it isn't. `silent` counts the track's own silence since `size`, and
// `pause` is the last long silence that the evidence reached across.
type Evidence {
  total: F64 = 0.0,
  best: F64 = 0.0,
  worst: F64 = 0.0,
  size: Size = 0,
  alone: Int = 0,
  silent: Int = 0,
  pause: (Size, Size)? = none,
}

// A track that's alone for this long is back, even if too little is left to outweigh its absence.
// Other music can match it for a note, but hardly for this long.
pub const surely_back = 3 * sample_rate / 4

// Follows a track even under a voice, but only roughly. Each block is evidence of how loud the
// track is, and counts for more the quieter the air is, as between syllables. These samples come
// after `done` others. Returns false once the track has been lost for too long.
simd fn Evidence.follow(
  edit self,
  done: Size,
  air: [i16],
  track: [i16],
  fitted: Fit,
  patience: Int,
) -> Bool {
  require air.size == track.size
  claim @size <= max(old @size, done + air.size)

  gain = fitted.gain
  silence = gain * gain * fitted.power * F64(block_size) / F64(near_silence)
  for from in 0..air.size by block_size {
    to = min(from + block_size, air.size)
    (heard, known) = (air[from..to], track[from..to])
    expected = gain * gain * F64(energy(known))
    (product, loudness) = (gain * F64(exact_dot(heard, known)), F64(energy(heard)))
    @total += (product - faintest_gain * expected) / (loudness + faintest_gain * expected + 1.0)

    is_alone = 4.0 * (loudness - 2.0 * product + expected) < expected
    @alone = (@alone + if is_alone { block_size } else { -block_size }).clamp(0, surely_back)
    if @total > @best or @alone == surely_back {
      if @silent > sample_rate { @pause = (@size, done + from) }
      (@best, @worst, @size, @silent) = (@total, @total, done + to, 0)
    } else if expected <= silence {
      @silent += to - from
    } else if @total <= @worst {
      if done + to - @size - @silent > patience { return false }
      @worst = @total
    }
  }

  true
}

// Returns how loud a track is on the air. Here too, a block counts for more the quieter the air is.
pub fn level(air: [i16], track: [i16]) -> F64 {
  require air.size == track.size

  var product = 0.0, expected = 0.0
  for from in 0..air.size by block_size {
    to = min(from + block_size, air.size)
    loudness = F64(energy(air[from..to])) + 1.0
    product += F64(exact_dot(air[from..to], track[from..to])) / loudness
    expected += F64(energy(track[from..to])) / loudness
  }

  product / expected
}

// Finds a cut to a few samples, but only if the track was alone on the air until then. A sample is
// evidence for the track if taking the track away leaves little more than the usual noise.
pub fn clean_extent(air: [i16], track: [i16], fitted: Fit) -> Size {
  claim result <= air.size

  noise = fitted.gain * fitted.gain * fitted.power * max(1.0 - fitted.share, 0.0) / fitted.share
  var total = 0.0, best = 0.0, size: Size = 0
  for at, sample in air {
    rest = F64(sample) - fitted.gain * F64(track[at])
    (allowed, left) = (F64(square(sample)) + 8.0 * noise + 1.0, 4.0 * rest * rest)
    total += (allowed - left) / (allowed + left)
    if total > best { (best, size) = (total, at + 1) }
  }

  size
}

// Finds a cut to a block, if the track was on the air with just one `other` until then. A block is
// evidence for the track if that explains most of what the other leaves. Either may be fading.
pub fn extent_beside(air: [i16], track: [i16], other: [i16]) -> Size {
  require air.size == track.size, air.size == other.size
  claim result <= air.size

  var total = 0.0, best = 0.0, size: Size = 0
  for from in 0..air.size by block_size {
    to = min(from + block_size, air.size)
    (heard, known, theirs) = (air[from..to], track[from..to], other[from..to])
    explained =
      dot_without(heard, known, theirs).powi(2) / (dot_without(known, known, theirs) + 1.0)
    total += min(explained / (dot_without(heard, heard, theirs) + 1.0), 1.0) - 0.5
    if total > best { (best, size) = (total, to) }
  }

  size
}

// Returns the product of what's left of two sounds, once each has lost its likeness to a third.
fn dot_without(a: [i16], b: [i16], third: [i16]) -> F64 {
  F64(exact_dot(a, b))
    - F64(exact_dot(a, third)) * F64(exact_dot(b, third)) / (F64(energy(third)) + 1.0)
}

// Says whether so little of a track is left that its loss can't be told from a fade under the next
// one: a quarter of a second's worth of sound in the last five seconds, or near silence.
fn is_negligible<E>(
  start: Size,
  end: Size,
  power: F64,
  track: fn(Size, Size) -> List<i16> fails E,
) -> Bool {
  allowed = if end - start <= 5 * sample_rate {
    sample_rate / 4
  } else {
    (end - start) / near_silence
  }

  var total = 0
  for from in start..end by read_size {
    total += energy(track(from, min(from + read_size, end)))
    if F64(total) > power * F64(allowed) { return false }
  }

  true
}
