// Makes up songs, jingles and talk. The same seed always gives the same sound.
//
// The music is meant to be hard to tell apart, as real music is. Every song takes its notes from
// the same twelve to the octave, and repeats its verse and its chorus sample for sample.
import math { tau }
import random
import ./wav { sample_rate }

const scales = [[0, 2, 4, 5, 7, 9, 11], [0, 2, 3, 5, 7, 8, 10], [0, 2, 3, 5, 7, 9, 10]]
const steps_per_bar = 8
const highest_partial_hz = 3800.0

// The strengths of an instrument's harmonics, and the seconds in which it fades to 1/e.
data Timbre { harmonics: [F64; 4], decay: F64 }

// What a track's sections have in common. `key` is a MIDI note, and `step` counts samples.
data Style { key: Int, scale: [Int; 7], step: Size, lead: Timbre, backing: Timbre }

fn uniform(edit rng: random.Rng, low: F64, high: F64) -> F64 { low + (high - low) * rng.float() }

fn random_timbre(edit rng: random.Rng) -> Timbre {
  var harmonics = [1.0; 4]
  for k in 1..4 { harmonics[k] = uniform(edit rng, 0.1, 0.9) / F64(k) }
  Timbre { harmonics, decay: uniform(edit rng, 0.15, 0.8) }
}

fn random_style(edit rng: random.Rng, slowest_bpm: Int, fastest_bpm: Int) -> Style {
  Style {
    key: rng.between(57, 68),
    scale: scales[rng.below(scales.size)],
    step: rng.between(30 * sample_rate / fastest_bpm, 30 * sample_rate / slowest_bpm),
    lead: random_timbre(edit rng),
    backing: random_timbre(edit rng),
  }
}

fn Style.hz(self, degree: Int) -> F64 {
  note = @key + 12 * degree.floor_div(7) + @scale[degree.floor_mod(7)]
  440.0 * (F64(note - 69) / 12.0).exp2()
}

// Adds a fading sine wave, with short ramps so that it doesn't click. Each of 16 neighboring
// samples is a point that spirals inward, so the loop needs no sines.
simd fn add_partial(edit out: [F32], hz: F64, level: F64, decay: F64) {
  (turn, fade) = (tau * hz / F64(sample_rate), -1.0 / (decay * F64(sample_rate)))
  var x = [F32(0); 16], y = [F32(0); 16], age = [F32(0); 16]
  for k in 0..16 {
    radius = level * (fade * F64(k)).exp()
    (x[k], y[k]) = (F32(radius * (turn * F64(k)).cos()), F32(radius * (turn * F64(k)).sin()))
    age[k] = F32(k)
  }

  shrink = (16.0 * fade).exp()
  (cos, sin) = (F32(shrink * (16.0 * turn).cos()), F32(shrink * (16.0 * turn).sin()))
  length = F32(out.size.round_down(16))
  var at: Size = 0
  while at + 16 <= out.size {
    for k in 0..16 {
      ramp = min(min(age[k], length - age[k]) * 0.02, 1.0)
      out[at + k] += y[k] * ramp
      (x[k], y[k]) = (x[k] * cos - y[k] * sin, x[k] * sin + y[k] * cos)
      age[k] += 16.0
    }

    at += 16
  }
}

fn add_note(edit out: [F32], hz: F64, level: F64, timbre: Timbre) {
  for k, strength in timbre.harmonics {
    partial_hz = hz * F64(k + 1)
    if partial_hz < highest_partial_hz {
      add_partial(edit out, partial_hz, level * strength, timbre.decay)
    }
  }
}

fn add_drum(edit out: [F32], edit rng: random.Rng, level: F32) {
  var loudness = level
  for edit sample in out.first_items(400) {
    sample += loudness * F32(uniform(edit rng, -1.0, 1.0))
    loudness *= 0.99
  }
}

// Returns some bars of a wandering melody over chords, a bass and a drum.
fn section(edit rng: random.Rng, style: Style, bars: Size) -> List<F32> {
  step = style.step
  var out = List.filled(bars * steps_per_bar * step, F32(0)), degree = rng.between(3, 10)
  for bar_number in 0..bars {
    edit bar = out.chunk(bar_number, steps_per_bar * step)
    root = rng.below(7) - 7
    for beat in 0..4 {
      edit span = bar.chunk(beat, 2 * step)
      if beat % 2 == 0 {
        add_note(edit span, style.hz(root - 7), 2000.0, style.backing)
      } else {
        for third in 0..3 {
          add_note(edit span, style.hz(root + 2 * third), 900.0, style.backing)
        }

        add_drum(edit span, edit rng, 1500.0)
      }
    }

    var at = 0
    while at < steps_per_bar {
      end = min(at + if rng.chance(0.7) { 1 } else { 2 }, steps_per_bar)
      degree = (degree + rng.between(-3, 3)).clamp(0, 15)
      level = uniform(edit rng, 2000.0, 3200.0)
      add_note(edit bar[at * step..end * step], style.hz(degree), level, style.lead)
      at = end
    }
  }

  out
}

// Returns a song of `size` samples. Its last two seconds fade out.
pub fn song(seed: Int, size: Size) -> List<F32> {
  var rng = random.new(seed)
  style = random_style(edit rng, 80, 160)
  var out = section(edit rng, style, 4)
  (verse, chorus) = (section(edit rng, style, 8), section(edit rng, style, 8))
  while out.size < size {
    out.extend(verse)
    out.extend(chorus)
    if rng.chance(0.4) { out.append(section(edit rng, style, 4)) }
  }

  out.truncate(size)
  edit ending = out.last_items(2 * sample_rate)
  length = F32(ending.size)
  for i, edit sample in ending { sample *= 1.0 - F32(i) / length }
  out
}

// Returns a brisk tune of `size` samples.
pub fn jingle(seed: Int, size: Size) -> List<F32> {
  var rng = random.new(seed)
  style = random_style(edit rng, 150, 200)
  var out = section(edit rng, style, size.ceil_div(steps_per_bar * style.step))
  out.truncate(size)
  out
}

// A filter that rings at one frequency, as the mouth does for a vowel.
type Formant { feedback: F32, latest: F32 = 0.0, previous: F32 = 0.0 }

const formant_radius = 0.95

fn Formant.new(hz: F64) -> Formant {
  Formant { feedback: F32(2.0 * formant_radius * (tau * hz / F64(sample_rate)).cos()) }
}

fn Formant.ring(edit self, input: F32) -> F32 {
  next = input + @feedback * @latest - F32(formant_radius * formant_radius) * @previous
  (@latest, @previous) = (next, @latest)
  next
}

// Adds a buzz whose pitch glides, shaped by two formants.
fn add_syllable(edit out: [F32], edit rng: random.Rng) {
  var low = Formant(uniform(edit rng, 350.0, 850.0))
  var high = Formant(uniform(edit rng, 1000.0, 2400.0))
  var pitch = F32(uniform(edit rng, 95.0, 220.0) / F64(sample_rate)), phase = F32(1)
  length = F32(out.size)
  glide = pitch * F32(uniform(edit rng, -0.3, 0.3)) / length
  for i, edit sample in out {
    (phase, pitch) = (phase + pitch, pitch + glide)
    pulse: F32 = if phase >= 1.0 { 3500.0 } else { 0.0 }
    if phase >= 1.0 { phase -= 1.0 }
    progress = F32(i) / length
    sample += (low.ring(pulse) + high.ring(pulse)) * 4.0 * progress * (1.0 - progress)
  }
}

// Returns `size` samples of something like speech, about as loud as the music.
pub fn talk(seed: Int, size: Size) -> List<F32> {
  var rng = random.new(seed), out = List.filled(size, F32(0)), at = 0
  while at < size {
    end = min(at + rng.between(800, 2400), size)
    add_syllable(edit out[at..end], edit rng)
    at = end + if rng.chance(0.15) { rng.between(800, 3200) } else { 0 }
  }

  out
}
