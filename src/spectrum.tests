import random

// The Fourier transform by its definition.
fn plain_magnitude(frame: [F32], bin: Int) -> F64 {
  var re = 0.0, im = 0.0
  for n, sample in frame {
    phase = tau * F64(n) / 512.0
    weighted = F64(sample) * (1.0 - phase.cos())
    re += weighted * (phase * F64(bin)).cos()
    im += weighted * (phase * F64(bin)).sin()
  }

  re.hypot(im)
}

fn spectrum_in_lane(frame: [F32], lane: Int) -> List<F32> {
  var input = rows(2 * hop), out = rows(bins), analyzer = Analyzer()
  for n, sample in frame { input[n][lane] = sample }
  analyzer.magnitudes(input[..hop], input[hop..], edit out)
  out.map(row => row[lane])
}

fn noise(seed: Int) -> List<F32> {
  var rng = random.new(seed)
  List.filled_by(2 * hop, _ => F32(rng.between(-32768, 32767)))
}

test "it agrees with the definition" {
  frame = noise(each(1..4))
  for bin, magnitude in spectrum_in_lane(frame, 5) {
    // The magnitudes are around 400,000.
    expect F64(magnitude).is_near(plain_magnitude(frame, bin), 1.0)
  }
}

test "every lane gives exactly the same answer" {
  expect spectrum_in_lane(noise(1), each(1..lanes)) == spectrum_in_lane(noise(1), 0)
}

test "a sine wave shows in its bin" {
  frame = List.filled_by(2 * hop, n => F32((tau * 1000.0 * F64(n) / 8000.0).sin()))
  magnitudes = spectrum_in_lane(frame, 0)
  expect magnitudes[64].is_near(256.0, 0.01)
  expect magnitudes[..63].all(each => each < 0.01) and magnitudes[66..].all(each => each < 0.01)
}
