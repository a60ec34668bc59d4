import random
import ./plain_spectrum
import ./wav

// The Fourier transform by its definition.
fn plain_magnitude(frame: [i16], bin: Int) -> F64 {
  var re = 0.0, im = 0.0
  for n, sample in frame {
    phase = tau * F64(n) / 512.0
    weighted = F64(sample) * (1.0 - phase.cos())
    re += weighted * (phase * F64(bin)).cos()
    im += weighted * (phase * F64(bin)).sin()
  }

  re.hypot(im)
}

fn spectrum_in_stream(frame: [i16], stream: Stream) -> List<F32> {
  var bytes = List.filled(streams * 2 * hop_bytes, u8(7)), out = silence, analyzer = Analyzer()
  bytes.chunk(stream, 2 * hop_bytes).copy_from(wav.encode(frame))
  for at in [0, hop_bytes] { analyzer.advance(bytes[at..], 2 * hop_bytes, edit out) }
  List.filled_by(bins, bin => magnitude(out, stream, bin))
}

fn noise(seed: Int) -> List<i16> {
  var rng = random.new(seed)
  List.filled_by(2 * hop, _ => i16(rng.between(-32768, 32767)))
}

test "the spectrum agrees with its definition" {
  frame = noise(each(1..4))
  for bin, magnitude in spectrum_in_stream(frame, 1) {
    // The magnitudes are around 400,000.
    expect F64(magnitude).is_near(plain_magnitude(frame, bin), 1.0)
  }
}

test "every stream gives exactly the plain transform's answer" {
  // A short period leaves most bins with nothing but rounding errors.
  period = each(1, 2, 16, 100, 512)
  frame = noise(each(1, 2))[..period].repeat(512 / period + 1)[..512].list()
  expect spectrum_in_stream(frame, each(0..streams)) == plain_spectrum.magnitudes(frame)
}

test "a sine wave shows in its bin" {
  magnitudes = spectrum_in_stream([i16(0), 1, 0, -1].repeat(128), 0)
  expect magnitudes[128].is_near(256.0, 0.01)
  expect magnitudes[..127].all(each => each < 0.01) and magnitudes[130..].all(each => each < 0.01)
}
