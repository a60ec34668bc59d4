import math { tau }
import ./helpers { jingle, padded, peaks_of, second }

fn plain_spectrum(samples: [i16], frame: Int) -> List<F32> {
  input = padded(samples, (frame - 1) * hop, (frame + 1) * hop).map(each => [F32(each); lanes])
  var out = rows(bins), analyzer = Analyzer()
  analyzer.magnitudes(input[..hop], input[hop..], edit out)
  out.map(row => row[0])
}

// Returns each peak's frame and bin, by trying one place at a time.
fn plain_peaks(samples: [i16], frames: Size) -> List<(Int, Int)> {
  spectra = List.filled_by(frames + 6, i => plain_spectrum(samples, i - 3))
  var found = List<(Int, Int)>()
  for frame in 0..frames {
    after = spectra[frame + 4][5..]
    floor = max(1000.0, max((after.max() else 0.0) * 0.2, after.sum() * (2.5 / 256.0)))
    for bin in 8..253 {
      rise = spectra[frame + 4][bin] - spectra[frame + 2][bin]
      var as_high = 0
      for near in frame - 2..=frame + 2 {
        for other in bin - 3..=bin + 3 {
          if spectra[near + 4][other] - spectra[near + 2][other] >= rise { as_high += 1 }
        }
      }

      if rise > floor and as_high == 1 { found.push((frame, bin)) }
    }
  }

  found
}

test "the lanes find what a plain search does" {
  samples = jingle(each(1..3), 2 * second)
  found = peaks_of(samples, 0, 70).map(peak => (peak.frame, Int(peak.bin)))
  expect found.size > 20
  expect found == plain_peaks(samples, 70)
}

test "peaks are the same however the frames are divided" {
  samples = jingle(1, 2 * second)
  cut = each(0, 1, 15, 16, 17, 33, 60)
  expect peaks_of(samples, 0, cut) + peaks_of(samples, cut, 60) == peaks_of(samples, 0, 60)
}

test "a steady note has one peak, timed to a tick wherever in a frame it starts" {
  start = 2560 + each(0, 50, 100, 130, 200)
  samples = List.filled_by(second, i => {
    wave = if i < start { 0.0 } else { 5000.0 * (tau * F64(i) / 8.0).sin() }
    i16(wave.to_int_clamped(-5000, 5000))
  })

  [peak] = peaks_of(samples, 0, 25) else panic("there should be one peak")
  expect peak.bin == 64
  expect (peak.tick * 32 - start).abs() <= 32
}

expect peaks_of([], 0, 40).is_empty()
