import math { tau }
import ./helpers { jingle, padded, peaks_of, second }
import ./plain
import ./sounds

test "the streams find what a plain search does" {
  samples = if each(true, false) {
    jingle(each(1..3), 2 * second)
  } else {
    wav.quantize(sounds.talk(1, 2 * second))
  }

  found = peaks_of(samples, 0, 70)
  expect found.size > 20
  expect found == plain.find_peaks(samples, 70)
}

test "a rise that's within rounding of the mean's floor is judged exactly" {
  var spectra = [spectrum.silence; history]
  for row in 0..rows { spectra[4][row] = row_of(k => 9000.0 + F32(row * k) / 7.0) }
  spectra[4][20][5] = 30_000.0
  floor = mean_floor(spectra[4], 1)
  rise = each(floor, floor.nextafter(30_000.0))
  spectra[2][20][5] = 30_000.0 - rise
  var search = Search { first: 0, stretch: 1, step: 1 }
  for next in spectra {
    search.spectra[search.step % history] = next
    search.take_step()
  }

  expect search.found[1].size == Int(rise > floor)
}

test "peaks are the same however the frames are divided" {
  samples = jingle(1, 2 * second)
  cut = each(0, 1, 15, 16, 17, 33, 60)
  expect peaks_of(samples, 0, cut) + peaks_of(samples, cut, 60) == peaks_of(samples, 0, 60)
}

test "a steady note has one peak, timed to a tick wherever in a frame it starts" {
  start = 2560 + each(0, 50, 100, 130, 200)
  samples = List.filled_by(second, i => {
    wave = if i < start { 0.0 } else { 5000.0 * (tau * F64(i) / 8.0).sin() }
    i16(wave.to_int_clamped(-5000, 5000))
  })

  [peak] = peaks_of(samples, 0, 25) else panic("there should be one peak")
  expect peak.bin == 64
  expect (peak.tick * 32 - start).abs() <= 32
}

expect peaks_of([], 0, 40).is_empty()
