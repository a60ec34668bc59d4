// The scan's steps, written plainly. The program has to give just the same answers.
import ./helpers { pack, padded }
import ./peaks { Peak }
import ./plain_spectrum
import ./votes { Candidate, Sighting }

// Tries one place at a time.
pub fn find_peaks(samples: [i16], frames: Size) -> List<Peak> {
  spectra = List.filled_by(frames + 6, i => {
    plain_spectrum.magnitudes(padded(samples, (i - 4) * 256, (i - 2) * 256))
  })

  var found = List<Peak>()
  for frame in 0..frames {
    after = spectra[frame + 4][5..]
    floor = max(1000.0, max((after.max() else 0.0) * 0.2, after.sum() * (2.5 / 256.0)))
    for bin in 8..253 {
      strength = rise(spectra, frame, bin)
      if strength <= floor { continue }

      var as_high = 0
      for near in frame - 2..=frame + 2 {
        for other in bin - 3..=bin + 3 {
          if rise(spectra, near, other) >= strength { as_high += 1 }
        }
      }

      if as_high > 1 { continue }
      climb = strength - rise(spectra, frame - 1, bin)
      drop = strength - rise(spectra, frame + 1, bin)
      shift = (4.0 * (climb - drop) / (climb + drop)).round().to_int() else panic("it's a peak")
      (up, down) =
        (strength - rise(spectra, frame, bin - 1), strength - rise(spectra, frame, bin + 1))
      bend = (16.0 * (up - down) / (up + down)).round().to_int() else panic("it's a peak")
      found.push(Peak { frame, tick: 8 * frame + shift, bin: u8(bin), bend: i8(bend), strength })
    }
  }

  found
}

fn rise(spectra: [List<F32>], frame: Int, bin: Int) -> F32 {
  spectra[frame + 4][bin] - spectra[frame + 2][bin]
}

pub data Pair { frame: Int, pitches: u16, gap: Size }

// Pairs each peak before frame `end` with its best partners.
pub fn find_pairs(all: [Peak], end: Int, partners: Size) -> List<Pair> {
  var out = List<Pair>()
  for at, first in all.filter(peak => peak.frame < end) {
    var options = List<(F32, Pair)>()
    for second in all[at + 1..] {
      if second.frame - first.frame >= 64 { break }
      gap = second.tick - first.tick
      if gap < 12 or gap > 500 { continue }

      pair = Pair { frame: first.frame, pitches: (u16(first.bin) << 8) | u16(second.bin), gap }
      options.push((second.strength * F32(501 - gap) * F32(501 - gap), pair))
    }

    options.sort_by(option => -option.0)
    for (_, pair) in options.first_items(partners) { out.push(pair) }
  }

  out
}

// The fingerprints of a track or a recording that's `frames` long.
pub data Print { frames: Size, pairs: List<Pair> }

// These two put pairs in the program's form.
pub fn Pair.packed(self) -> u32 { pack(@pitches, @gap, @frame % 64) }

pub fn Print.windows(self) -> List<List<u32>> {
  var out = List.filled(@frames.ceil_div(64), List<u32>())
  for pair in @pairs { out[pair.frame / 64].push(pair.packed()) }
  out
}

// Compares every pair of a window with every pair of the library.
pub fn count_window(prints: [Print], in_window: [Pair], window: Size) -> List<Sighting> {
  by_pitches = in_window.group_by(pair => pair.pitches)
  var found = Map<Candidate, Sighting>()
  for track, print in prints {
    for known in print.pairs {
      alike = by_pitches.get(known.pitches) else continue
      for heard in alike {
        if (known.gap + 2) / 4 - heard.gap / 4 is not 0..=1 { continue }
        for origin in [heard.frame - known.frame - 1, heard.frame - known.frame] {
          candidate = Candidate { track, origin }
          frames = u64(1) << (heard.frame - 64 * window)
          edit sighting =
            found.get_or_insert(candidate, Sighting { candidate, window, frames, votes: 0 })
          sighting.votes += 1
          sighting.frames |= frames
        }
      }
    }
  }

  found.values()
    .filter(each => each.votes >= 6)
    .sorted_by(each => (each.candidate.track, -each.candidate.origin))
}

// Returns all of a recording's sightings that aren't outvoted.
pub fn find_sightings(prints: [Print], air: Print) -> List<Sighting> {
  var out = List<Sighting>()
  for window, in_window in air.pairs.group_by(pair => pair.frame / 64) {
    all = count_window(prints, in_window, window)
    winner = all.max_by(each => each.votes) else continue
    out.append(
      all.filter(each => each.votes * 4 > winner.votes or not each.is_mostly_in(winner.frames))
    )
  }

  out
}
