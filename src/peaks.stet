// Finds the prominent pitches in audio. A peak is where a pitch rises faster than any that's near
// it in pitch and time. A note's start is a far sharper moment than its loudest point is.
//
// Frame n is centered on sample n * hop. Its peaks depend only on the samples around it, so they're
// the same however the audio is divided up.
import ./spectrum { Analyzer, Row, bins, hop, lanes, rows }

// A peak is timed more finely than by its frame, because a recording's frames don't line up with a
// track's.
pub const ticks_per_frame = 8

// `tick` is within half a frame of `frame`.
pub data Peak { frame: Int, tick: Int, bin: u8, strength: F32 }

// A peak beats all that's this near it.
const near_frames = 2
const near_bins = 3

const lowest_bin = 8  // Below 125 Hz, a bin holds several notes.
const highest_bin = bins - near_bins - 1

// A peak's rise has to pass all three of these.
const faintest_rise: F32 = 1000.0  // An amplitude of about 4.
const share_of_loudest: F32 = 0.2
const times_the_mean: F32 = 2.5  // Noise seldom rises this far.

// How many hops of audio it takes, on each side of some frames, to find their peaks.
const margin = near_frames + 2
const history = 2 * near_frames + 1

// Returns the samples that `find` needs for the frames from `first` up to `end`.
pub fn samples_for(first: Int, end: Int) -> (Int, Int) {
  ((first - margin) * hop, (end + margin - 1) * hop)
}

// Returns the peaks of the frames from `first` up to `end`, by frame and then by pitch.
//
// The frames are split into a stretch for each lane, and the lanes step through them together.
pub simd fn find(samples: [i16], first: Int, end: Int) -> List<Peak> {
  require first <= end, samples.size == (end - first + 2 * margin - 1) * hop

  stretch = (end - first).ceil_div(lanes)
  var analyzer = Analyzer(), older = rows(hop), newer = rows(hop)
  var magnitudes = List.filled(3, rows(bins))
  var rises = List.filled(history, rows(bins)), floors = rows(history)
  var found = List.filled(lanes, List<Peak>())
  for step in 0..stretch + 2 * margin - 1 {
    swap(edit older, edit newer)
    load_hop(samples, step * hop, stretch * hop, edit newer)
    analyzer.magnitudes(older, newer, edit magnitudes[step % 3])

    // The frame that was just transformed gives the rise of the one before it.
    slot = step % history
    floors[slot] = measure_rises(magnitudes[(step + 1) % 3], magnitudes[step % 3], edit rises[slot])

    offset = step - (2 * margin - 1)
    if offset < 0 { continue }
    middle = step - near_frames
    for_each_peak(rises, middle, floors[middle % history], (lane, bin) => {
      frame = first + lane * stretch + offset
      if frame < end { found[lane].push(peak_at(rises, middle, lane, bin, frame)) }
    })
  }

  found.flatten()
}

// Gives each lane its next hop. The last lanes may have run out of frames, and keep what they had.
inline fn load_hop(samples: [i16], at: Size, spacing: Size, edit out: [Row]) {
  require out.size == hop

  for lane in 0..lanes {
    start = at + lane * spacing
    if samples.slice(start, start + hop) is some(part) {
      for i, sample in part { out[i][lane] = F32(sample) }
    }
  }
}

// Works out how much each pitch rose, and returns the floor that a peak has to pass.
inline fn measure_rises(before: [Row], after: [Row], edit rises: [Row]) -> Row {
  require before.size == bins, after.size == bins, rises.size == bins

  var loudest: Row = [0.0; lanes], total: Row = [0.0; lanes]
  for bin in lowest_bin - near_bins..bins {
    var rise = after[bin]
    for k in 0..lanes {
      loudest[k] = larger(loudest[k], rise[k])
      total[k] += rise[k]
      rise[k] -= before[bin][k]
    }

    rises[bin] = rise
  }

  var floor: Row = [faintest_rise; lanes]
  for k in 0..lanes {
    floor[k] = larger(floor[k], loudest[k] * share_of_loudest)
    floor[k] = larger(floor[k], total[k] * (times_the_mean / F32(bins)))
  }

  floor
}

inline fn larger(a: F32, b: F32) -> F32 {
  if a > b { a } else { b }
}

// Returns a bit for each lane in which `rise` is above `bar`.
inline fn lanes_above(rise: Row, bar: Row) -> u32 {
  var mask: u32 = 0
  for k in 0..lanes {
    mask |= if rise[k] > bar[k] { u32(1) << k } else { 0 }
  }

  mask
}

inline fn for_each_peak(rises: [List<Row>], middle: Size, floor: Row, visit: fn(Int, Int)) {
  require rises.size == history, middle >= near_frames

  here = rises[middle % history][..bins]
  for bin in lowest_bin..=highest_bin {
    var bar = floor
    for k in 0..lanes {
      bar[k] = larger(bar[k], larger(here[bin - 1][k], here[bin + 1][k]))
    }

    if lanes_above(here[bin], bar) == 0 { continue }

    for slot, frame in rises {
      for other in bin - near_bins..=bin + near_bins {
        if other == bin and slot == middle % history { continue }
        rival = frame[other]
        for k in 0..lanes { bar[k] = larger(bar[k], rival[k]) }
      }
    }

    var winners = lanes_above(here[bin], bar)
    while winners != 0 {
      visit(winners.trailing_zeros(), bin)
      winners &= winners - 1
    }
  }
}

// Times a peak by the top of a parabola through its rise and the rises on each side.
fn peak_at(rises: [List<Row>], middle: Size, lane: Int, bin: Int, frame: Int) -> Peak {
  strength = rises[middle % history][bin][lane]
  climb = strength - rises[(middle - 1) % history][bin][lane]
  drop = strength - rises[(middle + 1) % history][bin][lane]
  ticks = (F32(ticks_per_frame) * 0.5 * (climb - drop) / (climb + drop)).round()
  shift = ticks.to_int() else panic("a peak is above its neighbors")
  Peak { frame, tick: frame * ticks_per_frame + shift, bin: u8(bin), strength }
}
