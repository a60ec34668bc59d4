// Finds the prominent pitches in audio. A peak is where a pitch rises faster than any that's near
// it in pitch and time. A note's start is a far sharper moment than its loudest point is.
//
// Frame n is centered on sample n * hop. Its peaks depend only on the samples around it, so they're
// the same however the audio is divided up.
import hint
import masks
import cpu/simd512
import ./spectrum {
  Analyzer, Bin, Row, Spectrum, Stream, bins, hop, hop_bytes, magnitude, row_of, rows, streams,
}

// A peak is timed more finely than by its frame, because a recording's frames don't line up with a
// track's.
pub const ticks_per_frame = 8

// `tick` is within half a frame of `frame`.
pub data Peak { frame: Int, tick: Int, bin: u8, strength: F32 }

// A peak beats all that's this near it.
const near_frames = 2
const near_bins = 3

const lowest_bin = 8  // Below 125 Hz, a bin holds several notes.
const highest_bin = bins - near_bins - 1

// A peak's rise has to pass all three of these.
const faintest_rise: F32 = 1000.0  // An amplitude of about 4.
const share_of_loudest: F32 = 0.2
const times_the_mean: F32 = 2.5  // Noise seldom rises this far.

// How many hops of audio it takes, on each side of some frames, to find their peaks.
const margin = near_frames + 2

// A frame's rise is from the spectrum before it to the one after, so its peaks depend on this many.
const history = 2 * near_frames + 3
type History = [Spectrum; history]

// A stream's audio is read this many hops at a time, so that it's still in the cache when it's
// used.
const hops_per_read = 129

// Returns the peaks of the frames from `first` up to `end`, by frame and then by pitch. `fill` has
// to give the audio's bytes, from some sample on.
//
// The frames are split into a stretch for each stream, and the streams step through them together.
pub fn find<E>(first: Int, end: Int, fill: fn(Int, edit [u8]) fails E) -> List<Peak> {
  require first <= end

  var search = Search { first, stretch: (end - first).ceil_div(streams) }
  steps = search.stretch + history
  var bytes = List.filled(streams * min(steps, hops_per_read) * hop_bytes, u8(0))
  while search.step < steps {
    size = min(steps - search.step, hops_per_read) * hop_bytes
    for stream in 0..streams {
      start = first + stream * search.stretch + search.step - margin
      fill(start * hop, edit bytes.chunk(stream, size))
    }

    search.add(bytes, size)
  }

  var found = search.found.flatten()
  found.truncate(found.partition_point(peak => peak.frame < end))
  found
}

// `step` counts the hops that each stream has taken, and picks the oldest of the spectra.
type Search {
  spectra: History = [spectrum.silence; history],
  analyzer: Analyzer = Analyzer(),
  first: Int,
  stretch: Size,
  step: Size = 0,
  found: List<List<Peak>> = List.filled(streams, List<Peak>()),
}

// Takes `size` more bytes of each stream.
simd fn Search.add(edit self, bytes: [u8], size: Size) {
  simd512.enable()
  for at in 0..size by hop_bytes {
    @analyzer.advance(bytes[at..], size, edit @spectra[@step % history])
    @step += 1
    if @step <= history { continue }

    for_each_peak(@spectra, @step % history, (stream, bin, rises) => {
      frame = @first + stream * @stretch + @step - history - 1
      insert_in_order(edit @found[stream], peak_at(frame, bin, rises))
    })
  }
}

// A frame's peaks are found in the order of the spectrum's rows.
inline fn insert_in_order(edit found: List<Peak>, peak: Peak) {
  found.push(peak)
  for at in reverse 1..found.size {
    if (found[at - 1].frame < peak.frame) | (found[at - 1].bin < peak.bin) { break }
    found.swap(at - 1, at)
  }
}

// How much a pitch rose in the frames around a peak's, which is in the middle.
type Rises = [F32; 2 * near_frames + 1]

inline fn rises_at(spectra: History, order: [Slot; history], stream: Stream, bin: Bin) -> Rises {
  var rises: Rises = [0.0; 2 * near_frames + 1]
  for n in 0..rises.size {
    rises[n] =
      magnitude(spectra[order[n + 2]], stream, bin) - magnitude(spectra[order[n]], stream, bin)
  }

  rises
}

type Slot = Int where 0 <= it < history

// Finds the peaks of the middle frame. Two sieves leave few places that need the whole test.
inline fn for_each_peak(spectra: History, oldest: Slot, visit: fn(Stream, Bin, Rises)) {
  var order: [Slot; history] = [0; history]
  for n in 0..history { order[n] = (oldest + n) % history }
  before = spectra[order[2]]
  during = spectra[order[3]]
  after = spectra[order[4]]
  floor = lowest_floor(after)

  var above = [u16(0); rows]
  for row in 0..rows {
    above[row] = lanes_above(spectrum.minus(after[row], before[row]), floor)
  }

  var standing: u64 = 0
  for_each_bit(masks.bitmask_x64(row => above[row] != 0), row => {
    // At a band's edge, the next bin is in another lane, so this makes do with the other side.
    lower = (row - 1 + 3 * Int(row % 16 == 0)) & (rows - 1)
    higher = (row + 1 - 3 * Int(row % 16 == 15)) & (rows - 1)
    bar = row_of(
      k => larger(
        larger(
          floor[k],
          larger(after[lower][k] - before[lower][k], after[higher][k] - before[higher][k]),
        ),
        larger(
          during[row][k] - spectra[order[1]][row][k],
          spectra[order[5]][row][k] - during[row][k],
        ),
      )
    )

    above[row] = lanes_above(spectrum.minus(after[row], before[row]), bar)
    standing |= u64(above[row] != 0) << row
  })

  for_each_bit(standing, row => for_each_bit(above[row], lane => {
    (stream, bin) = (lane / 4, spectrum.bin_at(row, lane))
    if bin < lowest_bin or bin > highest_bin { return }

    rises = rises_at(spectra, order, stream, bin)
    var bar = larger(rises[0], rises[4])
    for other in [-3, -2, -1, 1, 2, 3] {
      rivals = rises_at(spectra, order, stream, bin + other)
      bar = larger(
        bar,
        larger(rivals[2], larger(larger(rivals[0], rivals[1]), larger(rivals[3], rivals[4]))),
      )
    }

    if rises[2] <= bar { return }
    if rises[2] > floor[lane] * (1.0 + 3.0 * sum_error) or rises[2] > mean_floor(after, stream) {
      visit(stream, bin, rises)
    }
  }))
}

inline fn for_each_bit(mask: u64, visit: fn(masks.Lane64)) {
  var left = mask
  while left != 0 {
    visit(left.trailing_zeros())
    left &= left - 1
  }
}

// The floor is worked out from this bin up.
const first_rival = lowest_bin - near_bins

// Two sums of a frame's magnitudes, in any orders, differ by less than this share.
const sum_error: F32 = F32(bins) * F32.epsilon()

fn mean_floor(after: Spectrum, stream: Stream) -> F32 {
  hint.no_inline()
  var total: F32 = 0.0
  for bin in first_rival..bins { total += magnitude(after, stream, bin) }
  total * (times_the_mean / F32(bins))
}

// Returns the floor that a peak has to pass, or very slightly less, since it adds in another order
// than `mean_floor` does.
inline fn lowest_floor(after: Spectrum) -> Row {
  var loudest = [spectrum.zero; 4], totals = [spectrum.zero; 4]
  for row in 0..rows {
    counted = row_of(k => if row < first_rival and k % 4 == 0 { 0.0 } else { after[row][k] })
    loudest[row % 4] = row_of(k => larger(loudest[row % 4][k], counted[k]))
    totals[row % 4] = spectrum.plus(totals[row % 4], counted)
  }

  (top, total) = (by_stream(loudest, larger), by_stream(totals, (a, b) => a + b))
  row_of(
    k => larger(
      larger(faintest_rise, top[k] * share_of_loudest),
      total[k] * ((1.0 - sum_error) * times_the_mean / F32(bins)),
    )
  )
}

// Joins all of each stream's numbers, and gives the result to each of its lanes.
inline fn by_stream(parts: [Row; 4], join: fn(F32, F32) -> F32) -> Row {
  one = row_of(k => join(join(parts[0][k], parts[1][k]), join(parts[2][k], parts[3][k])))
  two = row_of(k => join(one[k], one[k ^ 1]))
  row_of(k => join(two[k], two[k ^ 2]))
}

inline fn larger(a: F32, b: F32) -> F32 {
  if a > b { a } else { b }
}

inline fn lanes_above(rise: Row, bar: Row) -> u16 { masks.bitmask_x16(k => rise[k] > bar[k]) }

// Times a peak by the top of a parabola through its rise and the rises on each side.
inline fn peak_at(frame: Int, bin: Bin, rises: Rises) -> Peak {
  strength = rises[near_frames]
  (climb, drop) = (strength - rises[near_frames - 1], strength - rises[near_frames + 1])
  ticks = (F32(ticks_per_frame) * 0.5 * (climb - drop) / (climb + drop)).round()
  shift = ticks.to_int() else panic("a peak is above its neighbors")
  Peak { frame, tick: frame * ticks_per_frame + shift, bin: u8(bin), strength }
}
