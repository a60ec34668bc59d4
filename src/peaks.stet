// Finds the prominent pitches in audio. A peak is where a pitch rises faster than any that's near
// it in pitch and time. A note's start is a far sharper moment than its loudest point is.
//
// Frame n is centered on sample n * hop. Its peaks depend only on the samples around it, so they're
// the same however the audio is divided up.
import masks
import cpu/simd512
import ./spectrum {
  Analyzer, Bin, Row, Spectrum, Stream, bins, hop, hop_bytes, magnitude, row_of, rows, streams,
}
import ./wav { Audio }

// A peak is timed more finely than by its frame, because a recording's frames don't line up with a
// track's.
pub const ticks_per_frame = 8
pub const samples_per_tick = hop / ticks_per_frame

// Its pitch is finer than a bin too, so that it can be moved to another speed.
pub const bends_per_bin = 32

// `tick` is within half a frame of `frame`, and `bend` is how far its pitch is above `bin`.
pub data Peak { frame: Int, tick: Int, bin: u8, bend: i8 = 0, strength: F32 }

// A peak beats all that's this near it.
const near_frames = 2
const near_bins = 3

const lowest_bin = 8  // Below 125 Hz, a bin holds several notes.
const highest_bin = bins - near_bins - 1

// A peak's rise has to pass all three of these.
const faintest_rise: F32 = 1000.0  // An amplitude of about 4.
const share_of_loudest: F32 = 0.2
const times_the_mean: F32 = 2.5  // Noise seldom rises this far.

// How many hops of audio it takes, on each side of some frames, to find their peaks.
const margin = near_frames + 2

// A frame's rise is from the spectrum before it to the one after, so its peaks depend on this many.
const history = 2 * near_frames + 3

// A stream's audio is read this many hops at a time, so that it's still in the cache when it's
// used.
const hops_per_read = 129

// Returns the peaks of the frames from `first` up to `end`, by frame and then by pitch. `fill` has
// to give the audio's bytes, from some sample on.
//
// The frames are split into a stretch for each stream, and the streams step through them together.
pub fn find<E>(first: Int, end: Int, fill: fn(Int, edit [u8]) fails E) -> List<Peak> {
  require first <= end

  // The box puts its rows on cache lines. On the stack, each would straddle two.
  var search = Box.of(Search { first, stretch: (end - first).ceil_div(streams) })
  steps = search.stretch + history
  var bytes = List.filled(streams * min(steps, hops_per_read) * hop_bytes, u8(0))
  while search.step < steps {
    size = min(steps - search.step, hops_per_read) * hop_bytes
    for stream in 0..streams {
      start = first + stream * search.stretch + search.step - margin
      fill(start * hop, edit bytes.chunk(stream, size))
    }

    search.add(bytes, size)
  }

  var found = search.found.flatten()
  found.truncate(found.partition_point(peak => peak.frame < end))
  found
}

pub fn of(audio: Audio, first: Int, end: Int) -> List<Peak> {
  find(first, end, (start, edit bytes) => audio.read_into(start, edit bytes))
}

// Four bins in a row are all near each other, so only the one that rose most can be a peak. The
// search begins with those *tops*, which take a quarter of the rows.
const top_rows = rows / 4
const near_slots = 2 * near_frames + 1
type Tops = [Row; top_rows]

// `step` counts the hops that each stream has taken, and picks the oldest slot in each of the
// rings.
type Search {
  spectra: [Spectrum; history] = [spectrum.silence; history],
  tops: [Tops; near_slots] = [[spectrum.zero; top_rows]; near_slots],
  floors: [Row; near_slots] = [spectrum.zero; near_slots],
  analyzer: Analyzer = Analyzer(),
  first: Int,
  stretch: Size,
  step: Size = 0,
  found: List<List<Peak>> = List.filled(streams, List<Peak>()),
}

// Takes `size` more bytes of each stream.
simd fn Search.add(edit self, bytes: [u8], size: Size) {
  simd512.enable()
  for at in 0..size by hop_bytes {
    @analyzer.advance(bytes[at..], size, edit @spectra[@step % history])
    @take_step()
  }
}

// The newest spectrum gives the rises of the frame before it, and so the peaks of an earlier one.
inline fn Search.take_step(edit self) {
  (before, after, slot) = ((@step + history - 2) % history, @step % history, @step % near_slots)
  @floors[slot] = measure(@spectra[before], @spectra[after], edit @tops[slot])
  @step += 1
  if @step <= history { return }

  middle = (@step + near_frames) % near_slots
  floor = copy @floors[middle]
  var winners = [u16(0); top_rows]
  for row in 0..top_rows {
    var bar = floor
    for n in 1..near_slots {
      bar = row_of(k => larger(bar[k], @tops[(middle + n) % near_slots][row][k]))
    }

    winners[row] = masks.bitmask_x16(k => @tops[middle][row][k] > bar[k])
  }

  // One loop over all the rows' bits has just one branch to guess.
  var left = masks.bitmask_x16(row => winners[row] != 0)
  while left != 0 {
    row = left.trailing_zeros()
    lane = winners[row].trailing_zeros()
    winners[row] &= winners[row] - 1
    left ^= u16(winners[row] == 0) << row
    if @peak_at(4 * row, lane, @tops[middle][row][lane], @floors[middle][lane]) is some(peak) {
      insert_in_order(edit @found[lane / 4], peak)
    }
  }
}

// The spectrum that's some frames after the one whose peaks are being found.
inline fn Search.spectrum(self, offset: Int) -> read Spectrum {
  @spectra[(@step % history + history / 2 + offset) % history]
}

inline fn Search.rise(self, offset: Int, stream: Stream, bin: Bin) -> F32 {
  magnitude(@spectrum(offset + 1), stream, bin) - magnitude(@spectrum(offset - 1), stream, bin)
}

// Gives the whole test to a top of this `strength`, which has beaten those of the nearby frames.
inline fn Search.peak_at(self, row: Size, lane: Size, strength: F32, floor: F32) -> Peak? {
  // A tie may give any of the four bins, but then there's no peak.
  var line = 0
  for n in 1..4 {
    line |= n * Int(@spectrum(1)[row + n][lane] - @spectrum(-1)[row + n][lane] >= strength)
  }

  (stream, bin) = (lane / 4, spectrum.bin_at(row, lane) + line)
  if bin < lowest_bin or bin > highest_bin { return none }

  var bar = floor
  for other in -near_bins..=near_bins {
    if other == 0 { continue }
    var highest = @rise(-near_frames, stream, bin + other)
    for offset in 1 - near_frames..=near_frames {
      highest = larger(highest, @rise(offset, stream, bin + other))
    }

    bar = larger(bar, highest)
  }

  if strength <= bar { return none }
  if strength <= floor * (1.0 + 3.0 * sum_error) and strength <= mean_floor(@spectrum(1), stream) {
    return none
  }

  shift = top_between(@rise(-1, stream, bin), strength, @rise(1, stream, bin), ticks_per_frame)
  bend = top_between(@rise(0, stream, bin - 1), strength, @rise(0, stream, bin + 1), bends_per_bin)
  frame = @first + stream * @stretch + @step - history - 1
  Peak { frame, tick: frame * ticks_per_frame + shift, bin: u8(bin), bend: i8(bend), strength }
}

// Returns how many `parts` of a step past a peak the top of a parabola through it and its neighbors
// is.
inline fn top_between(before: F32, peak: F32, after: F32, parts: Int) -> Int {
  (climb, drop) = (peak - before, peak - after)
  (F32(parts) * 0.5 * (climb - drop) / (climb + drop)).round().to_int()
    else panic("a peak is above its neighbors")
}

// A frame's peaks are found in the order of the spectrum's rows.
inline fn insert_in_order(edit found: List<Peak>, peak: Peak) {
  found.push(peak)
  for at in reverse 1..found.size {
    if (found[at - 1].frame < peak.frame) | (found[at - 1].bin < peak.bin) { break }
    found.swap(at - 1, at)
  }
}

// The floor is worked out from this bin up.
const first_rival = lowest_bin - near_bins

// Two sums of a frame's magnitudes, in any orders, differ by less than this share.
const sum_error: F32 = F32(bins) * F32.epsilon()

fn mean_floor(after: Spectrum, stream: Stream) -> F32 {
  var total: F32 = 0.0
  for bin in first_rival..bins { total += magnitude(after, stream, bin) }
  total * (times_the_mean / F32(bins))
}

// Finds a frame's tops. Returns the floor that its peaks have to pass, or very slightly less, since
// it adds in another order than `mean_floor` does.
simd fn measure(before: Spectrum, after: Spectrum, edit tops: Tops) -> Row {
  simd512.enable()
  var highest = spectrum.zero, loudest = [spectrum.zero; 4], totals = [spectrum.zero; 4]
  for row in 0..rows {
    rise = spectrum.minus(after[row], before[row])
    highest = if row % 4 == 0 { rise } else { row_of(k => larger(highest[k], rise[k])) }
    if row % 4 == 3 { tops[row / 4] = highest }

    counted = row_of(k => if row < first_rival and k % 4 == 0 { 0.0 } else { after[row][k] })
    loudest[row % 4] = row_of(k => larger(loudest[row % 4][k], counted[k]))
    totals[row % 4] = spectrum.plus(totals[row % 4], counted)
  }

  (top, total) = (by_stream(loudest, larger), by_stream(totals, (a, b) => a + b))
  row_of(
    k => larger(
      larger(faintest_rise, top[k] * share_of_loudest),
      total[k] * ((1.0 - sum_error) * times_the_mean / F32(bins)),
    )
  )
}

// Joins all of each stream's numbers, and gives the result to each of its lanes.
inline fn by_stream(parts: [Row; 4], join: fn(F32, F32) -> F32) -> Row {
  one = row_of(k => join(join(parts[0][k], parts[1][k]), join(parts[2][k], parts[3][k])))
  two = row_of(k => join(one[k], one[k ^ 1]))
  row_of(k => join(two[k], two[k ^ 2]))
}

pub inline fn larger(a: F32, b: F32) -> F32 {
  if a > b { a } else { b }
}
