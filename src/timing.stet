// Votes only give a play's speed roughly. This finds it to a fraction of a sample over the whole
// play, so that the track can be played just as it aired, and compared with the air as any other
// is.
//
// Short blocks of the track match the air even at a speed that's a little off, each at its own lag.
// Those lags lie along a line, whose slope is the error. It's found from a couple of seconds, and
// then from ever longer spans.
import math
import cpu/simd512
import ./drift { quarters, search_radius }
import ./peaks { larger }
import ./sounds
import ./speeds { Pace, Range, Speed, one }
import ./wav { Audio, sample_rate }

// A track airs at this `pace` from sample `origin` of the recording.
pub data Timing { origin: Int, pace: Pace }

// Returns the timing that has the track at `place`, in parts of a sample, at the recording's sample
// `at`.
pub fn Timing.through(at: Int, place: i128, speed: Speed) -> Timing {
  time = (place + (one + speed) / 2).floor_div(one + speed)
  Timing { origin: at - Int(time), pace: Pace { speed, phase: Int(place - time * (one + speed)) } }
}

pub fn Timing.place_at(self, at: Int) -> i128 {
  i128(at - @origin) * (one + @pace.speed) + @pace.phase
}

// A recorder's clock may be this fast or slow.
const most_drift = one / 10_000

// Says whether a speed that was measured over `span` samples may really be `most` or less.
pub fn is_within(speed: Speed, most: Int, span: Int) -> Bool {
  i128(speed.abs() - most) * span <= 4 * one
}

pub fn is_in_range(speed: Speed, range: Range, span: Int) -> Bool {
  is_within(speed, range.most + most_drift + range.most / 10_000, span)
}

// Votes don't agree at a speed that's much further off than this.
pub const greatest_doubt = one / 100

// If a track explains less of the air than this, it may not be there at all.
const least_share = 0.12

// Another tune can match a track well for two seconds, but hardly this well in the seconds around.
const lasting_share = 0.08

// The track explains this `share` of the air for a couple of seconds. `is_lasting` says that it
// goes on beyond them, or that there's no more of it.
pub data Found { timing: Timing, share: F64, is_lasting: Bool }

const block_size = 512
const first_span = 2 * sample_rate

// Each span is this many times as long as the last, and adds about this many blocks.
const growth = 4
const blocks_per_span = 24

// Finds the timing of a track that's on air around sample `at`. A `guess` has to place it about as
// well as votes do there, and its speed may be off by `doubt`.
pub fn find(air: Audio, track: Audio, guess: Timing, at: Int, doubt: Speed) -> Found? {
  (start, end) =
    (max(guess.origin, 0), min(guess.origin + guess.pace.time_for(track.size), air.size))
  var span = min(first_span, end - start)
  if span < 2 * block_size { return none }

  var search = Search { air, track, timing: guess }
  search.add_blocks((at - span / 2).clamp(start, end - span), span, span / block_size)
  search.adjust(search_radius, 2 * quarters, doubt * span / one + 1, :never)

  // A slip can pass for a change of speed, so from here on the line may have steps.
  search.adjust(near_radius, 2, near_radius / 2, :allowed)
  share = search.total / F64(search.blocks.size)
  if share < least_share { return none }

  var is_lasting = true
  while span < end - start {
    before = copy search
    span = min(growth * span, end - start)
    search.add_blocks((at - span / 2).clamp(start, end - span), span, blocks_per_span)
    search.adjust(near_radius, 2, 4 * growth, :allowed)
    if search.total - before.total < lasting_share * F64(search.blocks.size - before.blocks.size) {
      (search, is_lasting) = (before, span > growth * first_span)
      break
    }
  }

  search.adjust(near_radius, 1, 1, :allowed)
  Found { timing: search.timing, share, is_lasting }
}

// How far from the line a block is looked for, which is a little over any slip.
const near_radius = 48

// `blocks` has where each starts in the recording, in order, and `total` is what they score at the
// `timing`. `sign` is negative if the recording is
// upside down.
type Search {
  air: read Audio,
  track: read Audio,
  timing: Timing,
  blocks: List<Int> = [],
  sign: F32 = 1.0,
  total: F64 = 0.0,
}

// Spreads blocks over `size` samples from `start`, apart from where it has some.
fn Search.add_blocks(edit self, start: Int, size: Int, count: Int) {
  all = List.filled_by(count, n => start + (size - block_size) * n / (count - 1))
  (first, last) = (@blocks.first() else start + size, @blocks.last() else start + size)
  @blocks =
    all.filter(at => at + block_size <= first) + @blocks + all.filter(at => at >= last + block_size)
}

type Slips = never | allowed

// A slip has to gain as much as a clear block scores.
const slip_price: F32 = 1.0

// Moves the timing to the best line that's within `radius` samples of it in the middle of the
// blocks. From the first block to the last, a line rises by up to `most` samples, in steps of some
// quarters.
fn Search.adjust(edit self, radius: Size, step: Size, most: Size, slips: Slips) {
  (first, last) = (@blocks[0], @blocks[@blocks.size - 1])
  (middle, width) = ((first + last) / 2, last - first)
  reach = radius + most / 2 + 1
  scores = @blocks.map(at => @scores_at(at, reach))
  var sums = List.filled(2 * quarters * radius, F32(0)), best = (F32(-1), 0)
  for n in 0..=2 * (quarters * most / step) {
    // Of lines that score alike, the flattest comes first.
    rise = step * if n % 2 == 0 { n / 2 } else { -(n + 1) / 2 }
    starts = @blocks.map(at => quarters * (reach - radius) + shift(rise, at - middle, width))
    top = if slips is :allowed {
      add_with_slips(scores, starts, edit sums)
    } else {
      add_straight(scores, starts, edit sums)
    }

    if top > best.0 { best = (top, rise) }
  }

  // Of a line with steps, this keeps the part that scores most.
  rise = best.1
  starts = @blocks.map(at => quarters * (reach - radius) + shift(rise, at - middle, width))
  _ = add_straight(scores, starts, edit sums)
  peak = sums.find_max_by(sum => if slips is :never { sum.abs() } else { sum })
    else panic("there are lags")
  if sums[peak] < 0.0 and slips is :never { @sign = -1.0 }

  lag = (F64(peak - quarters * radius) + fraction_at(sums, peak)) / F64(quarters)
  lag_parts = (lag * F64(one + @timing.pace.speed)).to_int() else panic("a lag is small")
  speed = @timing.pace.speed - rise * (one + @timing.pace.speed) / (quarters * width)
  center = middle + block_size / 2
  @timing = Timing.through(center, @timing.place_at(center) - lag_parts, speed)
  @total = F64(sums[peak].abs())
}

// How many quarters a line has risen by some `distance` from its middle, to the nearest.
fn shift(rise: Int, distance: Int, width: Int) -> Int {
  (2 * rise * distance + width).floor_div(2 * width)
}

// Returns how far past `peak` the top of a parabola through it and its neighbors is.
fn fraction_at(sums: [F32], peak: Size) -> F64 {
  if not (0 < peak < sums.size - 1) { return 0.0 }

  (climb, drop) = (F64(sums[peak] - sums[peak - 1]), F64(sums[peak] - sums[peak + 1]))
  if climb * drop > 0.0 { 0.5 * (climb - drop) / (climb + drop) } else { 0.0 }
}

// Adds up the blocks' scores from their `starts` on, and returns the largest sum of either sign.
simd fn add_straight(scores: [List<F32>], starts: [Int], edit sums: [F32]) -> F32 {
  simd512.enable()
  sums.fill(0.0)
  for n, start in starts {
    row = scores[n][start..start + sums.size]
    for at in 0..sums.size { sums[at] += row[at] }
  }

  var tops = [F32(0); lanes]
  for from in 0..sums.size by lanes {
    row = sums[from..from + lanes]
    for k in 0..lanes { tops[k] = larger(tops[k], row[k].abs()) }
  }

  top_of(tops)
}

// Returns the best sum of a line that may slip to any other lag.
simd fn add_with_slips(scores: [List<F32>], starts: [Int], edit sums: [F32]) -> F32 {
  simd512.enable()
  sums.fill(0.0)
  var top: F32 = 0.0
  for n, start in starts {
    var tops = [top - slip_price - 1.0; lanes]
    for from in 0..sums.size by lanes {
      added = scores[n][start + from..start + from + lanes]
      edit row = sums[from..from + lanes]
      for k in 0..lanes { row[k] = larger(row[k], top - slip_price) + added[k] }
      for k in 0..lanes { tops[k] = larger(tops[k], row[k]) }
    }

    top = top_of(tops)
  }

  top
}

// How many lags are tried at once.
const lanes = 64

inline fn top_of(row: [F32; lanes]) -> F32 {
  var tops = [F32(0); 16]
  for k in 0..16 {
    tops[k] = larger(larger(row[k], row[k + 16]), larger(row[k + 32], row[k + 48]))
  }

  var four = [F32(0); 4]
  for k in 0..4 {
    four[k] = larger(larger(tops[k], tops[k + 4]), larger(tops[k + 8], tops[k + 12]))
  }

  larger(larger(four[0], four[1]), larger(four[2], four[3]))
}

// Returns the share of the air that a block explains at each quarter, for `reach` samples on each
// side. It's negative where they're out of phase.
fn Search.scores_at(self, at: Int, reach: Size) -> List<F32> {
  known = @track.played(@timing.pace, at - @timing.origin, at - @timing.origin + block_size)
  wide = reach + drift.taps / 2
  heard = @air.read(at - wide, at + wide + block_size + lanes).map(sample => F32(sample))
  drift.in_quarters(sounds.quantize(matches(known, heard)))
    .map(each => { @sign * each * each.abs() / (perfect * perfect) })
}

const perfect: F32 = 30_000.0

// Returns how well a block matches the air at each lag, from `-perfect` to `perfect`.
simd fn matches(known: [F32], heard: [F32]) -> List<F32> {
  simd512.enable()
  own = F64(math.dot(known, known)) + 1.0
  var out = List<F32>(), loudness = heard[..known.size].sum(each => F64(each) * F64(each)) + 1.0
  for from in 0..=heard.size - known.size - lanes by lanes {
    var products = [F32(0); lanes]
    for n, sample in known {
      row = heard[from + n..from + n + lanes]
      for k in 0..lanes { products[k] += sample * row[k] }
    }

    for k in 0..lanes {
      out.push(perfect * products[k] / F32(own * loudness).sqrt())
      (gone, next) = (F64(heard[from + k]), F64(heard[from + k + known.size]))
      loudness += next * next - gone * gone
    }
  }

  out
}
