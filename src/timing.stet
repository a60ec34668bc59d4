// Votes only give a play's speed roughly. This finds it to a fraction of a sample over the whole
// play, so that the track can be played just as it aired, and compared with the air as any other
// is.
//
// Short blocks of the track match the air even at a speed that's a little off, each at its own lag.
// Those lags lie along a line, whose slope is the error. It's found from a couple of seconds, and
// then from ever longer spans.
import math
import cpu/simd512
import ./drift { quarters, search_radius }
import ./onsets
import ./peaks { Peak, bends_per_bin, larger, samples_per_tick, ticks_per_frame }
import ./spectrum { bins, hop }
import ./speeds { Pace, Speed, one }
import ./wav { Audio, sample_rate }
import ./waveform { trusted_share }

// A track airs at this `pace` from sample `origin` of the recording.
pub data Timing { origin: Int, pace: Pace }

// Returns the timing that has the track at `place`, in parts of a sample, at the recording's sample
// `at`.
pub fn Timing.through(at: Int, place: i128, speed: Speed) -> Timing {
  time = (place + (one + speed) / 2).floor_div(one + speed)
  Timing { origin: at - Int(time), pace: Pace { speed, phase: Int(place - time * (one + speed)) } }
}

pub fn Timing.place_at(self, at: Int) -> i128 {
  i128(at - @origin) * (one + @pace.speed) + @pace.phase
}

// These are the sample and the frame of the track that air at one of the recording's samples.
pub fn Timing.sample_at(self, at: Int) -> Int { Int((@place_at(at) + one / 2) >> 32) }
pub fn Timing.frame_at(self, at: Int) -> Int { @sample_at(at).floor_div(hop) }

// Returns a peak of the recording as it would be in the track, unless it's then too high.
pub inline fn Timing.in_track(self, peak: Peak) -> Peak? {
  tick =
    (@sample_at(peak.tick * samples_per_tick) + samples_per_tick / 2).floor_div(samples_per_tick)
  scale = F32(one / bends_per_bin) / F32(one + @pace.speed)
  bin = try (F32(bends_per_bin * Int(peak.bin) + peak.bend) * scale + 0.5).to_int(0, bins - 1)
  frame = (tick + ticks_per_frame / 2).floor_div(ticks_per_frame)
  Peak { frame, tick, bin: u8(bin), strength: peak.strength }
}

// Each span is this many times as long as the last.
const growth = 4

// In less than this, a slip could pass for nearly any speed.
const shortest_span = sample_rate / 2

// Returns ever longer spans of the recording around sample `at`, from one of `size` samples to all
// that the track could be on for.
pub fn Timing.spans(self, air: Audio, track: Audio, at: Int, size: Size) -> List<(Int, Int)> {
  (start, end) = (max(@origin, 0), min(@origin + @pace.time_for(track.size), air.size))
  if end - start < shortest_span { return [] }

  var sizes: List<Int> = [min(size, end - start)]
  while sizes.last() is some(last) and last < end - start {
    sizes.push(min(growth * last, end - start))
  }

  sizes.map(span => {
    from = (at - span / 2).clamp(start, end - span)
    (from, from + span)
  })
}

// The timing was found over `span` samples, and its speed may be off by `doubt`. The track explains
// this `share` of the air for a couple of seconds. `is_lasting` says that it goes on beyond them,
// or that there's no more of it.
pub data Found { timing: Timing, span: Int, doubt: Int, share: F64, is_lasting: Bool }

// Says whether its speed may be no more than `most` either way, plus what a recorder can drift.
pub fn Found.is_within(self, most: Speed) -> Bool {
  @timing.pace.speed.abs() <= most + drift.most_drifted(one + most) + @doubt
}

// Votes don't agree at a speed that's much further off than this.
pub const greatest_doubt = one / 100

// Finds the timing of a track that's on air around sample `at`. A `guess` has to place it about as
// well as votes do there, and its speed may be off by `doubt`.
pub fn find(air: Audio, track: Audio, guess: Timing, at: Int, doubt: Speed) -> Found? {
  exact = by_waveform(air, track, guess, at, doubt) else return onsets.follow(air, track, guess, at)
  if exact.is_sure() and exact.share >= trusted_share { return exact }

  rough = onsets.follow(air, track, guess, at) else return exact

  // Slips tilt a line through the notes' starts, and in a short play they leave the waveform
  // unsure.
  may_slip = exact.is_sure() or rough.span <= 2 * growth * first_span
  tilt = if may_slip { 2 * drift.most_slipped * one / rough.span } else { 0 }
  is_wrong = (exact.timing.pace.speed - rough.timing.pace.speed).abs() > rough.doubt + tilt
  if is_wrong or rough.span > 2 * growth * exact.span { return rough }

  Found {
    ..exact,
    doubt: if exact.is_sure() {
      exact.doubt
    } else {
      min(rough.doubt, borne_out_error * one / exact.span)
    },
    is_lasting: exact.is_lasting or rough.is_lasting,
  }
}

fn Found.is_sure(self) -> Bool { @is_lasting and @doubt <= sure_error * one / @span }

// If a track explains less of the air than this, it may not be there at all.
const least_share = 0.12

// Another tune can match a track well for two seconds, but hardly this well in the seconds around.
const lasting_share = 0.08

// An echo moves each note by its own lag. A line is only sure if it has this much of what the
// blocks would score at their own best lags.
const sure_share: F32 = 0.8

const block_size = 512
const first_span = 2 * sample_rate
const blocks_per_span = 24

// By how many samples a line may be off over its span, if it's sure, if only the notes' starts bear
// it out, and if nothing does.
const sure_error = 6
const borne_out_error = 24
const unsure_error = 100

fn by_waveform(air: Audio, track: Audio, guess: Timing, at: Int, doubt: Speed) -> Found? {
  spans = guess.spans(air, track, at, first_span)
  (start, end) = try spans.first()
  var search = Search { air, track, timing: guess }, size = end - start
  search.add_blocks(start, size, size / block_size)
  search.adjust(search_radius, 2 * quarters, doubt * size / one + 1, :never)

  // A slip can pass for a change of speed, so from here on the line may have steps.
  search.adjust(near_radius, 2, near_radius / 2, :allowed)
  share = search.total / F64(search.blocks.size)
  if share < least_share { return none }

  var is_lasting = spans.size == 1, is_sure = search.is_sure
  for (from, to) in spans[1..] {
    before = copy search
    search.add_blocks(from, to - from, blocks_per_span)
    search.adjust(near_radius, 2, sure_error * growth, :allowed)
    if search.total - before.total < lasting_share * F64(search.blocks.size - before.blocks.size) {
      search = before
      break
    }

    // Further out, more of the blocks may not have aired.
    if not is_lasting { is_sure = search.is_sure }
    (size, is_lasting) = (to - from, true)
  }

  search.polish()
  error = if is_sure { sure_error } else { unsure_error }
  Found { timing: search.timing, span: size, doubt: error * one / size, share, is_lasting }
}

// How far from the line a block is looked for, which is a little over any slip.
const near_radius = 48

// `blocks` has where each starts in the recording, in order, and `total` is what they score at the
// `timing`. `sign` is negative if the recording is upside down. `is_sure` says that the blocks
// agree on the line.
type Search {
  air: read Audio,
  track: read Audio,
  timing: Timing,
  blocks: List<Int> = [],
  sign: F32 = 1.0,
  total: F64 = 0.0,
  is_sure: Bool = false,
}

// Spreads blocks over `size` samples from `start`, apart from where it has some.
fn Search.add_blocks(edit self, start: Int, size: Int, count: Int) {
  all = List.filled_by(count, n => start + (size - block_size) * n / (count - 1))
  (first, last) = (@blocks.first() else start + size, @blocks.last() else start + size)
  @blocks =
    all.filter(at => at + block_size <= first) + @blocks + all.filter(at => at >= last + block_size)
}

type Slips = never | allowed

// A slip has to gain as much as a clear block scores.
const slip_price: F32 = 1.0

// Moves the timing to the best line that's within `radius` samples of it in the middle of the
// blocks. From the first block to the last, a line rises by up to `most` samples, in steps of some
// quarters.
fn Search.adjust(edit self, radius: Size, step: Size, most: Size, slips: Slips) {
  (first, last) = (@blocks[0], @blocks[@blocks.size - 1])
  (middle, width) = ((first + last) / 2, last - first)
  reach = radius + most / 2 + 1
  scores = @blocks.map(at => @scores_at(at, reach))
  var sums = List.filled(2 * quarters * radius, F32(0)), best = (F32(-1), 0)
  for n in 0..=2 * (quarters * most / step) {
    // Of lines that score alike, the flattest comes first.
    rise = step * if n % 2 == 0 { n / 2 } else { -(n + 1) / 2 }
    starts = @blocks.map(at => quarters * (reach - radius) + shift(rise, at - middle, width))
    top = if slips is :allowed {
      add_with_slips(scores, starts, edit sums)
    } else {
      add_straight(scores, starts, edit sums)
    }

    if top > best.0 { best = (top, rise) }
  }

  // Of a line with steps, this keeps the part that scores most.
  rise = best.1
  starts = @blocks.map(at => quarters * (reach - radius) + shift(rise, at - middle, width))
  _ = add_straight(scores, starts, edit sums)
  peak = sums.find_max_by(sum => if slips is :never { sum.abs() } else { sum })
    else panic("there are lags")
  if sums[peak] < 0.0 and slips is :never { @sign = -1.0 }

  @move(middle, F64(peak - quarters * radius) + fraction_at(sums, peak), F64(rise) / F64(width))
  @total = F64(best.0)
  @is_sure = best.0 >= sure_share * scores.sum(row => largest(row))
}

// Moves the line by `lag` quarters at the block that starts `at` some sample, and tilts it by
// `slope` quarters in each sample.
fn Search.move(edit self, at: Int, lag: F64, slope: F64) {
  quarter = F64(one + @timing.pace.speed) / F64(quarters)
  later = (lag * quarter).to_int() else panic("a lag is small")
  slower = (slope * quarter).to_int() else panic("a slope is small")
  middle = at + block_size / 2
  @timing = Timing.through(middle, @timing.place_at(middle) - later, @timing.pace.speed - slower)
}

// Even a quarter of a sample spoils the match of a high note. This fits the line to the tops of the
// blocks that are near it, by least squares. Clear blocks with sharp tops count for most.
fn Search.polish(edit self) {
  var found = List<Top>()
  for at in @blocks {
    near = @scores_at(at, 1)[1..2 * quarters]
    peak = near.find_max_by(score => score) else panic("there are lags")
    if 0 < peak < near.size - 1 and near[peak] > 0.0 {
      weight = F64(near[peak]).powi(2) * F64(2.0 * near[peak] - near[peak - 1] - near[peak + 1])
      found.push(Top {
        at: F64(at),
        lag: F64(peak + 1 - quarters) + fraction_at(near, peak),
        weight,
      })
    }
  }

  total = found.sum(top => top.weight)
  if not (total > 0.0) { return }

  (middle, lag) =
    (found.sum(top => top.weight * top.at) / total, found.sum(top => top.weight * top.lag) / total)

  // Tops that are bunched together say little about the slope.
  width = F64(@blocks[@blocks.size - 1] - @blocks[0])
  spread = found.sum(top => top.weight * (top.at - middle).powi(2)) + total * (width / 30.0).powi(2)
  slope = found.sum(top => top.weight * (top.at - middle) * top.lag) / spread
  @move(middle.to_int() else panic("it's among the blocks"), lag, slope)
}

data Top { at: F64, lag: F64, weight: F64 }

simd fn largest(row: [F32]) -> F32 {
  var tops = [F32(0); lanes]
  for from in 0..row.size.round_down(lanes) by lanes {
    part = row[from..from + lanes]
    for k in 0..lanes { tops[k] = larger(tops[k], part[k].abs()) }
  }

  top_of(tops)
}

// How many quarters a line has risen by some `distance` from its middle, to the nearest.
fn shift(rise: Int, distance: Int, width: Int) -> Int {
  (2 * rise * distance + width).floor_div(2 * width)
}

// Returns how far past `peak` the top of a parabola through it and its neighbors is.
fn fraction_at(sums: [F32], peak: Size) -> F64 {
  if not (0 < peak < sums.size - 1) { return 0.0 }

  (climb, drop) = (F64(sums[peak] - sums[peak - 1]), F64(sums[peak] - sums[peak + 1]))
  if climb * drop > 0.0 { 0.5 * (climb - drop) / (climb + drop) } else { 0.0 }
}

// Adds up the blocks' scores from their `starts` on, and returns the largest sum of either sign.
simd fn add_straight(scores: [List<F32>], starts: [Int], edit sums: [F32]) -> F32 {
  simd512.enable()
  sums.fill(0.0)
  for n, start in starts {
    row = scores[n][start..start + sums.size]
    for at in 0..sums.size { sums[at] += row[at] }
  }

  largest(sums)
}

// Returns the best sum of a line that may slip to any other lag.
simd fn add_with_slips(scores: [List<F32>], starts: [Int], edit sums: [F32]) -> F32 {
  simd512.enable()
  sums.fill(0.0)
  var top: F32 = 0.0
  for n, start in starts {
    var tops = [top - slip_price - 1.0; lanes]
    for from in 0..sums.size by lanes {
      added = scores[n][start + from..start + from + lanes]
      edit row = sums[from..from + lanes]
      for k in 0..lanes { row[k] = larger(row[k], top - slip_price) + added[k] }
      for k in 0..lanes { tops[k] = larger(tops[k], row[k]) }
    }

    top = top_of(tops)
  }

  top
}

// How many lags are tried at once.
const lanes = 64

inline fn top_of(row: [F32; lanes]) -> F32 {
  var tops = [F32(0); 16]
  for k in 0..16 {
    tops[k] = larger(larger(row[k], row[k + 16]), larger(row[k + 32], row[k + 48]))
  }

  var four = [F32(0); 4]
  for k in 0..4 {
    four[k] = larger(larger(tops[k], tops[k + 4]), larger(tops[k + 8], tops[k + 12]))
  }

  larger(larger(four[0], four[1]), larger(four[2], four[3]))
}

// Returns the share of the air that a block explains at each quarter, for `reach` samples on each
// side. It's negative where they're out of phase.
fn Search.scores_at(self, at: Int, reach: Size) -> List<F32> {
  known = @track.played(@timing.pace, at - @timing.origin, at - @timing.origin + block_size)
  wide = reach + drift.taps / 2
  heard = @air.read(at - wide, at + wide + block_size + lanes).map(sample => F32(sample))
  drift.in_quarters(wav.quantize(matches(known, heard)))
    .map(each => { @sign * each * each.abs() / (perfect * perfect) })
}

const perfect: F32 = 30_000.0

// Returns how well a block matches the air at each lag, from `-perfect` to `perfect`.
simd fn matches(known: [F32], heard: [F32]) -> List<F32> {
  simd512.enable()
  own = F64(math.dot(known, known)) + 1.0
  var out = List<F32>(), loudness = heard[..known.size].sum(each => F64(each) * F64(each)) + 1.0
  for from in 0..=heard.size - known.size - lanes by lanes {
    var products = [F32(0); lanes]
    for n, sample in known {
      row = heard[from + n..from + n + lanes]
      for k in 0..lanes { products[k] += sample * row[k] }
    }

    for k in 0..lanes {
      out.push(perfect * products[k] / F32(own * loudness).sqrt())
      (gone, next) = (F64(heard[from + k]), F64(heard[from + k + known.size]))
      loudness += next * next - gone * gone
    }
  }

  out
}
