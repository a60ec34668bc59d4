// A recorder's clock isn't perfect, so a play slides out of step with its track as it goes on. This
// finds by how much, and straightens the air, so that `waveform` can compare it with the track.
//
// A *lag* is how much further along than expected a part of the track aired.
import math { pi }
import cpu/simd512
import ./spectrum { hop }
import ./wav { Audio, sample_rate }
import ./waveform { Fit, rough_error, trusted_share }

// A recording may run 100 parts in a million fast or slow. Returns that share of an amount.
pub fn most_drifted(amount: Int) -> Int { amount / 10_000 }

// It may also lose or double this many samples in a play.
pub const most_slipped = 40

// The greatest lag that can build up over so many samples, with a few to spare for rounding.
pub fn allowance(distance: Size) -> Size { most_drifted(distance) + most_slipped + 2 }

// The air beside a track whose first sample is expected at `origin`. Both are counted from the
// track's sample `start`, toward one of its ends. If it has a `turn`, that goes on without end.
pub data View {
  air: read Audio,
  track: read Audio,
  turn: Size? = none,
  origin: Int,
  start: Int,
  toward: End,
}

pub type End = head | tail

fn View.heard(self, near: Int, far: Int) -> List<i16> {
  @read(@air, none, @origin + @start, near, far)
}

fn View.known(self, near: Int, far: Int) -> List<i16> { @read(@track, @turn, @start, near, far) }

fn View.read(self, audio: Audio, turn: Size?, start: Int, near: Int, far: Int) -> List<i16> {
  (from, to) = if @toward is :head {
    (start - far, start - near)
  } else {
    (start + near, start + far)
  }

  var samples = if turn is some(size) {
    audio.read_looped(size, from, to)
  } else {
    audio.read(from, to)
  }

  if @toward is :head { samples.reverse() }
  samples
}

// Returns the view from sample `at` on, where it has this lag.
fn View.moved(self, at: Int, lag: Int) -> View {
  sign = if @toward is :head { -1 } else { 1 }
  View { ..self, origin: @origin + sign * lag, start: @start + sign * at }
}

// Returns the best fit with no drift, and its lag.
fn View.fit(self, near: Int, far: Int, radius: Size) -> (Fit, Int) {
  claim if succeeds { result.1.abs() <= radius }

  fitted = waveform.fit(@heard(near - radius, far + radius), @known(near, far))
  (fitted, fitted.lag - radius)
}

// How far from the votes' origin the exact one is looked for.
pub const search_radius = 3 * hop / 2

// How a part of a track fits the air, at about this `lag`. `is_steady` says that it doesn't drift.
pub data Placed { fitted: Fit, lag: Int, is_steady: Bool }

// A fit that's this near to another, or to a perfect one, leaves nothing for drift to explain.
const small_share = 0.03

// Finds where a view's first `size` samples aired, and allows for drift inside them.
pub fn place(view: View, size: Size) -> Placed {
  (straight, straight_lag) = view.fit(0, size, search_radius)
  var best = Placed { fitted: straight, lag: straight_lag, is_steady: true }, tried = List<Int>()

  // After a slip, a wrong lag can fit the whole better than the right ones do, so each quarter
  // gets a say too.
  for (from, to) in [(0, 4), (0, 1), (1, 2), (2, 3), (3, 4)] {
    if best.fitted.share >= 1.0 - small_share { break }

    (rough, lag) = if to - from == 4 {
      (straight, straight_lag)
    } else {
      view.fit(size * from / 4, size * to / 4, search_radius)
    }

    if tried.any(each => 2 * (each - lag).abs() < most_slipped) { continue }

    tried.push(lag)
    course = Course.over(view, size, lag, search_radius + allowance(size), rough)
    fitted = course.fit(view, 0, size)

    // A course does a little better on an echo or in noise, too.
    margin = if fitted.share >= trusted_share { small_share } else { straight.share / 2.0 }
    if fitted.share > max(best.fitted.share, straight.share + margin) {
      best = Placed { fitted, lag: course.lag_at(size / 2), is_steady: false }
    }
  }

  best
}

// How many samples of a track `aired`, and their `lag` by the end of those.
pub data Extent { aired: Size, lag: Int }

// Returns how many of a view's first `size` samples aired, as `waveform.extent` does. The track was
// `placed` so many samples `behind` them.
pub fn extent(view: View, size: Size, behind: Int, placed: Placed, patience: Int) -> Extent {
  require placed.fitted.share > 0.0, behind + size >= 0
  claim if succeeds {
    result.aired <= size and result.lag.abs() <= allowance(behind + size)
  }

  fitted = placed.fitted
  anchor = find_anchor(view, behind, fitted)
  var course = Course(anchor, allowance(behind + size), fitted)
  if not placed.is_steady or anchor.lag != 0 { return course.extent(view, size, patience) }

  straight = waveform.extent(
    size,
    fitted,
    patience,
    (near, far) => view.heard(near, far),
    (near, far) => view.known(near, far),
  )

  if straight == size { return Extent { aired: size, lag: 0 } }

  // What looks like a cut may be a slip. If the track came back much later than that, and far from
  // its end, it would have had more votes.
  is_near_end = size - straight < patience + rough_error
  slipped = course.extent(view, size, if is_near_end { patience } else { sample_rate })
  if course.is_slip(view, straight, slipped.aired) {
    slipped
  } else {
    Extent { aired: straight, lag: 0 }
  }
}

// A track is alone on the air for `size` samples, with these `lags` in each whole second. It was
// `fitted` in one of the last.
pub data ClearRun { size: Size, lags: List<Int>, fitted: Fit }

// Follows a view for up to `limit` samples, but not under a voice or across a gap. Returns none if
// the track isn't clear in the first second, anywhere near where it's expected.
pub fn clear_run(view: View, limit: Int) -> ClearRun? {
  var (fitted, lag) = view.fit(0, sample_rate, search_radius)
  if 2.0 * fitted.share < trusted_share { return none }

  var lags = List<Int>()
  while (lags.size + 1) * sample_rate + lag <= limit {
    here = view.moved(lags.size * sample_rate, lag)
    placed = here.clear_second(fitted) else break
    lag += placed.lag
    lags.push(lag)
    if placed.fitted.share >= min(fitted.share, 1.0 - small_share) { fitted = placed.fitted }
  }

  if lags.is_empty() { return none }

  // The edge is in the last second that was nearly all clear, or in the next. At another lag, a
  // note of what follows could pass for the track, so a slip there has to last.
  from = (lags.size - 1) * sample_rate
  (last, size) = (view.moved(from, lag), min(2 * sample_rate, limit - from - lag))
  (edge, slipped) =
    (last.clear_edge(size, nearby, fitted), last.clear_edge(size, allowance(size), fitted))
  ClearRun { size: from + if slipped - edge > moment { slipped } else { edge }, lags, fitted }
}

// Returns for how many of `size` samples the track is alone, at lags up to `limit`.
fn View.clear_edge(self, size: Size, limit: Size, fitted: Fit) -> Size {
  course = Course.over(self, size, 0, limit, fitted)
  end = course.lost_by(self, size) else size
  waveform.clean_extent(course.straightened(self, 0, end), @known(0, end), fitted)
}

// Drift with no slip changes the lag by less than this in two seconds.
const nearby = 2

// Returns how the track fits a view's first second, if it's alone there. `usual` is how it fitted
// just before.
fn View.clear_second(self, usual: Fit) -> Placed? {
  steady = Placed { fitted: @fit(0, sample_rate, 0).0, lag: 0, is_steady: true }
  if steady.fitted.share >= 1.0 - small_share { return steady }

  placed = place(self, sample_rate)
  if (not placed.is_steady or placed.lag != 0)
      and placed.fitted.share >= trusted_share
      and placed.lag.abs() <= allowance(sample_rate) {
    return placed
  }

  course = Course.over(self, sample_rate, 0, nearby, usual)
  if course.lost_by(self, sample_rate) is none { steady } else { none }
}

// A track had this `lag` from its sample `at`.
data Anchor { at: Int, lag: Int }

// Steps back toward where the track was fitted, a second at a time, until it's clear.
fn find_anchor(view: View, behind: Int, fitted: Fit) -> Anchor {
  var at = -sample_rate, previous = 0
  while behind + at > 0 {
    (found, lag) = view.fit(at, at + sample_rate, allowance(behind + at))
    if 2.0 * found.share >= fitted.share {
      // A long note fits at other lags too, so it takes two seconds that agree to show a drift.
      if (lag - previous).abs() <= 2 { return Anchor { at, lag } }
      previous = lag
    }

    at -= sample_rate
  }

  Anchor { at: min(-behind, 0), lag: 0 }
}

// Half a sample spoils the match of a high note, so a course's lags are in quarters.
pub const quarters = 4
const block_size = 128

// The lag of each block from the `anchor` on, which is at most `limit` samples. Of all paths
// through the lags, it takes the one that explains the air best, with a price on each change.
//
// `trials` has the best path so far that ends at each lag. A path only branches off the one that
// was best at the time, and `leaders` has that for the start of each block.
type Course { anchor: Anchor, limit: Size, fitted: Fit, trials: List<Trial>, leaders: List<Trial> }
  claim @trials.all(each => each.is_within(@limit)) and @leaders.all(each => each.is_within(@limit))

// A path that has had this `lag` for the blocks from number `since` up to `until`.
data Trial { lag: Int, since: Int, until: Int, score: F64 = 0.0 }

spec fn Trial.is_within(self, limit: Size) -> Bool { @lag.abs() <= quarters * limit }

fn Course.new(anchor: Anchor, limit: Size, fitted: Fit) -> Course {
  require anchor.lag.abs() <= limit
  claim result.limit == limit

  trials = List.filled_by(2 * quarters * limit + 1, n => {
    Trial { lag: n - quarters * limit, since: -1, until: -1 }
  })

  first = Trial { lag: quarters * anchor.lag, since: 0, until: 0 }
  Course { anchor, limit, fitted, trials, leaders: [first] }
}

// Returns the course of a view's first `size` samples, which sets out with this `lag`.
fn Course.over(view: View, size: Size, lag: Int, limit: Size, fitted: Fit) -> Course {
  var course = Course(Anchor { at: 0, lag }, limit, fitted)
  course.advance(view, size)
  course
}

fn Course.leader(self) -> Trial { @leaders[@leaders.size - 1] }
fn Course.start_of(self, block: Int) -> Int { @anchor.at + block * block_size }
fn Course.block_of(self, at: Int) -> Size { max(at - @anchor.at, 0) / block_size }

// What a block scores if the track explains this share of the air. Under a voice, the few blocks
// between its syllables count for most.
inline fn score_of(share: F32) -> F32 { share / (1.3 - share) }

// What it costs to change the lag by some quarters. A slip takes two clear blocks to pay for.
fn price_of(change: Int) -> F64 { min(0.05 * F64(change.abs()), 5.0) }

// How many lags are tried at once.
const lanes = 32

// Takes in the blocks up to sample `end`.
fn Course.advance(edit self, view: View, end: Int) {
  start = @start_of(@leaders.size - 1)
  if start >= end { return }

  size = (end - start).round_up(block_size)
  radius = allowance(start + size - @anchor.at)
  (low, high) = (max(@anchor.lag - radius, -@limit), min(@anchor.lag + radius, @limit))
  heard = in_quarters(view.heard(start + low - taps / 2, start + size + high + lanes + taps / 2))
  known = view.known(start, start + size).map(sample => F32(F64(sample) * @fitted.gain))
  clear_score = F64(score_of(F32(0.9 * @fitted.share)))
  for from in 0..size by block_size {
    (block, leader) = (known[from..from + block_size], @leader())
    var best = copy leader

    // While the track is clear near the lag that it had, there's no slip to look for.
    for reach in [lanes / 2 - 1, 2 * quarters * @limit] {
      (first, last) =
        (max(leader.lag - reach, quarters * low), min(leader.lag + reach, quarters * high))
      for lag in first..=last by lanes {
        scores = scores_of(block, heard[quarters * (from - low) + lag..])
        @extend(lag, scores[..min(last + 1 - lag, lanes)], edit best)
      }

      if best.score - leader.score >= clear_score { break }
    }

    @leaders.push(best)
  }
}

// Adds a block's `scores` to the paths that end at each lag from `first` on, unless they have it.
fn Course.extend(edit self, first: Int, scores: [F32], edit best: Trial) {
  claim if (old best).is_within(@limit) { best.is_within(@limit) }

  (block, leader, from) = (@leaders.size - 1, @leader(), first + quarters * @limit)
  for at, edit trial in @trials[from..from + scores.size] {
    if trial.until > block { continue }

    branched = leader.score - price_of(trial.lag - leader.lag)
    if trial.until < block or trial.score < branched {
      (trial.since, trial.score) = (block, branched)
    }

    (trial.until, trial.score) = (block + 1, trial.score + F64(scores[at]))
    if trial.score > best.score { best = trial }
  }
}

// Scores a block of the track at each of the first few quarters of the air.
simd fn scores_of(known: [F32], heard: [F32]) -> [F32; lanes] {
  simd512.enable()
  var products = [F32(0); lanes], loudness = [F32(1); lanes], expected = F32(1)
  for at, sample in known {
    row = heard[quarters * at..quarters * at + lanes]
    for k in 0..lanes { products[k] += sample * row[k] }
    for k in 0..lanes { loudness[k] += row[k] * row[k] }
    expected += sample * sample
  }

  var scores = [F32(0); lanes]
  for k in 0..lanes {
    // A voice turns the track down, but nothing turns it up much.
    level = min(max(products[k] / expected, 0.0), 2.0)
    scores[k] = score_of(level * (2.0 * products[k] - level * expected) / loudness[k])
  }

  scores
}

// Under a voice, it can take this long to tell that the lag has changed.
const lookahead = 2 * sample_rate

fn Course.extent(edit self, view: View, size: Size, patience: Int) -> Extent {
  require @fitted.share > 0.0
  claim if succeeds { result.aired <= size and result.lag.abs() <= old @limit }

  var aired = @follow(view, size, size, patience)
  if @doubt_from(view, aired) is some(end) {
    @leaders.truncate(@block_of(end) + 1)
    aired = @follow(view, size, end, patience)
  }

  Extent { aired, lag: @lag_at(aired - block_size) }
}

// Returns how many of `size` samples aired. After sample `end`, the lag stays as it is.
fn Course.follow(edit self, view: View, size: Size, end: Int, patience: Int) -> Size {
  require @fitted.share > 0.0
  claim if succeeds { result <= size }

  waveform.extent(
    size,
    copy @fitted,
    patience,
    (near, far) => {
      @advance(view, min(far + lookahead, end))
      @straightened(view, near, far)
    },
    (near, far) => view.known(near, far),
  )
}

const moment = sample_rate / 4

// Given a choice of lags, the music after a cut can pass for the track under a voice. But a track
// that's under a voice is there in nearly every moment, and other music only matches a note here
// and there. If the course ends like that, this returns where the track was last clear for long.
fn Course.doubt_from(self, view: View, aired: Size) -> Int? {
  var start: Int = aired, clear = 0, sounding = 0, absent = 0
  while clear < waveform.surely_back and start > @anchor.at {
    start -= moment
    found = @fit(view, start, start + moment)
    clear = if @is_clear(found) { clear + moment } else { 0 }
    if 4.0 * found.power >= @fitted.power {
      sounding += 1
      absent += Int(@level(view, start) < 0.08)
    }
  }

  if 20 * absent > sounding { start + clear } else { none }
}

// Returns how loud the track is for a moment, as a share of how loud it was where it was fitted.
fn Course.level(self, view: View, at: Int) -> F64 {
  waveform.level(@straightened(view, at, at + moment), view.known(at, at + moment)) / @fitted.gain
}

// Returns the end of the first moment in which the track sounds, and isn't alone on the air.
fn Course.lost_by(self, view: View, size: Size) -> Size? {
  for at in 0..size by moment {
    end = min(at + moment, size)
    found = @fit(view, end - moment, end)
    if found.share < trusted_share and 20.0 * found.power > @fitted.power { return end }
  }

  none
}

fn Course.is_clear(self, found: Fit) -> Bool { found.share >= trusted_share * @fitted.share }

// Says whether a steady play that seemed to be `cut` had only slipped, if the course goes on to
// `aired`. Just after a clean cut, it has to be nearly as loud as before, since a faint match
// may be chance.
fn Course.is_slip(self, view: View, cut: Size, aired: Size) -> Bool {
  aired > cut + block_size
    and (aired - cut > rough_error
      or @level(view, cut) >= 0.75
      or not @is_clear(@fit(view, cut - moment, cut)))
}

fn Course.fit(self, view: View, near: Int, far: Int) -> Fit {
  waveform.fit(@straightened(view, near, far), view.known(near, far))
}

// Returns the best path's lags, from the one that a sample has to the last.
fn Course.path_from(self, at: Int) -> List<Trial> {
  claim result.all(each => each.is_within(@limit))

  var path: List<Trial> = [@leader()]
  while path[path.size - 1].since > @block_of(at) { path.push(@leaders[path[path.size - 1].since]) }
  path.reversed()
}

// Returns a sample's lag, to the nearest whole one.
fn Course.lag_at(self, at: Int) -> Int {
  (@path_from(at)[0].lag + quarters / 2).floor_div(quarters)
}

// Returns the air that goes with some of the track's samples.
fn Course.straightened(self, view: View, near: Int, far: Int) -> List<i16> {
  path = @path_from(near)
  var out = List.filled(far - near, i16(0))
  for n, step in path {
    from = if n == 0 { near } else { @start_of(step.since) }
    to = if path.get(n + 1) is some(next) { min(@start_of(next.since), far) } else { far }
    lag = step.lag.floor_div(quarters)
    around = view.heard(from + lag - taps / 2, to + lag + taps / 2)
    samples = between(around, step.lag.floor_mod(quarters))
    out[from - near..to - near].copy_from(wav.quantize(samples))
    if to == far { break }
  }

  out
}

// A value between two samples is worked out from this many around it.
pub const taps = 8

const weights: List<List<F32>> = List.filled_by(quarters, quarter => {
  List.filled_by(taps, tap => weight(quarters * (tap + 1 - taps / 2) - quarter))
})

// A sinc that tapers off, at a distance in quarters.
fn weight(distance: Int) -> F32 {
  if distance % quarters == 0 {
    return if distance == 0 { 1.0 } else { 0.0 }
  }

  angle = pi * F64(distance) / F64(quarters)
  F32(angle.sin() / angle * (angle / F64(taps)).cos())
}

// Returns what the sound was some quarters after each sample, apart from `taps / 2` at each end.
simd fn between(samples: [i16], quarter: Size) -> List<F32> {
  var out = List.filled(samples.size - taps, F32(0))
  for tap, factor in weights[quarter] {
    shifted = samples[tap + 1..tap + 1 + out.size]
    for at in 0..out.size { out[at] += factor * F32(shifted[at]) }
  }

  out
}

// Returns the sound at every quarter, in order, with the same ends left off.
pub fn in_quarters(samples: [i16]) -> List<F32> {
  var out = List.filled(quarters * (samples.size - taps), F32(0))
  for quarter in 0..quarters {
    for at, value in between(samples, quarter) { out[quarters * at + quarter] = value }
  }

  out
}
