// A fingerprint is a pair of prominent pitches and the time between them. Each peak is paired with
// its best partners, which are strong and come soon.
import masks
import cpu/filters
import cpu/simd512
import ./peaks { Peak, ticks_per_frame }
import ./spectrum { lanes, row_of }

pub const window_frames = 64  // About two seconds, and one bit of a u64 for each frame.

// Gaps are in ticks. A pair's second peak is past the chord that its first is in.
pub const shortest_gap = 12
pub const longest_gap = 500
pub const gap_step = 4  // A key rounds the gap to this.

// A pair's second peak is less than this many frames after its first.
pub const reach = longest_gap / ticks_per_frame + 2

// From the top, this has 8 bits for each pitch, 9 for the gap, and 6 for the first peak's frame in
// its window.
pub type Pair = u32

const frame_bits = 6
const gap_bits = 9

pub fn frame(pair: Pair) -> masks.Lane64 { Int(pair) % window_frames }

// A pair is looked up by its pitches and its rounded gap. The next longer gap has the next key.
pub const key_count = (1 << (16 + gap_bits)) / gap_step
pub type PairKey = Int where 0 <= it < key_count

// The pitches are scrambled one to one, which spreads the keys evenly.
pub fn key_below(pair: Pair) -> PairKey {
  (pitches, gap) =
    (u16.wrap(pair >> (gap_bits + frame_bits)), Int(pair >> frame_bits) % (1 << gap_bits))
  ((Int(pitches *% 40_503) << gap_bits) + gap) / gap_step
}

pub fn nearest_key(pair: Pair) -> PairKey { key_below(pair + ((gap_step / 2) << frame_bits)) }

// A recording's peaks get more partners than a track's, so that the true ones are still among them
// when a voice adds stronger peaks.
pub type Source = track | recording

// Returns the pairs that start in each window from frame `first` up to `end`, in no special order.
// A recording's peaks have to go on for `reach` frames after that.
pub fn by_window(all: [Peak], first: Int, end: Int, source: Source) -> List<List<Pair>> {
  var columns = Columns {}, rest = all[all.partition_point(peak => peak.frame < first)..]
  List.filled_by((end - first).ceil_div(window_frames), n => {
    start = first + n * window_frames
    count = columns.load(rest, start, min(start + window_frames, end))
    rest = rest[count..]
    match source {
      :track => pair_up<3>(columns, count)
      :recording => pair_up<6>(columns, count)
    }
  })
}

// The peaks within reach of one window. A pair is the sum of what its two peaks give to it, in
// which their ticks leave the gap. So a first peak's share may wrap below 0.
type Columns {
  ticks: List<F32> = [],
  strengths: List<F32> = [],
  as_first: List<u32> = [],
  as_second: List<u32> = [],
}

const out_of_reach: F32 = 1_000_000.0

// Takes the peaks from frame `start` on, and returns how many are before `end`.
fn Columns.load(edit self, all: [Peak], start: Int, end: Int) -> Size {
  size = all.find_where(peak => peak.frame >= end + reach) else all.size
  @ticks.grow_to(size + lanes, 0.0)
  @strengths.grow_to(size + lanes, 0.0)
  @as_first.grow_to(size + lanes, 0)
  @as_second.grow_to(size + lanes, 0)

  var count: Size = 0
  for at, peak in all[..size] {
    (tick, pitch) = (peak.tick - start * ticks_per_frame, Int(peak.bin) << gap_bits)
    (@ticks[at], @strengths[at]) = (F32(tick), peak.strength)
    @as_first[at] = u32.wrap((256 * pitch - tick) * window_frames + peak.frame - start)
    @as_second[at] = u32.wrap((pitch + tick) * window_frames)
    count += Int(peak.frame < end)
  }

  @ticks[size..size + lanes].fill(out_of_reach)
  count
}

// Each lane has a first peak, and keeps its best pairs in order as it steps through the later
// peaks.
simd fn pair_up<partners>(columns: Columns, count: Size) -> List<Pair> {
  simd512.enable()
  var out = List.filled(count * partners + lanes, u32(0)), size = 0
  for from in 0..count by lanes {
    (ticks, as_first) = (columns.ticks[from..from + lanes], columns.as_first[from..from + lanes])
    in_use = masks.bitmask_x16(k => k < count - from)
    var scores = [spectrum.zero; partners], best = [[u32(0); lanes]; partners], at = from + 1
    loop {
      later = columns.ticks[at..at + lanes]
      gaps = row_of(k => later[k] - ticks[k])
      if masks.bitmask_x16(k => gaps[k] <= F32(longest_gap + ticks_per_frame)) & in_use == 0 {
        break
      }

      (strengths, as_second) =
        (columns.strengths[at..at + lanes], columns.as_second[at..at + lanes])
      var score = spectrum.zero, pair = [u32(0); lanes]
      for k in 0..lanes {
        nearness = F32(longest_gap + 1) - gaps[k]
        is_allowed = (gaps[k] >= F32(shortest_gap)) & (gaps[k] <= F32(longest_gap))
        score[k] = if is_allowed { strengths[k] * nearness * nearness } else { 0.0 }
        pair[k] = as_first[k] +% as_second[k]
      }

      insert<partners>(edit scores, edit best, score, pair)
      at += 1
    }

    for rank in 0..partners {
      found = masks.bitmask_x16(k => scores[rank][k] > 0.0) & in_use
      size = filters.append_selected_u32(best[rank], found, edit out, size)
    }
  }

  out.truncate(size)
  out
}

// Puts a pair after those that score as much, and moves the rest down.
inline fn insert<partners>(
  edit scores: [spectrum.Row; partners],
  edit best: [[Pair; lanes]; partners],
  score: spectrum.Row,
  pair: [Pair; lanes],
) {
  var moving_score = score, moving = pair
  for rank in 0..partners {
    for k in 0..lanes {
      (held_score, held) = (scores[rank][k], best[rank][k])
      is_beaten = score[k] > held_score
      scores[rank][k] = if is_beaten { moving_score[k] } else { held_score }
      best[rank][k] = if is_beaten { moving[k] } else { held }
      moving_score[k] = if is_beaten { held_score } else { moving_score[k] }
      moving[k] = if is_beaten { held } else { moving[k] }
    }
  }
}
