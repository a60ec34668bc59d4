// A track's fingerprints, arranged so that those that match a pair can be looked up. A track of
// over eight minutes is cut into several sections, so that all their numbers fit in 16 bits.
import masks
import cpu/simd512
import ./pairs { Pair, window_frames }

pub const most_frames = 1 << 14
const most_pairs = 32_000  // Peaks are so far apart that two windows never have this many.

pub type Frame = u16 where it < most_frames

// Keys are grouped by their top bits, and a section keeps only the rest of each.
pub const groups = 256
pub const keys_per_group = pairs.key_count / groups

// A section has `size` frames of its track, from frame `first` on. It shares a window with each
// neighbor, so whichever way a window of the recording lines up with the track, one section has all
// of its votes. The first and the last have an empty window there.
//
// `keys` are sorted, and `group_starts` says where each group's begin. `starts` says where each
// key's `frames` begin, which go by window and count from `first`.
pub type Section {
  pub readonly track: Size,
  pub readonly first: Int,
  pub readonly size: Size,
  pub readonly group_starts: [u16; groups + 1],
  pub readonly keys: List<u16>,
  pub readonly starts: List<u16>,
  pub readonly frames: List<Frame>,
}

// Vectors read this far past the ends of `keys` and `frames`.
pub const overhang = 32

// `windows` has the pairs of each window of the track.
pub fn of(track: Size, take windows: List<List<Pair>>) -> List<Section> {
  windows.insert(0, [])
  windows.push([])

  var out = List<Section>(), from = 0
  while from < windows.size - 1 {
    var to = from + 2, count = windows[from].size + windows[from + 1].size
    for window in windows[to..min(from + most_frames / window_frames, windows.size)] {
      if count + window.size > most_pairs { break }
      (to, count) = (to + 1, count + window.size)
    }

    out.push(Section(track, (from - 1) * window_frames, windows[from..to]))
    from = to - 1
  }

  out
}

fn Section.new(track: Size, first: Int, windows: [List<Pair>]) -> Section {
  var entries = List<(u32, u16)>()
  for n, window in windows {
    for pair in window {
      entries.push((u32(pairs.nearest_key(pair)), u16(n * window_frames + pairs.frame(pair))))
    }
  }

  entries.sort_by_int(entry => entry.0)

  var group_starts = [u16(0); groups + 1], keys = List<u16>(), starts = List<u16>()
  var frames = List<Frame>.filled(entries.size + overhang, 0)
  for at, (key, frame) in entries {
    frames[at] = frame
    if at == 0 or entries[at - 1].0 != key {
      keys.push(u16(key % keys_per_group))
      starts.push(u16(at))
      group_starts[key / keys_per_group + 1] += 1
    }
  }

  for group in 0..groups { group_starts[group + 1] += group_starts[group] }
  starts.push(u16(entries.size))
  keys.grow_by(overhang, 0)
  keys.shrink_to_fit()
  starts.shrink_to_fit()
  Section { track, first, size: windows.size * window_frames, group_starts, keys, starts, frames }
}

// Says whether it counts the votes of a window that starts at this frame of the track.
pub fn Section.counts(self, position: Int) -> Bool {
  @first < position <= @first + @size - window_frames
}

// Finds which of `frames` have each pair's pitches with nearly its gap. It takes the keys on both
// sides of the gap, so that no match is lost to rounding. Each loop fetches for the next.
// It leaves out the pairs that have no match, and returns how many are left.
pub simd fn Section.look_up(self, heard: [Pair], edit out: [Matches]) -> Size {
  require out.size == heard.size

  simd512.enable()
  for at, pair in heard {
    key = pairs.key_below(pair)
    (from, to) = (@group_starts[key / keys_per_group], @group_starts[key / keys_per_group + 1])
    out[at] = Matches { from, to, key: u16(key % keys_per_group), frame: u8(pairs.frame(pair)) }
    @keys.prefetch(from)
    @starts.prefetch(from)
  }

  var count: Size = 0
  for at in 0..out.size {
    each = copy out[at]
    var from = Int(each.from)
    while Int(each.to) - from >= overhang and @keys[from + overhang - 3] < each.key {
      from += overhang - 2
    }

    keys = @keys[from..from + overhang]
    in_group = u32((1 << (Int(each.to) - from).clamp(0, overhang)) - 1)
    low = from + (masks.bitmask_x32(k => keys[k] < each.key) & in_group).count_ones()
    high = from + (masks.bitmask_x32(k => keys[k] < each.key + 2) & in_group).count_ones()
    out[count] = Matches { ..each, from: @starts[low], to: @starts[high] }
    @frames.prefetch(@starts[low])
    count += Int(low < high)
  }

  count
}

// The span of a section's frames that match a pair from this `frame` of a window.
pub data Matches { from: u16 = 0, to: u16 = 0, key: ShortKey = 0, frame: WindowFrame = 0 }
pub type ShortKey = u16 where it < keys_per_group
pub type WindowFrame = u8 where it < window_frames
