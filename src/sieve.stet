// Finds the few sections of the library in which a window of the recording may have many agreeing
// votes. It never misses one, but it may name others, so their votes are then counted exactly.
import masks
import parallel
import cpu/filters
import cpu/simd512
import sorted/numbers
import ./folding { Folded }
import ./pairs { Pair }
import ./sections { Section, groups, keys_per_group }
import ./spectrum { lanes }

// It looks for this many votes. A section that needs fewer has each of its pairs in it several
// times.
pub const mesh = 24

// A candidate's votes are for two places, and folding may have put each a little to either side.
const spread = 2 + 2 * folding.slack

// 32 keys in a row, with a bit for each that the library has, and how many it has before them.
data Keys { present: u32 = 0, before: u32 = 0 }

// The folded sections are laid end to end, between their `bounds`, and a place is a frame of that.
// `starts` says where the `places` of each key that's present begin. `needed` has how many agreeing
// places it takes to name each section.
pub type Sieve {
  keys: List<Keys>,
  starts: List<u32>,
  places: List<u32>,
  bounds: List<u32>,
  needed: List<Int>,
}

pub type Threshold = Int where 1 <= it <= mesh

// `thresholds` has how many votes matter in each section.
pub fn Sieve.new(all: [Section], folded: [Folded], thresholds: [Threshold]) -> Sieve {
  copies = thresholds.map(votes => mesh.ceil_div(votes))
  var bounds: List<u32> = [0], group_bounds = List.filled(groups + 1, 0)
  for n, section in all {
    bounds.push(bounds[n] + u32(folding.margin + section.size))
    for group, count in folded[n].counts { group_bounds[group] += copies[n] * count }
  }

  // Vectors read past the last place.
  total = group_bounds[groups]
  var places = List.filled(total + lanes, u32(0))
  filled = parallel.map_parts(edit places[..total], group_bounds, (group, edit part) => {
    var entries = List<(u16, u32)>()
    entries.reserve_exact(part.size)
    for n, section in all {
      folded[n].for_each_place(section, group, (key, place) => {
        for _ in 0..copies[n] { entries.push((key, bounds[n] + u32(place))) }
      })
    }

    sort_into(entries, edit part)
  })

  var keys = List.filled(pairs.key_count / 32, Keys {}), starts = List<u32>()
  starts.reserve_exact(filled.sum(present => present.size) + 1)
  for group, present in filled {
    for (key, start) in present {
      keys[(group * keys_per_group + key) / 32].present |= u32(1) << (key % 32)
      starts.push(u32(group_bounds[group] + start))
    }
  }

  starts.push(u32(total))
  for at in 1..keys.size {
    keys[at].before = keys[at - 1].before + u32(keys[at - 1].present.count_ones())
  }

  Sieve {
    keys,
    starts,
    places,
    bounds,
    needed: List.filled_by(all.size, n => copies[n] * thresholds[n]),
  }
}

// Puts one group's places in order of their keys, and returns each key with where its places start.
fn sort_into(entries: [(u16, u32)], edit places: [u32]) -> List<(u16, u32)> {
  // Each count becomes its key's end, and moves back to its start as the places are filled in.
  var ends = List.filled(keys_per_group, u32(0)), present = List<u16>(), total: u32 = 0
  for (key, _) in entries { ends[key] += 1 }
  for key, edit end in ends {
    if end == 0 { continue }
    present.push(u16(key))
    total += end
    end = total
  }

  for (key, place) in entries {
    ends[key] -= 1
    places[ends[key]] = place
  }

  present.map(key => (key, ends[key]))
}

// Room to work in. A vote is the place that it lines up with the window's first frame. `tally`
// counts them by their low bits, and is all zeros between windows.
pub type Scratch {
  spans: List<(u32, u32)> = [],
  blocks: List<u64> = [],
  votes: List<u32> = [],
  tally: List<u8> = [],
}

pub fn Scratch.new() -> Scratch { Scratch {} }

// Returns the sections that get through, in order. Nearly all the agreeing votes are for the track
// that's on air, so it's much quicker if that one is `known`, and left out.
pub fn Sieve.suspects(self, heard: [Pair], known: Size?, edit scratch: Scratch) -> List<Size> {
  total = @look_up(heard, edit scratch.spans)
  scratch.blocks.grow_to(total / lanes + heard.size + blocks_ahead, 0)
  scratch.votes.grow_to(total + 64, 0)
  blocks = cut_into_blocks(scratch.spans, heard, edit scratch.blocks)
  (from, to) = if known is some(n) { (@bounds[n], @bounds[n + 1]) } else { (u32(0), u32(0)) }
  count = cast_votes(@places, scratch.blocks[..blocks + blocks_ahead], from, to, edit scratch.votes)

  // With more cells than votes, few get through just by sharing their cells.
  cells = 1 << max(count + count * 3 / 4, 63).bit_width()
  scratch.tally.grow_to(cells + spread, 0)
  edit tally = scratch.tally[..cells + spread]
  add_up(scratch.votes[..count], edit tally[..cells])
  tally.copy_items(0, cells, spread)
  var agreeing = votes_in(take_crowds(edit tally), scratch.votes[..count + 64], cells)

  numbers.sort_u32s(edit agreeing)
  var found = List<Size>()
  for at, place in agreeing {
    if not have_one_place(agreeing[at..], mesh) { continue }
    section = @bounds.partition_point(bound => bound <= place) - 1
    if found.last() != section and have_one_place(agreeing[at..], @needed[section]) {
      found.push(section)
    }
  }

  found
}

fn have_one_place(sorted: [u32], count: Int) -> Bool {
  sorted.get(count - 1) is some(last) and last - sorted[0] < spread
}

// Finds each pair's span of places, and returns their total size. Each loop fetches for the next.
simd fn Sieve.look_up(self, heard: [Pair], edit spans: List<(u32, u32)>) -> Int {
  spans.grow_to(heard.size, (0, 0))
  for pair in heard { @keys.prefetch(pairs.key_below(pair) / 32) }
  for at, pair in heard {
    key = pairs.key_below(pair)
    spans[at] = (@keys_before(key), @keys_before(key + 2))
    @starts.prefetch(spans[at].0)
  }

  var total = 0
  for edit span in spans[..heard.size] {
    span = (@starts[span.0], @starts[span.1])
    total += span.1 - span.0
  }

  total
}

inline fn Sieve.keys_before(self, key: Size) -> u32 {
  Keys { present, before } = @keys[key / 32]
  before + u32((present & ((u32(1) << (key % 32)) - 1)).count_ones())
}

// How far ahead places are fetched.
const blocks_ahead = 24

// Spans are short and uneven, so a loop over each would mostly wait for its last branch. Instead
// they're cut into blocks of a vector each. From the top, a block has 32 bits for where it starts,
// 16 for its frame, and a bit for each lane that it uses. Returns how many there are.
simd fn cut_into_blocks(spans: [(u32, u32)], heard: [Pair], edit blocks: [u64]) -> Int {
  simd512.enable()
  var count = 0
  for at, pair in heard {
    (start, end) = spans[at]
    (whole, rest) = (Int(end - start) / lanes, Int(end - start) % lanes)
    first = (u64(start) << 32) | (u64(pairs.frame(pair)) << 16) | 0xffff
    edit most = blocks[count..count + 16]
    for k in 0..16 { most[k] = first +% (u64(k * lanes) << 32) }  // Those past the span may wrap.
    for n in 16..whole { blocks[count + n] = first + (u64(n * lanes) << 32) }
    blocks[count + whole] = first + (u64(whole * lanes) << 32) - 0xffff + ((u64(1) << rest) - 1)
    count += whole + Int(rest > 0)
  }

  count
}

// Leaves out the places from `from` up to `to`, and returns how many votes there are.
simd fn cast_votes(places: [u32], blocks: [u64], from: u32, to: u32, edit votes: [u32]) -> Int {
  simd512.enable()
  var count = 0
  width = to - from
  for at in blocks_ahead..blocks.size {
    places.prefetch(Int(blocks[at] >> 32))
    places.prefetch(Int(blocks[at] >> 32) + lanes - 1)
    block = blocks[at - blocks_ahead]
    (some_places, frame) =
      (places[Int(block >> 32)..Int(block >> 32) + lanes], u32(u16.wrap(block >> 16)))

    // The lanes that aren't used may wrap.
    var row = [u32(0); lanes]
    for k in 0..lanes { row[k] = some_places[k] -% frame }
    wanted = masks.bitmask_x16(k => row[k] -% from >= width) & u16.wrap(block)
    count = filters.append_selected_u32(row, wanted, edit votes, count)
  }

  count
}

// A cell that's full stays so. That seldom happens, so it's quicker to let cells wrap, see from
// their total whether any did, and only then count again with care.
simd fn add_up(votes: [u32], edit tally: [u8]) {
  require tally.size.is_power_of_two()

  simd512.enable()
  for vote in votes {
    edit cell = tally[Int(vote) & (tally.size - 1)]
    cell = cell +% 1
  }

  var total: u64 = 0
  for cell in tally { total += u64(cell) }
  if total == u64(votes.size) { return }

  tally.fill(0)
  for vote in votes {
    edit cell = tally[Int(vote) & (tally.size - 1)]
    cell = cell.saturating_add(1)
  }
}

// `width` cells in a row, which may wrap around the tally's end.
data Crowd { first: u32, width: u32 }

// Finds the cells that have enough votes between them, and clears the tally. It ends with its first
// cells again.
simd fn take_crowds(edit tally: [u8]) -> List<Crowd> {
  simd512.enable()
  var out = List<Crowd>()
  for start in 0..tally.size - spread by 64 {
    edit near = tally[start..start + 64 + spread]
    var sums = [u8(0); 64]
    for offset in 0..spread {
      for k in 0..64 { sums[k] = sums[k].saturating_add(near[offset + k]) }
    }

    for k in 0..64 { near[k] = 0 }
    enough = masks.bitmask_x64(k => sums[k] >= mesh)
    if enough != 0 {
      skipped = enough.trailing_zeros()
      out.push(Crowd {
        first: u32(start + skipped),
        width: u32(enough.bit_width() - skipped + spread - 1),
      })
    }
  }

  tally.last_items(spread).fill(0)
  out
}

// Returns the votes that are in the crowds. `votes` ends with 64 spare ones.
simd fn votes_in(crowds: [Crowd], votes: [u32], cells: Size) -> List<u32> {
  simd512.enable()
  (count, mask) = (votes.size - 64, u32(cells - 1))
  if crowds.size > lanes {
    var is_crowded = List.filled(cells, false)
    for crowd in crowds {
      for cell in crowd.first..crowd.first + crowd.width { is_crowded[cell & mask] = true }
    }

    return votes[..count].filter(vote => is_crowded[vote & mask])
  }

  // Few votes are in a crowd, and gathering the rows that have one takes no branch.
  var out = List<u32>(), rows = List.filled(count / 64 + 1, (0, u64(0)))
  for crowd in crowds {
    var found = 0
    Crowd { first, width } = copy crowd
    for at in 0..count by 64 {
      row = votes[at..at + 64]
      inside = masks.bitmask_x64(k => (row[k] -% first) & mask < width)
      rows[found] = (at, inside)
      found += Int(inside != 0)
    }

    for (at, inside) in rows[..found] {
      var left = inside
      while left != 0 and at + left.trailing_zeros() < count {
        out.push(votes[at + left.trailing_zeros()])
        left &= left - 1
      }
    }
  }

  out
}
