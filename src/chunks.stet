// Finds a chunk's partial runs, by following each of its seeds in both directions.
//
// A run may go on faintly into a chunk that has no seed for it, so it's followed past the chunk's
// edges. Each sighting still ends up in just one partial run: that of the last seed before it, or
// else that of its run's first seed. The proof of that assumes two things that are only tested:
// that following a run skips no sighting, and that a chunk follows it once, from its first seed
// there.
part chunks_proofs

import ./index { Counter, Index, Window }
import ./pairs { Pair, window_frames }
import ./runs { Run }
import ./votes { Sighting }

// The windows from `first` up to `end`, of a recording that has `total` of them. `max_gap` is the
// most frames from one vote of a run to the next.
pub data Chunk { first: Size, end: Size, total: Size, max_gap: Size }

// Divides a recording of `total` windows into chunks of `step`.
pub fn divide(total: Size, step: Size, max_gap: Size) -> List<Chunk> {
  require step > 0

  // The chunks are in order, and have each window of the recording once.
  claim every window in 0..total { result.any(chunk => chunk.first <= window < chunk.end) }
  claim every j in 0..result.size {
    every i in 0..j { result[i].end <= result[j].first }
  }

  claim every chunk in result {
    chunk.first < chunk.end <= total and chunk.total == total and chunk.max_gap == max_gap
  }

  var out = List<Chunk>(), first = 0
  while first < total {
    end = min(first + step, total)
    out.push(Chunk { first, end, total, max_gap })
    first = end
  }

  out
}

// `windows` are those that have been opened, from number `first` on.
type Follower { counter: Counter = Counter(), first: Size, windows: List<Window> = [] }
  claim every at, window in @windows { window.number == @first + at }

// `hear` has to give the pairs of each window from one up to another.
pub fn partial_runs<E>(
  library: Index,
  chunk: Chunk,
  hear: fn(Size, Size) -> List<List<Pair>> fails E,
) -> List<Run> {
  claim if succeeds {
    every run in result { runs.is_unbroken(run.sightings, chunk.max_gap) }
  }

  // A partial run has a seed, and all of its seeds are in its chunk. So no two chunks share one.
  claim if succeeds {
    every run in result { is_owned(run, library, chunk) }
  }

  var follower = Follower { first: chunk.first }, out = List<Run>()
  follower.windows = follower.open(library, chunk.first, chunk.end, hear)
  for number in chunk.first..chunk.end {
    // A seed that an earlier one led to has had its votes taken by now.
    seeds =
      follower.windows[number - follower.first].sightings.filter(each => library.is_seed(each))
    for seed in seeds { out.push(follower.follow(library, chunk, seed, hear)) }
  }

  out
}

spec fn is_owned(run: Run, library: Index, chunk: Chunk) -> Bool {
  run.sightings.any(each => library.is_seed(each)) and every each in run.sightings {
    if library.is_seed(each) { chunk.first <= each.window < chunk.end }
  }
}

fn Follower.follow<E>(
  edit self,
  library: Index,
  chunk: Chunk,
  seed: Sighting,
  hear: fn(Size, Size) -> List<List<Pair>> fails E,
) -> Run {
  proved require library.is_seed(seed) and chunk.first <= seed.window < chunk.end
  claim if succeeds {
    runs.is_unbroken(result.sightings, chunk.max_gap) and is_owned(result, library, chunk)
  }

  // Say that `next` goes along a run, and this is that run's first seed in the chunk. Then the
  // trail has just the sightings whose owners are in the chunk. So each is in the trail of one
  // chunk.
  claim every run: List<Sighting> {
    every at in 0..run.size {
      if succeeds
          and run[at] == seed
          and is_followed(run)
          and is_first_seed(at, run, library, chunk) {
        every k in 0..run.size {
          result.sightings.has(run[k]) == chunk.has(run[owner(k, run, library)])
        }
      }
    }
  }

  var trail: List<Sighting> = [seed]
  while @next(library, chunk, trail[trail.size - 1], -1, hear) is some(earlier) {
    invariant every at in 1..trail.size {
      leads_to(trail[at], trail[at - 1], chunk) and not library.is_seed(trail[at])
    }

    invariant every run: List<Sighting> {
      every at in 0..run.size {
        if run[at] == seed and is_followed(run) {
          trail.size <= at + 1 and every k in 0..trail.size { trail[k] == run[at - k] }
        }
      }
    }

    if library.is_seed(earlier) {
      trail.truncate(1)
      break
    }

    trail.push(earlier)
  }

  trail.reverse()
  spec lead = trail.size - 1
  while @next(library, chunk, trail[trail.size - 1], 1, hear) is some(later) {
    invariant trail.has(seed) and trail[trail.size - 1].window >= seed.window
    invariant every run: List<Sighting> {
      every at in 0..run.size {
        if run[at] == seed and is_followed(run) {
          at - lead == share_start(at, run, library)
            and at - lead + trail.size <= run.size
            and every k in 0..trail.size { trail[k] == run[at - lead + k] }
        }
      }
    }

    if later.window >= chunk.end and library.is_seed(later) { break }
    trail.push(later)
  }

  prove every run: List<Sighting> {
    every at in 0..run.size {
      if run[at] == seed and is_followed(run) and is_first_seed(at, run, library, chunk) {
        every k in 0..run.size { trail.has(run[k]) == chunk.has(run[owner(k, run, library)]) }
      }
    }
  } by {
    share_is_owned(trail, at, run, library, chunk)
  }

  trail.shrink_to_fit()
  proof runs.in_order_by_steps(trail)
  Run(trail)
}

spec fn Chunk.has(self, sighting: Sighting) -> Bool { @first <= sighting.window < @end }

// So far, each step from one of the run's sightings gave its neighbor, or none at the run's end.
spec fn is_followed(run: [Sighting]) -> Bool {
  runs.is_in_order(run)
    and every Follower.next(from: from, step: step) returned found {
      every at in 0..run.size {
        if run[at] == from { found == run.get(at + step) }
      }
    }
}

spec fn is_first_seed(at: Int, run: [Sighting], library: Index, chunk: Chunk) -> Bool {
  every k, each in run {
    if k < at and library.is_seed(each) { each.window < chunk.first }
  }
}

// A sighting goes with the last seed up to it, or else with its run's first seed.
spec fn owner(at: Int, run: [Sighting], library: Index) -> Int {
  require 0 <= at < run.size
  claim 0 <= result < run.size

  run[..at + 1].find_last_where(each => library.is_seed(each))
    else (run.find_where(each => library.is_seed(each)) else 0)
}

fn Follower.open<E>(
  edit self,
  library: Index,
  first: Size,
  end: Size,
  hear: fn(Size, Size) -> List<List<Pair>> fails E,
) -> List<Window> {
  claim @first == old @first and @windows.size == old @windows.size
  claim if succeeds {
    result.size == end - first and every at, window in result { window.number == first + at }
  }

  var heard = hear(first, end)
  List.filled_by(end - first, n => @counter.open(library, first + n, heard[n].take()))
}

spec fn leads_to(earlier: Sighting, later: Sighting, chunk: Chunk) -> Bool {
  runs.precedes(earlier, later) and runs.gap(earlier, later) <= chunk.max_gap
}

// Takes the sighting that comes after another in its run, or before it if `step` is -1.
fn Follower.next<E>(
  edit self,
  library: Index,
  chunk: Chunk,
  from: Sighting,
  step: Int,
  hear: fn(Size, Size) -> List<List<Pair>> fails E,
) -> Sighting? {
  proved require step == 1 or step == -1
  claim if succeeds and result is some(found) {
    if step == 1 { leads_to(from, found, chunk) } else { leads_to(found, from, chunk) }
  }

  (earliest, latest) = (from.first() - chunk.max_gap, from.last() + chunk.max_gap)
  (lowest, end) = (max(earliest, 0) / window_frames, min(latest / window_frames + 1, chunk.total))
  var number = from.window + step
  while lowest <= number < end {
    invariant if step == 1 { number > from.window } else { number < from.window }

    section = try library.section_of(from.candidate, number)
    if number < @first {
      start = max(@first - windows_at_a_time, 0)
      @windows.replace_range(0, 0, @open(library, start, @first, hear))
      @first = start
    } else if number == @first + @windows.size {
      @windows.append(@open(library, number, min(number + windows_at_a_time, chunk.total), hear))
    }

    edit window = @windows[number - @first]
    @counter.include(library, section, edit window)
    at = window.position_of(from.candidate)
    if window.sightings.get(at) is some(found) and found.candidate == from.candidate {
      if found.last() < earliest or latest < found.first() { return none }
      return window.take_sighting(at)
    }

    number += step
  }

  none
}

// How many windows are opened at once beyond the chunk. Hearing any takes the peaks of one more.
const windows_at_a_time = 5
