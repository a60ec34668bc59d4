// Finds a chunk's partial runs, by following each of its seeds in both directions.
//
// A run may go on faintly into a chunk that has no seed for it, so it's followed past the chunk's
// edges. Each sighting still ends up in just one partial run: that of the last seed before it, or
// else that of its run's first seed.
import ./index { Counter, Index, Window }
import ./pairs { Pair, window_frames }
import ./runs { Run }
import ./votes { Sighting }

// The windows from `first` up to `end`, of a recording that has `total` of them. `max_gap` is the
// most frames from one vote of a run to the next.
pub data Chunk { first: Size, end: Size, total: Size, max_gap: Size }

// Divides a recording of `total` windows into chunks of `step`.
pub fn divide(total: Size, step: Size, max_gap: Size) -> List<Chunk> {
  require step > 0

  // The chunks are in order, and have each window of the recording once.
  claim every window in 0..total { result.any(chunk => chunk.first <= window < chunk.end) }
  claim every j in 0..result.size {
    every i in 0..j { result[i].end <= result[j].first }
  }

  claim every chunk in result {
    chunk.first < chunk.end <= total and chunk.total == total and chunk.max_gap == max_gap
  }

  var out = List<Chunk>(), first = 0
  while first < total {
    end = min(first + step, total)
    out.push(Chunk { first, end, total, max_gap })
    first = end
  }

  out
}

// `windows` are those that have been opened, from number `first` on.
type Follower { counter: Counter = Counter(), first: Size, windows: List<Window> = [] }

// `hear` has to give the pairs of each window from one up to another.
pub fn partial_runs<E>(
  library: Index,
  chunk: Chunk,
  hear: fn(Size, Size) -> List<List<Pair>> fails E,
) -> List<Run> {
  var follower = Follower { first: chunk.first }, out = List<Run>()
  follower.windows = follower.open(library, chunk.first, hear(chunk.first, chunk.end))
  for number in chunk.first..chunk.end {
    // A seed that an earlier one led to has had its votes taken by now.
    seeds =
      follower.windows[number - follower.first].sightings.filter(each => library.is_seed(each))
    for seed in seeds {
      var trail: List<Sighting> = [seed]
      while follower.next(library, chunk, trail[trail.size - 1], -1, hear) is some(earlier) {
        if library.is_seed(earlier) {
          trail.truncate(1)
          break
        }

        trail.push(earlier)
      }

      trail.reverse()
      while follower.next(library, chunk, trail[trail.size - 1], 1, hear) is some(later) {
        if later.window >= chunk.end and library.is_seed(later) { break }
        trail.push(later)
      }

      trail.shrink_to_fit()
      out.push(Run(trail))
    }
  }

  out
}

fn Follower.open(
  edit self,
  library: Index,
  first: Size,
  take heard: List<List<Pair>>,
) -> List<Window> {
  List.filled_by(heard.size, n => @counter.open(library, first + n, heard[n].take()))
}

// Takes the sighting that comes after another in its run, or before it if `step` is -1.
fn Follower.next<E>(
  edit self,
  library: Index,
  chunk: Chunk,
  from: Sighting,
  step: Int,
  hear: fn(Size, Size) -> List<List<Pair>> fails E,
) -> Sighting? {
  (earliest, latest) = (from.first() - chunk.max_gap, from.last() + chunk.max_gap)
  (lowest, end) = (max(earliest, 0) / window_frames, min(latest / window_frames + 1, chunk.total))
  var number = from.window + step
  while lowest <= number < end {
    section = try library.section_of(from.candidate, number)
    if number < @first {
      start = max(@first - windows_at_a_time, 0)
      @windows.replace_range(0, 0, @open(library, start, hear(start, @first)))
      @first = start
    } else if number == @first + @windows.size {
      @windows.append(
        @open(library, number, hear(number, min(number + windows_at_a_time, chunk.total)))
      )
    }

    edit window = @windows[number - @first]
    @counter.include(library, section, edit window)
    at = window.position_of(from.candidate)
    if edit window.sightings.get(at) is some(found) and found.candidate == from.candidate {
      if found.last() < earliest or latest < found.first() { return none }
      return replace(edit found, Sighting { ..found, votes: 0 })
    }

    number += step
  }

  none
}

// How many windows are opened at once beyond the chunk. Hearing any takes the peaks of one more.
const windows_at_a_time = 5
