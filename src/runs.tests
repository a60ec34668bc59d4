fn seen(track: Size, origin: Int, window: Size) -> Sighting {
  Sighting { candidate: Candidate { track, origin }, window, frames: 1, votes: 10 }
}

fn windows_of(runs: [Run]) -> List<List<Int>> {
  runs.map(run => run.sightings.map(each => Int(each.window)))
}

test "a play that crosses a chunk boundary is one run" {
  parts = of([seen(0, 5, 2), seen(0, 5, 3)], 64) + of([seen(0, 5, 0), seen(0, 5, 1)], 64)
  expect windows_of(join(parts, 64)) == [[0, 1, 2, 3]]
}

test "a gap is bridged up to the limit" {
  sightings = [seen(0, 0, 0), seen(0, 0, 5)]
  expect windows_of(of(sightings, 320)) == [[0, 5]]
  expect windows_of(of(sightings, 319)) == [[0], [5]]
}

test "a replay and another track are other runs" {
  sightings = [seen(0, 0, 0), seen(0, 64, 1), seen(1, 64, 2)]
  expect windows_of(of(sightings, 1000)) == [[0], [1], [2]]
}

// Which of three candidates a window has, and whether a chunk ends after it.
data Window { frames: [u64?; 3], ends_chunk: Bool }

test "runs are the same wherever the chunks end" (windows: List<Window>, max_gap: u8) {
  var all = List<Sighting>(), chunk = List<Sighting>(), parts = List<Run>()
  for number, window in windows {
    for at, frames in window.frames {
      if frames is some(bits) and bits != 0 {
        sighting = Sighting { ..seen(at / 2, at % 2, number), frames: bits }
        all.push(sighting)
        chunk.push(sighting)
      }
    }

    if window.ends_chunk {
      parts = of(chunk, max_gap) + parts
      chunk.clear()
    }
  }

  expect join(parts + of(chunk, max_gap), max_gap) == of(all, max_gap)
}
