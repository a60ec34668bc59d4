part of choice

// With luck, an echo has more votes than the real play. But the real one is heard wherever the echo
// is, and for longer. So a run is dropped if it's inside a longer one of its track, whose votes are
// comparably dense.
fn without_echoes(all: [Run], tracks: [Track]) -> List<Run> {
  claim every run in result { all.has(run) }
  claim if all.size > 0 { result.size > 0 }

  outlines = all.map(Outline.of)
  var kept = List<Run>()
  for at, run in all {
    // The run that's heard for longest is no echo.
    invariant kept.size > 0
      or every done in outlines[..at] { outlines.any(other => other.heard > done.heard) }

    (low, high) = of_its_track(run, all, tracks)
    if not outlines[low..high].any(other => outlines[at].is_echo_of(other)) { kept.push(run) }
  }

  proof one_is_longest(outlines)
  kept
}

proof fn one_is_longest(outlines: [Outline]) {
  claim outlines.size == 0 or any longest in outlines {
    every other in outlines { other.heard <= longest.heard }
  }

  if outlines.size > 0 { one_is_longest(outlines[1..]) }
}

// `heard` counts the half seconds that have a vote.
data Outline { frames: Span, heard: Int, votes: Int }

fn Outline.of(run: Run) -> Outline {
  heard = run.sightings.sum(each => [0, 16, 32, 48].count(at => u16.wrap(each.frames >> at) != 0))
  Outline { frames: run.frames(), heard, votes: run.votes() }
}

fn Outline.is_echo_of(self, other: Outline) -> Bool {
  other.frames.start - window_frames <= @frames.start
    and @frames.end <= other.frames.end + window_frames
    and @heard + 2 < other.heard
    and luck * other.votes * @heard >= @votes * other.heard
}
