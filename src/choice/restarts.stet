part of choice

// If a song is started again on the beat, its first run can go on into the replay, on the votes of
// like bars or a repeated verse. So a run is cut in two where its track's opening drowns it out.
fn cut_at_restarts(all: [Run], tracks: [Track]) -> List<Run> {
  proved require every run in all { is_quorate(run, tracks) }
  claim every run in result { is_quorate(run, tracks) and is_from(run, all) }
  claim result.size >= all.size

  openings = all.map(Opening.of)
  var out = List<Run>()
  for at, run in all {
    var rest = copy run
    for opening in openings[at + 1..] {
      Candidate { track, origin } = opening.candidate
      if track != run.candidate().track or origin > run.last() { break }
      if not opening.drowns_out(rest) { continue }

      cut = rest.sightings.partition_point(each => each.window < opening.window)
      (before, after) = (Run(rest.sightings[..cut].list()), Run(rest.sightings[cut..].list()))
      if not has_quorum(before, tracks) { continue }

      if has_quorum(after, tracks) {
        out.push(before)
        rest = after
      } else {
        rest = before
      }
    }

    out.push(rest)
  }

  out
}

// A run's first window, which it may share with the play before it, and its votes just after that.
// Those only count if its track starts there.
data Opening { candidate: Candidate, window: Size, votes: Int }

fn Opening.of(run: Run) -> Opening {
  (candidate, window) = (run.candidate(), run.sightings[0].window)
  is_from_start = run.first() - candidate.origin <= head_frames
  Opening { candidate, window, votes: if is_from_start { votes_after(window, run) } else { 0 } }
}

// In a loop, the run that's already on has about as many votes there.
fn Opening.drowns_out(self, run: Run) -> Bool {
  @votes >= quorum
    and run.sightings[0].window < @window
    and @window + quorum_windows < run.last() / window_frames
    and outvotes(@votes, @window, run)
}
