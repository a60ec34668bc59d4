part of choice

// Returns the runs that lost their moments to a winner, but had votes enough to be the same music.
// Only the waveform can tell which aired.
pub fn runners_up(all: [Run], chosen: [Run], tracks: [Track]) -> List<Run> {
  claim every run in result { is_quorate(run, tracks) }

  by_start = chosen.map(Winner.of).sorted_by(each => each.frames.start)
  timeline = Timeline(by_start.map(each => each.frames))
  close = all.filter(run => has_quorum(run, tracks)).filter(run => {
    (from, to) = timeline.near(run.frames())
    beside = by_start[from..to].filter(each => spans.mostly_coincide(each.frames, run.frames()))
    is_close(run, beside, tracks)
  })

  without_echoes(close, tracks)
}

// What a run is compared with, of each winner.
data Winner { candidate: Candidate, frames: Span, votes: Int }

fn Winner.of(run: Run) -> Winner {
  Winner { candidate: run.candidate(), frames: run.frames(), votes: run.votes() }
}

// A winner's own track only counts if it's whole there, since any chorus has echoes.
fn is_close(run: Run, beside: [Winner], tracks: [Track]) -> Bool {
  (Candidate { track, origin }, votes) = (run.candidate(), run.votes())
  beside.any(each => (luck + 1) * votes >= each.votes) and beside.all(each => {
    each.candidate.track != track
      or (is_whole(run, tracks) and (each.candidate.origin - origin).abs() > 2)
  })
}
