part of choice

// Returns the runs that lost their moments to a play, but had votes enough to be the same music.
// Only the waveform can tell which aired. A play's own track only counts if it's whole there, since
// any chorus has echoes.
pub fn runners_up(all: [Run], chosen: [Run], tracks: [quorums.Track]) -> List<Run> {
  claim every run in result { quorums.is_quorate(run, tracks) }

  winners =
    chosen.map(run => (run.candidate(), Outline.of(run))).sorted_by(each => each.1.frames.start)
  longest = winners.map(each => each.1.frames.size()).max() else 0
  close = all.filter(run => quorums.has_quorum(run, tracks)).filter(run => {
    (Candidate { track, origin }, outline) = (run.candidate(), Outline.of(run))
    from = winners.partition_point(each => each.1.frames.start + longest < outline.frames.start)
    to = winners.partition_point(each => each.1.frames.start <= outline.frames.end)
    beside = winners[from..to].filter(each => spans.mostly_coincide(each.1.frames, outline.frames))
    beside.any(each => (luck + 1) * outline.votes >= each.1.votes) and beside.all(each => {
      each.0.track != track or (is_whole(run, tracks) and (each.0.origin - origin).abs() > 2)
    })
  })

  without_echoes(close, tracks)
}
