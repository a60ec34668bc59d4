part of choice

// Returns the runs that lost to a winner of their own track, but may have aired all the same: first
// the other parts, and then the repeats. A winner uses up all the frames that it spans, even if
// only like bars voted for it there. `chosen` has the winners, by track and then by origin.
pub fn spares(all: [Run], chosen: [Run], tracks: [Track]) -> (List<Run>, List<Run>) {
  claim every run in result.0 + result.1 { is_quorate(run, tracks) }

  var strongest = List.filled_by(all.size, at => at).filter(at => has_quorum(all[at], tracks))
  strongest.sort_by_int(at => -all[at].votes())

  var known = chosen.list()
  other_parts = pick(all, strongest, edit known, tracks, is_other_part)
  repeats = pick(all, strongest, edit known, tracks, is_repeat)
  (other_parts, repeats)
}

// Tries the runs at some positions in turn, and returns those that are wanted beside the `known`
// runs of their tracks. Each of those is then known too.
fn pick(
  all: [Run],
  positions: [Int],
  edit known: List<Run>,
  tracks: [Track],
  is_wanted: fn(Run, [Run], [Track]) -> Bool,
) -> List<Run> {
  claim every run in result { positions.any(at => all.get(at) == run) }

  var out = List<Run>()
  for at in positions {
    run = all[at]
    (low, high) = of_its_track(run, known, tracks)
    if is_wanted(run, known[low..high], tracks) {
      known.insert(known.partition_point(each => each.candidate() < run.candidate()), copy run)
      out.push(run)
    }
  }

  out
}

fn is_other_part(run: Run, own: [Run], tracks: [Track]) -> Bool {
  own.any(each => each.frames().meets(run.frames()))
    and has_quorum_where(
      run,
      tracks,
      (window, votes) => own.all(each => outvotes(votes, window, each)),
    )
}

fn is_repeat(run: Run, own: [Run], tracks: [Track]) -> Bool {
  own.any(each => {
    not is_whole(each, tracks)
      and not has_quorum_where(each, tracks, (window, votes) => outvotes(votes, window, run))
  })
    and not own.any(each => {
      (each.candidate().origin - run.candidate().origin).abs() <= 1
        and spans.mostly_coincide(each.frames(), run.frames())
    })
}

// Says whether a run has a quorum just after some window, whose votes there pass a test.
fn has_quorum_where(run: Run, tracks: [Track], passes: fn(Int, Int) -> Bool) -> Bool {
  needed = tracks[run.candidate().track].quorum()
  run.sightings.any(each => {
    votes = votes_after(each.window - 1, run)
    votes >= needed and passes(each.window - 1, votes)
  })
}
