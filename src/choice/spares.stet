part of choice

pub data Spare { run: Run, role: Role }

// Returns the runs that lost to a play of their own track, but may have aired all the same. A
// winner uses up all the frames that it spans, even if only like bars voted for it there. `chosen`
// has to go by track and then by origin.
pub fn spares(all: [Run], chosen: [Run], tracks: [Track]) -> List<Spare> {
  claim every each in result { is_quorate(each.run, tracks) }

  var strongest = List.filled_by(all.size, at => at).filter(at => has_quorum(all[at], tracks))
  strongest.sort_by_int(at => -all[at].votes())

  var known = chosen.list(), out = List<Spare>()
  for role in [Role.other_part, :repeat] {
    for at in strongest {
      (run, (low, high)) = (all[at], of_its_track(all[at], known, tracks))
      is_wanted = if role is :other_part {
        is_other_part(run, known[low..high], tracks)
      } else {
        is_repeat(run, known[low..high], tracks)
      }

      if is_wanted {
        known.insert(known.partition_point(each => each.candidate() < run.candidate()), copy run)
        out.push(Spare { run: copy run, role })
      }
    }
  }

  out
}

fn is_other_part(run: Run, own: [Run], tracks: [Track]) -> Bool {
  own.any(each => each.frames().meets(run.frames()))
    and has_quorum_where(
      run,
      tracks,
      (window, votes) => own.all(each => outvotes(votes, window, each)),
    )
}

fn is_repeat(run: Run, own: [Run], tracks: [Track]) -> Bool {
  own.any(each => {
    not is_whole(each, tracks)
      and not has_quorum_where(each, tracks, (window, votes) => outvotes(votes, window, run))
  })
    and not own.any(each => {
      (each.candidate().origin - run.candidate().origin).abs() <= 1
        and spans.mostly_coincide(each.frames(), run.frames())
    })
}

// Says whether a run has a quorum just after some window, whose votes there pass a test.
fn has_quorum_where(run: Run, tracks: [Track], passes: fn(Int, Int) -> Bool) -> Bool {
  needed = tracks[run.candidate().track].quorum()
  run.sightings.any(each => {
    votes = votes_after(each.window - 1, run)
    votes >= needed and passes(each.window - 1, votes)
  })
}
