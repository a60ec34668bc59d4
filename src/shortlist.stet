// Says which of the chosen runs are worth comparing with the air. Every winner is. The runs go by
// track and then by origin, and keep that order.
import ./loops { Turns }
import ./pairs { window_frames }
import ./plays { Chosen }
import ./quorums { Track }
import ./votes { Candidate }

// Every turn of a loop's own plays starts a runner-up, and none of those fits any better.
pub fn winners_and_runners_up(all: [Chosen], turns: Turns) -> List<Chosen> {
  claim every run in result { all.has(run) }

  winners = all.filter(run => run.role is :winner)
  all.filter(run => match run.role {
    :winner => true
    :runner_up => not (turns.has(run.clearest.candidate.track) and is_beside_its_own(run, winners))
    :other_part | :repeat => false
  })
}

// Says whether a run meets a winner of its own track.
fn is_beside_its_own(run: Chosen, winners: [Chosen]) -> Bool {
  at = winners.partition_point(each => each.clearest.candidate < run.clearest.candidate)
  winners[max(at - 1, 0)..].first_items(2).any(each => {
    each.clearest.candidate.track == run.clearest.candidate.track
      and each.frames().meets(run.frames())
  })
}

// A repeat only matters if its track aired in several parts, since any repeat will do for one
// alone. A loop's plays fit alike, so it needs no spares.
pub fn spares(all: [Chosen], tracks: [Track], turns: Turns) -> List<Chosen> {
  claim every run in result { all.has(run) }

  parts = all.filter(run => run.role is :winner | :other_part).map(run => run.clearest.candidate)
  all.filter(
    run => not turns.has(run.clearest.candidate.track) and match run.role {
      :winner | :runner_up => false
      :other_part => true
      :repeat => count_near(run, parts, tracks) > 1
    }
  )
}

// Counts the parts of a run's track that would have the track on for a window of that run.
fn count_near(run: Chosen, parts: [Candidate], tracks: [Track]) -> Int {
  track = run.clearest.candidate.track
  (from, to) = (run.first + window_frames - tracks[track].frames, run.last - window_frames)
  parts.partition_point(each => each < Candidate { track, origin: to })
    - parts.partition_point(each => each < Candidate { track, origin: from })
}
