// Decides which runs may be plays. Most aren't: a chorus also votes for the times at which the song
// would have started if it were one of the other choruses, and like tunes vote for each other.
//
// Of the runs with a quorum, `winners` picks the plays, after cutting runs at restarts and dropping
// echoes. `runners_up` and `spares` then pick the losers that the waveform may yet prefer. This
// file has what those parts share.
part choice/winners, choice/restarts, choice/echoes, choice/runners_up, choice/spares

import ./pairs { reach, window_frames }
import ./quorums { Track, has_quorum, is_quorate, quorum, quorum_windows }
import ./runs { Run }
import ./spans { Span, Timeline }
import ./votes { Candidate, Sighting }

// Only a winner is a play on its votes alone. The others have to fit the air better.
pub type Role =
  | winner
  | runner_up   // It lost its moments to a winner that may have the same music.
  | other_part  // It's heard clearly where its track's winners aren't, as on one side of a skip.
  | repeat      // It's heard wherever a part of its track is, so it may be what really aired.

// A *spare* lost to a winner of its own track.
pub fn Role.is_spare(self) -> Bool { self is :other_part | :repeat }

// A run is whole if its votes come this near to both ends of its track. A vote is dated by its
// pair's first peak, so the votes stop well before the end.
const head_frames = 32
const tail_frames = reach

fn is_whole(run: Run, tracks: [Track]) -> Bool {
  candidate = run.candidate()
  run.first() - candidate.origin <= head_frames
    and candidate.origin + tracks[candidate.track].frames - run.last() <= tail_frames
}

// Returns a run's votes just after a window, in as many windows as a quorum is counted over.
fn votes_after(window: Int, run: Run) -> Int {
  rest = run.sightings[run.sightings.partition_point(each => each.window <= window)..]
  rest.first_items(quorum_windows)
    .sum(each => if each.window <= window + quorum_windows { each.votes } else { 0 })
}

// The same audio gets up to this many times the votes if its frames line up with the track's.
const luck = 2

// Says whether some votes just after a window are beyond any luck that a run could have there.
fn outvotes(votes: Int, window: Int, run: Run) -> Bool {
  votes >= (luck + 1) * votes_after(window, run)
}

pub spec fn is_from(run: Run, sources: [Run]) -> Bool {
  every each in run.sightings { runs.is_in_any(each, sources) }
}

// Returns which of some runs, by track and then by origin, are of this one's track and may overlap
// it. Their origins are less than the track's length apart.
fn of_its_track(run: Run, all: [Run], tracks: [Track]) -> (Size, Size) {
  Candidate { track, origin } = run.candidate()
  (from, to) = (origin - tracks[track].frames, origin + tracks[track].frames)
  low = all.partition_point(other => other.candidate() < Candidate { track, origin: from })
  (low, all.partition_point(other => other.candidate() <= Candidate { track, origin: to }))
}

// Runs with more than this between them have no bearing on each other, even as echoes or in a loop.
pub const independent_frames = max(window_frames, head_frames + tail_frames)

pub proof fn far_runs_are_independent(earlier: Run, later: Run, tracks: [Track]) {
  require later.first() - earlier.last() > independent_frames
  require earlier.candidate().track < tracks.size and later.candidate().track < tracks.size

  // They have no window in common, so neither uses up the other's moments.
  claim earlier.last() / window_frames < later.first() / window_frames
  claim not Outline.of(earlier).is_echo_of(Outline.of(later))
  claim not Outline.of(later).is_echo_of(Outline.of(earlier))

  // If both are whole, the later begins after the earlier's track is over, so they're no loop.
  claim if is_whole(earlier, tracks) and is_whole(later, tracks) {
    later.candidate().origin - earlier.candidate().origin
      >= tracks[earlier.candidate().track].frames
  }
}
