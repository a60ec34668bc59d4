// How many agreeing votes it takes for a run to count. With fewer, its audio stays unknown.
import ./pairs { window_frames }
import ./runs { Run }

// A play needs this many votes within two windows. A total wouldn't do, since a long stretch of
// similar music can collect any number by chance.
pub const quorum = 50
pub const quorum_windows = 2

// A track with few notes can't get that many, and needs half of what it could get, down to this.
const lowest_quorum = 12

// How many frames and fingerprints a track has.
pub data Track { frames: Size, pairs: Size }

pub fn Track.quorum(self) -> Int {
  claim result == votes_needed(self)

  possible = @pairs * quorum_windows * window_frames / max(@frames, quorum_windows * window_frames)
  (possible / 2).clamp(lowest_quorum, quorum)
}

// A long track has many chances to get its votes, and a short one may have just one.
pub fn Track.is_short(self) -> Bool { @frames <= 4 * window_frames }

// Two windows are 128 frames, so a track could get twice this many votes in them.
pub spec fn votes_needed(track: Track) -> Int {
  claim 12 <= result <= 50

  max(12, min(50, 64 * track.pairs / max(track.frames, 128)))
}

// One window has the votes that the run's track needs, or two in a row have them between them.
pub spec fn is_quorate(run: Run, tracks: [Track]) -> Bool {
  opaque

  track = tracks.get(run.candidate().track) else return false
  any one in run.sightings {
    one.votes >= votes_needed(track) or any next in run.sightings {
      next.window == one.window + 1 and one.votes + next.votes >= votes_needed(track)
    }
  }
}

pub proof fn quorum_is_in_total(run: Run, tracks: [Track]) {
  require is_quorate(run, tracks)
  claim tracks.get(run.candidate().track) is some(track)
    and runs.vote_total(run) >= votes_needed(track)
}

pub fn has_quorum(run: Run, tracks: [Track]) -> Bool {
  claim result == is_quorate(run, tracks)

  needed = tracks[run.candidate().track].quorum()
  for at, sighting in run.sightings {
    var votes = Int(sighting.votes)
    if run.sightings.get(at + 1) is some(next) and next.window == sighting.window + 1 {
      votes += next.votes
    }

    if votes >= needed { return true }
  }

  false
}
