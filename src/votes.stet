// Each fingerprint that a recording shares with the library is a vote for a track and the time at
// which it started. Votes are counted for one window of the recording at a time. The windows are
// fixed from the recording's start, so the counts don't depend on how it's divided into chunks.
import ./fingerprints { Index, Pair }
import ./pairs { window_frames }

// Fewer votes than this in a window are taken for chance.
const fewest_votes = 6

// So are votes from moments that another candidate explains with this many times as many.
const landslide = 4

// A guess that a track's first frame aired at frame `origin` of the recording, or in the next.
// Votes for those two are counted together, since a track seldom starts right on a frame.
pub data Candidate { track: Size, origin: Int }
pub Candidate is Ordered

// A candidate's votes in one window. `frames` has a bit for each frame that one came from.
pub data Sighting { candidate: Candidate, window: Size, frames: u64, votes: Size }

// The frames of its first and last votes, in the recording.
pub fn Sighting.first(self) -> Int { @window * window_frames + @frames.trailing_zeros() }
pub fn Sighting.last(self) -> Int { @window * window_frames + @frames.bit_width() - 1 }

// Says whether most of the frames that it's seen in are among these.
pub fn Sighting.is_mostly_in(self, frames: u64) -> Bool {
  2 * (@frames & frames).count_ones() > @frames.count_ones()
}

// Returns the sightings in a recording's pairs, by window. The pairs have to be in order.
pub fn count(index: Index, pairs: [Pair]) -> List<Sighting> {
  var tally = List.filled(index.place_count, u8(0)), out = List<Sighting>()
  for in_window in pairs.chunks_by(pair => pair.frame / window_frames) {
    sightings = count_window(index, in_window, edit tally)
    out.append(without_outvoted(sightings))
  }

  out
}

// A vote is tallied at the place in the library that it lines up with the window's first frame.
// Nearly all votes are chance and stand alone, so the tally is only a sieve, and the few that get
// through it are counted exactly. It's all zeros before and after.
fn count_window(index: Index, pairs: [Pair], edit tally: [u8]) -> List<Sighting> {
  for_each_vote(index, pairs, (place, _) => { tally[place] = tally[place].saturating_add(1) })

  // Each of these has a place and a frame, so that sorting them groups them by place.
  var agreeing = List<Int>()
  for_each_vote(index, pairs, (place, frame) => {
    (before, here, after) = (Int(tally[place - 1]), Int(tally[place]), Int(tally[place + 1]))
    if here + max(before, after) >= fewest_votes {
      if here + before >= fewest_votes { agreeing.push(place * window_frames + frame) }
      if here + after >= fewest_votes { agreeing.push((place + 1) * window_frames + frame) }
    }
  })

  for_each_vote(index, pairs, (place, _) => { tally[place] = 0 })

  agreeing.sort_by_int(vote => vote)
  window = pairs[0].frame / window_frames
  agreeing.chunks_by(vote => vote / window_frames).map(votes => {
    (track, frame_in_track) = index.locate(votes[0] / window_frames)
    candidate = Candidate { track, origin: window * window_frames - frame_in_track }
    var frames: u64 = 0
    for vote in votes { frames |= u64(1) << (vote % window_frames) }
    Sighting { candidate, window, frames, votes: votes.size }
  })
}

inline fn for_each_vote(index: Index, pairs: [Pair], visit: fn(Int, Int)) {
  for pair in pairs {
    frame = pair.frame % window_frames
    for place in index.places_of(pair) { visit(Int(place) - frame, frame) }
  }
}

// Leaves out each of a window's sightings whose frames are better explained by the winner.
fn without_outvoted(sightings: [Sighting]) -> List<Sighting> {
  winner = sightings.max_by(each => each.votes) else return []
  sightings.filter(each => {
    each.votes * landslide > winner.votes or not each.is_mostly_in(winner.frames)
  })
}
