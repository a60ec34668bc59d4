// Each fingerprint that a recording shares with the library is a vote for a track and the time at
// which it started. Votes are counted for one window of the recording at a time. The windows are
// fixed from the recording's start, so the counts don't depend on how it's divided into chunks.
import masks
import cpu/simd512
import ./pairs { Pair, window_frames }
import ./sections { Matches, Section, overhang }
import ./spectrum { hop }

// Fewer votes than this in a window are taken for chance.
const fewest_votes = 6

// So are votes from moments that another candidate explains with this many times as many.
const landslide = 4

// So a window's winner only matters if it has this many.
pub const fewest_for_a_landslide = landslide * fewest_votes

// A guess that a track's first frame aired at frame `origin` of the recording, or in the next.
// Votes for those two are counted together, since a track seldom starts right on a frame.
pub data Candidate { track: Size, origin: Int }
pub Candidate is Ordered

// A candidate's votes in one window. `frames` has a bit for each frame that one came from.
pub data Sighting { candidate: Candidate, window: Size, frames: u64, votes: Size } where frames != 0

// The frames of its first and last votes, in the recording.
pub fn Sighting.first(self) -> Int {
  claim @window * window_frames <= result <= @last()

  @window * window_frames + @frames.trailing_zeros()
}

pub fn Sighting.last(self) -> Int {
  claim @window * window_frames <= result < (@window + 1) * window_frames

  @window * window_frames + @frames.bit_width() - 1
}

// The sample that's halfway through its votes.
pub fn Sighting.middle(self) -> Int { (@first() + @last() + 1) * hop / 2 }

// Says whether most of the frames that it's seen in are among these.
pub fn Sighting.is_mostly_in(self, frames: u64) -> Bool {
  2 * (@frames & frames).count_ones() > @frames.count_ones()
}

// Says whether its frames are better explained by its window's winner.
pub fn Sighting.is_outvoted_by(self, winner: Sighting) -> Bool {
  (@votes * landslide <= winner.votes) & @is_mostly_in(winner.frames)
}

// Room to count in. A vote is for the frame of a section that it lines up with the end of the
// window, which is its place. It has that in its low half, and its own frame in its high half. Each
// place has its `counts` of votes, which are all zeros between windows, and if it has any, the
// `frames` that they came from.
pub type Tally {
  matches: List<Matches> = [],
  votes: List<u32> = [],
  counts: List<u16> = List.filled(sections.most_frames + 2 * window_frames, 0),
  frames: List<u64> = List.filled(sections.most_frames + 2 * window_frames, 0),
}

pub fn Tally.new() -> Tally { Tally {} }

// Adds the sightings of one section in a window to `out`, with the latest origin first.
pub simd fn Tally.count(
  edit self,
  section: Section,
  heard: [Pair],
  window: Size,
  edit out: List<Sighting>,
) {
  claim if (old out).all(each => each.window == window) { out.all(each => each.window == window) }

  simd512.enable()
  @matches.grow_to(heard.size, Matches {})
  matched = section.look_up(heard, edit @matches[..heard.size])
  total = @matches[..matched].sum(each => Int(each.to) - each.from)
  if total < fewest_votes { return }

  @votes.grow_to(total + overhang, 0)
  cast_votes(section.frames, @matches[..matched], edit @votes)
  add_up(@votes[..total], edit @counts, edit @frames)

  for start in 0..section.size + window_frames by 64 {
    counts = @counts[start..start + 65]
    var enough = masks.bitmask_x64(k => counts[k].saturating_add(counts[k + 1]) >= fewest_votes)
    while enough != 0 {
      place = start + enough.trailing_zeros() + 1
      enough &= enough - 1
      position = section.first + place - window_frames
      if not section.counts(position) { continue }

      out.push(Sighting {
        candidate: Candidate { track: section.track, origin: window * window_frames - position },
        window,
        frames: frames_of(@counts[place - 1], @frames[place - 1])
          | frames_of(@counts[place], @frames[place]),
        votes: Int(@counts[place - 1]) + @counts[place],
      })
    }
  }

  @counts[..section.size + window_frames].fill(0)
}

// Most pairs have a few matches or none, so it's quicker to copy a whole vector than to ask.
simd fn cast_votes(frames: [sections.Frame], matches: [Matches], edit votes: [u32]) {
  simd512.enable()
  var count: Size = 0
  for each in matches {
    (source, to) = (Int(each.frame), Int(each.to))
    added = u32((source << 16) + window_frames - source)
    var from = Int(each.from)
    loop {
      known = frames[from..from + 16]
      edit some_votes = votes[count..count + 16]
      for k in 0..16 { some_votes[k] = u32(known[k]) + added }
      if to - from <= 16 { break }
      (from, count) = (from + 16, count + 16)
    }

    count += to - from
  }
}

simd fn add_up(votes: [u32], edit counts: [u16], edit frames: [u64]) {
  require counts.size == frames.size

  for vote in votes {
    (place, source) = (u16.wrap(vote), Int(vote >> 16) % window_frames)
    frames[place] = frames_of(counts[place], frames[place]) | (u64(1) << source)
    counts[place] += 1
  }
}

inline fn frames_of(count: u16, frames: u64) -> u64 { frames & u64.wrap(-Int(count) >> 63) }
