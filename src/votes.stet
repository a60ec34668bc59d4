// Each fingerprint that a recording shares with the library is a vote for a track and the time at
// which it started. Votes are counted for one window of the recording at a time. The windows are
// fixed from the recording's start, so the counts don't depend on how it's divided into chunks.
import masks
import cpu/simd512
import ./pairs { Pair, window_frames }
import ./sections { Section, overhang }

// Fewer votes than this in a window are taken for chance.
const fewest_votes = 6

// So are votes from moments that another candidate explains with this many times as many.
const landslide = 4

// So a window's winner only matters if it has this many.
pub const fewest_for_a_landslide = landslide * fewest_votes

// A guess that a track's first frame aired at frame `origin` of the recording, or in the next.
// Votes for those two are counted together, since a track seldom starts right on a frame.
pub data Candidate { track: Size, origin: Int }
pub Candidate is Ordered

// A candidate's votes in one window. `frames` has a bit for each frame that one came from.
pub data Sighting { candidate: Candidate, window: Size, frames: u64, votes: Size }

// The frames of its first and last votes, in the recording.
pub fn Sighting.first(self) -> Int { @window * window_frames + @frames.trailing_zeros() }
pub fn Sighting.last(self) -> Int { @window * window_frames + @frames.bit_width() - 1 }

// Says whether most of the frames that it's seen in are among these.
pub fn Sighting.is_mostly_in(self, frames: u64) -> Bool {
  2 * (@frames & frames).count_ones() > @frames.count_ones()
}

// Says whether its frames are better explained by its window's winner.
pub fn Sighting.is_outvoted_by(self, winner: Sighting) -> Bool {
  (@votes * landslide <= winner.votes) & @is_mostly_in(winner.frames)
}

// The frame of its window that a vote came from.
type Source = u8 where it < window_frames

// Room to count in. A vote is for the frame of a section that it lines up with the end of the
// window, which is its place. Each place has its `counts` of votes and the `frames` that they came
// from, which are all zeros between windows.
pub type Tally {
  spans: List<(u16, u16)> = [],
  places: List<u16> = [],
  sources: List<Source> = [],
  counts: List<u16> = List.filled(sections.most_frames + 2 * window_frames, 0),
  frames: List<u64> = List.filled(sections.most_frames + 2 * window_frames, 0),
}

pub fn Tally.new() -> Tally { Tally {} }

// Adds the sightings of one section in a window to `out`, with the latest origin first.
pub simd fn Tally.count(
  edit self,
  section: Section,
  heard: [Pair],
  window: Size,
  edit out: List<Sighting>,
) {
  simd512.enable()
  total = @look_up(section, heard)
  if total < fewest_votes { return }

  @places.grow_to(total + overhang, 0)
  @sources.grow_to(total + overhang, 0)
  cast_votes(section.frames, @spans, heard, edit @places, edit @sources)
  add_up(@places[..total], @sources[..total], edit @counts, edit @frames)

  for start in 0..section.size + window_frames by 32 {
    counts = @counts[start..start + 33]
    var enough = masks.bitmask_x32(k => counts[k].saturating_add(counts[k + 1]) >= fewest_votes)
    while enough != 0 {
      place = start + enough.trailing_zeros() + 1
      enough &= enough - 1
      position = section.first + place - window_frames
      if not section.counts(position) { continue }

      out.push(Sighting {
        candidate: Candidate { track: section.track, origin: window * window_frames - position },
        window,
        frames: @frames[place - 1] | @frames[place],
        votes: Int(@counts[place - 1]) + @counts[place],
      })
    }
  }

  @counts[..section.size + window_frames].fill(0)
  for place in @places[..total] { @frames[place] = 0 }
}

// Finds each pair's matches, and returns how many there are in all.
inline fn Tally.look_up(edit self, section: Section, heard: [Pair]) -> Int {
  @spans.grow_to(heard.size, (0, 0))
  var total = 0
  for at, pair in heard {
    (from, to) = section.matches(pair)
    section.frames.prefetch(from)
    @spans[at] = (from, to)
    total += Int(to) - from
  }

  total
}

// Most pairs have a few matches or none, so it's quicker to copy a whole vector than to ask.
inline fn cast_votes(
  frames: [sections.Frame],
  spans: [(u16, u16)],
  heard: [Pair],
  edit places: [u16],
  edit sources: [Source],
) {
  var count = 0
  for at, pair in heard {
    (from, size) = (Int(spans[at].0), Int(spans[at].1) - spans[at].0)
    (source, to_end) = (u8(pairs.frame(pair)), u16(window_frames - pairs.frame(pair)))
    for done in 0..size + 1 by overhang {
      known = frames[from + done..from + done + overhang]
      edit some_places = places[count + done..count + done + overhang]
      edit some_sources = sources[count + done..count + done + overhang]
      for k in 0..overhang { some_places[k] = known[k] + to_end }
      for k in 0..overhang { some_sources[k] = source }
    }

    count += size
  }
}

inline fn add_up(places: [u16], sources: [Source], edit counts: [u16], edit frames: [u64]) {
  require sources.size == places.size, counts.size == frames.size

  for at, place in places {
    counts[place] += 1
    frames[place] |= u64(1) << sources[at]
  }
}
