// A fingerprint is a pair of prominent pitches and the time between them. The index says where in
// the library each one occurs.
import ./pairs { gap_step, longest_gap, window_frames }
import ./peaks { Peak }

const gap_steps = longest_gap / gap_step + 2

// `frame` is that of the first peak, and `pitches` has both bins.
pub data Pair { frame: Int, pitches: u16, gap: u16 }

fn unpacked(all: [Peak], end: Int, kind: pairs.Source) -> List<Pair> {
  first = (all.first()?.frame else 0).round_down(window_frames)
  var out = List<Pair>()
  for n, window in pairs.by_window(all, first, max(first, end), kind) {
    for pair in window {
      frame = first + n * window_frames + pairs.frame(pair)
      out.push(Pair { frame, pitches: u16(pair >> 15), gap: u16((pair >> 6) & 511) })
    }
  }

  out
}

// Returns a recording's pairs that start before frame `end`, in order. The peaks have to go on for
// `reach` frames after that.
pub fn recording_pairs(all: [Peak], end: Int) -> List<Pair> { unpacked(all, end, :recording) }

// The fingerprints of a track that's `frames` long.
pub data Print { frames: Size, pairs: List<Pair> }

pub fn Print.of(all: [Peak], frames: Size) -> Print {
  Print { frames, pairs: unpacked(all, frames, :track) }
}

// The index lays the tracks end to end, and a place is a frame of that. This many places are left
// empty around each track, so that a place a little before its start still belongs to it.
pub const padding = 128

// Each pair of pitches that the library has gets a row of buckets, one for each gap. Row 0 is
// empty, and stands for all the others. `starts` says where each bucket's places begin.
pub type Index {
  rows: List<u32>,
  starts: List<u32>,
  places: List<u32>,
  track_starts: List<Int>,
  pub readonly place_count: Size,
}

pub fn Index.new(prints: [Print]) -> Index {
  var rows = List.filled(1 << 16, u32(0)), starts = List.filled(gap_steps + 1, u32(0))
  for print in prints {
    for pair in print.pairs {
      if rows[pair.pitches] == 0 {
        rows[pair.pitches] = u32(starts.size / gap_steps)
        starts.grow_by(gap_steps, 0)
      }

      starts[nearest_bucket(rows, pair)] += 1
    }
  }

  // Each count becomes its bucket's end, and moves back to its start as the bucket is filled.
  for at in 1..starts.size { starts[at] += starts[at - 1] }
  var places = List.filled(Int(starts[starts.size - 1]), u32(0))
  var track_starts = List<Int>(), place_count = padding
  for print in prints {
    track_starts.push(place_count)
    for pair in print.pairs {
      edit start = starts[nearest_bucket(rows, pair)]
      start -= 1
      places[start] = u32(place_count + pair.frame)
    }

    place_count += print.frames + 2 * padding
  }

  Index { rows, starts, places, track_starts, place_count }
}

fn nearest_bucket(rows: [u32], pair: Pair) -> Int {
  Int(rows[pair.pitches]) * gap_steps + (Int(pair.gap) + gap_step / 2) / gap_step
}

// Returns where the library has these pitches with nearly this gap. It looks in the buckets on both
// sides of the gap, so that no match is lost to rounding.
pub fn Index.places_of(self, pair: Pair) -> [u32] {
  below = Int(@rows[pair.pitches]) * gap_steps + Int(pair.gap) / gap_step
  @places[Int(@starts[below])..Int(@starts[below + 2])]
}

// Returns the track that a place belongs to, and its frame there, which may be negative.
pub fn Index.locate(self, place: Size) -> (Size, Int) {
  track = @track_starts.partition_point(start => start - padding <= place) - 1
  (track, place - @track_starts[track])
}
