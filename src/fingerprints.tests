fn peak(frame: Int, bin: u8, strength: F32 = 1.0) -> Peak {
  Peak { frame, tick: frame * ticks_per_frame, bin, strength }
}

fn partners_of_first(all: [Peak]) -> List<u16> { pairs(all, 1, 3).map(pair => pair.pitches & 255) }

test "a pair is two pitches and the time between them" {
  expect Print.of([peak(5, 1), peak(15, 2)], 20).pairs == [Pair { frame: 5, pitches: 258, gap: 80 }]
}

test "a partner is outside the chord, and within reach" {
  all = [peak(0, 9), peak(0, 10), peak(1, 11), peak(2, 12), peak(62, 13), peak(63, 14)]
  expect partners_of_first(all) == [12, 13]
}

test "the strongest and soonest partners win" {
  all = [peak(0, 9), peak(4, 10), peak(6, 11, 0.1), peak(8, 12), peak(10, 13, 5.0), peak(12, 14)]
  expect partners_of_first(all) == [13, 10, 12]
}

test "a recording's pairs start before the end, and may finish after it" {
  all = [peak(0, 1), peak(10, 2), peak(20, 3)]
  expect recording_pairs(all, 10).map(pair => pair.pitches) == [258, 259]
}

// With so few pitches, generated pairs often match.
type Pitches = u16 where it < 3
type Gap = u16 where shortest_gap <= it <= longest_gap
data Entry { frame: u8, pitches: Pitches, gap: Gap }

fn Entry.pair(self) -> Pair { Pair { frame: @frame, pitches: @pitches, gap: @gap } }

test "a lookup finds every near match, and nothing far off" (
  tracks: List<List<Entry>>,
  wanted: Entry,
) {
  index = Index(tracks.map(entries => Print { frames: 256, pairs: entries.map(Entry.pair) }))
  found = index.places_of(wanted.pair()).map(place => index.locate(Int(place)))
  var near = List<(Size, Int)>(), allowed = List<(Size, Int)>()
  for track, entries in tracks {
    for entry in entries {
      error = (Int(entry.gap) - wanted.gap).abs()
      if entry.pitches == wanted.pitches and error <= 2 { near.push((track, entry.frame)) }
      if entry.pitches == wanted.pitches and error <= 5 { allowed.push((track, entry.frame)) }
    }
  }

  expect near.all(each => found.has(each)) and found.all(each => allowed.has(each))
  expect near.size <= found.size <= allowed.size
}

test "a place just before a track belongs to it" {
  index = Index([Print { frames: 10, pairs: [] }, Print { frames: 10, pairs: [] }])
  expect index.locate(0) == (0, -padding)
  expect index.locate(2 * padding + 9) == (0, padding + 9)
  expect index.locate(2 * padding + 10) == (1, -padding)
}
