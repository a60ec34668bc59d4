// With so few pitches, generated pairs often match.
type Pitches = u16 where it < 3
type Gap = u16 where pairs.shortest_gap <= it <= longest_gap
data Entry { frame: u8, pitches: Pitches, gap: Gap }

fn Entry.pair(self) -> Pair { Pair { frame: @frame, pitches: @pitches, gap: @gap } }

test "a lookup finds every near match, and nothing far off" (
  tracks: List<List<Entry>>,
  wanted: Entry,
) {
  index = Index(tracks.map(entries => Print { frames: 256, pairs: entries.map(Entry.pair) }))
  found = index.places_of(wanted.pair()).map(place => index.locate(Int(place)))
  var near = List<(Size, Int)>(), allowed = List<(Size, Int)>()
  for track, entries in tracks {
    for entry in entries {
      error = (Int(entry.gap) - wanted.gap).abs()
      if entry.pitches == wanted.pitches and error <= 2 { near.push((track, entry.frame)) }
      if entry.pitches == wanted.pitches and error <= 5 { allowed.push((track, entry.frame)) }
    }
  }

  expect near.all(each => found.has(each)) and found.all(each => allowed.has(each))
  expect near.size <= found.size <= allowed.size
}

test "a place just before a track belongs to it" {
  index = Index([Print { frames: 10, pairs: [] }, Print { frames: 10, pairs: [] }])
  expect index.locate(0) == (0, -padding)
  expect index.locate(2 * padding + 9) == (0, padding + 9)
  expect index.locate(2 * padding + 10) == (1, -padding)
}
