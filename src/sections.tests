import ./helpers { pack }

// With so few pitches, generated pairs often match.
type Pitches = u16 where it < 3
type Gap = u16 where pairs.shortest_gap <= it <= pairs.longest_gap
data Entry { frame: u8, pitches: Pitches, gap: Gap }

fn Entry.pair(self) -> Pair { pack(@pitches, @gap, @frame % 64) }

fn frames_like(section: Section, pair: Pair) -> List<Int> {
  var found = [Matches {}]
  if section.look_up([pair], edit found) == 0 { return [] }
  section.frames[found[0].from..found[0].to].map(frame => section.first + frame)
}

test "a lookup finds every near match, and nothing far off" (entries: List<Entry>, wanted: Entry) {
  var windows = List.filled(4, List<Pair>()), near = List<Int>(), allowed = List<Int>()
  for entry in entries {
    windows[entry.frame / 64].push(entry.pair())
    error = (Int(entry.gap) - wanted.gap).abs()
    if entry.pitches == wanted.pitches and error <= 2 { near.push(entry.frame) }
    if entry.pitches == wanted.pitches and error <= 5 { allowed.push(entry.frame) }
  }

  found = frames_like(of(0, windows)[0], wanted.pair())
  expect near.all(each => found.has(each)) and found.all(each => allowed.has(each))
  expect near.size <= found.size <= allowed.size
}

test "a group may have more keys than a vector holds" {
  section = of(0, List.filled_by(100, n => [pack(7, 12 + 4 * n, 1)].list()))[0]
  n = each(0..99)
  expect frames_like(section, pack(7, 12 + 4 * n, 0)) == [64 * n + 1, 64 * n + 65]
}

test "one section of a long or dense track counts each position" {
  (windows, density) = each((0, 0), (254, 1), (255, 1), (600, 1), (20, 4000))
  all = of(0, List.filled(windows, List.filled(density, pack(1, 40, 0))))
  for position in -63..=64 * windows { expect all.count(section => section.counts(position)) == 1 }
}
