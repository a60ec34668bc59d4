const day = 24 * 60 * minute

fn rows_of(csv: Str) -> List<List<Str>> { csv.lines()[1..].map(line => line.split(',').list()) }

test "a day has every kind of row, and the plan has all but the extra plays" {
  station = Station.new(1, 100, 20, day)
  truth = rows_of(station.truth)
  for status in ["ok", "shortened", "extra", "missed"] { expect truth.any(row => row[0] == status) }

  planned = truth.filter(row => not row[0].starts_with("extra")).map(row => row[1])
  expect rows_of(station.plan).map(row => row[1]) == planned
}

test "the airtime is filled, and every play is inside it" (seed: Int, minutes: u8) {
  size = Int(minutes) * minute
  station = Station.new(seed, 2, 1, size)
  var filled = 0
  for airing in station.airings.sorted_by(each => each.start) {
    expect airing.start <= filled
    expect airing.origin <= airing.start < airing.end <= airing.origin + airing.sound.size
    filled = max(filled, airing.end)
  }

  expect filled >= size
  expect rows_of(station.truth).all(row => row[0] == "missed" or (row[3].to_int() else -1) <= size)
}

test "the mix has each sound where it aired, at its gain" {
  sound = Sound { kind: :jingle, seed: 3, size: 4000 }
  airing = Airing { sound, origin: 500, start: 1000, end: 3000, gain: 0.5, duck_end: 2000 }
  samples = sound.render()
  for i, heard in mix([airing], 800, 3500) {
    at = 800 + i
    gain: F32 = if at < 1000 or at >= 3000 { 0.0 } else if at < 2000 { 0.125 } else { 0.5 }
    expect F32(heard).is_near(gain * samples[at - 500], hiss_level + 1.0)
  }
}
