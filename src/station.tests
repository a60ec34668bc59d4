const day = 24 * 60 * minute

fn rows_of(csv: Str) -> List<List<Str>> { csv.lines()[1..].map(line => line.split(',').list()) }

test "a day has every kind of row, and the plan has all but the extra plays" {
  station = Station.new(1, 100, 20, day)
  truth = rows_of(station.truth)
  for status in ["ok", "shortened", "extra", "missed"] { expect truth.any(row => row[0] == status) }

  planned = truth.filter(row => not row[0].starts_with("extra")).map(row => row[1])
  expect rows_of(station.plan).map(row => row[1]) == planned
}

test "the airtime is filled, and every play is inside it" (seed: Int, minutes: u8, range: Range?) {
  size = Int(minutes) * minute
  station = Station.new(seed, 2, 1, size, range)
  var filled = 0
  for airing in station.airings.sorted_by(each => each.start) {
    expect airing.start <= filled
    full_end = airing.origin + airing.pace.time_for(airing.sound.size)
    expect airing.origin <= airing.start < airing.end <= full_end
    expect airing.pace.speed.abs() <= (range?.most else 0)
    filled = max(filled, airing.end)
  }

  expect filled >= size
  expect rows_of(station.truth).all(row => row[0] == "missed" or (row[3].to_int() else -1) <= size)
}

test "the mix has each sound where it aired, at its gain" {
  sound = Sound { kind: :jingle, seed: 3, size: 4000 }
  airing = Airing { sound, origin: 500, start: 1000, end: 3000, gain: 0.5, duck_end: 2000 }
  samples = sound.render()
  for i, heard in mix([airing], 800, 3500) {
    at = 800 + i
    gain: F32 = if at < 1000 or at >= 3000 { 0.0 } else if at < 2000 { 0.125 } else { 0.5 }
    expect F32(heard).is_near(gain * samples[at - 500], hiss_level + 1.0)
  }
}

test "with a range, about half of the songs and some jingles air off speed, as the truth says" {
  station = Station.new(1, 100, 20, day, Range.read("2.5"))
  expect station.library == Station.new(1, 100, 20, day).library
  expect station.truth.starts_with("status,track,start_sample,end_sample,speed\n")

  truth = rows_of(station.truth)
  for (kind, low, high) in [("song", 40, 60), ("jingle", 10, 40)] {
    aired = truth.filter(row => row[1].starts_with(kind) and row[0] != "missed")
    expect low <= 100 * aired.count(row => row[4] != "0.00") / aired.size <= high
  }

  for row in truth {
    expect (row[4] == "") == (row[0] == "missed")
    if row[0] != "ok" { continue }

    track = station.library.first_where(each => each.name == row[1]) else panic("it's a track")
    [start, end, speed] = row[2..].filter_map(Str.to_float) else panic("they're numbers")
    expect speed.abs() <= 2.5
    expect ((end - start) * (1.0 + speed / 100.0)).is_near(F64(track.sound.size), 1.0)
  }
}

test "a range of 0 only adds the column" {
  (plain, zero) = (Station.new(1, 9, 9, day), Station.new(1, 9, 9, day, Range.read("0")))
  expect zero.airings == plain.airings and zero.plan == plain.plan
  expect zero.truth.replace(",speed", "").replace(",0.00", "").replace(",,,", ",,") == plain.truth
}
