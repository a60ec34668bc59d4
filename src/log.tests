fn whole(track: Size, start: Size, end: Size) -> Play {
  Play { track, origin: start, full_end: end, start, end, votes: 99 }
}

test "the log marks shortened plays and unknown stretches, but not pauses" {
  cut_short = Play { ..whole(1, 27_999, 40_000), full_end: 52_000 }
  log = rows([whole(0, 4000, 24_000), cut_short], none, [], 0, 48_000)
  expect to_csv(log, ["a, b", "c"]).lines() == [
    "status,track,start_sample,end_sample,time,planned,length,cut,votes",
    "unknown,,0,4000,0:00:00.000,,0:00:00.500,,",
    `ok,"a, b",4000,24000,0:00:00.500,,0:00:02.500,,99`,
    "shortened,c,27999,40000,0:00:03.499,,0:00:01.500,0:00:01.500,99",
    "unknown,,40000,48000,0:00:05.000,,0:00:01.000,,",
  ]
}

test "with a plan, it marks what's missed and extra too" {
  all = [whole(0, 0, 8000), whole(1, 8000, 16_000), Play { ..whole(1, 16_000, 24_000), origin: 0 }]
  items: List<Item> = [
    Item { wanted: :track(0), time: 800 },
    Item { wanted: :track(0), time: 12_000 },
    Item { wanted: :track(1), time: 24_000 },
  ]
  expect to_csv(rows(all, items, ["a", "b"], 4000, 24_000), ["a", "b"]).lines()[1..] == [
    "ok,a,0,8000,0:00:00.000,0:00:00.100,0:00:01.000,,99",
    "extra,b,8000,16000,0:00:01.000,,0:00:01.000,,99",
    "missed,a,,,,0:00:01.500,,,",
    "extra_shortened,b,16000,24000,0:00:02.000,,0:00:01.000,0:00:02.000,99",
    "unrecorded,b,,,,0:00:03.000,,,",
  ]
}

test "a play that's joined a tenth of a second late is shortened" {
  expect Row.aired(Play { ..whole(0, 1000, 9000), origin: 200 }).status() == :shortened
  expect Row.aired(Play { ..whole(0, 1000, 9000), origin: 201 }).status() == :ok
}

test "a sample is in one gap if it's in no play, and otherwise in none" (spans: List<(u8, u8)>) {
  all = spans.sorted().map(((start, length)) => whole(0, start, Int(start) + length / 8 + 1))
  found = gaps(all, 300)
  for sample in 0..300 {
    is_played = all.any(play => play.start <= sample < play.end)
    expect found.count(gap => gap.start <= sample < gap.end) == if is_played { 0 } else { 1 }
  }
}

test "with speeds, each play has its own, and a cut goes by the track's clock" {
  speed = speeds.from_hundredths(-250)
  slow = Play { ..whole(0, 12_000, 20_000), full_end: 100_000, speed, pace: speeds.Pace { speed } }
  items: List<Item> = [Item { wanted: :track(1), time: 0 }]
  log = rows([Play { ..whole(0, 4000, 12_000), speed: -1 }, slow], items, ["a", "b"], 0, 20_000)
  expect to_csv(log, ["a", "b"], has_speeds: true).lines() == [
    "status,track,start_sample,end_sample,time,planned,length,cut,votes,speed",
    "missed,b,,,,0:00:00.000,,,,",
    "unknown,,0,4000,0:00:00.000,,0:00:00.500,,,",
    "extra,a,4000,12000,0:00:00.500,,0:00:01.000,,99,0.00",
    "extra_shortened,a,12000,20000,0:00:01.500,,0:00:01.000,0:00:09.750,99,-2.50",
  ]
}

test "a starred item shows the track that aired, or else itself" {
  names: List<Text> = ["a1", "a2", "b"]
  items: List<Item> = [
    Item { wanted: :starred("a"), time: 800 },
    Item { wanted: :starred("a"), time: 8000 },
    Item { wanted: :starred(""), time: 16_000 },
  ]
  log = rows([whole(1, 0, 8000), whole(2, 8000, 16_000)], items, names, 4000, 16_000)
  expect to_csv(log, names).lines()[1..] == [
    "ok,a2,0,8000,0:00:00.000,0:00:00.100,0:00:01.000,,99",
    "extra,b,8000,16000,0:00:01.000,,0:00:01.000,,99",
    "missed,a*,,,,0:00:01.000,,,",
    "unrecorded,*,,,,0:00:02.000,,,",
  ]
}
