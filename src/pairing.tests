fn play_at(start: Size, track: Size = 0, is_cut: Bool = false) -> Play {
  Play {
    track,
    origin: start,
    full_end: start + 1 + 8000 * Int(is_cut),
    start,
    end: start + 1,
    votes: 1,
  }
}

fn items_at(times: [Size]) -> List<Item> { times.map(time => Item { track: 0, time }) }

test "a station that runs late has missed nothing" {
  expect best(items_at([0, 5]), [play_at(4), play_at(9)], 4) == [0, 1]
}

test "the extra play is the one that's further from the plan" {
  expect best(items_at([10]), [play_at(6), play_at(11)], 5) == [none, 0]
}

test "a false start is extra, and the whole play is the planned one" {
  expect best(items_at([10]), [play_at(10, is_cut: true), play_at(12)], 5) == [none, 0]
}

test "a play that's too far off, or of another track, isn't the item" {
  expect best(items_at([10]), [play_at(4), play_at(10, track: 1), play_at(16)], 5)
    == [none, none, none]
}

type Time = Int where 0 <= it < 12
data Event { time: Time, is_other_track: Bool, is_cut: Bool }
type Events = List<Event> where it.size <= 6

// Tries every way to pair the plays, and returns the best (pairs, whole plays, -distance).
fn plain_best(items: [Item], all: [Play], tolerance: Int) -> (Int, Int, Int) {
  play = all.first() else return (0, 0, 0)
  var top = plain_best(items, all[1..], tolerance)
  for at, item in items {
    distance = (item.time - play.start).abs()
    if item.track == play.track and distance <= tolerance {
      rest = plain_best(items[..at].list() + items[at + 1..].list(), all[1..], tolerance)
      top = max(top, (rest.0 + 1, rest.1 + Int(play.end == play.full_end), rest.2 - distance))
    }
  }

  top
}

test "no pairing is better" (planned: Events, aired: Events, tolerance: Time) {
  items = planned
    .map(each => Item { track: Int(each.is_other_track), time: each.time })
    .sorted_by(item => item.time)
  all = aired
    .map(each => play_at(each.time, Int(each.is_other_track), each.is_cut))
    .sorted_by(play => play.start)

  var used = Set<Int>(), whole = 0, distance = 0
  for play, choice in best(items, all, tolerance) {
    item = choice else continue
    apart = (items[item].time - all[play].start).abs()
    expect not used.has(item) and items[item].track == all[play].track and apart <= tolerance
    used.add(item)
    whole += Int(all[play].end == all[play].full_end)
    distance += apart
  }

  expect (used.size, whole, -distance) == plain_best(items, all, tolerance)
}
