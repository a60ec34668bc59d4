import random

// They're in the order of their files, so those that begin with "a." aren't all together.
const names: List<Text> = ["a.b", "a", "a.x", "b"]

fn play_at(start: Size, track: Size = 0, is_cut: Bool = false) -> Play {
  Play {
    track,
    origin: start,
    full_end: start + 1 + 8000 * Int(is_cut),
    start,
    end: start + 1,
    votes: 1,
  }
}

fn items_at(times: [Size]) -> List<Item> { times.map(time => Item { wanted: :track(0), time }) }

test "a station that runs late has missed nothing" {
  expect best(items_at([0, 5]), [play_at(4), play_at(9)], names, 4) == [0, 1]
}

test "the extra play is the one that's further from the plan" {
  expect best(items_at([10]), [play_at(6), play_at(11)], names, 5) == [none, 0]
}

test "a false start is extra, and the whole play is the planned one" {
  expect best(items_at([10]), [play_at(10, is_cut: true), play_at(12)], names, 5) == [none, 0]
}

test "a play that's too far off, or of another track, isn't the item" {
  expect best(items_at([10]), [play_at(4), play_at(10, track: 1), play_at(16)], names, 5)
    == [none, none, none]
}

fn starred(prefix: Str, time: Size) -> Item { Item { wanted: :starred(prefix), time } }

test "a starred item takes only a track that begins that way" {
  all = [play_at(8, track: 2), play_at(9, track: 1), play_at(10, track: 3), play_at(16)]
  expect best([starred("a.", 10), starred("a.", 10)], all, names, 5) == [0, none, none, none]
}

test "a starred item leaves a named one its play, even if their pairs then cross" {
  items = [starred("a", 10), Item { wanted: :track(0), time: 12 }]
  expect best(items, [play_at(10), play_at(14, track: 1)], names, 5) == [1, 0]
}

test "a starred item that's nearer to the only play gets it" {
  items = [Item { wanted: :track(0), time: 8 }, starred("a", 10)]
  expect best(items, [play_at(10)], names, 5) == [1]
}

test "of two items that are as near to one play, the earlier or the first gets it" {
  (first, second) = (each("a", "a."), each("a", "a."))
  apart = each(0, 2)
  expect best([starred(first, 10 - apart), starred(second, 10 + apart)], [play_at(10)], names, 5)
    == [0]
}

test "a station that runs late keeps its order, whatever the items want" {
  items = [starred("", 0), Item { wanted: :track(0), time: 1 }, starred("a", 2), starred("", 3)]
  expect best(items, [play_at(10), play_at(11), play_at(12), play_at(13)], names, 20)
    == [0, 1, 2, 3]
}

type Time = Int where 0 <= it < 12
type Track = Int where 0 <= it < 4
data Event { time: Time, track: Track, is_cut: Bool }
type Events = List<Event> where it.size <= 6

// It names its track, or has a star after up to this many `letters` of the name.
data Slot { time: Time, track: Track, letters: Track? }
type Slots = List<Slot> where it.size <= 6

fn Slot.item(self) -> Item {
  letters = @letters else return Item { wanted: :track(@track), time: @time }
  starred(names[@track].first_bytes(letters), @time)
}

fn may_fill(item: Item, play: Play) -> Bool {
  match item.wanted {
    :track(track) => play.track == track
    :starred(prefix) => names[play.track].first_bytes(prefix.size) == prefix
  }
}

// Tries every way to pair the plays, and returns the best (pairs, whole plays, -distance).
fn plain_best(items: [Item], all: [Play], tolerance: Int) -> (Int, Int, Int) {
  play = all.first() else return (0, 0, 0)
  var top = plain_best(items, all[1..], tolerance)
  for at, item in items {
    distance = (item.time - play.start).abs()
    if may_fill(item, play) and distance <= tolerance {
      rest = plain_best(items[..at].list() + items[at + 1..].list(), all[1..], tolerance)
      top = max(top, (rest.0 + 1, rest.1 + Int(play.end == play.full_end), rest.2 - distance))
    }
  }

  top
}

fn expect_best(planned: [Slot], aired: [Event], tolerance: Size) {
  items = planned.map(slot => slot.item()).sorted_by(item => item.time)
  all = aired.map(each => play_at(each.time, each.track, each.is_cut)).sorted_by(play => play.start)

  var used = Set<Int>(), whole = 0, distance = 0
  for play, choice in best(items, all, names, tolerance) {
    item = choice else continue
    apart = (items[item].time - all[play].start).abs()
    expect not used.has(item) and may_fill(items[item], all[play]) and apart <= tolerance
    used.add(item)
    whole += Int(all[play].end == all[play].full_end)
    distance += apart
  }

  expect (used.size, whole, -distance) == plain_best(items, all, tolerance)
}

test "no pairing is better" (planned: Events, aired: Events, tolerance: Time) {
  slots = planned.map(each => Slot { time: each.time, track: each.track % 2, letters: none })
  expect_best(slots, aired.map(each => Event { ..each, track: each.track % 2 }), tolerance)
}

test "no pairing is better with stars" (planned: Slots, aired: Events, tolerance: Time) {
  expect_best(planned, aired, tolerance)
}

// Every play fits both stars, so this compares the two searches, on more than can be tried in full.
test "a long plan that mixes stars does as well as with one" (seed: Int, tolerance: u8) {
  var rng = random.new(seed)
  times = List.filled_by(50 + rng.below(50), _ => rng.below(600)).sorted()
  all = List
    .filled_by(75, _ => play_at(rng.below(600), rng.below(3), rng.below(4) == 0))
    .sorted_by(play => play.start)
  mixed = times.map(time => starred(if rng.below(2) == 0 { "a" } else { "" }, time))
  scores = [mixed, times.map(time => starred("a", time))].map(items => {
    var score = Score {}
    for play, choice in best(items, all, names, tolerance) {
      if choice is some(item) { score = score.with_pair(times[item], all[play]) }
    }

    score
  })

  expect scores[0] == scores[1]
}
