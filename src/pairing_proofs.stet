// Why the search finds as many pairs as there can be.
part of pairing

spec fn are_in_order(times: [Size], aired: [Play]) -> Bool {
  (every j in 0..times.size {
    every i in 0..j { times[i] <= times[j] }
  })
    and every j in 0..aired.size {
      every i in 0..j { aired[i].start <= aired[j].start }
    }
}

// The most pairs that don't cross, among the first `items` times and the first `count` plays.
spec fn most_pairs(times: [Size], aired: [Play], tolerance: Int, items: Int, count: Int) -> Int {
  decreases max(items, 0) + max(count, 0)
  claim result >= 0

  if not (0 < items <= times.size and 0 < count <= aired.size) { return 0 }
  without = max(
    most_pairs(times, aired, tolerance, items - 1, count),
    most_pairs(times, aired, tolerance, items, count - 1),
  )
  if is_near(times[items - 1], aired[count - 1], tolerance) {
    max(without, most_pairs(times, aired, tolerance, items - 1, count - 1) + 1)
  } else {
    without
  }
}

// Crossing doesn't help. If the last time and the last play are both paired, they can be paired
// with each other, and their partners with each other.
proof fn none_has_more(
  pairs: [(Size, Size)],
  times: [Size],
  aired: [Play],
  tolerance: Int,
  items: Size,
  count: Size,
) {
  require are_in_order(times, aired) and is_pairing(pairs, times, aired, tolerance)
  require items <= times.size and count <= aired.size
  require every pair in pairs { pair.0 < items and pair.1 < count }
  decreases items + count
  claim pairs.size <= most_pairs(times, aired, tolerance, items, count)

  if pairs.size > 0 {
    if pairs.find_where(pair => pair.0 == items - 1) is some(a) {
      if pairs.find_where(pair => pair.1 == count - 1) is some(b) {
        none_has_more(
          pairs.with_item_at(b, (pairs[b].0, pairs[a].1)).without(a),
          times,
          aired,
          tolerance,
          items - 1,
          count - 1,
        )
      } else {
        none_has_more(pairs, times, aired, tolerance, items, count - 1)
      }
    } else {
      none_has_more(pairs, times, aired, tolerance, items - 1, count)
    }
  }
}

// Each link is a pair that fits, after a pairing of earlier items and plays.
spec fn are_linked(links: [Link], times: [Size], aired: [Play], tolerance: Int) -> Bool {
  links.size > 0 and links[0].score.pairs == 0 and every at in 1..links.size {
    links[at].previous < at
      and links[at].item < times.size
      and links[at].play < aired.size
      and is_near(times[links[at].item], aired[links[at].play], tolerance)
      and links[at].score.pairs == links[links[at].previous].score.pairs + 1
      and is_within(links[at].previous, links, links[at].item, links[at].play)
  }
}

spec fn is_within(at: Size, links: [Link], items: Int, count: Int) -> Bool {
  at < links.size and (at == 0 or (links[at].item < items and links[at].play < count))
}

spec fn is_table(best_of: [Size], links: [Link], items: Int) -> Bool {
  best_of.size > 0 and every n in 0..best_of.size { is_within(best_of[n], links, items, n) }
}

// The table's last entry also stands for any more plays.
spec fn pairs_in(best_of: [Size], links: [Link], count: Int) -> Int {
  at = best_of.get(min(count, best_of.size - 1)) else return 0
  links.get(at)?.score.pairs else 0
}

spec fn is_rising(best_of: [Size], links: [Link]) -> Bool {
  every n in 0..best_of.size - 1 {
    pairs_in(best_of, links, n) <= pairs_in(best_of, links, n + 1)
  }
}

// `planned` and `aired` are the positions of all of a track's items and plays, in order.
spec fn are_of_track(
  planned: [Size],
  aired: [Size],
  items: [Item],
  all: [Play],
  track: Int,
) -> Bool {
  is_group(planned, items.map(item => item.track), track)
    and is_group(aired, all.map(play => play.track), track)
}

spec fn is_group(group: [Size], tracks: [Size], track: Int) -> Bool {
  group.size <= 1 << 48
    and is_increasing(group)
    and (every at in group { at < tracks.size and tracks[at] == track })
    and every at, each in tracks {
      each != track or any member in group { member == at }
    }
}

spec fn is_increasing(numbers: [Size]) -> Bool {
  every j in 0..numbers.size {
    every i in 0..j { numbers[i] < numbers[j] }
  }
}

spec fn most_for(
  planned: [Size],
  aired: [Size],
  items: [Item],
  all: [Play],
  tolerance: Int,
) -> Int {
  if not (planned.all(at => at < items.size) and aired.all(at => at < all.size)) { return 0 }
  most_pairs(
    planned.map(at => items[at].time),
    aired.map(at => all[at]),
    tolerance,
    planned.size,
    aired.size,
  )
}

proof fn track_is_in_order(planned: [Size], aired: [Size], items: [Item], all: [Play], track: Int) {
  require items.is_sorted_by(item => item.time) and all.is_sorted_by(play => play.start)
  require are_of_track(planned, aired, items, all, track)
  claim are_in_order(planned.map(at => items[at].time), aired.map(at => all[at]))
}

// How many plays of these tracks have an item.
spec fn paired_in(item_of: [Size?], all: [Play], tracks: SpecSet<Size>) -> Int {
  range_list(0, min(all.size, item_of.size))
    .count(at => tracks.has(all[at].track) and item_of[at] is not none)
}

proof fn all_tracks(item_of: [Size?], all: [Play], tracks: SpecSet<Size>) {
  require item_of.size == all.size and every play in all { tracks.has(play.track) }
  claim paired_in(item_of, all, tracks) == paired(item_of)
}

proof fn one_more_track(
  item_of: [Size?],
  planned: [Size],
  aired: [Size],
  items: [Item],
  all: [Play],
  tolerance: Int,
  track: Size,
  done: SpecSet<Size>,
) {
  require items.is_sorted_by(item => item.time) and all.is_sorted_by(play => play.start)
  require are_of_track(planned, aired, items, all, track)
    and is_assignment(item_of, items, all, tolerance)
  claim paired_in(item_of, all, done.with_key(track))
    <= paired_in(item_of, all, done) + most_for(planned, aired, items, all, tolerance)

  chosen = range_list(0, all.size).filter(at => all[at].track == track and item_of[at] is not none)
  prove paired_in(item_of, all, done.with_key(track)) <= paired_in(item_of, all, done) + chosen.size
  prove every j in 0..chosen.size {
    every i in 0..j { chosen[i] < chosen[j] }
  }

  pairs = chosen.map(at => (position_in(planned, item_of[at] else 0), position_in(aired, at)))
  prove every n, pair in pairs {
    pair.0 < planned.size
      and pair.1 < aired.size
      and aired[pair.1] == chosen[n]
      and item_of[chosen[n]] == planned[pair.0]
  }

  track_is_in_order(planned, aired, items, all, track)
  none_has_more(
    pairs,
    planned.map(at => items[at].time),
    aired.map(at => all[at]),
    tolerance,
    planned.size,
    aired.size,
  )
}

spec fn position_in(numbers: [Size], wanted: Int) -> Size {
  claim if numbers.size <= 1 << 48 and numbers.any(each => each == wanted) {
    result < numbers.size and numbers[result] == wanted
  }

  Size.of(numbers.find_where(each => each == wanted) else 0) else 0
}

// A pair that was left over would make a better assignment.
proof fn best_leaves_no_pair(item_of: [Size?], items: [Item], all: [Play], tolerance: Int) {
  require is_assignment(item_of, items, all, tolerance)
    and all.size <= 1 << 48
    and items.size <= 1 << 48
  require every other: List<Size?> {
    if is_assignment(other, items, all, tolerance) { paired(other) <= paired(item_of) }
  }

  claim leaves_no_pair(item_of, items, all, tolerance)

  prove every at, play in all {
    every n, item in items {
      if item_of[at] is none and not item_of.has(n) { not fits(item, play, tolerance) }
    }
  } by {
    more = item_of.with_item_at(at, n)
    prove paired(more) == paired(item_of) + 1
  }
}
