// Why the search finds as many pairs as there can be.
part of pairing

spec fn are_in_order(times: [Size], aired: [Play]) -> Bool {
  (every j in 0..times.size {
    every i in 0..j { times[i] <= times[j] }
  })
    and every j in 0..aired.size {
      every i in 0..j { aired[i].start <= aired[j].start }
    }
}

// The most pairs that don't cross, among the first `items` times and the first `count` plays.
spec fn most_pairs(times: [Size], aired: [Play], tolerance: Int, items: Int, count: Int) -> Int {
  decreases max(items, 0) + max(count, 0)
  claim result >= 0

  if not (0 < items <= times.size and 0 < count <= aired.size) { return 0 }
  without = max(
    most_pairs(times, aired, tolerance, items - 1, count),
    most_pairs(times, aired, tolerance, items, count - 1),
  )
  if is_near(times[items - 1], aired[count - 1], tolerance) {
    max(without, most_pairs(times, aired, tolerance, items - 1, count - 1) + 1)
  } else {
    without
  }
}

// Crossing doesn't help. If the last time and the last play are both paired, they can be paired
// with each other, and their partners with each other.
proof fn none_has_more(
  pairs: [(Size, Size)],
  times: [Size],
  aired: [Play],
  tolerance: Int,
  items: Size,
  count: Size,
) {
  require are_in_order(times, aired) and is_pairing(pairs, times, aired, tolerance)
  require items <= times.size and count <= aired.size
  require every pair in pairs { pair.0 < items and pair.1 < count }
  decreases items + count
  claim pairs.size <= most_pairs(times, aired, tolerance, items, count)

  if pairs.size > 0 {
    if pairs.find_where(pair => pair.0 == items - 1) is some(a) {
      if pairs.find_where(pair => pair.1 == count - 1) is some(b) {
        none_has_more(
          pairs.with_item_at(b, (pairs[b].0, pairs[a].1)).without(a),
          times,
          aired,
          tolerance,
          items - 1,
          count - 1,
        )
      } else {
        none_has_more(pairs, times, aired, tolerance, items, count - 1)
      }
    } else {
      none_has_more(pairs, times, aired, tolerance, items - 1, count)
    }
  }
}

// Each link is a pair that fits, after a pairing of earlier items and plays.
spec fn are_linked(links: [Link], times: [Size], aired: [Play], tolerance: Int) -> Bool {
  links.size > 0 and links[0].score.pairs == 0 and every at in 1..links.size {
    links[at].previous < at
      and links[at].item < times.size
      and links[at].play < aired.size
      and is_near(times[links[at].item], aired[links[at].play], tolerance)
      and links[at].score.pairs == links[links[at].previous].score.pairs + 1
      and is_within(links[at].previous, links, links[at].item, links[at].play)
  }
}

spec fn is_within(at: Size, links: [Link], items: Int, count: Int) -> Bool {
  at < links.size and (at == 0 or (links[at].item < items and links[at].play < count))
}

spec fn is_table(best_of: [Size], links: [Link], items: Int) -> Bool {
  best_of.size > 0 and every n in 0..best_of.size { is_within(best_of[n], links, items, n) }
}

// The table's last entry also stands for any more plays.
spec fn pairs_in(best_of: [Size], links: [Link], count: Int) -> Int {
  at = best_of.get(min(count, best_of.size - 1)) else return 0
  links.get(at)?.score.pairs else 0
}

spec fn is_rising(best_of: [Size], links: [Link]) -> Bool {
  every n in 0..best_of.size - 1 {
    pairs_in(best_of, links, n) <= pairs_in(best_of, links, n + 1)
  }
}

// No item allows a play of another group.
spec fn are_apart(
  item_groups: [Wanted],
  play_groups: [Wanted],
  items: [Item],
  all: [Play],
  names: [Text],
) -> Bool {
  item_groups.size == items.size and play_groups.size == all.size and every n, item in items {
    every at, play in all {
      if is_allowed(play.track, item.wanted, names) { item_groups[n] == play_groups[at] }
    }
  }
}

spec fn begins_with(wanted: Wanted, star: Text, names: [Text]) -> Bool {
  match wanted {
    :track(track) => track < names.size and names[track].starts_with(star)
    :starred(prefix) => prefix.starts_with(star)
  }
}

spec fn is_widest(group: Wanted, wanted: Wanted, stars: [Text], names: [Text]) -> Bool {
  if stars.find_where(star => begins_with(wanted, star, names)) is some(at) {
    group is :starred(prefix) and prefix == stars[at]
  } else {
    group == wanted
  }
}

proof fn groups_are_apart(
  item_groups: [Wanted],
  play_groups: [Wanted],
  stars: [Text],
  items: [Item],
  all: [Play],
  names: [Text],
) {
  require item_groups.size == items.size and play_groups.size == all.size
  require stars.is_sorted_by(prefix => prefix.size)
  require every item in items {
    if item.wanted is :starred(prefix) { stars.has(prefix) }
  }

  require every n, item in items { is_widest(item_groups[n], item.wanted, stars, names) }
  require every at, play in all { is_widest(play_groups[at], :track(play.track), stars, names) }
  claim are_apart(item_groups, play_groups, items, all, names)

  prove every n, item in items {
    every at, play in all {
      if is_allowed(play.track, item.wanted, names) { item_groups[n] == play_groups[at] }
    }
  } by {
    same_group(item_groups[n], play_groups[at], item.wanted, play.track, stars, names)
  }
}

// The shortest star that a name begins with is also the start of any other that it begins with.
proof fn same_group(
  one: Wanted,
  other: Wanted,
  wanted: Wanted,
  track: Size,
  stars: [Text],
  names: [Text],
) {
  require stars.is_sorted_by(prefix => prefix.size)
  require if wanted is :starred(prefix) { stars.has(prefix) }
  require is_widest(one, wanted, stars, names) and is_widest(other, :track(track), stars, names)
  claim if is_allowed(track, wanted, names) { one == other }
}

// These are the positions of some items and plays, in order, and neither could pair with any
// others.
spec fn are_alone(
  planned: [Size],
  aired: [Size],
  items: [Item],
  all: [Play],
  names: [Text],
) -> Bool {
  planned.size <= 1 << 48
    and aired.size <= 1 << 48
    and is_increasing(planned)
    and is_increasing(aired)
    and (every n in planned { n < items.size })
    and (every at in aired { at < all.size })
    and every n, item in items {
      every at, play in all {
        if is_allowed(play.track, item.wanted, names) { planned.has(n) == aired.has(at) }
      }
    }
}

// Each pair is the position of an item and of a play that fits it, and no two share either.
spec fn all_fit(
  pairs: [(Size, Size)],
  items: [Item],
  aired: [Play],
  names: [Text],
  tolerance: Int,
) -> Bool {
  (every pair in pairs {
    pair.0 < items.size
      and pair.1 < aired.size
      and fits(items[pair.0], aired[pair.1], names, tolerance)
  })
    and every j in 0..pairs.size {
      every i in 0..j { pairs[i].0 != pairs[j].0 and pairs[i].1 != pairs[j].1 }
    }
}

spec fn is_most(count: Int, items: [Item], aired: [Play], names: [Text], tolerance: Int) -> Bool {
  every pairs: List<(Size, Size)> {
    if all_fit(pairs, items, aired, names, tolerance) { pairs.size <= count }
  }
}

// `members` has the positions of all that are in a group, in order.
spec fn is_group(members: [Size], groups: [Wanted], group: Wanted) -> Bool {
  members.size <= 1 << 48
    and is_increasing(members)
    and (every at in members { at < groups.size and groups[at] == group })
    and every at, each in groups {
      each != group or any member in members { member == at }
    }
}

spec fn is_increasing(numbers: [Size]) -> Bool {
  every j in 0..numbers.size {
    every i in 0..j { numbers[i] < numbers[j] }
  }
}

// How many plays of the groups in `done` have an item.
spec fn paired_in(item_of: [Size?], groups: [Wanted], done: SpecSet<Wanted>) -> Int {
  range_list(0, min(groups.size, item_of.size))
    .count(at => done.has(groups[at]) and item_of[at] is not none)
}

// How many of the plays at these positions have an item.
spec fn paired_among(item_of: [Size?], aired: [Size]) -> Int {
  range_list(0, item_of.size).count(at => aired.has(at) and item_of[at] is not none)
}

proof fn all_groups(item_of: [Size?], groups: [Wanted], done: SpecSet<Wanted>) {
  require item_of.size == groups.size and every group in groups { done.has(group) }
  claim paired_in(item_of, groups, done) == paired(item_of)
}

proof fn one_more_group(
  item_of: [Size?],
  aired: [Size],
  groups: [Wanted],
  group: Wanted,
  done: SpecSet<Wanted>,
) {
  require item_of.size == groups.size and is_group(aired, groups, group)
  claim paired_in(item_of, groups, done.with_key(group))
    <= paired_in(item_of, groups, done) + paired_among(item_of, aired)
}

// What any assignment does with a group's plays is a pairing within that group.
proof fn within_group(
  item_of: [Size?],
  most: Int,
  planned: [Size],
  aired: [Size],
  items: [Item],
  all: [Play],
  names: [Text],
  tolerance: Int,
) {
  require are_alone(planned, aired, items, all, names)
    and all.size <= 1 << 48
    and is_assignment(item_of, items, all, names, tolerance)
  require is_most(most, planned.map(at => items[at]), aired.map(at => all[at]), names, tolerance)
  claim paired_among(item_of, aired) <= most

  chosen = range_list(0, item_of.size).filter(at => aired.has(at) and item_of[at] is not none)
  prove every j in 0..chosen.size {
    every i in 0..j { chosen[i] < chosen[j] }
  }

  pairs = chosen.map(at => (position_in(planned, item_of[at] else 0), position_in(aired, at)))
  prove every n, pair in pairs {
    pair.0 < planned.size
      and pair.1 < aired.size
      and aired[pair.1] == chosen[n]
      and item_of[chosen[n]] == planned[pair.0]
  }

  prove all_fit(pairs, planned.map(at => items[at]), aired.map(at => all[at]), names, tolerance)
}

spec fn position_in(numbers: [Size], wanted: Int) -> Size {
  claim if numbers.size <= 1 << 48 and numbers.any(each => each == wanted) {
    result < numbers.size and numbers[result] == wanted
  }

  Size.of(numbers.find_where(each => each == wanted) else 0) else 0
}

// A pair that was left over would make a better assignment.
proof fn best_leaves_no_pair(
  item_of: [Size?],
  items: [Item],
  all: [Play],
  names: [Text],
  tolerance: Int,
) {
  require is_assignment(item_of, items, all, names, tolerance)
    and all.size <= 1 << 48
    and items.size <= 1 << 48
  require every other: List<Size?> {
    if is_assignment(other, items, all, names, tolerance) { paired(other) <= paired(item_of) }
  }

  claim leaves_no_pair(item_of, items, all, names, tolerance)

  prove every at, play in all {
    every n, item in items {
      if item_of[at] is none and not item_of.has(n) { not fits(item, play, names, tolerance) }
    }
  } by {
    more = item_of.with_item_at(at, n)
    prove paired(more) == paired(item_of) + 1
  }
}
