// Works out which play was meant by which item of the plan.
//
// To give each item the nearest play, or the first that's near enough, can report a miss and an
// extra play where the station only ran late, or blame the wrong play. So this finds the best
// pairing of all: the most pairs, then the most whole plays, and then the least distance in time.
part pairing_proofs

import ./matching
import ./plan { Item, Wanted }
import ./plays { Play }

data Score { pairs: Int = 0, whole: Int = 0, closeness: i128 = 0 }
Score is Ordered

// The last pair of a pairing, with the score of it all. Link 0 is the empty pairing.
data Link { item: Size, play: Size, previous: Size, score: Score }

// Returns the position of each play's item, or none for an extra play. Both lists are in order of
// time, and a play may start up to `tolerance` samples from its item's time.
pub fn best(items: [Item], all: [Play], names: [Text], tolerance: Size) -> List<Size?> {
  proved require items.is_sorted_by(item => item.time) and all.is_sorted_by(play => play.start)

  claim is_assignment(result, items, all, names, tolerance)

  // No other way of pairing them has more pairs.
  claim every other: List<Size?> {
    if is_assignment(other, items, all, names, tolerance) { paired(other) <= paired(result) }
  }

  claim leaves_no_pair(result, items, all, names, tolerance)

  // Without a star, none of that rests on the check that `matching` makes of its own answer.
  claim if items.all(item => item.wanted is :track(_)) { matching.best never called }

  var item_of = List<Size?>.filled(all.size, none)
  stars = stars_in(items)
  item_groups = items.map(item => widest(item.wanted, stars, names))
  play_groups = all.map(play => widest(:track(play.track), stars, names))
  (items_of, plays_of) = (by_group(item_groups), by_group(play_groups))
  proof groups_are_apart(item_groups, play_groups, stars, items, all, names)
  spec var done = SpecSet<Wanted>()
  for group, aired in plays_of {
    invariant is_assignment(item_of, items, all, names, tolerance)
    invariant every each in play_groups { done.has(each) == not _rest.has(each) }
    invariant every at, each in play_groups { done.has(each) or item_of[at] is none }
    invariant every other: List<Size?> {
      if is_assignment(other, items, all, names, tolerance) {
        paired_in(other, play_groups, done) <= paired(item_of)
      }
    }

    planned: List<Size> = items_of.get(group) else []
    prove is_group(planned, item_groups, group) and is_group(aired, play_groups, group)
    prove are_alone(planned, aired, items, all, names)
    prove not done.has(group) by { prove play_groups[aired[0]] == group }
    prove every at in aired { is_allowed(all[at].track, group, names) }
    pair_group(edit item_of, group, planned, aired, items, all, names, tolerance)
    prove every other: List<Size?> {
      if is_assignment(other, items, all, names, tolerance) {
        paired_in(other, play_groups, done.with_key(group)) <= paired(item_of)
      }
    } by {
      one_more_group(other, aired, play_groups, group, done)
    }

    spec done = done.with_key(group)
  }

  prove every other: List<Size?> {
    if is_assignment(other, items, all, names, tolerance) {
      paired_in(other, play_groups, done) == paired(other)
    }
  } by {
    all_groups(other, play_groups, done)
  }

  proof best_leaves_no_pair(item_of, items, all, names, tolerance)
  item_of
}

// No play that's left over fits an item that's left over.
pub spec fn leaves_no_pair(
  item_of: [Size?],
  items: [Item],
  all: [Play],
  names: [Text],
  tolerance: Int,
) -> Bool {
  item_of.size == all.size and every at, play in all {
    every n, item in items {
      if item_of[at] is none and not item_of.has(n) { not fits(item, play, names, tolerance) }
    }
  }
}

// Each play has no item, or one of its own that it fits.
pub spec fn is_assignment(
  item_of: [Size?],
  items: [Item],
  all: [Play],
  names: [Text],
  tolerance: Int,
) -> Bool {
  item_of.size == all.size
    and (every at, choice in item_of {
      if choice is some(item) {
        item < items.size and fits(items[item], all[at], names, tolerance)
      }
    })
    and every j in 0..item_of.size {
      every i in 0..j { item_of[i] is none or item_of[i] != item_of[j] }
    }
}

pub spec fn fits(item: Item, play: Play, names: [Text], tolerance: Int) -> Bool {
  is_allowed(play.track, item.wanted, names) and is_near(item.time, play, tolerance)
}

spec fn is_allowed(track: Size, wanted: Wanted, names: [Text]) -> Bool {
  match wanted {
    :track(named) => named == track
    :starred(prefix) => track < names.size and names[track].starts_with(prefix)
  }
}

pub spec fn paired(item_of: [Size?]) -> Int { item_of.count(choice => choice is not none) }

// Returns the prefixes of the starred items, shortest first.
fn stars_in(items: [Item]) -> List<Text> {
  claim every item in items {
    if item.wanted is :starred(prefix) { result.has(prefix) }
  }

  claim result.is_sorted_by(prefix => prefix.size)
  claim if items.all(item => item.wanted is :track(_)) { result.size == 0 }

  var stars = Set<Text>()
  for at, item in items {
    invariant every each in items[..at] {
      if each.wanted is :starred(prefix) { stars.has(prefix) }
    }

    if item.wanted is :starred(prefix) { stars.add(prefix) }
  }

  stars.keys().sorted_by(prefix => prefix.size)
}

// Returns the widest of the plan's stars that covers `wanted`, or else just that. Items and plays
// are grouped by this, since no item can take a play of another group.
fn widest(wanted: Wanted, stars: [Text], names: [Text]) -> Wanted {
  claim is_widest(result, wanted, stars, names)

  at = stars.find_where(star => match wanted {
    :track(track) => names[track].starts_with(star)
    :starred(prefix) => prefix.starts_with(star)
  })

  if at is some(found) { :starred(stars[found]) } else { copy wanted }
}

// Returns the positions at which each group comes.
fn by_group(groups: [Wanted]) -> Map<Wanted, List<Size>> {
  claim every group in groups { result.has(group) }
  claim every group, members in result { members.size > 0 and is_group(members, groups, group) }

  positions: List<Size> = List.filled_by(groups.size, at => at)
  members = positions.group_by(at => groups[at])

  members
}

// `planned` and `aired` are the positions of one group's items and plays.
fn pair_group(
  edit item_of: [Size?],
  group: Wanted,
  planned: [Size],
  aired: [Size],
  items: [Item],
  all: [Play],
  names: [Text],
  tolerance: Size,
) {
  proved require items.is_sorted_by(item => item.time) and all.is_sorted_by(play => play.start)
  proved require are_alone(planned, aired, items, all, names)
  proved require is_assignment(item_of, items, all, names, tolerance)
  proved require every at in aired {
    item_of[at] is none and is_allowed(all[at].track, group, names)
  }

  claim is_assignment(item_of, items, all, names, tolerance)
  claim every at in 0..all.size { aired.has(at) or item_of[at] == (old item_of)[at] }
  claim every other: List<Size?> {
    if is_assignment(other, items, all, names, tolerance) {
      paired(old item_of) + paired_among(other, aired) <= paired(item_of)
    }
  }

  pairs =
    best_for_group(group, planned.map(at => items[at]), aired.map(at => all[at]), names, tolerance)
  prove every other: List<Size?> {
    if is_assignment(other, items, all, names, tolerance) {
      paired_among(other, aired) <= pairs.size
    }
  } by {
    within_group(other, pairs.size, planned, aired, items, all, names, tolerance)
  }

  for n, (item, play) in pairs {
    invariant is_assignment(item_of, items, all, names, tolerance)
      and paired(item_of) == paired(old item_of) + n
    invariant every at in 0..all.size { aired.has(at) or item_of[at] == (old item_of)[at] }
    invariant every pair in pairs[n..] {
      item_of[aired[pair.1]] is none and not item_of.has(planned[pair.0])
    }

    item_of[aired[play]] = planned[item]
  }
}

// If the items all want the same, each could take any play that's near. Otherwise a star competes
// with a name or a narrower star, which takes a slower search.
fn best_for_group(
  group: Wanted,
  items: [Item],
  aired: [Play],
  names: [Text],
  tolerance: Size,
) -> List<(Size, Size)> {
  proved require items.is_sorted_by(item => item.time) and aired.is_sorted_by(play => play.start)
  proved require every play in aired { is_allowed(play.track, group, names) }
  claim all_fit(result, items, aired, names, tolerance)
  claim is_most(result.size, items, aired, names, tolerance)

  if items.all(item => item.wanted == group) {
    times = items.map(item => item.time)
    pairs = best_in_order(times, aired, tolerance)
    prove every other: List<(Size, Size)> {
      if all_fit(other, items, aired, names, tolerance) { other.size <= pairs.size }
    } by {
      none_has_more(other, times, aired, tolerance, times.size, aired.size)
    }

    return pairs
  }

  choices = items.map(item => plays_for(item, aired, names, tolerance))
  prove every pairs: List<(Size, Size)> {
    matching.is_matching(pairs, choices) == all_fit(pairs, items, aired, names, tolerance)
  }

  matching.best(choices, aired.size, (item, play) => {
    score = Score {}.with_pair(items[item].time, aired[play])
    matching.Merit { whole: score.whole, closeness: score.closeness }
  })
}

// Returns the positions of the plays that fit an item.
fn plays_for(item: Item, aired: [Play], names: [Text], tolerance: Size) -> List<Size> {
  proved require aired.is_sorted_by(play => play.start)
  claim every at in result { at < aired.size and fits(item, aired[at], names, tolerance) }
  claim every at, play in aired {
    if fits(item, play, names, tolerance) { result.has(at) }
  }

  low = aired.partition_point(play => play.start < item.time - tolerance)
  high = aired.partition_point(play => play.start <= item.time + tolerance)
  var found = List<Size>()
  for at in low..high {
    if item.wanted.allows(aired[at].track, names) { found.push(at) }
  }

  found
}

spec fn is_near(time: Int, play: Play, tolerance: Int) -> Bool {
  time - tolerance <= play.start <= time + tolerance
}

// Each pair is the position of a time and of a play that's near it, and no two share either.
spec fn is_pairing(pairs: [(Size, Size)], times: [Size], aired: [Play], tolerance: Int) -> Bool {
  (every pair in pairs {
    pair.0 < times.size and pair.1 < aired.size and is_near(times[pair.0], aired[pair.1], tolerance)
  })
    and every j in 0..pairs.size {
      every i in 0..j { pairs[i].0 != pairs[j].0 and pairs[i].1 != pairs[j].1 }
    }
}

// Where all the items want the same, pairs never need to cross. So this extends the best pairings
// one item at a time. `best_of[n]` is the best so far that uses only the first n plays.
fn best_in_order(times: [Size], aired: [Play], tolerance: Size) -> List<(Size, Size)> {
  proved require are_in_order(times, aired)
  claim is_pairing(result, times, aired, tolerance)

  // With `none_has_more`, this says that no pairing has more pairs.
  claim result.size >= most_pairs(times, aired, tolerance, times.size, aired.size)

  var links: List<Link> = [Link { item: 0, play: 0, previous: 0, score: Score {} }]
  var best_of: List<Size> = [0]
  for item, time in times {
    invariant best_of.size == 1
      or (item > 0 and aired[best_of.size - 2].start <= times[item - 1] + tolerance)
    invariant every n in 0..=aired.size {
      pairs_in(best_of, links, n) >= most_pairs(times, aired, tolerance, item, n)
    }

    low = aired.partition_point(play => play.start < time - tolerance)
    high = aired.partition_point(play => play.start <= time + tolerance)
    spec before = range_list(0, aired.size + 1).map(n => pairs_in(best_of, links, n))
    best_of.grow_to(high + 1, best_of[best_of.size - 1])
    prove every n in 0..=aired.size { pairs_in(best_of, links, n) == before[n] }
    extend(edit best_of, edit links, item, low, times, aired, proof_only(tolerance))
    carry_forward(edit best_of, links, low, proof_only(item + 1))
    prove every n in 0..=aired.size { pairs_in(best_of, links, n) >= before[n] }
  }

  pairs_of(
    best_of[best_of.size - 1],
    links,
    proof_only(times),
    proof_only(aired),
    proof_only(tolerance),
  )
}

// Tries the item with each play from `low` on. Going backward, this only extends pairings that
// don't have the item yet.
fn extend(
  edit best_of: [Size],
  edit links: List<Link>,
  item: Size,
  low: Size,
  times: [Size],
  aired: [Play],
  tolerance: ProofOnly<Size>,
) {
  proved require item < times.size and low < best_of.size <= aired.size + 1
  proved require every n in low..best_of.size - 1 { is_near(times[item], aired[n], tolerance) }
  proved require are_linked(links, times, aired, tolerance)
    and is_table(best_of, links, item)
    and is_rising(best_of, links)
  claim are_linked(links, times, aired, tolerance) and is_table(best_of, links, item + 1)
  claim every n in 0..best_of.size {
    pairs_in(best_of, links, n) >= pairs_in(old best_of, old links, n)
  }

  claim every n in 0..=low {
    pairs_in(best_of, links, n) == pairs_in(old best_of, old links, n)
  }

  claim every n in low..best_of.size - 1 {
    pairs_in(best_of, links, n + 1) > pairs_in(old best_of, old links, n)
  }

  for play in reverse low..best_of.size - 1 {
    // The entries that are still to be extended are as they were before this item.
    invariant every n in 0..=play { best_of[n] == (old best_of)[n] }

    score = links[best_of[play]].score.with_pair(times[item], aired[play])
    if score > links[best_of[play + 1]].score {
      links.push(Link { item, play, previous: best_of[play], score })
      best_of[play + 1] = links.size - 1
    }
  }
}

// A pairing of some plays is also one of more.
fn carry_forward(edit best_of: [Size], links: [Link], low: Size, items: ProofOnly<Int>) {
  proved require low < best_of.size and is_table(best_of, links, items)
  proved require every n in 0..low {
    pairs_in(best_of, links, n) <= pairs_in(best_of, links, n + 1)
  }

  claim is_table(best_of, links, items) and is_rising(best_of, links)
  claim every n in 0..best_of.size {
    pairs_in(best_of, links, n) >= pairs_in(old best_of, links, n)
  }

  for n in low..best_of.size - 1 {
    invariant every k in 0..n {
      pairs_in(best_of, links, k) <= pairs_in(best_of, links, k + 1)
    }

    if links[best_of[n]].score > links[best_of[n + 1]].score { best_of[n + 1] = best_of[n] }
  }
}

fn pairs_of(
  last: Size,
  links: [Link],
  times: ProofOnly<List<Size>>,
  aired: ProofOnly<List<Play>>,
  tolerance: ProofOnly<Size>,
) -> List<(Size, Size)> {
  proved require last < links.size and are_linked(links, times, aired, tolerance)
  claim is_pairing(result, times, aired, tolerance) and result.size == links[last].score.pairs

  var pairs = List<(Size, Size)>(), at = last
  while at != 0 {
    invariant at == 0 or every pair in pairs { links[at].item < pair.0 and links[at].play < pair.1 }

    pairs.push((links[at].item, links[at].play))
    at = links[at].previous
  }

  pairs
}

fn Score.with_pair(self, time: Size, play: Play) -> Score {
  Score {
    pairs: @pairs + 1,
    whole: @whole + Int(not play.is_shortened()),
    closeness: @closeness - (play.start - time).abs(),
  }
}
