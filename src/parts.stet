// A song's bars are alike, and its verses may be the same. So if a skip or a long talk-over breaks
// it into parts, votes can give a part to the wrong place in the song, and the waveform can follow
// one part on through the next. That leaves several measured plays as *accounts* of the same
// air. This gives each stretch to the account that fits it best. A spare lost on votes, so it only
// counts where it fits better.
import cores
import ./libraries { Library }
import ./loops { Turns }
import ./plays { Play, are_loggable, vote_slack }
import ./spans { Span, Timeline }
import ./wav { Audio, sample_rate }
import ./waveform

// An edge may be off by this much, so plays that share no more than this aren't at odds.
const slack = sample_rate / 4

// Settles which play or spare has the air where those of one track overlap. A loop's plays fit
// alike, so they're left to the rule for loops.
pub fn with_parts_settled(
  all: [Play],
  spares: [Play],
  turns: Turns,
  air: Audio,
  library: Library,
) -> List<Play> {
  proved require all.is_sorted_by(play => play.start)
  proved require are_loggable(all + spares, air.size)
  claim if succeeds { are_loggable(result, air.size) }

  timeline = Timeline(all.map(Play.span))
  groups = grouped(all.filter(play => not turns.has(play.track)) + spares)

  // This is what `settled` needs of each group.
  prove every group in groups { are_loggable(group, air.size) }

  by_group =
    cores.map(groups, group => settled(group, others_beside(group, all, timeline), air, library))
  prove every each in by_group { are_loggable(each, air.size) }

  var out = all.filter(play => turns.has(play.track))
  for each in by_group { out.extend(each) }
  out
}

// Returns the plays of other tracks that may meet a group.
fn others_beside(group: [Play], all: [Play], timeline: Timeline) -> List<Play> {
  (from, to) =
    timeline.near(Span { start: group[0].start, end: group.map(each => each.end).max() else 0 })
  all[from..to].filter(play => play.track != group[0].track)
}

// Returns the accounts in groups that have no bearing on each other. Each is of one track, and in
// order of their starts.
fn grouped(all: [Play]) -> List<List<Play>> {
  claim every group in result {
    every each in group { all.has(each) }
  }

  var out = List<List<Play>>(), reach = (-1, 0)
  for next in all.sorted_by(each => (each.track, each.start)) {
    if (next.track, next.start + slack) >= reach { out.push([]) }
    out[out.size - 1].push(next)
    reach = max(reach, (next.track, next.end))
  }

  out
}

// Returns the plays that a group of accounts comes to, beside the plays of `others`, which are
// other tracks.
fn settled(group: [Play], others: [Play], air: Audio, library: Library) -> List<Play> {
  proved require are_loggable(group, air.size)
  claim if succeeds { are_loggable(result, air.size) }

  (all, chosen) = (joined(group), group.filter(each => not each.role.is_spare()))
  if all.size == 1 or chosen.is_empty() { return chosen }

  path = best_path(all, others, air, library)
  var out = path.map(step => all[step.account])
  for at in 1..out.size {
    if hand_over(out[at - 1], out[at], path[at].since, air, library) is some(cut) {
      out[at - 1] = Play { ..out[at - 1], end: cut }
      out[at] = Play { ..out[at], start: cut }
    }
  }

  // Where no waveform fits, the votes stand.
  unheard = all.filter(each => {
    not each.role.is_spare()
      and not path.any(step => all[step.account] == each)
      and not each.is_covered_by(out)
  })

  out + unheard
}

// Makes one account of the chosen plays that are in step, with all their votes.
fn joined(group: [Play]) -> List<Play> {
  claim every each in result {
    group.any(one => one.end == each.end) and group.any(one => one.votes <= each.votes)
  }

  var out = List<Play>()
  for next in group {
    if not next.role.is_spare()
        and out.find_last_where(each => not each.role.is_spare() and plays.is_same_play(each, next))
          is some(at) {
      out[at] = plays.combined(out[at], next)
    } else {
      out.push(next)
    }
  }

  out
}

const block_size = sample_rate / 2

// A block scores 1 if an account explains all of it, and far less for a few notes in common. So it
// takes about a second of clear sound to pay for another row.
fn score_of(share: F64) -> F64 { share * share }

fn price_of(account: Play) -> F64 {
  if account.role.is_spare() { 1.75 } else { 1.5 }
}

// Where two accounts fit alike, the later takes over as late as it can, unless it has its track's
// opening.
fn delay_bonus(account: Play) -> F64 {
  if account.start == account.origin { -0.001 } else { 0.001 }
}

// A path takes up the `account` with this number at about sample `since`. The `previous` step goes
// by its number too.
data Step { account: Size, since: Int, previous: Size? }

// A path's `last` step, and what it scores.
data Route { last: Size? = none, score: F64 = 0.0 }

// An account that's on air, and the best path so far that ends with it.
type Trial { account: Size, track: Audio, route: Route = Route { score: -F64.infinity() } }

// Of all paths through the accounts, this returns the one that explains the air best, with a price
// on each step. Air that one of the `others` has isn't scored, since they may share its music.
fn best_path(all: [Play], others: [Play], air: Audio, library: Library) -> List<Step> {
  var steps = List<Step>(), leader = Route {}, trials = List<Trial>(), opened = 0
  end = all.map(each => each.end).max() else 0
  for from in all[0].start..end by block_size {
    trials.retain(trial => all[trial.account].end > from)
    while opened < all.size and all[opened].start < from + block_size {
      trials.push(Trial { account: opened, track: library.as_aired(all[opened]) })
      opened += 1
    }

    is_unopposed = trials.all(trial => trial.route == leader)
    if is_unopposed or others.any(each => each.start < from + block_size / 2 < each.end) {
      continue
    }

    (heard, before) = (air.read(from, from + block_size), copy leader)
    for edit trial in trials {
      account = all[trial.account]
      branched = before.score - price_of(account)
      if trial.route.score < branched + delay_bonus(account) {
        trial.route = Route { last: steps.size, score: branched }
        steps.push(Step { account: trial.account, since: from, previous: before.last })
      }

      known = account.excerpt(trial.track, from, block_size)
      trial.route.score += score_of(waveform.locate(heard, known).share)
      if trial.route.score > leader.score { leader = trial.route }
    }
  }

  var path = List<Step>(), last = leader.last
  while last is some(at) {
    path.push(steps[at])
    last = steps[at].previous
  }

  path.reversed()
}

// Returns the sample at which one play gives way to the next, which is within a block of `near`.
// It's none if both keep their edges.
fn hand_over(earlier: Play, later: Play, near: Int, air: Audio, library: Library) -> Size? {
  claim if succeeds and result is some(cut) {
    earlier.start < cut <= earlier.end and cut < later.end
  }

  (first, last) = (max(later.start, earlier.start + 1), min(earlier.end, later.end - 1))
  if last - first <= slack { return none }

  middle = near.clamp(first, last)
  (from, to) = (max(middle - block_size, first), min(middle + block_size, last))
  (going, coming) = (library.as_aired(earlier), library.as_aired(later))
  before = misfit(earlier, going, from - block_size, from, to, air)
  after = misfit(later, coming, to, from, to, air)
  var cut = from, best = 0.0, total = 0.0
  for at in 0..to - from {
    total += after[at] - before[at]
    if total > best { (cut, best) = (from + at + 1, total) }
  }

  is_fade = may_fade(earlier, later)
    and not is_faint(earlier, going, later, coming, cut, last)
    and not is_faint(later, coming, earlier, going, first, cut)
  if is_fade { none } else { cut }
}

// Returns the energy that a play leaves unexplained in each sample from one up to another, once
// it's been fitted to the block that starts `at` some sample.
fn misfit(play: Play, track: Audio, at: Int, from: Int, to: Int, air: Audio) -> List<F64> {
  found = waveform.locate(air.read(at, at + block_size), play.excerpt(track, at, block_size))
  (heard, known) = (air.read(from, to), play.excerpt(track, from, to - from))
  List.filled_by(
    to - from,
    n => (F64(heard[n]) - found.gain * F64(known[found.offset + n])).powi(2),
  )
}

// A track's ending may fade into its opening for this long. A whole play may also fade into any
// other part of its track, for a second.
const longest_fade = 15 * sample_rate

fn may_fade(earlier: Play, later: Play) -> Bool {
  shared = earlier.end - later.start
  earlier.end == earlier.full_end
    and ((later.start - later.origin <= vote_slack and shared <= longest_fade)
      or (earlier.start == earlier.origin and shared <= sample_rate))
    and not spans.mostly_coincide(earlier.span(), later.span())
}

// Says whether a play would be 20 dB below another for a second or more, from one sample up to
// another. That's hiss at its file's edge, which the station skipped, and no fade.
fn is_faint(play: Play, track: Audio, other: Play, theirs: Audio, from: Int, to: Int) -> Bool {
  to - from >= sample_rate
    and 100 * waveform.energy(track.read(from - play.origin, to - play.origin))
      < waveform.energy(theirs.read(from - other.origin, to - other.origin))
}
