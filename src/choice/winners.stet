part of choice

// Returns the runs that win on their votes, by track and then by origin. `all` has to be in that
// order too.
//
// Runs are taken strongest first, and each uses up the moments that voted for it. So two tracks may
// overlap, as in a crossfade, if each has votes of its own.
pub fn winners(take all: List<Run>, tracks: [Track], max_gap: Int) -> List<Run> {
  // A winner has its quorum, from sightings that were really there.
  claim every run in result { is_quorate(run, tracks) and is_from(run, old all) }

  // And votes that reach a quorum never come to nothing.
  claim if (old all).any(run => is_quorate(run, tracks)) { result.size > 0 }

  all.retain(run => has_quorum(run, tracks))
  var left = cut_at_restarts(all, tracks), chosen = List<Run>()

  // A run that's dropped as an echo of a longer one is still needed if that one isn't chosen there.
  while not left.is_empty() {
    found = strongest_first(without_echoes(left, tracks), tracks, max_gap)
    left = outside(left, found, tracks, max_gap)
    chosen.append(found)
  }

  chosen.sorted_by(run => (run.candidate(), run.first()))
}

// Returns the parts of some runs that have a quorum in windows that no winner spans.
fn outside(all: [Run], chosen: [Run], tracks: [Track], max_gap: Int) -> List<Run> {
  claim every run in result { is_quorate(run, tracks) and is_from(run, all) }

  var spanned = Set<Int>()
  for run in chosen {
    for window in run.first() / window_frames..=run.last() / window_frames { spanned.add(window) }
  }

  free = all.flat_map(run => run.sightings.filter(each => not spanned.has(each.window)))
  runs.of(free, max_gap).filter(run => has_quorum(run, tracks))
}

data Contender { run: Run, votes: Int, priority: Int }

// A whole run gets the benefit of any luck, so that a jingle beats the song that it was taken from.
fn Contender.new(take run: Run, tracks: [Track]) -> Contender {
  claim result.run == old run

  votes = run.votes()
  Contender { priority: votes * if is_whole(run, tracks) { luck } else { 1 }, votes, run }
}

// What the winners so far have used up, as a bit for each frame of a window. A winner uses the
// frames of its votes. It also uses all the frames between them, but only for its own track.
type Used { voted: Map<Int, u64> = Map(), spanned: Map<(Int, Int), u64> = Map() }

fn Used.has(self, sighting: Sighting) -> Bool {
  spanned = @spanned.get((sighting.candidate.track, sighting.window)) else 0
  sighting.is_mostly_in(spanned | (@voted.get(sighting.window) else 0))
}

fn Used.add(edit self, run: Run) {
  for sighting in run.sightings { @voted.get_or_insert(sighting.window, 0) |= sighting.frames }
  for window in run.first() / window_frames..=run.last() / window_frames {
    before = max(run.first() - window * window_frames, 0)
    after = max((window + 1) * window_frames - 1 - run.last(), 0)
    frames = (u64.max_value() <<% before) & (u64.max_value() >> after)
    @spanned.get_or_insert((run.candidate().track, window), 0) |= frames
  }
}

fn strongest_first(all: [Run], tracks: [Track], max_gap: Int) -> List<Run> {
  proved require every run in all { is_quorate(run, tracks) }
  claim every run in result { is_quorate(run, tracks) and is_from(run, all) }
  claim if all.size > 0 { result.size > 0 }

  var contenders = all.map(run => Contender(run, tracks))
  favor_first_of_a_loop(edit contenders, tracks)

  var queue = Heap.of(contenders, goes_before), used = Used {}, chosen = List<Run>()
  while queue.pop(goes_before) is some(next) {
    invariant every each in queue.items() {
      is_quorate(each.run, tracks) and is_from(each.run, all)
    }

    invariant chosen.size > 0
      or (used.voted.is_empty() and used.spanned.is_empty() and queue.items().size == all.size)

    unused = next.run.sightings.filter(each => not used.has(each))
    if unused.size == next.run.sightings.size {
      used.add(next.run)
      chosen.push(next.run)
    } else {
      for rest in contenders_in(unused, tracks, max_gap) {
        invariant every each in queue.items() {
          is_quorate(each.run, tracks) and is_from(each.run, all)
        }

        queue.push(rest, goes_before)
      }
    }
  }

  chosen
}

fn contenders_in(sightings: [Sighting], tracks: [Track], max_gap: Int) -> List<Contender> {
  claim every each in result { is_quorate(each.run, tracks) }
  claim every each in result {
    every one in each.run.sightings { sightings.has(one) }
  }

  runs.of(sightings, max_gap)
    .filter(run => has_quorum(run, tracks))
    .map(run => Contender(run, tracks))
}

fn goes_before(a: Contender, b: Contender) -> Bool {
  if a.priority != b.priority { return a.priority > b.priority }
  (b.votes, a.run.first(), a.run.candidate()) < (a.votes, b.run.first(), b.run.candidate())
}

// If a jingle is one phrase twice, and airs twice in a row, the middle two phrases look just like a
// third play. To take that first would leave two halves. So where whole runs of one track overlap,
// and have comparable votes, the earlier goes first.
fn favor_first_of_a_loop(edit contenders: [Contender], tracks: [Track]) {
  claim contenders.size == old contenders.size
  claim every at, each in contenders { each.run == (old contenders)[at].run }

  whole =
    List.filled_by(contenders.size, at => at).filter(at => is_whole(contenders[at].run, tracks))

  for rank, at in reverse whole {
    (earlier, votes) = (contenders[at].run.candidate(), contenders[at].votes)
    for other in whole[rank + 1..] {
      later = contenders[other].run.candidate()
      shift = later.origin - earlier.origin
      if later.track != earlier.track or shift >= tracks[later.track].frames { break }
      if shift > 2 and luck * votes >= contenders[other].votes {
        contenders[at].priority = max(contenders[at].priority, contenders[other].priority + 1)
      }
    }
  }
}
