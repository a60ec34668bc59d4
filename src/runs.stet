// A run is the sightings of one candidate, with no long gap between them. Each chunk of the
// recording gives partial runs, and one rule joins them, both inside a chunk and across chunks.
import ./spans { Span }
import ./votes { Candidate, Sighting }

pub type Run { pub readonly sightings: List<Sighting> } where sightings.size > 0
  // No run mixes two tracks, or two plays of one track. It's in order, and has no window twice.
  claim is_in_order(@sightings)

pub spec fn is_in_order(sightings: [Sighting]) -> Bool {
  every j in 0..sightings.size {
    every i in 0..j { precedes(sightings[i], sightings[j]) }
  }
}

pub spec fn precedes(earlier: Sighting, later: Sighting) -> Bool {
  earlier.candidate == later.candidate and earlier.window < later.window
}

pub proof fn in_order_by_steps(sightings: [Sighting]) {
  require every at in 1..sightings.size { precedes(sightings[at - 1], sightings[at]) }
  claim is_in_order(sightings)

  if sightings.size > 1 { in_order_by_steps(sightings[..sightings.size - 1]) }
}

// No sighting is more than `max_gap` frames after the one before it.
pub spec fn is_unbroken(sightings: [Sighting], max_gap: Int) -> Bool {
  every at in 1..sightings.size { gap(sightings[at - 1], sightings[at]) <= max_gap }
}

pub spec fn gap(earlier: Sighting, later: Sighting) -> Int { later.first() - earlier.last() }

pub fn Run.new(take sightings: List<Sighting>) -> Run {
  require sightings.size > 0
  proved require is_in_order(sightings)
  claim result.sightings == old sightings

  Run { sightings }
}

pub fn Run.candidate(self) -> Candidate { @sightings[0].candidate }
pub fn Run.votes(self) -> Int { @sightings.sum(each => each.votes) }

// The frames of its first and last votes.
pub fn Run.first(self) -> Int { @sightings[0].first() }
pub fn Run.last(self) -> Int { @sightings[@sightings.size - 1].last() }
pub fn Run.frames(self) -> Span { Span { start: @first(), end: @last() } }

fn Run.is_before(self, later: Run) -> Bool {
  @sightings[@sightings.size - 1].window < later.sightings[0].window
}

fn Run.extend(edit self, later: Run) {
  proved require @candidate() == later.candidate() and @is_before(later)
  claim @sightings == old @sightings + later.sightings
  claim vote_total(self) == vote_total(old self) + vote_total(later)

  @sightings.extend(later.sightings)
}

// Returns the runs in some sightings. `max_gap` is the most frames from one vote to the next.
pub fn of(sightings: [Sighting], max_gap: Int) -> List<Run> {
  claim every run in result { is_unbroken(run.sightings, max_gap) }
  claim every run in result {
    every each in run.sightings { sightings.has(each) }
  }

  join(sightings.map(each => Run { sightings: [each] }), max_gap)
}

// Joins the partial runs of different chunks. They may come in any order.
pub fn join(take parts: List<Run>, max_gap: Int) -> List<Run> {
  // No vote is lost or counted twice, and no sighting is made up.
  claim result.sum(run => vote_total(run)) == (old parts).sum(part => vote_total(part))
  claim every one: Sighting { is_in_any(one, result) == is_in_any(one, old parts) }

  // A candidate's runs are together and in order of time, with a long gap between any two.
  claim are_apart(result, max_gap)

  // Joining puts no long gap inside a run.
  claim if (old parts).all(part => is_unbroken(part.sightings, max_gap)) {
    every run in result { is_unbroken(run.sightings, max_gap) }
  }

  parts.sort_by(part => (part.candidate(), part.sightings[0].window))
  var runs = List<Run>()
  for at, part in parts {
    invariant runs.sum(run => vote_total(run)) == parts[..at].sum(each => vote_total(each))
    invariant every one: Sighting { is_in_any(one, runs) == is_in_any(one, parts[..at]) }
    invariant if at > 0 { runs[runs.size - 1].candidate() == parts[at - 1].candidate() }

    append(edit runs, part, max_gap)
  }

  runs
}

// Adds a part to the last run if it continues that, and otherwise as a run of its own.
fn append(edit runs: List<Run>, part: Run, max_gap: Int) {
  proved require are_apart(runs, max_gap)
  proved require runs.size == 0 or runs[runs.size - 1].candidate() <= part.candidate()
  claim runs.size > 0 and runs[runs.size - 1].candidate() == part.candidate()
  claim runs.sum(run => vote_total(run))
    == (old runs).sum(run => vote_total(run)) + vote_total(part)
  claim every one: Sighting {
    is_in_any(one, runs) == (is_in_any(one, old runs) or part.sightings.has(one))
  }

  claim are_apart(runs, max_gap)
  claim if is_unbroken(part.sightings, max_gap)
      and (old runs).all(run => is_unbroken(run.sightings, max_gap)) {
    every run in runs { is_unbroken(run.sightings, max_gap) }
  }

  // A replay of a track has another origin, so it never continues the play before it.
  if edit runs.last() is some(run) and run.candidate() == part.candidate() {
    if not run.is_before(part) { panic("two partial runs of one candidate overlap") }
    if part.first() - run.last() <= max_gap {
      run.extend(part)
      return
    }
  }

  runs.push(part)
}

pub spec fn vote_total(run: Run) -> Int { run.sightings.sum(each => each.votes) }

pub spec fn is_in_any(sighting: Sighting, runs: [Run]) -> Bool {
  any run in runs { run.sightings.has(sighting) }
}

spec fn are_apart(runs: [Run], max_gap: Int) -> Bool {
  every j in 0..runs.size {
    every i in 0..j { is_break(runs[i], runs[j], max_gap) }
  }
}

spec fn is_break(earlier: Run, later: Run, max_gap: Int) -> Bool {
  earlier.candidate() < later.candidate()
    or (earlier.candidate() == later.candidate()
      and earlier.is_before(later)
      and later.first() - earlier.last() > max_gap)
}
