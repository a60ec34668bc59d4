// A run is the sightings of one candidate, with no long gap between them. Each chunk of the
// recording gives partial runs, and one rule joins them, both inside a chunk and across chunks.
import ./votes { Candidate, Sighting }

pub type Run { pub readonly sightings: List<Sighting> } where sightings.size > 0
  // No run mixes two tracks, or two plays of one track. It's in order, and has no window twice.
  claim is_in_order(@sightings)

pub spec fn is_in_order(sightings: [Sighting]) -> Bool {
  every j in 0..sightings.size {
    every i in 0..j { precedes(sightings[i], sightings[j]) }
  }
}

pub spec fn precedes(earlier: Sighting, later: Sighting) -> Bool {
  earlier.candidate == later.candidate and earlier.window < later.window
}

pub proof fn in_order_by_steps(sightings: [Sighting]) {
  require every at in 1..sightings.size { precedes(sightings[at - 1], sightings[at]) }
  claim is_in_order(sightings)

  if sightings.size > 1 { in_order_by_steps(sightings[..sightings.size - 1]) }
}

// No sighting is more than `max_gap` frames after the one before it.
pub spec fn is_unbroken(sightings: [Sighting], max_gap: Int) -> Bool {
  every at in 1..sightings.size { gap(sightings[at - 1], sightings[at]) <= max_gap }
}

pub spec fn gap(earlier: Sighting, later: Sighting) -> Int { later.first() - earlier.last() }

pub fn Run.new(take sightings: List<Sighting>) -> Run {
  require sightings.size > 0
  proved require is_in_order(sightings)
  claim result.sightings == old sightings

  Run { sightings }
}

pub fn Run.candidate(self) -> Candidate { @sightings[0].candidate }
pub fn Run.votes(self) -> Int { @sightings.sum(each => each.votes) }

// The frames of its first and last votes.
pub fn Run.first(self) -> Int { @sightings[0].first() }
pub fn Run.last(self) -> Int { @sightings[@sightings.size - 1].last() }

fn Run.is_before(self, later: Run) -> Bool {
  @sightings[@sightings.size - 1].window < later.sightings[0].window
}

fn Run.extend(edit self, later: Run) {
  proved require @candidate() == later.candidate() and @is_before(later)
  claim @sightings == old @sightings + later.sightings
  claim vote_total(self) == vote_total(old self) + vote_total(later)

  @sightings.extend(later.sightings)
}

// A replay of a track has another origin, so it never continues the play before it.
fn continues(earlier: Sighting, later: Sighting, max_gap: Int) -> Bool {
  earlier.candidate == later.candidate and later.first() - earlier.last() <= max_gap
}

// Returns the runs in some sightings. `max_gap` is the most frames from one vote to the next.
pub fn of(sightings: [Sighting], max_gap: Int) -> List<Run> {
  join(sightings.map(each => Run { sightings: [each] }), max_gap)
}

// Joins the partial runs of different chunks. They may come in any order.
pub fn join(take parts: List<Run>, max_gap: Int) -> List<Run> {
  // No vote is lost or counted twice.
  claim result.sum(run => vote_total(run)) == (old parts).sum(part => vote_total(part))

  // Each candidate's runs are together, and no run stops where the next could have carried it on.
  claim every at in 1..result.size { result[at - 1].candidate() <= result[at].candidate() }
  claim every at in 1..result.size { is_break(result[at - 1], result[at], max_gap) }

  parts.sort_by(part => (part.candidate(), part.sightings[0].window))
  var runs = List<Run>()
  for at, part in parts {
    invariant runs.sum(run => vote_total(run)) == parts[..at].sum(each => vote_total(each))

    if runs.last() is some(run)
        and run.candidate() == part.candidate()
        and not run.is_before(part) {
      panic("two partial runs of one candidate overlap")
    }

    if edit runs.last() is some(run)
        and continues(run.sightings[run.sightings.size - 1], part.sightings[0], max_gap) {
      run.extend(part)
    } else {
      runs.push(part)
    }
  }

  runs
}

spec fn vote_total(run: Run) -> Int { run.sightings.sum(each => each.votes) }

spec fn is_break(earlier: Run, later: Run, max_gap: Int) -> Bool {
  earlier.candidate() != later.candidate() or later.first() - earlier.last() > max_gap
}
