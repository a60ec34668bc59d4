// Decides which runs are plays. Most aren't: a chorus also votes for the times at which the song
// would have started if it were one of the other choruses, and like tunes vote for each other.
//
// Runs are taken strongest first, and each uses up the moments that voted for it. So two tracks may
// overlap, as in a crossfade, if each has votes of its own.
import ./pairs { reach, window_frames }
import ./quorums
import ./runs { Run }
import ./spans { Span }
import ./votes { Candidate, Sighting }

// A run is whole if its votes come this near to both ends of its track. A vote is dated by its
// pair's first peak, so the votes stop well before the end.
const head_frames = 32
const tail_frames = reach

// Runs with more than this between them have no bearing on each other, even as echoes or in a loop.
pub const independent_frames = max(window_frames, head_frames + tail_frames)

pub proof fn far_runs_are_independent(earlier: Run, later: Run, tracks: [quorums.Track]) {
  require later.first() - earlier.last() > independent_frames
  require earlier.candidate().track < tracks.size and later.candidate().track < tracks.size

  // They have no window in common, so neither uses up the other's moments.
  claim earlier.last() / window_frames < later.first() / window_frames
  claim not Outline.of(earlier).is_echo_of(Outline.of(later))
  claim not Outline.of(later).is_echo_of(Outline.of(earlier))

  // If both are whole, the later begins after the earlier's track is over, so they're no loop.
  claim if is_whole(earlier, tracks) and is_whole(later, tracks) {
    later.candidate().origin - earlier.candidate().origin
      >= tracks[earlier.candidate().track].frames
  }
}

// The same audio gets up to this many times the votes if its frames line up with the track's.
const luck = 2

data Contender { run: Run, votes: Int, priority: Int }

// A whole run gets the benefit of any luck, so that a jingle beats the song that it was taken from.
fn Contender.new(take run: Run, tracks: [quorums.Track]) -> Contender {
  claim result.run == old run

  votes = run.votes()
  Contender { priority: votes * if is_whole(run, tracks) { luck } else { 1 }, votes, run }
}

// What the plays so far have used up, as a bit for each frame of a window. A play uses the frames
// of its votes. It also uses all the frames between them, but only for its own track.
type Used { voted: Map<Int, u64> = Map(), spanned: Map<(Int, Int), u64> = Map() }

fn Used.has(self, sighting: Sighting) -> Bool {
  spanned = @spanned.get((sighting.candidate.track, sighting.window)) else 0
  sighting.is_mostly_in(spanned | (@voted.get(sighting.window) else 0))
}

fn Used.add(edit self, run: Run) {
  for sighting in run.sightings { @voted.get_or_insert(sighting.window, 0) |= sighting.frames }
  for window in run.first() / window_frames..=run.last() / window_frames {
    before = max(run.first() - window * window_frames, 0)
    after = max((window + 1) * window_frames - 1 - run.last(), 0)
    frames = (u64.max_value() <<% before) & (u64.max_value() >> after)
    @spanned.get_or_insert((run.candidate().track, window), 0) |= frames
  }
}

// Returns the runs that are plays, by track and then by origin. `all` has to be in that order too.
pub fn plays(take all: List<Run>, tracks: [quorums.Track], max_gap: Int) -> List<Run> {
  // A play has its quorum, from sightings that were really there.
  claim every play in result { quorums.is_quorate(play, tracks) and is_from(play, old all) }

  // And votes that reach a quorum never come to nothing.
  claim if (old all).any(run => quorums.is_quorate(run, tracks)) { result.size > 0 }

  all.retain(run => quorums.has_quorum(run, tracks))
  var left = cut_at_restarts(all, tracks), chosen = List<Run>()

  // A run that's dropped as an echo of a longer one is still needed if that one isn't chosen there.
  while not left.is_empty() {
    found = strongest_first(without_echoes(left, tracks), tracks, max_gap)
    left = outside(left, found, tracks, max_gap)
    chosen.append(found)
  }

  chosen.sorted_by(run => (run.candidate(), run.first()))
}

// Returns the parts of some runs that have a quorum in windows that no play spans.
fn outside(all: [Run], chosen: [Run], tracks: [quorums.Track], max_gap: Int) -> List<Run> {
  claim every run in result { quorums.is_quorate(run, tracks) and is_from(run, all) }

  var spanned = Set<Int>()
  for run in chosen {
    for window in run.first() / window_frames..=run.last() / window_frames { spanned.add(window) }
  }

  free = all.flat_map(run => run.sightings.filter(each => not spanned.has(each.window)))
  runs.of(free, max_gap).filter(run => quorums.has_quorum(run, tracks))
}

// Returns the runs that lost their moments to a play, but had votes enough to be the same music.
// Only the waveform can tell which aired. A play's own track only counts if it's whole there, since
// any chorus has echoes.
pub fn runners_up(all: [Run], chosen: [Run], tracks: [quorums.Track]) -> List<Run> {
  claim every run in result { quorums.is_quorate(run, tracks) }

  winners =
    chosen.map(run => (run.candidate(), Outline.of(run))).sorted_by(each => each.1.frames.start)
  longest = winners.map(each => each.1.frames.size()).max() else 0
  close = all.filter(run => quorums.has_quorum(run, tracks)).filter(run => {
    (Candidate { track, origin }, outline) = (run.candidate(), Outline.of(run))
    from = winners.partition_point(each => each.1.frames.start + longest < outline.frames.start)
    to = winners.partition_point(each => each.1.frames.start <= outline.frames.end)
    beside = winners[from..to].filter(each => spans.mostly_coincide(each.1.frames, outline.frames))
    beside.any(each => (luck + 1) * outline.votes >= each.1.votes) and beside.all(each => {
      each.0.track != track or (is_whole(run, tracks) and (each.0.origin - origin).abs() > 2)
    })
  })

  without_echoes(close, tracks)
}

// Only a winner is a play on its votes alone. The others have to fit the air better.
pub type Role =
  | winner
  | runner_up
  | other_part  // It's heard clearly where its track's winners aren't, as on one side of a skip.
  | repeat      // It's heard wherever a part of its track is, so it may be what really aired.

pub data Spare { run: Run, role: Role }

// Returns the runs that lost to a play of their own track, but may have aired all the same. A
// winner uses up all the frames that it spans, even if only like bars voted for it there. `chosen`
// has to go by track and then by origin.
pub fn spares(all: [Run], chosen: [Run], tracks: [quorums.Track]) -> List<Spare> {
  claim every each in result { quorums.is_quorate(each.run, tracks) }

  var strongest =
    List.filled_by(all.size, at => at).filter(at => quorums.has_quorum(all[at], tracks))
  strongest.sort_by_int(at => -all[at].votes())

  var known = chosen.list(), out = List<Spare>()
  for role in [Role.other_part, :repeat] {
    for at in strongest {
      (run, (low, high)) = (all[at], of_its_track(all[at], known, tracks))
      is_wanted = if role is :other_part {
        is_other_part(run, known[low..high], tracks)
      } else {
        is_repeat(run, known[low..high], tracks)
      }

      if is_wanted {
        known.insert(known.partition_point(each => each.candidate() < run.candidate()), copy run)
        out.push(Spare { run: copy run, role })
      }
    }
  }

  out
}

fn is_other_part(run: Run, own: [Run], tracks: [quorums.Track]) -> Bool {
  own.any(each => each.frames().meets(run.frames()))
    and has_quorum_where(
      run,
      tracks,
      (window, votes) => own.all(each => outvotes(votes, window, each)),
    )
}

fn is_repeat(run: Run, own: [Run], tracks: [quorums.Track]) -> Bool {
  own.any(each => {
    not is_whole(each, tracks)
      and not has_quorum_where(each, tracks, (window, votes) => outvotes(votes, window, run))
  })
    and not own.any(each => {
      (each.candidate().origin - run.candidate().origin).abs() <= 1
        and spans.mostly_coincide(each.frames(), run.frames())
    })
}

// Says whether a run has a quorum just after some window, whose votes there pass a test.
fn has_quorum_where(run: Run, tracks: [quorums.Track], passes: fn(Int, Int) -> Bool) -> Bool {
  needed = tracks[run.candidate().track].quorum()
  run.sightings.any(each => {
    votes = votes_after(each.window - 1, run)
    votes >= needed and passes(each.window - 1, votes)
  })
}

// Says whether some votes just after a window are beyond any luck that a run could have there.
fn outvotes(votes: Int, window: Int, run: Run) -> Bool {
  votes >= (luck + 1) * votes_after(window, run)
}

pub spec fn is_from(run: Run, sources: [Run]) -> Bool {
  every each in run.sightings { runs.is_in_any(each, sources) }
}

fn strongest_first(all: [Run], tracks: [quorums.Track], max_gap: Int) -> List<Run> {
  proved require every run in all { quorums.is_quorate(run, tracks) }
  claim every play in result { quorums.is_quorate(play, tracks) and is_from(play, all) }
  claim if all.size > 0 { result.size > 0 }

  var contenders = all.map(run => Contender(run, tracks))
  favor_first_of_a_loop(edit contenders, tracks)

  var queue = Heap.of(contenders, goes_before), used = Used {}, chosen = List<Run>()
  while queue.pop(goes_before) is some(next) {
    invariant every each in queue.items() {
      quorums.is_quorate(each.run, tracks) and is_from(each.run, all)
    }

    invariant chosen.size > 0
      or (used.voted.is_empty() and used.spanned.is_empty() and queue.items().size == all.size)

    unused = next.run.sightings.filter(each => not used.has(each))
    if unused.size == next.run.sightings.size {
      used.add(next.run)
      chosen.push(next.run)
    } else {
      for rest in contenders_in(unused, tracks, max_gap) {
        invariant every each in queue.items() {
          quorums.is_quorate(each.run, tracks) and is_from(each.run, all)
        }

        queue.push(rest, goes_before)
      }
    }
  }

  chosen
}

fn contenders_in(sightings: [Sighting], tracks: [quorums.Track], max_gap: Int) -> List<Contender> {
  claim every each in result { quorums.is_quorate(each.run, tracks) }
  claim every each in result {
    every one in each.run.sightings { sightings.has(one) }
  }

  runs.of(sightings, max_gap)
    .filter(run => quorums.has_quorum(run, tracks))
    .map(run => Contender(run, tracks))
}

// If a song is started again on the beat, its first run can go on into the replay, on the votes of
// like bars or a repeated verse. So a run is cut in two where its track's opening drowns it out.
fn cut_at_restarts(all: [Run], tracks: [quorums.Track]) -> List<Run> {
  proved require every run in all { quorums.is_quorate(run, tracks) }
  claim every run in result { quorums.is_quorate(run, tracks) and is_from(run, all) }
  claim result.size >= all.size

  openings = all.map(Opening.of)
  var out = List<Run>()
  for at, run in all {
    var rest = copy run
    for opening in openings[at + 1..] {
      Candidate { track, origin } = opening.candidate
      if track != run.candidate().track or origin > run.last() { break }
      if not opening.drowns_out(rest) { continue }

      cut = rest.sightings.partition_point(each => each.window < opening.window)
      (before, after) = (Run(rest.sightings[..cut].list()), Run(rest.sightings[cut..].list()))
      if not quorums.has_quorum(before, tracks) { continue }

      if quorums.has_quorum(after, tracks) {
        out.push(before)
        rest = after
      } else {
        rest = before
      }
    }

    out.push(rest)
  }

  out
}

// A run's first window, which it may share with the play before it, and its votes just after that.
// Those only count if its track starts there.
data Opening { candidate: Candidate, window: Size, votes: Int }
const opening_windows = 2

fn Opening.of(run: Run) -> Opening {
  (candidate, window) = (run.candidate(), run.sightings[0].window)
  is_from_start = run.first() - candidate.origin <= head_frames
  Opening { candidate, window, votes: if is_from_start { votes_after(window, run) } else { 0 } }
}

// In a loop, the run that's already on has about as many votes there.
fn Opening.drowns_out(self, run: Run) -> Bool {
  @votes >= quorums.quorum
    and run.sightings[0].window < @window
    and @window + opening_windows < run.last() / window_frames
    and @votes >= (luck + 1) * votes_after(@window, run)
}

fn votes_after(window: Int, run: Run) -> Int {
  rest = run.sightings[run.sightings.partition_point(each => each.window <= window)..]
  rest.first_items(opening_windows)
    .sum(each => if each.window <= window + opening_windows { each.votes } else { 0 })
}

// With luck, an echo has more votes than the real play. But the real one is heard wherever the echo
// is, and for longer. So a run is dropped if it's inside a longer one of its track, whose votes are
// comparably dense.
fn without_echoes(all: [Run], tracks: [quorums.Track]) -> List<Run> {
  claim every run in result { all.has(run) }
  claim if all.size > 0 { result.size > 0 }

  outlines = all.map(Outline.of)
  var kept = List<Run>()
  for at, run in all {
    // The run that's heard for longest is no echo.
    invariant kept.size > 0
      or every done in outlines[..at] { outlines.any(other => other.heard > done.heard) }

    (low, high) = of_its_track(run, all, tracks)
    if not outlines[low..high].any(other => outlines[at].is_echo_of(other)) { kept.push(run) }
  }

  proof one_is_longest(outlines)
  kept
}

// Returns which of some runs, by track and then by origin, are of this one's track and may overlap
// it. Their origins are less than the track's length apart.
fn of_its_track(run: Run, all: [Run], tracks: [quorums.Track]) -> (Size, Size) {
  Candidate { track, origin } = run.candidate()
  (from, to) = (origin - tracks[track].frames, origin + tracks[track].frames)
  low = all.partition_point(other => other.candidate() < Candidate { track, origin: from })
  (low, all.partition_point(other => other.candidate() <= Candidate { track, origin: to }))
}

proof fn one_is_longest(outlines: [Outline]) {
  claim outlines.size == 0 or any longest in outlines {
    every other in outlines { other.heard <= longest.heard }
  }

  if outlines.size > 0 { one_is_longest(outlines[1..]) }
}

// `heard` counts the half seconds that have a vote.
data Outline { frames: Span, heard: Int, votes: Int }

fn Outline.of(run: Run) -> Outline {
  heard = run.sightings.sum(each => [0, 16, 32, 48].count(at => u16.wrap(each.frames >> at) != 0))
  Outline { frames: run.frames(), heard, votes: run.votes() }
}

fn Outline.is_echo_of(self, other: Outline) -> Bool {
  other.frames.start - window_frames <= @frames.start
    and @frames.end <= other.frames.end + window_frames
    and @heard + 2 < other.heard
    and luck * other.votes * @heard >= @votes * other.heard
}

fn goes_before(a: Contender, b: Contender) -> Bool {
  if a.priority != b.priority { return a.priority > b.priority }
  (b.votes, a.run.first(), a.run.candidate()) < (a.votes, b.run.first(), b.run.candidate())
}

// If a jingle is one phrase twice, and airs twice in a row, the middle two phrases look just like a
// third play. To take that first would leave two halves. So where whole runs of one track overlap,
// and have comparable votes, the earlier goes first.
fn favor_first_of_a_loop(edit contenders: [Contender], tracks: [quorums.Track]) {
  claim contenders.size == old contenders.size
  claim every at, each in contenders { each.run == (old contenders)[at].run }

  whole =
    List.filled_by(contenders.size, at => at).filter(at => is_whole(contenders[at].run, tracks))

  for rank, at in reverse whole {
    (earlier, votes) = (contenders[at].run.candidate(), contenders[at].votes)
    for other in whole[rank + 1..] {
      later = contenders[other].run.candidate()
      shift = later.origin - earlier.origin
      if later.track != earlier.track or shift >= tracks[later.track].frames { break }
      if shift > 2 and luck * votes >= contenders[other].votes {
        contenders[at].priority = max(contenders[at].priority, contenders[other].priority + 1)
      }
    }
  }
}

fn is_whole(run: Run, tracks: [quorums.Track]) -> Bool {
  candidate = run.candidate()
  run.first() - candidate.origin <= head_frames
    and candidate.origin + tracks[candidate.track].frames - run.last() <= tail_frames
}
