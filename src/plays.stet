// Turns a run into a play, with its start and end in samples.
import ./choice { Role }
import ./drift { View, search_radius }
import ./quorums
import ./runs { Run }
import ./spans { Span }
import ./spectrum { hop }
import ./speeds { Pace, Speed }
import ./timing { Timing }
import ./votes { Candidate, Sighting }
import ./wav { Audio, sample_rate }
import ./waveform { trusted_share }

// A track was on air from sample `start` of the recording up to `end`. Its first sample aired at
// `origin`, or would have, and its last would end at `full_end`.
//
// It ran at this `speed`, if that was measured. Its track is compared with the air at `pace`, which
// is the track's own unless that's too far off to be the recorder's drift. It has the `role` of the
// run that it was measured from.
pub data Play {
  track: Size,
  origin: Int,
  full_end: Int,
  start: Size,
  end: Size,
  votes: Size,
  speed: Speed = 0,
  pace: Pace = speeds.own_pace,
  role: Role = :winner,
} where start < end

pub fn Play.span(self) -> Span { Span { start: @start, end: @end } }

// For how many more samples of the recording it would have aired, if it had been whole.
pub fn Play.cut(self) -> Int { (@start - @origin) + (@full_end - @end) }

// A loss of under a tenth of a second doesn't count.
pub fn Play.is_shortened(self) -> Bool { @cut() >= sample_rate / 10 }

// Every step of a scan keeps this true of its plays. Each ends within the recording's `size`, and
// has the votes that even a track with few notes needs.
pub spec fn Play.is_loggable(self, size: Int) -> Bool { @end <= size and @votes >= 12 }

pub spec fn are_loggable(all: [Play], size: Int) -> Bool {
  every play in all { play.is_loggable(size) }
}

// If a track's waveform isn't trusted, its edges come from the votes, and this near to the track's
// own, they're those.
pub const vote_slack = 2 * sample_rate

// Says whether other plays, in order of their starts, leave no long part of this one uncovered.
pub fn Play.is_covered_by(self, others: [Play]) -> Bool {
  var reach = @start, covered = 0
  for other in others {
    if other.start - vote_slack > reach { break }

    covered += max(min(other.end, @end) - max(other.start, reach), 0)
    reach = max(reach, other.end)
  }

  @end <= reach + vote_slack and 2 * covered > @end - @start
}

// How far from its place a part of a play is looked for, which is well over any slip.
pub const margin = 128

// Returns the part of its track that aired from sample `start` on, and `margin` on each side.
pub fn Play.excerpt(self, track: Audio, start: Int, size: Size) -> List<i16> {
  drift = @full_end - @origin - track.size
  from = start - @origin - drift * (start - @start) / (@end - @start)
  track.read(from - margin, from + size + margin)
}

// Below this, the waveform is no guide at all.
const helpful_share = 0.2

// In a week, some unknown song shares a couple of seconds of notes with a known one. So a part of a
// track needs this many votes in all, and twice as many if its waveform doesn't bear it out.
pub const votes_for_a_part = quorums.quorum

// With its pick of speeds, an unknown song matches a known one better still, and gets more votes.
const sure_share = 0.93

fn times_the_votes(share: F64, is_fitted: Bool) -> Int {
  claim result >= 1

  1 + Int(not (share >= trusted_share)) + Int(is_fitted and not (share >= sure_share))
}

// What it takes to place a run that was chosen as a winner, a runner-up or a spare. `first` and
// `last` are the frames of its outermost votes. Those may be chance, so the searches for its edges
// set out from `early` and `late`, which are inside strong sightings. A run `is_fitted` if its
// speed was picked to fit the air.
pub data Chosen {
  clearest: Sighting,
  votes: Int,
  first: Int,
  last: Int,
  early: Int,
  late: Int,
  role: Role,
  is_fitted: Bool = false,
  speed: Speed = 0,
  pace: Pace = speeds.own_pace,
}

// Each run has the votes that a loggable play needs.
pub spec fn have_votes(all: [Chosen]) -> Bool {
  every run in all { run.votes >= 12 }
}

pub fn Chosen.of(run: Run, role: Role) -> Chosen {
  claim result.clearest.candidate == run.candidate() and result.votes == runs.vote_total(run)

  clearest = run.sightings.max_by(each => each.votes) else panic("a run has a sighting")
  strong = run.sightings.filter(each => 2 * each.votes >= min(clearest.votes, quorums.quorum))
  (early, late) = (strong[0].last(), strong[strong.size - 1].first())
  Chosen { clearest, votes: run.votes(), first: run.first(), last: run.last(), early, late, role }
}

pub fn Chosen.frames(self) -> Span { Span { start: @first, end: @last } }

// The sample at which the votes put the track's start.
fn Chosen.origin(self) -> Int { @clearest.candidate.origin * hop + hop / 2 }

// Gives a run the speed that its waveform shows, and the pace to go with it if it `may_move`.
pub fn Chosen.timed(self, air: Audio, track: Audio, may_move: Bool) -> Chosen {
  claim if succeeds {
    result.votes == @votes and result.clearest.candidate.track == @clearest.candidate.track
  }

  // Otherwise, it gains a speed and nothing else.
  claim if succeeds and not may_move { result == Chosen { ..self, speed: result.speed } }

  // Votes stay with one origin for only so long at a speed that's off.
  (at, span) = (@clearest.middle(), (@last + 1 - @first) * hop)
  doubt = min(4 * hop * speeds.one / span, timing.greatest_doubt)
  found =
    timing.find(air, track, Timing { origin: @origin(), pace: @pace }, at, doubt) else return self
  if 8 * found.span < span { return self }

  Timing { origin: paced_origin, pace } = found.timing

  // In a few seconds, small slips can't be told from a small change of speed.
  least = if track.size < 5 * sample_rate {
    max(found.doubt, speeds.from_hundredths(5))
  } else {
    found.doubt
  }

  is_own = pace.speed.abs() <= least or found.is_within(0)
  run = Chosen { ..self, speed: if pace.speed.abs() <= least { 0 } else { pace.speed } }
  if not may_move or (is_own and @pace == speeds.own_pace) { return run }

  origin = if is_own { at - found.timing.sample_at(at) } else { paced_origin }
  candidate = Candidate { ..@clearest.candidate, origin: origin.floor_div(hop) }
  Chosen {
    ..run,
    is_fitted: true,
    clearest: Sighting { ..@clearest, candidate },
    pace: if is_own { speeds.own_pace } else { pace },
  }
}

// Returns about when another run started the track again, if it did so after this one's strong
// votes.
fn Chosen.replay_start(self, later: Chosen) -> Int? {
  Candidate { track, origin } = later.clearest.candidate
  is_replay = track == @clearest.candidate.track
    and origin > @late
    and later.first * hop - later.origin() <= vote_slack
  if is_replay { later.origin() } else { none }
}

// Returns none if the run is too doubtful. `track` has to be at the run's pace. `patience` is for
// how many samples the track may be lost under a voice. `next` is the run that comes after it, by
// track and then by origin.
pub fn measure(run: Chosen, next: Chosen?, air: Audio, track: Audio, patience: Int) -> Play? {
  claim if succeeds and result is some(play) {
    play.track == run.clearest.candidate.track and play.votes == run.votes and play.end <= air.size
  }

  // What was cut is judged against the track's real length, give or take the recorder's drift.
  claim if succeeds and result is some(play) {
    (play.full_end - play.origin - track.size).abs() <= track.size / 10_000 + 84
  }

  // With under 50 votes, it's only a play if all that was recorded of the track is there.
  claim if succeeds and result is some(play) and play.votes < 50 {
    play.start == max(play.origin, 0) and play.end == min(play.full_end, air.size)
  }

  claim if succeeds and result is some(play) { play.speed == run.speed and play.pace == run.pace }

  followed = follow(run, air, track, patience)
  (origin, full_end) = (followed.origin, followed.full_end)

  var start = run.first * hop, end = (run.last + 1) * hop
  is_trusted = followed.share >= trusted_share
  if is_trusted {
    (start, end) = (followed.start, followed.end)
  } else {
    // A voice can hide a track's votes for long, while even a poor match follows it there.
    if followed.share >= helpful_share {
      if followed.start == origin or start - followed.start > vote_slack { start = followed.start }
      if followed.end == full_end or followed.end - end > vote_slack { end = followed.end }
    }

    if start - origin <= vote_slack { start = origin }
    if full_end - end <= vote_slack { end = full_end }
  }

  // A replay that's on the beat matches the waveform well enough to hide a cut.
  if end < full_end
      and next is some(later)
      and run.replay_start(later) is some(at)
      and end > at + 2 * search_radius {
    end = at
  }

  // At a speed that was picked to fit, another tune can be followed like that too, so it takes more
  // than a poor match to make a play whole.
  is_stretched = run.is_fitted
    and not is_trusted
    and (run.first * hop - origin > vote_slack or full_end - run.last * hop > vote_slack + hop)
  is_part = start > origin or end < full_end or is_stretched
  if is_part and run.votes < votes_for_a_part * times_the_votes(followed.share, run.is_fitted) {
    return none
  }

  // A play may run past either end of the recording.
  (start, end) = (max(start, 0), min(end, air.size))
  if start >= end { return none }

  Play {
    track: run.clearest.candidate.track,
    origin,
    full_end,
    start,
    end,
    votes: run.votes,
    speed: run.speed,
    pace: run.pace,
    role: run.role,
  }
}

// Where the waveform puts a play, and the `share` of the air that its track explains at its
// clearest. If that's no help, `start` and `end` are just the track's.
data Followed { origin: Int, full_end: Int, start: Int, end: Int, share: F64 }

// Fits the waveform at a run's clearest, and follows it out from the run's strong sightings. Each
// end has its own lag, since the recording may have drifted by then.
fn follow(run: Chosen, air: Audio, track: Audio, patience: Int) -> Followed {
  guess = run.origin()
  (from, to) = ((run.clearest.first() - 1) * hop - guess, (run.clearest.last() + 2) * hop - guess)
  placed = drift.place(View { air, track, origin: guess, start: from, toward: :tail }, to - from)
  (origin, share) = (guess + placed.lag, placed.fitted.share)
  full_end = origin + track.size
  if not (share >= helpful_share) {
    return Followed { origin, full_end, start: origin, end: full_end, share }
  }

  middle = ((from + to) / 2).clamp(0, track.size)
  early = (run.early * hop - origin).clamp(0, track.size)
  late = (run.late * hop - origin).clamp(0, track.size)
  back = View { air, track, origin, start: early, toward: :head }
  head = drift.extent(back, early, middle - early, placed, patience)
  on = View { air, track, origin, start: late, toward: :tail }
  tail = drift.extent(on, track.size - late, late - middle, placed, patience)
  Followed {
    origin: origin - head.lag,
    full_end: full_end + tail.lag,
    start: origin - head.lag + min(early - head.aired, late),
    end: origin + tail.lag + max(late + tail.aired, early),
    share,
  }
}

// Merges or drops the doubles, and returns the plays in order of their starts.
//
// Two runs can turn out to be one play, when a voice
// hid the track's pitches for long but not its waveform. Those become one. And in a loop, a scrap
// of an echo can grow to cover the real play, so of two plays that mostly coincide, one is dropped.
pub fn without_doubles(take all: List<Play>) -> List<Play> {
  claim result.is_sorted_by(play => play.start)
  claim has_no_double(result)

  // A play that stands apart from the others, as a back-to-back one does, is kept with its edges.
  claim every one in old all {
    if stands_apart(one, old all) { has_one_like(one, result) }
  }

  claim every play in result { is_made_from(play, old all) }

  all.sort_by(play => (play.track, play.start))
  var over = List<Play>(), on_air = List<Play>()
  for at, play in all {
    invariant every each in over { is_made_from(each, all) }
    invariant every each in on_air { is_made_from(each, all) }
    invariant every each in over { at > 0 and each.is_over_by(all[at - 1]) }
    invariant every each in on_air { at > 0 and each.is_on_at(all[at - 1]) }
    invariant every one in all {
      if stands_apart(one, all) { stands_apart(one, on_air) }
    }

    invariant every one in all[..at] {
      if stands_apart(one, all) { has_one_like(one, over) or has_one_like(one, on_air) }
    }

    retire(edit over, edit on_air, play)
    add(edit on_air, play, proof_only(over), proof_only(all))
  }

  kept = over + on_air
  prove has_no_double(kept)
  kept.sorted_by(play => play.start)
}

// Two plays of a track are doubles if they're in step and they touch, or if most of one is in the
// other.
spec fn are_doubles(a: Play, b: Play) -> Bool {
  a.track == b.track
    and if are_in_step(a, b) { overlap(a, b) >= 0 } else { 2 * overlap(a, b) > shorter(a, b) }
}

spec fn are_in_step(a: Play, b: Play) -> Bool { -256 <= a.origin - b.origin <= 256 }
spec fn overlap(a: Play, b: Play) -> Int { min(a.end, b.end) - max(a.start, b.start) }
spec fn shorter(a: Play, b: Play) -> Int { min(a.end - a.start, b.end - b.start) }

pub spec fn has_no_double(all: [Play]) -> Bool {
  every j in 0..all.size {
    every i in 0..j { not are_doubles(all[i], all[j]) }
  }
}

spec fn have_no_double(some_plays: [Play], others: [Play]) -> Bool {
  every a in some_plays {
    every b in others { not are_doubles(a, b) }
  }
}

spec fn stands_apart(one: Play, all: [Play]) -> Bool {
  every other in all { is_like(other, one) or are_separate(other, one) }
}

spec fn are_separate(a: Play, b: Play) -> Bool {
  a.track != b.track or (not are_in_step(a, b) and 2 * overlap(a, b) < shorter(a, b))
}

spec fn is_like(a: Play, b: Play) -> Bool { begin_alike(a, b) and a.end == b.end }
spec fn has_one_like(one: Play, all: [Play]) -> Bool { all.any(play => is_like(play, one)) }

spec fn begin_alike(a: Play, b: Play) -> Bool {
  a.track == b.track and a.origin == b.origin and a.full_end == b.full_end and a.start == b.start
}

// It begins as one of them does, with at least its votes, and ends where one of its track does.
pub spec fn is_made_from(play: Play, all: [Play]) -> Bool {
  all.any(each => begin_alike(each, play) and each.votes <= play.votes)
    and all.any(each => each.track == play.track and each.end == play.end)
}

spec fn Play.is_on_at(self, later: Play) -> Bool {
  @track == later.track and @start <= later.start <= @end
}

// Sets aside the plays that neither this one nor a later one can touch.
fn retire(edit over: List<Play>, edit on_air: List<Play>, play: Play) {
  proved require has_no_double(over) and has_no_double(on_air) and have_no_double(over, on_air)
  claim has_no_double(over) and has_no_double(on_air) and have_no_double(over, on_air)
  claim every each in over {
    (old over).has(each) or ((old on_air).has(each) and each.is_over_by(play))
  }

  claim every each in on_air { (old on_air).has(each) and not each.is_over_by(play) }
  claim every each in old over { over.has(each) }
  claim every each in old on_air { over.has(each) or on_air.has(each) }

  over.append(on_air.filter(each => each.is_over_by(play)))
  on_air.retain(each => not each.is_over_by(play))
}

fn Play.is_over_by(self, later: Play) -> Bool {
  @track < later.track or (@track == later.track and @end < later.start)
}

// What two plays turn into may in turn be one with a third.
fn add(
  edit on_air: List<Play>,
  play: Play,
  over: ProofOnly<List<Play>>,
  all: ProofOnly<List<Play>>,
) {
  proved require all.has(play) and has_no_double(on_air) and have_no_double(over, on_air)
  proved require every each in over { each.is_over_by(play) }
  proved require every each in on_air { each.is_on_at(play) and is_made_from(each, all) }
  claim has_no_double(on_air) and have_no_double(over, on_air)
  claim every each in on_air { each.is_on_at(play) and is_made_from(each, all) }
  claim every one in all {
    if stands_apart(one, all) and stands_apart(one, old on_air) {
      stands_apart(one, on_air)
        and if is_like(play, one) or has_one_like(one, old on_air) { has_one_like(one, on_air) }
    }
  }

  var next = copy play
  while on_air.find_last_where(other => next.is_double_of(other)) is some(at) {
    invariant has_no_double(on_air) and have_no_double(over, on_air)
    invariant every each in over { not are_doubles(each, next) }
    invariant every each in on_air { each.is_on_at(play) and is_made_from(each, all) }
    invariant next.is_on_at(play) and is_made_from(next, all)
    invariant every one in all {
      if stands_apart(one, all) and stands_apart(one, old on_air) {
        stands_apart(one, on_air)
          and (is_like(next, one) or are_separate(next, one))
          and if is_like(play, one) or has_one_like(one, old on_air) {
            is_like(next, one) or has_one_like(one, on_air)
          }
      }
    }

    next = combined(on_air.remove(at), next)
  }

  on_air.push(next)
}

pub fn combined(a: Play, b: Play) -> Play {
  (earlier, later) = if a.start <= b.start { (a, b) } else { (b, a) }
  if is_same_play(a, b) {
    Play { ..earlier, end: max(a.end, b.end), votes: a.votes + b.votes }
  } else if later.votes > earlier.votes {
    later
  } else {
    earlier
  }
}

pub fn is_same_play(a: Play, b: Play) -> Bool {
  a.track == b.track and (a.origin - b.origin).abs() <= hop and a.span().overlap(b.span()) >= 0
}

fn Play.is_double_of(self, other: Play) -> Bool {
  is_same_play(self, other)
    or (@track == other.track and spans.mostly_coincide(@span(), other.span()))
}
