// Votes can't tell apart audio that's the same, as a song and its edit are, or two promos' music,
// or the turns of a loop. Once the plays are placed to the sample, their waveforms can settle what
// the votes got wrong.
import ./loops
import ./plays { Play, margin }
import ./spans { Timeline }
import ./speeds { Pace }
import ./timing { Timing }
import ./wav { Audio, sample_rate }
import ./waveform { trusted_share }

// How many samples are compared at a time.
const excerpt_size = 2 * sample_rate

// Luck can give the votes to a track that didn't air, and leave too few for the one that did. This
// returns the `runners_up` that fit the air better than one of the plays that they share music
// with, or that are its copy and nearer to their own speed. `open` has to give a play's track, at
// its pace.
pub fn overlooked<E>(
  runners_up: [Play],
  all: [Play],
  air: Audio,
  open: fn(Play) -> Audio fails E,
) -> List<Play> {
  proved require all.is_sorted_by(play => play.start)
  claim if succeeds {
    every play in result { runners_up.has(play) }
  }

  timeline = Timeline(all.map(Play.span))
  var out = List<Play>()
  for rival in runners_up {
    (from, to) = timeline.near(rival.span())
    for play in all[from..to].filter(each => are_side_by_side(each, rival)) {
      is_fuller = rival.track != play.track and play.is_shortened() and not rival.is_shortened()
      is_nearer = (off_speed(rival), rival.track) < (off_speed(play), play.track)
      if (is_nearer and is_resampled(play, rival, open))
          or (compare(play, [rival], air, open) is :shared
            and (is_fuller or compare(rival, [play], air, open) is :own)) {
        out.push(rival)
        break
      }
    }
  }

  out
}

// How far from 0 a play's speed is in the log, unless that's only the recorder's drift.
fn off_speed(play: Play) -> Int { speeds.in_hundredths(play.pace.speed).abs() }

// Says whether the `other` play's track has all that aired of this one's, at another speed. The air
// can't decide between those, since it only shows which was resampled better.
fn is_resampled<E>(play: Play, other: Play, open: fn(Play) -> Audio fails E) -> Bool {
  is_same_speed = (play.pace.speed - other.pace.speed).abs() <= speeds.from_hundredths(1)
  if play.track == other.track or is_same_speed or not play.is_covered_by([other]) { return false }

  (track, theirs) = (open(play), open(Play { ..other, pace: speeds.own_pace }))
  (start, end) =
    (max(play.start, other.start) - play.origin, min(play.end, other.end) - play.origin)
  guess = Timing { origin: other.origin - play.origin, pace: other.pace }
  found = timing.find(track, theirs, guess, (start + end) / 2, speeds.from_hundredths(10))
    else return false
  (origin, aired, size) = (found.timing.origin, theirs.at(found.timing.pace), sample_rate / 2)
  for from in start..end - size by size {
    (one, two) = (track.read(from, from + size), aired.read(from - origin, from - origin + size))
    is_silent = one.all(wav.is_silent) and two.all(wav.is_silent)
    if not is_silent and waveform.fit(one, two).share < 0.75 { return false }
  }

  true
}

// When a track airs, another with the same music can be left with enough votes to be a play, and
// its waveform then matches too. This drops a play if the others explain all that it does.
pub fn without_copies<E>(all: [Play], air: Audio, open: fn(Play) -> Audio fails E) -> List<Play> {
  proved require all.is_sorted_by(play => play.start)
  claim if succeeds {
    every play in result { all.has(play) }
  }

  timeline = Timeline(all.map(Play.span))
  numbers = List.filled_by(all.size, at => at)
  neighbors = all.map(play => {
    (from, to) = timeline.near(play.span())
    numbers[from..to].filter(at => are_side_by_side(play, all[at]))
  })

  // Of plays that explain each other, the last to be tried stays. That's the one that explains more
  // of the air, or else aired whole, or else was nearer to its own speed, or else had more votes at
  // that.
  in_turn = numbers.sorted_by(at => {
    play = all[at]
    is_outdone =
      neighbors[at].any(n => play.is_covered_by([all[n]]) and not all[n].is_covered_by([play]))
    votes = if play.pace == speeds.own_pace { play.votes } else { 0 }
    (not is_outdone, not play.is_shortened(), -off_speed(play), votes, -play.track)
  })

  var is_kept = List.filled(all.size, true)
  for at in in_turn {
    others = neighbors[at].filter(n => is_kept[n]).map(n => all[n])
    is_kept[at] = not is_copy(all[at], others, air, open)
  }

  numbers.filter(at => is_kept[at]).map(at => all[at])
}

// Plays of one track have the same music if they're some bars apart on a looped bed. Unless one has
// a voice to go by, that's left to the rule for loops.
fn is_copy<E>(play: Play, others: [Play], air: Audio, open: fn(Play) -> Audio fails E) -> Bool {
  if not play.is_covered_by(others) { return false }

  for other in others {
    if other.track != play.track or compare(other, [play], air, open) is :own {
      return compare(play, others, air, open) is :shared
    }
  }

  false
}

fn are_side_by_side(a: Play, b: Play) -> Bool {
  a.span().meets(b.span()) and not plays.is_same_play(a, b)
}

// Beside some others, a play may be heard with sound of its `own`, as a promo's voice or a jingle
// over a song is. If it never is, it may have music that's `shared` with them.
type Likeness = own | shared | unclear

// Compares a play with the others and with the air, a second at a time.
fn compare<E>(play: Play, others: [Play], air: Audio, open: fn(Play) -> Audio fails E) -> Likeness {
  for other in others {
    if is_resampled(play, other, open) { return :shared }
  }

  var tracks = List<Audio>(), found = Likeness.unclear
  for other in others { tracks.push(open(other)) }

  (track, size) = (open(play), min(sample_rate, (play.end - play.start).ceil_div(2)))
  for from in play.start..play.end by size {
    start = min(from, play.end - size)
    if not others.any(each => each.start - margin <= start and start + size <= each.end + margin) {
      continue
    }

    (heard, known) = (air.read(start, start + size), play.excerpt(track, start, size))
    var verdicts = List<Likeness>()
    for at, other in others {
      if other.start < start + size and start < other.end {
        verdicts.push(likeness(heard, known, other.excerpt(tracks[at], start, size)))
      }
    }

    if verdicts.all(each => each is :own) { return :own }
    if verdicts.has(:shared) { found = :shared }
  }

  found
}

// A track has sound of its own if it fits the air better than the `other` does, or if it fits what
// the other leaves better than it fits the other.
fn likeness(heard: [i16], track: [i16], other: [i16]) -> Likeness {
  if track == other { return :shared }

  found = waveform.locate(heard, other)
  if waveform.locate(heard, track).share > found.share + 0.05 { return :own }

  theirs = other[found.offset..found.offset + heard.size]
  in_common = waveform.locate(theirs, track).share
  if in_common >= trusted_share { return :shared }

  rest =
    wav.quantize(List.filled_by(heard.size, n => F32(F64(heard[n]) - found.gain * F64(theirs[n]))))
  if waveform.locate(rest, track).share > in_common + 0.2 {
    :own
  } else if in_common >= 0.25 {
    :shared
  } else {
    :unclear
  }
}

// Votes can put a loop a few turns early or late, if its turns are no longer than this.
const longest_turn = 4 * sample_rate

// Moves each play of a short loop to the first place nearby where all of its track aired, and
// that's after its previous play. The plays have to be in order of their starts.
pub fn with_loops_in_place<E>(
  all: [Play],
  air: Audio,
  open: fn(Size) -> Audio fails E,
) -> List<Play> {
  proved require every play in all { play.end <= air.size }
  claim if succeeds {
    every play in result { play.end <= air.size and has_votes_from(play, all) }
  }

  var moves = List<Move>(), turns = Map<Size, Size?>(), last_ends = Map<Size, Size>()
  for play in all {
    invariant every move in moves {
      all.has(move.from) and move.to.end <= air.size and has_votes_from(move.to, all)
    }

    if not turns.has(play.track) { turns[play.track] = turn_of(open(play.track)) }

    last_end = last_ends.get(play.track) else 0
    var placed = copy play
    if turns[play.track] is some(turn) and play.cut() <= longest_turn {
      placed = moved(play, turn, last_end, air, open(play.track))

      // Plays that were too early left room for this one, but they've now taken all of its turns.
      if placed.end < last_end + turn / 2 and placed.start < last_end { continue }
    }

    last_ends[play.track] = placed.end
    moves.push(Move { from: play, to: placed })
  }

  // If the next play couldn't make way, there weren't enough turns for both to be whole.
  var out = List<Play>(), next_starts = Map<Size, Size>()
  for move in reverse moves {
    is_blocked =
      next_starts.get(move.to.track) is some(next) and move.to.end > max(next, move.from.end)
    play = if is_blocked { move.from } else { move.to }
    next_starts[play.track] = play.start
    out.push(play)
  }

  out.reversed()
}

spec fn has_votes_from(play: Play, all: [Play]) -> Bool {
  all.any(each => each.track == play.track and each.votes == play.votes)
}

data Move { from: Play, to: Play }

// Returns after how many samples a track's opening comes again, if that's soon.
fn turn_of(track: Audio) -> Size? {
  size = min(excerpt_size, track.size / 2)
  samples = track.read(0, min(longest_turn + size, track.size))
  for turn in loops.shortest_turn..=samples.size - size {
    if samples[turn..turn + size] == samples[..size] { return turn }
  }

  none
}

fn moved(play: Play, turn: Size, earliest: Size, air: Audio, track: Audio) -> Play {
  claim if succeeds {
    result.track == play.track
      and result.votes == play.votes
      and result.end <= max(play.end, air.size)
  }

  claim if succeeds and result != play {
    result.end - result.start == play.pace.time_for(track.size)
      and result.cut() == 0
      and result.start >= earliest
  }

  (size, from) = (play.pace.time_for(track.size), max(earliest, play.origin - longest_turn))

  // Any further, and it could take the next play's place.
  reach = min(longest_turn, size / 2)
  last = min(max(earliest, play.origin) + reach, air.size - size)

  // At another pace, a turn doesn't take a whole number of samples.
  (first_turn, last_turn) =
    (play.pace.played_in(from - play.origin), play.pace.played_in(last - play.origin))
  for turns in first_turn.floor_div(turn)..=last_turn.ceil_div(turn) {
    place = play.pace.phase - i128(turns * turn) * speeds.one
    Timing { origin, pace } = Timing.through(play.origin, place, play.pace.speed)
    if from <= origin <= last and is_all_at(origin, pace, air, track) {
      end = origin + size
      return Play { ..play, origin, full_end: end, start: origin, end, pace }
    }
  }

  play
}

fn is_all_at(origin: Int, pace: Pace, air: Audio, track: Audio) -> Bool {
  // A short turn that's missing would pass in a longer excerpt.
  length = pace.time_for(track.size)
  size = min(sample_rate / 2, length)
  for at in 0..length by size {
    from = min(at, length - size)
    heard = air.read(origin + from, origin + from + size)
    if waveform.fit(heard, track.read_at(pace, from, from + size)).share < trusted_share {
      return false
    }
  }

  true
}
