// Votes can't tell apart audio that's the same, as a song and its edit are, or the turns of a loop.
// Once the plays are placed to the sample, their waveforms can settle what the votes got wrong.
import ./drift { search_radius }
import ./plays { Play, vote_slack }
import ./wav { Audio, sample_rate }
import ./waveform { trusted_share }

// How many samples are compared at a time.
const excerpt_size = 2 * sample_rate

// When a track airs, another with the same audio can be left with enough votes to be a play, and
// its waveform then matches throughout. This drops such a play. `open` has to give a track's audio.
pub fn without_copies<E>(all: [Play], open: fn(Size) -> Audio fails E) -> List<Play> {
  proved require all.is_sorted_by(play => play.start)
  claim if succeeds {
    every play in result { all.has(play) }
  }

  longest = all.map(play => play.end - play.start).max() else 0
  var kept = List<Play>()
  for play in all {
    from = all.partition_point(other => other.start + longest < play.start)
    to = all.partition_point(other => other.start < play.end)
    var is_copy = false
    for other in all[from..to] {
      is_copy = is_copy or (gives_way_to(play, other) and sound_alike(play, other, open))
    }

    if not is_copy { kept.push(play) }
  }

  kept
}

// Of two plays of the same audio, the one that explains more of the air is real, or else the one
// that the votes chose.
fn gives_way_to(play: Play, other: Play) -> Bool {
  play.track != other.track
    and is_within(play, other)
    and (not is_within(other, play) or (play.votes, other.track) < (other.votes, play.track))
}

fn is_within(play: Play, other: Play) -> Bool {
  other.start - vote_slack <= play.start and play.end <= other.end + vote_slack
}

// Says whether most of play `a` is audio that `b` has too. It compares the tracks as they're
// placed, so noise or a voice on the air makes no difference.
fn sound_alike<E>(a: Play, b: Play, open: fn(Size) -> Audio fails E) -> Bool {
  (start, end) = (max(a.start, b.start), min(a.end, b.end))
  if 2 * (end - start) <= a.end - a.start { return false }

  (one, other, size) = (open(a.track), open(b.track), min(excerpt_size, end - start))
  var matches = 0
  for quarter in 1..=3 {
    at = start + (end - start - size) * quarter / 4
    excerpt = one.read(at - a.origin, at - a.origin + size)
    around = other.read(at - b.origin - search_radius, at - b.origin + size + search_radius)
    if waveform.fit(around, excerpt).share >= trusted_share { matches += 1 }
  }

  matches >= 2
}

// Votes can put a loop a few turns early or late, if its turns are no longer than this.
const longest_turn = 4 * sample_rate

// Moves each play of a short loop to the first place nearby where all of its track aired, and
// that's after its previous play. The plays have to be in order of their starts.
pub fn with_loops_in_place<E>(
  all: [Play],
  air: Audio,
  open: fn(Size) -> Audio fails E,
) -> List<Play> {
  proved require every play in all { play.end <= air.size }
  claim if succeeds {
    every play in result { play.end <= air.size and has_votes_from(play, all) }
  }

  var moves = List<Move>(), turns = Map<Size, Size?>(), last_ends = Map<Size, Size>()
  for play in all {
    invariant every move in moves {
      all.has(move.from) and move.to.end <= air.size and has_votes_from(move.to, all)
    }

    if not turns.has(play.track) { turns[play.track] = turn_of(open(play.track)) }

    last_end = last_ends.get(play.track) else 0
    var placed = copy play
    if turns[play.track] is some(turn) and play.cut() <= longest_turn {
      placed = moved(play, turn, last_end, air, open(play.track))

      // Plays that were too early left room for this one, but they've now taken all of its turns.
      if placed.end < last_end + turn / 2 and placed.start < last_end { continue }
    }

    last_ends[play.track] = placed.end
    moves.push(Move { from: play, to: placed })
  }

  // If the next play couldn't make way, there weren't enough turns for both to be whole.
  var out = List<Play>(), next_starts = Map<Size, Size>()
  for move in reverse moves {
    is_blocked =
      next_starts.get(move.to.track) is some(next) and move.to.end > max(next, move.from.end)
    play = if is_blocked { move.from } else { move.to }
    next_starts[play.track] = play.start
    out.push(play)
  }

  out.reversed()
}

spec fn has_votes_from(play: Play, all: [Play]) -> Bool {
  all.any(each => each.track == play.track and each.votes == play.votes)
}

data Move { from: Play, to: Play }

// Returns after how many samples a track's opening comes again, if that's soon. A shorter repeat
// than an eighth of a second is just a tone's.
fn turn_of(track: Audio) -> Size? {
  size = min(excerpt_size, track.size / 2)
  samples = track.read(0, min(longest_turn + size, track.size))
  for turn in sample_rate / 8..=samples.size - size {
    if samples[turn..turn + size] == samples[..size] { return turn }
  }

  none
}

fn moved(play: Play, turn: Size, earliest: Size, air: Audio, track: Audio) -> Play {
  claim if succeeds {
    result.track == play.track
      and result.votes == play.votes
      and result.end <= max(play.end, air.size)
  }

  claim if succeeds and result != play {
    result.end - result.start == track.size and result.cut() == 0 and result.start >= earliest
  }

  from = max(earliest, play.origin - longest_turn)

  // Any further, and it could take the next play's place.
  reach = min(longest_turn, track.size / 2)
  last = min(max(earliest, play.origin) + reach, air.size - track.size)
  for origin in from + (play.origin - from).floor_mod(turn)..=last by turn {
    if is_all_at(origin, air, track) {
      end = origin + track.size
      return Play { ..play, origin, full_end: end, start: origin, end }
    }
  }

  play
}

fn is_all_at(origin: Int, air: Audio, track: Audio) -> Bool {
  // A short turn that's missing would pass in a longer excerpt.
  size = min(sample_rate / 2, track.size)
  for at in 0..track.size by size {
    from = min(at, track.size - size)
    heard = air.read(origin + from, origin + from + size)
    if waveform.fit(heard, track.read(from, from + size)).share < trusted_share { return false }
  }

  true
}
