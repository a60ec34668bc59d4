// A *riff* is a short phrase that a track opens with, and at once repeats to the sample. Votes can
// put a play of such a track a few riffs early or late, and this moves it to where all of it aired.
//
// Most loops have a riff, but neither this nor `loops` can stand in for the other. This asks
// nothing of the rest of the track and works at any pace, so it also serves a promo on a looped
// bed, and a loop that airs fast. But it only moves the plays that were found. `loops` counts them
// afresh, and takes turns of any length, but only for a track that's all turns, at its own pace.
import ./libraries { Library }
import ./loops
import ./plays { Play }
import ./speeds { Pace }
import ./timing { Timing }
import ./wav { Audio, sample_rate }
import ./waveform { trusted_share }

const longest_riff = 4 * sample_rate

// Moves each play of a track with a riff to the first place nearby where all of the track aired,
// and that's after its previous play.
pub fn with_plays_moved(all: [Play], air: Audio, library: Library) -> List<Play> {
  proved require all.is_sorted_by(play => play.start)
  proved require every play in all { play.end <= air.size }
  claim if succeeds {
    every play in result { play.end <= air.size and has_votes_from(play, all) }
  }

  var moves = List<Move>(), riffs = Map<Size, Size?>(), last_ends = Map<Size, Size>()
  for play in all {
    invariant every move in moves {
      all.has(move.from) and move.to.end <= air.size and has_votes_from(move.to, all)
    }

    if not riffs.has(play.track) { riffs[play.track] = riff_of(library.audio(play.track)) }

    last_end = last_ends.get(play.track) else 0
    var placed = copy play
    if riffs[play.track] is some(riff) and play.cut() <= longest_riff {
      placed = moved(play, riff, last_end, air, library.audio(play.track))

      // Plays that were too early left room for this one, but they've now taken all of its riffs.
      if placed.end < last_end + riff / 2 and placed.start < last_end { continue }
    }

    last_ends[play.track] = placed.end
    moves.push(Move { from: play, to: placed })
  }

  // If the next play couldn't make way, there weren't enough riffs for both to be whole.
  var out = List<Play>(), next_starts = Map<Size, Size>()
  for move in reverse moves {
    is_blocked =
      next_starts.get(move.to.track) is some(next) and move.to.end > max(next, move.from.end)
    play = if is_blocked { move.from } else { move.to }
    next_starts[play.track] = play.start
    out.push(play)
  }

  out.reversed()
}

spec fn has_votes_from(play: Play, all: [Play]) -> Bool {
  all.any(each => each.track == play.track and each.votes == play.votes)
}

data Move { from: Play, to: Play }

// This much of a track's opening has to come again.
const opening_size = 2 * sample_rate

// Returns after how many samples a track's opening comes again, if that's soon.
fn riff_of(track: Audio) -> Size? {
  size = min(opening_size, track.size / 2)
  samples = track.read(0, min(longest_riff + size, track.size))
  for riff in loops.shortest_turn..=samples.size - size {
    if samples[riff..riff + size] == samples[..size] { return riff }
  }

  none
}

fn moved(play: Play, riff: Size, earliest: Size, air: Audio, track: Audio) -> Play {
  claim if succeeds {
    result.track == play.track
      and result.votes == play.votes
      and result.end <= max(play.end, air.size)
  }

  claim if succeeds and result != play {
    result.end - result.start == play.pace.time_for(track.size)
      and result.cut() == 0
      and result.start >= earliest
  }

  (size, from) = (play.pace.time_for(track.size), max(earliest, play.origin - longest_riff))

  // Any further, and it could take the next play's place.
  reach = min(longest_riff, size / 2)
  last = min(max(earliest, play.origin) + reach, air.size - size)

  // At another pace, a riff doesn't take a whole number of samples.
  (first_riff, last_riff) =
    (play.pace.played_in(from - play.origin), play.pace.played_in(last - play.origin))
  for riffs in first_riff.floor_div(riff)..=last_riff.ceil_div(riff) {
    place = play.pace.phase - i128(riffs * riff) * speeds.one
    Timing { origin, pace } = Timing.through(play.origin, place, play.pace.speed)
    if from <= origin <= last and is_all_at(origin, pace, air, track) {
      end = origin + size
      return Play { ..play, origin, full_end: end, start: origin, end, pace }
    }
  }

  play
}

fn is_all_at(origin: Int, pace: Pace, air: Audio, track: Audio) -> Bool {
  // A short riff that's missing would pass in a longer excerpt.
  length = pace.time_for(track.size)
  size = min(sample_rate / 2, length)
  for at in 0..length by size {
    from = min(at, length - size)
    heard = air.read(origin + from, origin + from + size)
    if waveform.fit(heard, track.read_at(pace, from, from + size)).share < trusted_share {
      return false
    }
  }

  true
}
