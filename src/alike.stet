// Votes can't tell apart audio that's the same, as a song and its edit are, or the turns of a loop.
// Once the plays are placed to the sample, their waveforms can settle what the votes got wrong.
import ./plays { Play, search_radius, trusted_share, vote_slack }
import ./wav { Audio, sample_rate }
import ./waveform

// How many samples are compared at a time.
const excerpt_size = 2 * sample_rate

// Returns where an excerpt is in some audio, if that's near sample `at`.
fn find_near(audio: Audio, at: Int, excerpt: [i16]) -> Int? {
  fitted = waveform.fit(audio.read(at - search_radius, at + excerpt.size + search_radius), excerpt)
  if fitted.share >= trusted_share { at - search_radius + fitted.lag } else { none }
}

// When a track airs, another with the same audio can be left with enough votes to be a play, and
// its waveform then matches throughout. This drops such a play. `open` has to give a track's audio.
pub fn without_copies<E>(all: [Play], open: fn(Size) -> Audio fails E) -> List<Play> {
  proved require all.is_sorted_by(play => play.start)
  claim if succeeds {
    every play in result { all.has(play) }
  }

  longest = all.map(play => play.end - play.start).max() else 0
  var kept = List<Play>()
  for play in all {
    from = all.partition_point(other => other.start + longest < play.start)
    to = all.partition_point(other => other.start < play.end)
    var is_copy = false
    for other in all[from..to] {
      is_copy = is_copy or (gives_way_to(play, other) and sound_alike(play, other, open))
    }

    if not is_copy { kept.push(play) }
  }

  kept
}

// Of two plays of the same audio, the one that explains more of the air is real, or else the one
// that the votes chose.
fn gives_way_to(play: Play, other: Play) -> Bool {
  play.track != other.track
    and is_within(play, other)
    and (not is_within(other, play) or (play.votes, other.track) < (other.votes, play.track))
}

fn is_within(play: Play, other: Play) -> Bool {
  other.start - vote_slack <= play.start and play.end <= other.end + vote_slack
}

// Says whether most of play `a` is audio that `b` has too. It compares the tracks as they're
// placed, so noise or a voice on the air makes no difference.
fn sound_alike<E>(a: Play, b: Play, open: fn(Size) -> Audio fails E) -> Bool {
  (start, end) = (max(a.start, b.start), min(a.end, b.end))
  if 2 * (end - start) <= a.end - a.start { return false }

  (one, other, size) = (open(a.track), open(b.track), min(excerpt_size, end - start))
  var matches = 0
  for quarter in 1..=3 {
    at = start + (end - start - size) * quarter / 4
    excerpt = one.read(at - a.origin, at - a.origin + size)
    if find_near(other, at - b.origin, excerpt) is not none { matches += 1 }
  }

  matches >= 2
}
