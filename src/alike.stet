// Votes can't tell apart tracks that share their music, as a song and its edit do, or two promos on
// one bed. Once the plays are placed to the sample, their waveforms can settle which aired.
import ./libraries { Library }
import ./plays { Play, margin }
import ./spans { Timeline }
import ./speeds
import ./timing { Timing }
import ./wav { Audio, sample_rate }
import ./waveform { trusted_share }

// Luck can give the votes to a track that didn't air, and leave too few for the one that did. This
// returns the `runners_up` that fit the air better than one of the plays that they share music
// with, or that are its copy and nearer to their own speed.
pub fn overlooked(runners_up: [Play], all: [Play], air: Audio, library: Library) -> List<Play> {
  proved require all.is_sorted_by(play => play.start)
  claim if succeeds {
    every play in result { runners_up.has(play) }
  }

  timeline = Timeline(all.map(Play.span))
  var out = List<Play>()
  for rival in runners_up {
    (from, to) = timeline.near(rival.span())
    for play in all[from..to].filter(each => are_side_by_side(each, rival)) {
      is_fuller = rival.track != play.track and play.is_shortened() and not rival.is_shortened()
      is_nearer = (off_speed(rival), rival.track) < (off_speed(play), play.track)
      if (is_nearer and is_resampled(play, rival, library))
          or (compare(play, [rival], air, library) is :shared
            and (is_fuller or compare(rival, [play], air, library) is :own)) {
        out.push(rival)
        break
      }
    }
  }

  out
}

// How far from 0 a play's speed is in the log, unless that's only the recorder's drift.
fn off_speed(play: Play) -> Int { speeds.in_hundredths(play.pace.speed).abs() }

// Says whether the `other` play's track has all that aired of this one's, at another speed. The air
// can't decide between those, since it only shows which was resampled better.
fn is_resampled(play: Play, other: Play, library: Library) -> Bool {
  is_same_speed = (play.pace.speed - other.pace.speed).abs() <= speeds.from_hundredths(1)
  if play.track == other.track or is_same_speed or not play.is_covered_by([other]) { return false }

  (track, theirs) =
    (library.as_aired(play), library.as_aired(Play { ..other, pace: speeds.own_pace }))
  (start, end) =
    (max(play.start, other.start) - play.origin, min(play.end, other.end) - play.origin)
  guess = Timing { origin: other.origin - play.origin, pace: other.pace }
  found = timing.find(track, theirs, guess, (start + end) / 2, speeds.from_hundredths(10))
    else return false
  (origin, aired, size) = (found.timing.origin, theirs.at(found.timing.pace), sample_rate / 2)
  for from in start..end - size by size {
    (one, two) = (track.read(from, from + size), aired.read(from - origin, from - origin + size))
    is_silent = one.all(wav.is_silent) and two.all(wav.is_silent)
    if not is_silent and waveform.fit(one, two).share < 0.75 { return false }
  }

  true
}

// When a track airs, another with the same music can be left with enough votes to be a play, and
// its waveform then matches too. This drops a play if the others explain all that it does.
// It returns the rest in order of their starts.
pub fn without_copies(found: [Play], air: Audio, library: Library) -> List<Play> {
  claim if succeeds { result.is_sorted_by(play => play.start) }
  claim if succeeds {
    every play in result { found.has(play) }
  }

  all = found.sorted_by(play => play.start)
  timeline = Timeline(all.map(Play.span))
  numbers = List.filled_by(all.size, at => at)
  neighbors = all.map(play => {
    (from, to) = timeline.near(play.span())
    numbers[from..to].filter(at => are_side_by_side(play, all[at]))
  })

  // Of plays that explain each other, the last to be tried stays. That's the one that explains more
  // of the air, or else aired whole, or else was nearer to its own speed, or else had more votes at
  // that.
  in_turn = numbers.sorted_by(at => {
    play = all[at]
    is_outdone =
      neighbors[at].any(n => play.is_covered_by([all[n]]) and not all[n].is_covered_by([play]))
    votes = if play.pace == speeds.own_pace { play.votes } else { 0 }
    (not is_outdone, not play.is_shortened(), -off_speed(play), votes, -play.track)
  })

  var is_kept = List.filled(all.size, true)
  for at in in_turn {
    others = neighbors[at].filter(n => is_kept[n]).map(n => all[n])
    is_kept[at] = not is_copy(all[at], others, air, library)
  }

  numbers.filter(at => is_kept[at]).map(at => all[at])
}

// Plays of one track have the same music if they're some bars apart on a looped bed. Unless one has
// a voice to go by, that's left to the rule for loops.
fn is_copy(play: Play, others: [Play], air: Audio, library: Library) -> Bool {
  if not play.is_covered_by(others) { return false }

  for other in others {
    if other.track != play.track or compare(other, [play], air, library) is :own {
      return compare(play, others, air, library) is :shared
    }
  }

  false
}

fn are_side_by_side(a: Play, b: Play) -> Bool {
  a.span().meets(b.span()) and not plays.is_same_play(a, b)
}

// Beside some others, a play may be heard with sound of its `own`, as a promo's voice or a jingle
// over a song is. If it never is, it may have music that's `shared` with them.
type Likeness = own | shared | unclear

// Compares a play with the others and with the air, a second at a time.
fn compare(play: Play, others: [Play], air: Audio, library: Library) -> Likeness {
  for other in others {
    if is_resampled(play, other, library) { return :shared }
  }

  var tracks = List<Audio>(), found = Likeness.unclear
  for other in others { tracks.push(library.as_aired(other)) }

  (track, size) = (library.as_aired(play), min(sample_rate, (play.end - play.start).ceil_div(2)))
  for from in play.start..play.end by size {
    start = min(from, play.end - size)
    if not others.any(each => each.start - margin <= start and start + size <= each.end + margin) {
      continue
    }

    (heard, known) = (air.read(start, start + size), play.excerpt(track, start, size))
    var verdicts = List<Likeness>()
    for at, other in others {
      if other.start < start + size and start < other.end {
        verdicts.push(likeness(heard, known, other.excerpt(tracks[at], start, size)))
      }
    }

    if verdicts.all(each => each is :own) { return :own }
    if verdicts.has(:shared) { found = :shared }
  }

  found
}

// A track has sound of its own if it fits the air better than the `other` does, or if it fits what
// the other leaves better than it fits the other.
fn likeness(heard: [i16], track: [i16], other: [i16]) -> Likeness {
  if track == other { return :shared }

  found = waveform.locate(heard, other)
  if waveform.locate(heard, track).share > found.share + 0.05 { return :own }

  theirs = other[found.offset..found.offset + heard.size]
  in_common = waveform.locate(theirs, track).share
  if in_common >= trusted_share { return :shared }

  rest =
    wav.quantize(List.filled_by(heard.size, n => F32(F64(heard[n]) - found.gain * F64(theirs[n]))))
  if waveform.locate(rest, track).share > in_common + 0.2 {
    :own
  } else if in_common >= 0.25 {
    :shared
  } else {
    :unclear
  }
}
