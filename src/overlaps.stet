// A track's waveform only shows a cut where it was alone on the air. If another play is on by then,
// this takes that one's sound away, and looks again.
import ./drift { End }
import ./libraries { Library }
import ./plays { Play, are_loggable }
import ./spans { Span, Timeline }
import ./speeds
import ./wav { Audio, sample_rate }
import ./waveform { rough_error }

// Two plays at their own speeds are left alone, so that they're logged as without `--varispeed`.
pub fn with_cuts_placed(all: [Play], air: Audio, library: Library) -> List<Play> {
  proved require all.is_sorted_by(play => play.start)
  proved require are_loggable(all, air.size)
  claim if succeeds { are_loggable(result, air.size) }

  timeline = Timeline(all.map(Play.span))
  var out = List<Play>()
  for at, each in all {
    var play = copy each

    // One that starts just as this ends counts too.
    (from, to) = timeline.near(Span { start: each.start, end: each.end + 1 })
    for n in from..to {
      other = all[n]
      if n == at or (play.pace == speeds.own_pace and other.pace == speeds.own_pace) { continue }

      if play.start > play.origin and other.start < play.start <= other.end {
        play.start = cut_under(play, other, :head, air, library)
      }

      if play.end < play.full_end and other.start <= play.end < other.end {
        play.end = cut_under(play, other, :tail, air, library)
      }
    }

    out.push(play)
  }

  out
}

// Returns the sample at which one end of a play was cut.
fn cut_under(play: Play, other: Play, end: End, air: Audio, library: Library) -> Size {
  claim if succeeds and end is :head { result < play.end }
  claim if succeeds and end is :tail { play.start < result <= max(play.end, air.size) }

  (track, reach) = (library.as_aired(play), rough_error + sample_rate)
  (edge, from, to, origin) = match end {
    :head => (
      play.start,
      max(play.start - reach, play.origin),
      min(play.start + rough_error, play.end - 1),
      play.origin,
    )
    :tail => (
      play.end,
      max(play.end - rough_error, play.start + 1),
      min(play.end + reach, play.full_end),
      play.full_end - track.size,
    )
  }

  (first, last) = (max(from, other.start), min(min(to, other.end), air.size))
  if first >= last { return edge }

  var heard = air.read(first, last), known = track.read(first - origin, last - origin)
  near = other.excerpt(library.as_aired(other), first, last - first)
  var theirs = near[waveform.locate(heard, near).offset..].first_items(heard.size).list()
  if end is :head {
    heard.reverse()
    known.reverse()
    theirs.reverse()
  }

  aired = waveform.extent_beside(heard[..last - first], known, theirs)
  (cut, is_at_its_edge) = match end {
    :head => (last - aired, last == other.end)
    :tail => (first + aired, first == other.start)
  }

  // If the track is never heard there, something else is on too.
  if aired > 0 or is_at_its_edge { cut } else { edge }
}
