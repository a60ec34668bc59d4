// An echo can leave a play's waveform too changed to show its speed. This finds it from when its
// notes start, which is far rougher.
import ./peaks { Peak, samples_per_tick }
import ./spectrum { hop }
import ./speeds { one }
import ./timing { Found, Timing }
import ./wav { Audio, sample_rate }

const first_span = 4 * sample_rate

// A track is on air where at least one in this many of its peaks is heard.
const rarest = 6
const fewest_matches = 8

// Finds the timing of a track that's on air around sample `at`, from a `guess` by its votes.
pub fn follow(air: Audio, track: Audio, guess: Timing, at: Int) -> Found? {
  var best: Found? = none, counts = (0, 0)
  for (start, end) in guess.spans(air, track, at, first_span) {
    var line = best?.timing else guess, doubt = 0, matched = 0
    heard = peaks.of(air, start / hop, end / hop)
    known = peaks.of(track, line.frame_at(start), line.frame_at(end))

    // Each fit leaves fewer chance matches for the next. These are in ticks.
    for tolerance in [16, 6, 6] {
      points = matches(heard, known, line, tolerance)
      matched = points.size
      (line, doubt) = fit(points, line) else return best
    }

    if rarest * (matched - counts.0) < known.size - counts.1 { return best }

    is_lasting = best is not none or end - start < first_span
    (best, counts) = (
      Found { timing: line, span: end - start, doubt, share: 0.0, is_lasting },
      (matched, known.size),
    )
  }

  best.map(found => Found { ..found, is_lasting: true })
}

// A note that was heard at sample `at` is this many samples `ahead` of the line in its track.
data Point { at: F64, ahead: F64 }

fn matches(heard: [Peak], known: [Peak], line: Timing, tolerance: Int) -> List<Point> {
  heard.filter_map(peak => {
    moved = try line.in_track(peak)
    (from, to) = (
      known.partition_point(each => each.frame < moved.frame - 3),
      known.partition_point(each => each.frame <= moved.frame + 3),
    )

    same = try known[from..to].first_where(each => {
      each.bin == moved.bin and (each.tick - moved.tick).abs() <= tolerance
    })

    at = peak.tick * samples_per_tick
    Point { at: F64(at), ahead: F64(same.tick * samples_per_tick - line.sample_at(at)) }
  })
}

// Returns the line that's nearest to the points by least squares, and how far off its speed may be.
// It's none if they say less about the speed than votes do.
fn fit(points: [Point], line: Timing) -> (Timing, Int)? {
  if points.size < fewest_matches { return none }

  count = F64(points.size)
  (middle, mean) = (points.sum(each => each.at) / count, points.sum(each => each.ahead) / count)
  spread = points.sum(each => (each.at - middle).powi(2))
  slope = points.sum(each => (each.at - middle) * each.ahead) / spread
  error =
    points.sum(each => (each.ahead - mean - slope * (each.at - middle)).powi(2)) / (count - 2.0)

  // The notes of a chord err together, so this allows four standard errors.
  doubt = try (4.0 * (error / spread).sqrt() * F64(one)).to_int(0, timing.greatest_doubt)
  gain = try (slope * F64(one)).to_int(-timing.greatest_doubt, timing.greatest_doubt)
  (at, ahead) = (try middle.to_int(), try (mean * F64(one)).to_int())
  (
    Timing.through(at, line.place_at(at) + ahead, try speeds.Speed.of(line.pace.speed + gain)),
    doubt,
  )
}
