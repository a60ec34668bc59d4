import random
import ./helpers { chosen_at_once, default_gap }
import ./quorums
import ./votes { Candidate, Sighting }

const tracks: List<quorums.Track> = [
  quorums.Track { frames: 640, pairs: 1000 },
  quorums.Track { frames: 192, pairs: 90 },
]

// Returns a run, and a window of it that stands for its seed's.
fn any_run(edit rng: random.Rng, number: Int) -> (Run, Int) {
  track = rng.below(2)
  (start, windows) = (rng.below(80), tracks[track].frames / 64)
  from = start + rng.below(2) * rng.below(windows)
  to = start + windows - rng.below(2) * rng.below(start + windows - from)
  (candidate, votes) = (Candidate { track, origin: 64 * start - number }, rng.between(6, 90))
  sightings = List.filled_by(to - from, n => {
    Sighting { candidate, window: from + n, frames: u64(rng.between(1, 1 << 44)), votes }
  })

  (Run(sightings), rng.between(from, to - 1))
}

test "choosing as the chunks come is the same as choosing at the end" (seed: Int, max_gap: u8) {
  var rng = random.new(seed), stitcher = Stitcher(tracks, max_gap)
  all = List.filled_by(20, n => any_run(edit rng, n))
  for window in 0..90 {
    stitcher.add(all.filter(each => each.1 == window).map(each => each.0), 64 * (window + 1))
  }

  at_once = chosen_at_once(runs.join(all.map(each => each.0), max_gap), tracks, max_gap)
  expect stitcher.finish() == at_once
}

test "runs that are long past aren't kept" {
  var rng = random.new(1), stitcher = Stitcher(tracks, 128)
  stitcher.add([any_run(edit rng, 0).0], 64 * 200)
  expect stitcher.waiting.is_empty()
}

// A track airs in two stretches with about `max_gap` between them, or as one run that chunks cut
// in two. Returns each with a window that stands for its seed's.
fn any_parts(
  edit rng: random.Rng,
  library: [quorums.Track],
  start: Int,
  number: Int,
  max_gap: Size,
) -> List<(Run, Int)> {
  track = rng.below(library.size)
  windows = library[track].frames / 64
  cut = rng.between(1, windows - 1)
  resumed = min(cut + rng.below(2) * (max_gap / 64 + rng.between(-1, 0)), windows - 1)
  candidate = Candidate { track, origin: 64 * start - number }
  [(rng.below(2) * rng.below(cut), cut), (resumed, rng.between(resumed + 1, windows))].map(
    ((from, to)) => {
      votes = rng.between(6, 90)
      sightings = List.filled_by(to - from, n => {
        Sighting {
          candidate,
          window: start + from + n,
          frames: u64(rng.between(1, 1 << 40)) << rng.below(23),
          votes,
        }
      })

      (Run(sightings), start + rng.between(from, to - 1))
    }
  )
}

test "runs that come in parts are chosen as they would be at the end, at any talk-over" (
  seed: Int,
) {
  var rng = random.new(seed)
  max_gap = [128, default_gap, default_gap, 2003][rng.below(4)]
  library = [
    quorums.Track { frames: 3200, pairs: 5000 },
    quorums.Track { frames: 1280, pairs: 2000 },
    tracks[1],
  ].list()
  var all = List<(Run, Int)>(), start = 0
  for number in 0..20 {
    all.append(any_parts(edit rng, library, start, number, max_gap))
    start += rng.below(2 * (max_gap / 64 + 20))
  }

  var stitcher = Stitcher(library, max_gap)
  step = rng.between(1, 30)
  for first in 0..start + 50 by step {
    stitcher.add(
      all.filter(each => first <= each.1 < first + step).map(each => each.0),
      64 * (first + step),
    )
  }

  at_once = chosen_at_once(runs.join(all.map(each => each.0), max_gap), library, max_gap)
  expect stitcher.finish() == at_once
}
