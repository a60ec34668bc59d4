import random
import ./votes { Candidate, Sighting }

const tracks: List<Track> = [Track { frames: 640, pairs: 1000 }, Track { frames: 192, pairs: 90 }]

// Returns a run, and a window of it that stands for its seed's.
fn any_run(edit rng: random.Rng, number: Int) -> (Run, Int) {
  track = rng.below(2)
  (start, windows) = (rng.below(80), tracks[track].frames / 64)
  from = start + rng.below(2) * rng.below(windows)
  to = start + windows - rng.below(2) * rng.below(start + windows - from)
  (candidate, votes) = (Candidate { track, origin: 64 * start - number }, rng.between(6, 90))
  sightings = List.filled_by(to - from, n => {
    Sighting { candidate, window: from + n, frames: u64(rng.between(1, 1 << 44)), votes }
  })

  (Run(sightings), rng.between(from, to - 1))
}

test "choosing as the chunks come is the same as choosing at the end" (seed: Int, max_gap: u8) {
  var rng = random.new(seed), stitcher = Stitcher(tracks, max_gap)
  all = List.filled_by(20, n => any_run(edit rng, n))
  for window in 0..90 {
    stitcher.add(all.filter(each => each.1 == window).map(each => each.0), 64 * (window + 1))
  }

  at_once = choice.plays(runs.join(all.map(each => each.0), max_gap), tracks, max_gap)
  expect stitcher.finish() == at_once.map(Chosen.of)
}

test "runs that are long past aren't kept" {
  var rng = random.new(1), stitcher = Stitcher(tracks, 128)
  stitcher.add([any_run(edit rng, 0).0], 64 * 200)
  expect stitcher.waiting.is_empty()
}
