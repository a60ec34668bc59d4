import random
import ./plain { Print }

fn pair(frame: Int, pitches: Int) -> plain.Pair {
  plain.Pair { frame, pitches: u16(pitches), gap: 40 }
}

// The pairs have to be in one window.
fn count(prints: [Print], heard: [plain.Pair]) -> List<Sighting> {
  var tally = Tally(), found = List<Sighting>()
  for track, print in prints {
    for section in sections.of(track, print.windows()) {
      tally.count(section, heard.map(each => each.packed()), heard[0].frame / 64, edit found)
    }
  }

  expect tally.counts.all(votes => votes == 0)
  found
}

// A track with a different pair in each frame.
fn scale(first_pitches: Int) -> Print {
  Print { frames: 100, pairs: List.filled_by(100, frame => pair(frame, first_pitches + frame)) }
}

test "matches vote for a track and its start" {
  // Track 1 starts at frame 130, and half of its pairs are heard a frame late.
  heard = List.filled_by(8, i => pair(130 + 2 * i + i % 2, 1000 + 2 * i))
  candidate = Candidate { track: 1, origin: 130 }
  frames: u64 = 0b1001_1001_1001_1001 << 2
  expect count([scale(0), scale(1000)], heard)
    == [Sighting { candidate, window: 2, frames, votes: 8 }]
}

test "too few votes, or votes that disagree, aren't a sighting" {
  expect count([scale(0)], List.filled_by(fewest_votes - 1, i => pair(i, i))).is_empty()
  expect count([scale(0)], List.filled_by(20, i => pair(3 * i, i))).is_empty()
}

test "a landslide only removes a sighting of the same moments" {
  candidate = Candidate { track: 0, origin: 0 }
  winner = Sighting { candidate, window: 0, frames: 0x0f, votes: 40 }
  echo = Sighting { ..winner, frames: 0x17 >> 1, votes: 10 }
  others = [Sighting { ..echo, votes: 11 }, Sighting { ..echo, frames: 0x3c }]
  expect [echo, winner, others[0], others[1]].filter(each => not each.is_outvoted_by(winner))
    == [winner, others[0], others[1]]
}

fn random_pairs(edit rng: random.Rng, first_frame: Int, kinds: Int) -> List<plain.Pair> {
  List.filled_by(40, _ => pair(first_frame + rng.below(64), rng.below(kinds)))
}

test "the tally gives what a plain count does, even where sections meet" (seed: Int, window: u8) {
  var rng = random.new(seed)
  kinds = rng.between(1, 12)
  prints = [0, 0, rng.between(16_180, 16_340)].map(first => Print {
    frames: first + 64,
    pairs: random_pairs(edit rng, first, kinds),
  })

  heard = random_pairs(edit rng, 64 * Int(window), kinds)
  expect count(prints, heard) == plain.count_window(prints, heard, window)
}

test "more votes than a byte can count are still counted" {
  expect count([scale(0)], List.filled(256, pair(7, 7))).map(each => each.votes) == [256, 256]
}

test "more matches than a vector holds are all counted" {
  prints = [
    Print { frames: 300, pairs: List.filled_by(each(31, 32, 33, 64, 100), n => pair(3 * n, 1)) },
  ]
  heard = List.filled_by(8, n => pair(3 * n, 1))
  expect count(prints, heard) == plain.count_window(prints, heard, 0)
}
