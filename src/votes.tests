import random
import ./fingerprints { Print }

fn pair(frame: Int, pitches: Int) -> Pair { Pair { frame, pitches: u16(pitches), gap: 40 } }

// A track with a different pair in each frame.
fn scale(first_pitches: Int) -> Print {
  Print { frames: 100, pairs: List.filled_by(100, frame => pair(frame, first_pitches + frame)) }
}

test "matches vote for a track and its start" {
  // Track 1 starts at frame 130, and half of its pairs are heard a frame late.
  heard = List.filled_by(8, i => pair(130 + 2 * i + i % 2, 1000 + 2 * i))
  candidate = Candidate { track: 1, origin: 130 }
  frames: u64 = 0b1001_1001_1001_1001 << 2
  expect count(Index([scale(0), scale(1000)]), heard)
    == [Sighting { candidate, window: 2, frames, votes: 8 }]
}

test "too few votes, or votes that disagree, aren't a sighting" {
  index = Index([scale(0)])
  expect count(index, List.filled_by(fewest_votes - 1, i => pair(i, i))).is_empty()
  expect count(index, List.filled_by(20, i => pair(3 * i, i))).is_empty()
}

test "a landslide only removes a sighting of the same moments" {
  candidate = Candidate { track: 0, origin: 0 }
  winner = Sighting { candidate, window: 0, frames: 0x0f, votes: 40 }
  echo = Sighting { ..winner, frames: 0x17 >> 1, votes: 10 }
  others = [Sighting { ..echo, votes: 11 }, Sighting { ..echo, frames: 0x3c }]
  expect without_outvoted([echo, winner, others[0], others[1]]) == [winner, others[0], others[1]]
}

// Compares every pair of the window with every pair of the library.
fn plain_count(prints: [Print], pairs: [Pair], window: Size) -> List<Sighting> {
  var found = Map<Candidate, Sighting>()
  for track, print in prints {
    for known in print.pairs {
      for heard in pairs.filter(each => each.pitches == known.pitches) {
        for origin in [heard.frame - known.frame - 1, heard.frame - known.frame] {
          candidate = Candidate { track, origin }
          empty = Sighting { candidate, window, frames: 0, votes: 0 }
          edit sighting = found.get_or_insert(candidate, empty)
          sighting.votes += 1
          sighting.frames |= u64(1) << (heard.frame - 64 * window)
        }
      }
    }
  }

  found.values().filter(each => each.votes >= 6).sorted_by(each => each.candidate)
}

fn random_pairs(edit rng: random.Rng, first_frame: Int, kinds: Int) -> List<Pair> {
  List.filled_by(40, _ => pair(first_frame + rng.below(64), rng.below(kinds)))
}

test "the sieve gives what a plain count does, and is left clean" (seed: Int, window: u8) {
  var rng = random.new(seed)
  kinds = rng.between(1, 12)
  prints = List.filled_by(3, _ => Print { frames: 64, pairs: random_pairs(edit rng, 0, kinds) })
  pairs = random_pairs(edit rng, 64 * Int(window), kinds)
  index = Index(prints)
  var tally = List.filled(index.place_count, u8(0))
  found = count_window(index, pairs, edit tally)
  expect found.sorted_by(each => each.candidate) == plain_count(prints, pairs, window)
  expect tally.all(votes => votes == 0)
}

test "more votes than the sieve can count are still counted" {
  index = Index([scale(0)])
  expect count(index, List.filled(256, pair(7, 7))).map(each => each.votes) == [256, 256]
}
