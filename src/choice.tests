import ./quorums

const beats: u64 = 0x1111_1111_1111_1111
const offbeats: u64 = beats << 2
const max_gap = 5 * window_frames

// A candidate is seen from window `from` up to `to`, with the same votes in each. All tracks are
// ten windows long.
data Seen { track: Size = 0, origin: Int, from: Size, to: Size, votes: Size, frames: u64 = beats }

fn runs_of(all: [Seen]) -> List<Run> {
  sightings = all.flat_map(seen => List.filled_by(seen.to - seen.from, i => {
    candidate = Candidate { track: seen.track, origin: seen.origin * window_frames }
    Sighting { candidate, window: seen.from + i, frames: seen.frames, votes: seen.votes }
  }))

  runs.of(sightings, max_gap)
}

// Returns each play's track, and its origin, first window and end in windows.
fn chosen(all: [Seen], pairs: Size = 1000) -> List<(Int, Int, Int, Int)> {
  winners(runs_of(all), [Track { frames: 640, pairs }; 2], max_gap).map(run => {
    (run.candidate().track, run.candidate().origin / 64, run.first() / 64, run.last() / 64 + 1)
  })
}

const play = Seen { origin: 0, from: 0, to: 10, votes: 100 }

test "too few votes aren't a play, however long they go on" {
  expect chosen([Seen { ..play, votes: quorum / 2 - 1 }]).is_empty()
  expect chosen([Seen { ..play, votes: quorum / 2 }]) == [(0, 0, 0, 10)]
}

test "a track with few notes needs half of its votes" {
  expect chosen([Seen { ..play, votes: 9 }], pairs: 200).is_empty()
  expect chosen([Seen { ..play, votes: 10 }], pairs: 200) == [(0, 0, 0, 10)]
  expect chosen([Seen { ..play, votes: 5 }], pairs: 50).is_empty()
}

test "a repeated chorus isn't another play" {
  echo = Seen { origin: 4, from: 6, to: 9, votes: 150, frames: each(beats, offbeats) }
  expect chosen([play, echo]) == [(0, 0, 0, 10)]
}

test "an echo with more votes loses to the play that explains more" {
  expect chosen([play, Seen { origin: 1, from: 1, to: 10, votes: 200 }]) == [(0, 0, 0, 10)]

  cut_short = Seen { ..play, to: 8 }
  expect chosen([cut_short, Seen { origin: -2, from: 1, to: 8, votes: 200 }]) == [(0, 0, 0, 8)]
}

test "a whole track beats a part of another that sounds the same" {
  part = Seen { track: 1, origin: -3, from: 0, to: 10, votes: 140 }
  expect chosen([play, part]) == [(0, 0, 0, 10)]
}

test "another track is only a play if it has moments of its own" {
  other = Seen { track: 1, origin: 3, from: 3, to: 6, votes: 80 }
  expect chosen([play, other]) == [(0, 0, 0, 10)]
  expect chosen([play, Seen { ..other, frames: offbeats }]) == [(0, 0, 0, 10), (1, 3, 3, 6)]
}

test "a false start keeps what the real play doesn't use" {
  false_start = Seen { origin: 0, from: 0, to: 5, votes: 100 }
  real = Seen { origin: 3, from: 3, to: 13, votes: 100 }
  expect chosen([false_start, real]) == [(0, 0, 0, 3), (0, 3, 3, 13)]
}

test "a loop that airs twice in a row is two whole plays" {
  again = Seen { origin: 10, from: 10, to: 20, votes: 100 }
  middle = Seen { origin: 5, from: 5, to: 15, votes: each(30, 100, 200) }
  halves = [Seen { ..play, origin: -5, to: 5 }, Seen { ..again, origin: 15, from: 15 }]
  expect chosen([play, middle, again, halves[0], halves[1]]) == [(0, 0, 0, 10), (0, 10, 10, 20)]
}

test "an edit that airs whole beats its song, even if the song's frames line up better" {
  song = Seen { track: 1, origin: -3, from: 0, to: 10, votes: 160 }
  expect chosen([play, song]) == [(0, 0, 0, 10)]
}

test "a whole track beats a part of another at any luck that the same audio can have" {
  part = Seen { track: 1, origin: -3, from: 0, to: 10, votes: each(50..200) }
  expect chosen([play, part]) == [(0, 0, 0, 10)]
}

test "a part isn't lost as the echo of a run that's no play there" {
  first = Seen { origin: 0, from: 0, to: 3, votes: 40 }
  second = Seen { origin: -1, from: 4, to: 9, votes: 200 }

  // This has a quorum only where the second part aired.
  faint = Seen { origin: -2, from: 0, to: 4, votes: 10 }
  strong = Seen { ..faint, from: 4, to: 8, votes: 60 }
  expect chosen([first, second, faint, strong]) == [(0, -1, 4, 9), (0, 0, 0, 3)]
}

// Returns each spare's role, and its origin in windows.
fn spared(seen: [Seen]) -> List<(Role, Int)> {
  (all, tracks) = (runs_of(seen), [Track { frames: 640, pairs: 1000 }; 2])
  (other_parts, repeats) = spares(all, winners(all, tracks, max_gap), tracks)
  other_parts.map(run => (Role.other_part, run.candidate().origin / 64))
    + repeats.map(run => (Role.repeat, run.candidate().origin / 64))
}

test "a part that's heard where its track's winner is faint is a spare" {
  (faint, strong) = (Seen { ..play, to: 3, votes: 10 }, Seen { ..play, from: 3 })
  expect spared([faint, strong, Seen { origin: -1, from: 0, to: 3, votes: 40 }])
    == [(:other_part, -1)]
}

test "a repeat that's heard wherever a part is makes a spare, and a shorter one doesn't" {
  part = Seen { ..play, from: 4, to: 8 }
  repeat = Seen { origin: 2, from: 4, to: 8, votes: 60 }
  expect spared([part, repeat, Seen { ..repeat, origin: 3, to: 6 }]) == [(:repeat, 2)]
}

test "a whole play's echoes aren't spares, whatever their luck" {
  expect spared([play, Seen { origin: 1, from: 1, to: 10, votes: each(50, 200) }]).is_empty()
}
