import random
import ./helpers { jingle, peaks_of }
import ./plain { Print }
import ./sounds

test "the last chunk has what's left" {
  expect divide(5, 2, 0).map(chunk => (chunk.first, chunk.end)) == [(0, 2), (2, 4), (4, 5)]
  expect divide(0, 2, 0).is_empty()
}

// A phrase that comes several times. It may have few notes, and so a low quorum.
fn any_track(edit rng: random.Rng) -> Print {
  (frames, period, density) = (rng.between(100, 900), rng.between(20, 120), rng.between(1, 4))
  phrase = List.filled_by(period * density, _ => (u16(rng.below(60)), rng.between(40, 47)))
  notes = List.filled_by(frames / 4 * density, n => {
    (pitches, gap) = phrase[n % phrase.size]
    plain.Pair {
      frame: n / density * 4 + rng.below(2),
      pitches: 4 * pitches + u16(n % density),
      gap,
    }
  })

  Print { frames, pairs: notes }
}

// Plays that may overlap, and each of which comes and goes.
fn any_air(edit rng: random.Rng, tracks: [Print]) -> Print {
  var air = Print { frames: 1500, pairs: [] }
  for _ in 0..5 {
    (track, origin) = (tracks[rng.below(tracks.size)], rng.between(-200, 1400))
    clarity = List.filled_by(9, _ => [0.0, 0.15, 0.25, 0.4, 1.0][rng.below(5)])
    for pair in track.pairs {
      frame = origin + pair.frame + rng.below(2)
      if 0 <= frame < air.frames and rng.chance(clarity[pair.frame / 100]) {
        air.pairs.push(plain.Pair { ..pair, frame })
      }
    }
  }

  air
}

// Returns how many runs there are.
fn compare_with_plain(tracks: [Print], air: Print, step: Size, max_gap: Size) -> Size {
  library =
    Index(List.filled_by(tracks.size, n => index.Print(n, tracks[n].frames, tracks[n].windows())))
  heard = air.windows()
  var parts = List<Run>()
  for chunk in divide(heard.size, step, max_gap) {
    parts.append(partial_runs(library, chunk, (from, to) => heard[from..to].list()))
  }

  expected = runs.of(plain.find_sightings(tracks, air), max_gap).filter(run => {
    run.sightings.any(each => 2 * each.votes >= library.tracks[run.candidate().track].quorum())
  })

  expect runs.join(parts, max_gap) == expected
  expected.size
}

test "any chunks give the runs with a seed that a count of every vote does" (seed: Int) {
  var rng = random.new(seed)
  tracks = List.filled_by(3, _ => any_track(edit rng))
  _ = compare_with_plain(
    tracks,
    any_air(edit rng, tracks),
    rng.between(1, 24),
    rng.between(128, 300),
  )
}

fn print_of(samples: [i16], partners: Size) -> Print {
  frames = samples.size.ceil_div(256)
  Print { frames, pairs: plain.find_pairs(peaks_of(samples, 0, frames), frames, partners) }
}

test "so they do for audio that repeats, and is talked over" {
  tracks = [jingle(1, 70_001).repeat(3), jingle(2, 30_000)]
  voice = sounds.quantize(sounds.talk(1, 80_000))
  var air = tracks[1] + tracks[0]
  for at, sample in voice { air[100_000 + at] = air[100_000 + at] / 4 + sample }
  expect compare_with_plain(tracks.map(track => print_of(track, 3)), print_of(air, 6), 3, 200) > 5
}

test "a seed that's just too far from a run starts the next one" {
  notes = List.filled_by(24, n => plain.Pair { frame: n / 12 * 150, pitches: u16(n), gap: 40 })
  heard = Print { frames: 1000, pairs: notes }.windows()
  library = Index([index.Print(0, 1000, heard)])

  // Each vote is for two origins.
  for (max_gap, count) in [(149, 4), (150, 2)] {
    chunk = Chunk { first: 0, end: heard.size, total: heard.size, max_gap }
    expect partial_runs(library, chunk, (from, to) => heard[from..to].list()).size == count
  }
}
