import random
import ./helpers { chosen_at_once, default_gap, jingle, peaks_of }
import ./plain { Print }
import ./sounds
import ./stitching { Stitcher }
import ./wav

test "the last chunk has what's left" {
  expect divide(5, 2, 0).map(chunk => (chunk.first, chunk.end)) == [(0, 2), (2, 4), (4, 5)]
  expect divide(0, 2, 0).is_empty()
}

// A phrase that comes several times. It may have few notes, and so a low quorum.
fn any_track(edit rng: random.Rng, longest: Size = 900) -> Print {
  (frames, period, density) = (rng.between(100, longest), rng.between(20, 120), rng.between(1, 4))
  phrase = List.filled_by(period * density, _ => (u16(rng.below(60)), rng.between(40, 47)))
  notes = List.filled_by(frames / 4 * density, n => {
    (pitches, gap) = phrase[n % phrase.size]
    plain.Pair {
      frame: n / density * 4 + rng.below(2),
      pitches: 4 * pitches + u16(n % density),
      gap,
    }
  })

  Print { frames, pairs: notes }
}

// Plays that may overlap, and each of which comes and goes.
fn any_air(edit rng: random.Rng, tracks: [Print]) -> Print {
  var air = Print { frames: 1500, pairs: [] }
  for _ in 0..5 {
    (track, origin) = (tracks[rng.below(tracks.size)], rng.between(-200, 1400))
    clarity = List.filled_by(9, _ => [0.0, 0.15, 0.25, 0.4, 1.0][rng.below(5)])
    for pair in track.pairs {
      frame = origin + pair.frame + rng.below(2)
      if 0 <= frame < air.frames and rng.chance(clarity[pair.frame / 100]) {
        air.pairs.push(plain.Pair { ..pair, frame })
      }
    }
  }

  air
}

fn index_of(tracks: [Print]) -> Index {
  Index(List.filled_by(tracks.size, n => index.Print(n, tracks[n].frames, tracks[n].windows())))
}

// Returns how many runs there are.
fn compare_with_plain(tracks: [Print], air: Print, step: Size, max_gap: Size) -> Size {
  compare_at_steps(index_of(tracks), tracks, air, [step], max_gap)
}

fn compare_at_steps(
  library: Index,
  tracks: [Print],
  air: Print,
  steps: [Size],
  max_gap: Size,
) -> Size {
  heard = air.windows()
  all = runs.of(plain.find_sightings(tracks, air), max_gap)
  expected = all.filter(run => {
    run.sightings.any(each => 2 * each.votes >= library.tracks[run.candidate().track].quorum())
  })

  chosen = chosen_at_once(all, library.tracks, max_gap)
  for step in steps {
    var parts = List<Run>(), stitcher = Stitcher(library.tracks, max_gap)
    for chunk in divide(heard.size, step, max_gap) {
      found = partial_runs(library, chunk, (from, to) => heard[from..to].list())
      parts.extend(found)
      stitcher.add(found, chunk.end * window_frames)
    }

    expect runs.join(parts, max_gap) == expected
    expect stitcher.finish() == chosen
  }

  expected.size
}

test "any chunks give the runs with a seed that a count of every vote does" (seed: Int) {
  var rng = random.new(seed)
  tracks = List.filled_by(3, _ => any_track(edit rng))
  _ = compare_with_plain(
    tracks,
    any_air(edit rng, tracks),
    rng.between(1, 24),
    rng.between(128, 300),
  )
}

// Plays that each vanish for about `max_gap` frames, and may be faint on either side of that.
fn air_with_holes(edit rng: random.Rng, tracks: [Print], max_gap: Size) -> Print {
  var air = Print { frames: 5000, pairs: [] }
  for _ in 0..3 {
    (track, origin) = (tracks[rng.below(tracks.size)], rng.between(-200, 4000))
    start = rng.below(max(track.frames - max_gap, 1))
    end = start + max_gap + rng.between(-70, 20)
    clarity = List.filled_by(2, _ => [0.25, 0.4, 1.0][rng.below(3)])
    for pair in track.pairs.filter(each => not (start <= each.frame < end)) {
      frame = origin + pair.frame + rng.below(2)
      if 0 <= frame < air.frames and rng.chance(clarity[Int(pair.frame >= end)]) {
        air.pairs.push(plain.Pair { ..pair, frame })
      }
    }
  }

  air
}

test "chunks give a plain count's runs with a talk-over of the default length, or twice that" (
  seed: Int,
) {
  var rng = random.new(seed)
  max_gap = [default_gap, default_gap, 1066][rng.below(3)]
  tracks = List.filled_by(2, _ => any_track(edit rng, max_gap + 900))
  _ = compare_with_plain(
    tracks,
    air_with_holes(edit rng, tracks, max_gap),
    rng.between(1, 24),
    max_gap,
  )
}

test "chunks give a plain count's runs for every mix of seeds and faint sightings, at gaps on the limit" {
  // A burst has a pair in 20 frames in a row, all in one window. The last gap is a frame too long.
  var starts: List<Int> = [2, 88]
  for gap in [default_gap, default_gap, default_gap + 1] {
    starts.push(starts[starts.size - 1] + 19 + gap)
  }

  bursts = starts.map(start => List.filled_by(20, n => {
    plain.Pair { frame: start + n, pitches: u16(start + n), gap: 40 }
  }))

  // Pairs that never air make its quorum 25, so that a whole burst is a seed, and half is not.
  unheard = List.filled_by(700, n => plain.Pair { frame: n, pitches: u16(5000 + n), gap: 40 })
  tracks = [Print { frames: 2000, pairs: bursts.flatten() + unheard }]
  library = index_of(tracks)
  first = each(0..3)
  for others in 0..81 {
    var air = Print { frames: 2000, pairs: [] }, mix = 3 * others + first
    for burst in bursts {
      if mix % 3 == 1 { air.pairs.extend(burst[..4].list() + burst[16..].list()) }
      if mix % 3 == 2 { air.pairs.extend(burst) }
      mix /= 3
    }

    count = compare_at_steps(library, tracks, air, [1, 11, 21], default_gap)
    if air.pairs.size == 100 { expect count == 4 }
  }
}

fn print_of(samples: [i16], partners: Size) -> Print {
  frames = samples.size.ceil_div(256)
  Print { frames, pairs: plain.find_pairs(peaks_of(samples, 0, frames), frames, partners) }
}

test "chunks give a plain count's runs for audio that repeats, and is talked over" {
  tracks = [jingle(1, 70_001).repeat(3), jingle(2, 30_000)]
  voice = wav.quantize(sounds.talk(1, 80_000))
  var air = tracks[1] + tracks[0]
  for at, sample in voice { air[100_000 + at] = air[100_000 + at] / 4 + sample }
  expect compare_with_plain(tracks.map(track => print_of(track, 3)), print_of(air, 6), 3, 200) > 5
}

test "a seed that's just too far from a run starts the next one" {
  notes = List.filled_by(24, n => plain.Pair { frame: n / 12 * 150, pitches: u16(n), gap: 40 })
  heard = Print { frames: 1000, pairs: notes }.windows()
  library = Index([index.Print(0, 1000, heard)])

  // Each vote is for two origins.
  for (max_gap, count) in [(149, 4), (150, 2)] {
    chunk = Chunk { first: 0, end: heard.size, total: heard.size, max_gap }
    expect partial_runs(library, chunk, (from, to) => heard[from..to].list()).size == count
  }
}
