import random
import ./helpers { pack }

// A track with a pair in each frame, whose pitches come again after `period` frames.
fn tune(period: Int) -> Section {
  sections.of(0, List.filled_by(64, window => List.filled_by(64, frame => {
    pack(u16((64 * window + frame) % period), 40, frame)
  })))[0]
}

test "repeats are kept about once" {
  expect 1000 <= fold(tune(1000)).counts[sections.groups] < 1600
}

test "a track with no repeats doesn't grow" {
  expect fold(tune(5000)).counts[sections.groups] == 64 * 64
}

test "a window's pairs may come in any order" {
  expect fold(sections.of(0, [[pack(1, 40, 30), pack(1, 40, 10)]])[0]).counts[sections.groups] == 2
}

test "every stretch that can vote together is kept, moved as one and to within a frame" (
  seed: Int,
) {
  var rng = random.new(seed), windows = List.filled(20, List<u32>())
  (period, jitter) = (rng.between(5, 700), rng.between(1, 4))
  for frame in 0..1276 {
    late = frame + rng.below(jitter)
    windows[late / 64].push(pack(u16(frame % period), 40, late % 64))
  }

  section = sections.of(0, windows)[0]
  folded = fold(section)
  for group in 0..sections.groups {
    var kept = Set<(u16, Int)>()
    folded.for_each_place(section, group, (key, place) => { kept.add((key, place)) })
    for n in section.group_starts[group]..section.group_starts[group + 1] {
      for frame in section.frames[section.starts[n]..section.starts[n + 1]] {
        // A candidate's votes in a window come from 65 frames, which begin in some piece.
        for first in [max(Int(frame) - 64, 0), Int(frame)] {
          place = margin + frame + folded.moves[first / piece_frames]
          expect [-1, 0, 1].any(off => kept.has((section.keys[n], place + off)))
        }
      }
    }
  }
}
