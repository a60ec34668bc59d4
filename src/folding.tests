import ./helpers { pack }

// A track with a pair in each frame, whose pitches come again after `period` frames.
fn tune(period: Int) -> Section {
  sections.of(0, List.filled_by(64, window => List.filled_by(64, frame => {
    pack(u16((64 * window + frame) % period), 40, frame)
  })))[0]
}

test "repeats are kept about once" {
  expect 1000 <= fold(tune(1000)).counts[sections.groups] < 1600
}

test "a track with no repeats doesn't grow" {
  expect fold(tune(5000)).counts[sections.groups] == 64 * 64
}

test "a window's pairs may come in any order" {
  expect fold(sections.of(0, [[pack(1, 40, 30), pack(1, 40, 10)]])[0]).counts[sections.groups] == 2
}
