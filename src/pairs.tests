import random
import ./helpers { pack }
import ./plain

fn peak(at: Int, bin: u8, strength: F32 = 1.0) -> Peak {
  Peak { frame: at, tick: at * ticks_per_frame, bin, strength }
}

// The first peak has bin 9.
fn partners_of_first(all: [Peak]) -> List<u32> {
  by_window(all, 0, 64, :track)[0].filter(pair => pair >> 23 == 9).map(pair => (pair >> 15) & 255)
}

test "a pair is two pitches and the time between them" {
  expect by_window([peak(69, 1), peak(79, 2)], 0, 80, :track) == [[], [pack(258, 80, 5)]]
}

test "a partner is outside the chord, and within reach" {
  all = [peak(0, 9), peak(0, 10), peak(1, 11), peak(2, 12), peak(62, 13), peak(63, 14)]
  expect partners_of_first(all) == [12, 13]
}

test "the strongest and soonest partners win" {
  all = [peak(0, 9), peak(4, 10), peak(6, 11, 0.1), peak(8, 12), peak(10, 13, 5.0), peak(12, 14)]
  expect partners_of_first(all) == [13, 10, 12]
}

test "a recording's pairs start before the end, and may finish after it" {
  all = [peak(0, 1), peak(10, 2), peak(20, 3)]
  expect by_window(all, 0, 10, :recording) == [[pack(258, 80, 0), pack(259, 160, 0)]]
}

test "the lanes choose what a plain search does, even among ties" (
  seed: Int,
  source: Source,
  end: u8,
) {
  var rng = random.new(seed), all = List<Peak>()
  density = rng.float().powi(2)
  for at in 0..Int(end) + 20 {
    for bin in [u8(0), 100, 255] {
      if rng.chance(density) {
        all.push(Peak {
          ..peak(at, bin, F32(rng.between(1, 4))),
          tick: 8 * at + 4 * rng.between(-1, 1),
        })
      }
    }
  }

  var expected = List.filled(Int(end).ceil_div(64), List<Pair>())
  for pair in plain.find_pairs(all, end, if source is :track { 3 } else { 6 }) {
    expected[pair.frame / 64].push(pack(pair.pitches, pair.gap, pair.frame % 64))
  }

  expect by_window(all, 0, end, source).map(each => each.sorted())
    == expected.map(each => each.sorted())
}
