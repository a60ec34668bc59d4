// How strong each pitch is in a frame of 64 ms, in four streams of audio at once.
// A vector holds four numbers of each stream, so that all the work fits in the first cache.
//
// A real frame is transformed as 256 complex points, with a sample in each of their parts, by four
// radix-4 passes. Every number is rounded just as in plain_spectrum.tests, whatever stream it's in.
// Another order of sums, or a fused multiply-add, would change some votes.
import math { tau }

pub const streams = 4
pub const lanes = 16
pub const hop = 256   // Samples from one frame to the next. A frame is two hops long.
pub const bins = 256  // Bin k is the pitch of k * 15.625 Hz.
pub const hop_bytes = 2 * hop

// Lanes 4 * s up to 4 * s + 4 belong to stream s.
pub type Row = [F32; lanes]

// Each stream's magnitudes, where the transform leaves them. There are four bands of 16 lines, and
// bin 64 * band + 16 * k + line is in row 16 * band + line, in the stream's kth lane.
pub const rows = 64
pub type Spectrum = [Row; rows]
pub type Stream = Int where 0 <= it < streams
pub type Bin = Int where 0 <= it < bins

pub const silence: Spectrum = [zero; rows]

pub fn bin_at(row: Size, lane: Size) -> Int { row / 16 * 64 + lane % 4 * 16 + row % 16 }

// Each bin's row, and its lane in the first stream.
data Place { row: RowNumber, lane: LaneInStream }
type RowNumber = u8 where it < rows
type LaneInStream = u8 where it < 4

const places: List<Place> =
  List.filled_by(bins, bin => Place { row: u8(bin / 64 * 16 + bin % 16), lane: u8(bin / 16 % 4) })

pub inline fn magnitude(of: Spectrum, stream: Stream, bin: Bin) -> F32 {
  of[places[bin].row][4 * stream + places[bin].lane]
}

data Complex { re: Row, im: Row }
type Four = [Complex; 4]

// A factor that's the same for all streams.
data Factor { re: [F32; 4] = [0.0; 4], im: [F32; 4] = [0.0; 4] }

pub const zero: Row = [0.0; lanes]
const nothing = Complex { re: zero, im: zero }

fn angle(step: Int) -> F64 { tau * F64(step) / F64(2 * hop) }
fn hann(sample: Int) -> F32 { F32(0.5 - 0.5 * angle(sample).cos()) }

fn turns(first: Int, stride: Int) -> Factor {
  var factor = Factor {}
  for k in 0..4 {
    turn = angle(first + k * stride)
    (factor.re[k], factor.im[k]) = (F32(turn.cos()), F32(-turn.sin()))
  }

  factor
}

fn powers(first: Int, stride: Int) -> [Factor; 3] {
  [turns(first, stride), turns(2 * first, 2 * stride), turns(3 * first, 3 * stride)]
}

// Part n of a frame is every fourth row of its points, from row n on. `unpacked` leaves each even
// sample in the top half of a word, and this scales it back exactly.
const tapers: List<[Factor; 16]> = List.filled_by(4, part => {
  var factors = [Factor {}; 16]
  for n, edit factor in factors {
    for k in 0..4 {
      sample = 8 * (4 * n + part) + 2 * k
      (factor.re[k], factor.im[k]) = (hann(sample) / 65_536.0, hann(sample + 1))
    }
  }

  factors
})

const second_turns: List<[Factor; 3]> = List.filled_by(4, n => powers(32 * n, 0))
const third_turns: List<[Factor; 3]> = List.filled_by(16, line => powers(8 * line, 0))

// Lines above 8 are worked out with each stream's lanes backward, to face their mirrors.
const fourth_turns: List<[Factor; 3]> = List.filled_by(16, line => {
  if line <= 8 { powers(2 * line, 32) } else { powers(2 * line + 96, -32) }
})

const bin_turns: List<Factor> = List.filled_by(36, n => turns(n % 4 * 64 + n / 4, 16))

// Four points of each stream. A word has a point's two samples.
type Words = [u32; lanes]

// `older` and `newer` are the frame's two hops, in parts. `older` is a List so that the loop over
// the parts isn't unrolled, which is slower.
pub type Analyzer {
  older: List<[Complex; 8]> = List.filled(4, [nothing; 8]),
  newer: [[Words; 8]; 4] = [[[0; lanes]; 8]; 4],
  points: [Four; 16] = [[nothing; 4]; 16],
}

pub fn Analyzer.new() -> Analyzer { Analyzer {} }

// Takes each stream's next hop from `bytes`, where they're `spacing` apart, and transforms the
// frames that end with those. A sine wave of amplitude 1 in the middle of a bin has a magnitude of
// 256.
pub simd fn Analyzer.advance(edit self, bytes: [u8], spacing: Size, edit out: Spectrum) {
  require bytes.size >= (streams - 1) * spacing + hop_bytes

  load(bytes, spacing, edit @newer)
  for part, edit older in @older {
    first_passes(edit older, @newer[part], tapers[part], part, edit @points)
  }

  finish_own_mirrors(@points, edit out)
  for line in 1..8 { finish_with_mirror(@points, line, edit out) }
  for band in 0..4 {
    root(edit out[16 * band + 7])
    root(edit out[16 * band + 9])
  }
}

inline fn load(bytes: [u8], spacing: Size, edit out: [[Words; 8]; 4]) {
  for part in 0..8 {
    var words = [[u32(0); lanes]; streams]
    for stream in 0..streams {
      for k in 0..lanes {
        words[stream][k] = bytes.load_le32(stream * spacing + 64 * part + 4 * k)
      }
    }

    var halves = [[u32(0); lanes]; 4], mixed = [[u32(0); lanes]; 4]
    for n in 0..4 {
      for k in 0..lanes { halves[n][k] = words[n / 2 * 2 + k / 8][n % 2 * 8 + k % 8] }
    }

    for n in 0..4 {
      for k in 0..lanes {
        mixed[n][k] = halves[k / 8 * 2 + n / 2][k / 4 % 2 * 8 + n % 2 * 4 + k % 4]
      }
    }

    for n in 0..4 { out[n][part] = mixed[n] }
  }
}

inline fn unpacked(words: Words) -> Complex {
  Complex {
    re: row_of(k => F32(i32.wrap(words[k] <<% 16))),
    im: row_of(k => F32(i32.wrap(words[k]) >> 16)),
  }
}

// Tapers one part of the points, and takes them through two passes. The newer hop becomes the
// older.
simd fn first_passes(
  edit older: [Complex; 8],
  newer: [Words; 8],
  by: [Factor; 16],
  part: Size,
  edit points: [Four; 16],
) {
  require part < 4

  var once = [[nothing; 4]; 4]
  for n in 0..4 {
    (a, b) = (tapered(older[n], by[n]), tapered(older[n + 4], by[n + 4]))
    (c, d) = (unpacked(newer[n]), unpacked(newer[n + 4]))
    older[n] = c
    older[n + 4] = d
    once[n] = butterfly([a, b, tapered(c, by[n + 8]), tapered(d, by[n + 12])])
  }

  for n in 0..4 {
    inputs = [once[0][n], once[1][n], once[2][n], once[3][n]]
    twice = if n == 0 { butterfly(inputs) } else { turned_butterfly(inputs, second_turns[n]) }
    for k in 0..4 { points[4 * k + n][part] = twice[k] }
  }
}

// A bin's mirror is as far below 256 as it's above 0, so line n's are in line 16 - n.
//
// This leaves the squares of its magnitudes. Square roots are slow in a row, so it takes those of
// the two lines before it, here and there among its other work.
simd fn finish_with_mirror(all: [Four; 16], line: Size, edit out: Spectrum) {
  require 0 < line < 8

  (one, two) = (line - 1, if line == 1 { 8 } else { 17 - line })
  root(edit out[one])
  own = turned_butterfly(all[line], third_turns[line])
  root(edit out[two])
  other = turned_butterfly(all[16 - line], third_turns[16 - line])
  root(edit out[16 + one])
  points = last_pass(own, line)
  root(edit out[16 + two])
  root(edit out[32 + one])
  mirrors = last_pass([other[3], other[2], other[1], other[0]], 16 - line)
  root(edit out[32 + two])
  for band in 0..4 {
    if band == 1 { root(edit out[48 + one]) }
    if band == 3 { root(edit out[48 + two]) }
    (low, high) = separate(points[band], mirrors[3 - band], bin_turns[4 * line + band])
    out[16 * band + line] = low
    out[rows - 16 * band - line] = backward(high)
  }
}

inline fn root(edit row: Row) { row = row_of(k => row[k].sqrt()) }

// Lines 0 and 8 have their own mirrors.
inline fn finish_own_mirrors(all: [Four; 16], edit out: Spectrum) {
  first = last_pass(butterfly(all[0]), 0)
  for band in 0..4 {
    (most, rest) = (first[3 - band], first[(4 - band) % 4])
    mirror = Complex { re: facing(most.re, rest.re), im: facing(most.im, rest.im) }
    out[16 * band] = separate(first[band], mirror, bin_turns[band]).0
  }

  middle = last_pass(turned_butterfly(all[8], third_turns[8]), 8)
  for band in 0..2 {
    mirror = Complex { re: backward(middle[3 - band].re), im: backward(middle[3 - band].im) }
    (low, high) = separate(middle[band], mirror, bin_turns[4 * 8 + band])
    out[16 * band + 8] = low
    out[rows - 16 * band - 8] = backward(high)
  }
}

// The first three passes join rows. This one joins each stream's four lanes.
inline fn last_pass(points: Four, line: Size) -> Four {
  re = transposed([points[0].re, points[1].re, points[2].re, points[3].re])
  im = transposed([points[0].im, points[1].im, points[2].im, points[3].im])
  var inputs = [nothing; 4]
  for n in 0..4 { inputs[n] = Complex { re: re[n], im: im[n] } }
  turned_butterfly(inputs, fourth_turns[line])
}

// Recovers the real frame's squared magnitudes, at some bins and at their mirrors, from the spectra
// of its even and its odd samples.
inline fn separate(point: Complex, mirror: Complex, turn: Factor) -> (Row, Row) {
  even = Complex { re: plus(point.re, mirror.re), im: minus(point.im, mirror.im) }
  odd = turned(Complex { re: plus(point.im, mirror.im), im: minus(mirror.re, point.re) }, turn)
  (even.plus(odd).squared(), even.minus(odd).squared())
}

inline fn turned_butterfly(points: Four, by: [Factor; 3]) -> Four {
  butterfly([
    points[0],
    turned(points[1], by[0]),
    turned(points[2], by[1]),
    turned(points[3], by[2]),
  ])
}

inline fn butterfly(points: Four) -> Four {
  (even_sum, even) = (points[0].plus(points[2]), points[0].minus(points[2]))
  (odd_sum, odd) = (points[1].plus(points[3]), points[1].minus(points[3]))
  [
    even_sum.plus(odd_sum),
    Complex { re: plus(even.re, odd.im), im: minus(even.im, odd.re) },
    even_sum.minus(odd_sum),
    Complex { re: minus(even.re, odd.im), im: plus(even.im, odd.re) },
  ]
}

inline fn tapered(point: Complex, by: Factor) -> Complex {
  Complex { re: times(point.re, by.re), im: times(point.im, by.im) }
}

inline fn turned(point: Complex, by: Factor) -> Complex {
  Complex {
    re: minus(times(point.re, by.re), times(point.im, by.im)),
    im: plus(times(point.re, by.im), times(point.im, by.re)),
  }
}

inline fn Complex.plus(self, other: Complex) -> Complex {
  Complex { re: plus(@re, other.re), im: plus(@im, other.im) }
}

inline fn Complex.minus(self, other: Complex) -> Complex {
  Complex { re: minus(@re, other.re), im: minus(@im, other.im) }
}

inline fn Complex.squared(self) -> Row { row_of(k => @re[k] * @re[k] + @im[k] * @im[k]) }

pub inline fn row_of(lane: fn(Size) -> F32) -> Row {
  var row = zero
  for k in 0..lanes { row[k] = lane(k) }
  row
}

pub inline fn plus(a: Row, b: Row) -> Row { row_of(k => a[k] + b[k]) }
pub inline fn minus(a: Row, b: Row) -> Row { row_of(k => a[k] - b[k]) }

inline fn times(row: Row, by: [F32; 4]) -> Row {
  spread = row_of(k => by[k % 4])
  row_of(k => row[k] * spread[k])
}

// These move numbers within each stream's four lanes.
inline fn backward(row: Row) -> Row { row_of(k => row[k ^ 3]) }

inline fn facing(most: Row, rest: Row) -> Row {
  row_of(k => if k % 4 == 0 { rest[k] } else { most[k / 4 * 4 + (4 - k % 4) % 4] })
}

inline fn transposed(four: [Row; 4]) -> [Row; 4] {
  var out = [zero; 4]
  for n in 0..4 {
    for k in 0..lanes { out[n][k] = four[k % 4][k / 4 * 4 + n] }
  }

  out
}
