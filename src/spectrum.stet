// How strong each pitch is in a frame of 64 ms, for 16 frames at once, one in each vector lane.
// Every lane does the same arithmetic, so a frame's spectrum doesn't depend on which lane it's in.
import math { tau }

pub const lanes = 16
pub const hop = 256   // Samples from one frame to the next. A frame is two hops long.
pub const bins = 256  // Bin k is the pitch of k * 15.625 Hz.

pub type Row = [F32; lanes]

data Complex { re: Row, im: Row }
data Turn { cos: F32, sin: F32 }

const zero: Row = [0.0; lanes]
const hann: List<F32> = List.filled_by(2 * hop, i => F32(0.5 - 0.5 * angle(i).cos()))

const turns: List<Turn> =
  List.filled_by(2 * hop, i => Turn { cos: F32(angle(i).cos()), sin: F32(-angle(i).sin()) })

fn angle(step: Int) -> F64 { tau * F64(step) / F64(2 * hop) }

// A real frame is transformed as half as many complex points, with a sample in each of their parts.
pub type Analyzer { points: List<Complex> } where points.size == bins

pub fn Analyzer.new() -> Analyzer {
  Analyzer { points: List.filled(bins, Complex { re: zero, im: zero }) }
}

// Transforms the frames whose halves are `older` and `newer`. A sine wave of amplitude 1 in the
// middle of a bin has a magnitude of 256.
pub simd fn Analyzer.magnitudes(edit self, older: [Row], newer: [Row], edit out: [Row]) {
  require older.size == hop, newer.size == hop, out.size == bins

  load(older, 0, edit @points)
  load(newer, hop, edit @points)
  for span in [1, 4, 16, 64] { butterflies(edit @points, span) }
  separate(@points, edit out)
}

// Reverses the four base-4 digits of a point's index.
fn digit_reversed(n: Int) -> Int {
  ((n & 3) << 6) | ((n & 12) << 2) | ((n >> 2) & 12) | ((n >> 6) & 3)
}

inline fn load(half: [Row], first: Size, edit points: [Complex]) {
  for at in 0..hop by 2 {
    (even, odd) = (hann[first + at], hann[first + at + 1])
    var point = Complex { re: half[at], im: half[at + 1] }
    for k in 0..lanes {
      (point.re[k], point.im[k]) = (point.re[k] * even, point.im[k] * odd)
    }

    points[digit_reversed((first + at) / 2)] = point
  }
}

inline fn turned(point: Complex, turn: Turn) -> Complex {
  var out = point
  for k in 0..lanes {
    out.re[k] = point.re[k] * turn.cos - point.im[k] * turn.sin
    out.im[k] = point.re[k] * turn.sin + point.im[k] * turn.cos
  }

  out
}

// One radix-4 pass, which joins each four transforms of `span` points into one.
inline fn butterflies(edit points: [Complex], span: Size) {
  stride = hop / (2 * span)
  for group in 0..bins / (4 * span) {
    for j in 0..span {
      at = 4 * span * group + j
      var a = points[at]
      var b = turned(points[at + span], turns[j * stride])
      var c = turned(points[at + 2 * span], turns[2 * j * stride])
      var d = turned(points[at + 3 * span], turns[3 * j * stride])
      for k in 0..lanes {
        (ac_re, ac_im) = (a.re[k] + c.re[k], a.im[k] + c.im[k])
        (bd_re, bd_im) = (b.re[k] + d.re[k], b.im[k] + d.im[k])
        (a_c_re, a_c_im) = (a.re[k] - c.re[k], a.im[k] - c.im[k])
        (b_d_re, b_d_im) = (b.re[k] - d.re[k], b.im[k] - d.im[k])
        (a.re[k], a.im[k]) = (ac_re + bd_re, ac_im + bd_im)
        (b.re[k], b.im[k]) = (a_c_re + b_d_im, a_c_im - b_d_re)
        (c.re[k], c.im[k]) = (ac_re - bd_re, ac_im - bd_im)
        (d.re[k], d.im[k]) = (a_c_re - b_d_im, a_c_im + b_d_re)
      }

      points[at] = a
      points[at + span] = b
      points[at + 2 * span] = c
      points[at + 3 * span] = d
    }
  }
}

// Recovers the real frame's spectrum from those of its even and its odd samples.
inline fn separate(points: [Complex], edit out: [Row]) {
  for bin in 0..bins {
    (point, mirror, turn) = (points[bin], points[(bins - bin) % bins], turns[bin])
    var row = zero
    for k in 0..lanes {
      (odd_re, odd_im) = (point.im[k] + mirror.im[k], mirror.re[k] - point.re[k])
      re = point.re[k] + mirror.re[k] + (odd_re * turn.cos - odd_im * turn.sin)
      im = point.im[k] - mirror.im[k] + (odd_re * turn.sin + odd_im * turn.cos)
      row[k] = (re * re + im * im).sqrt()
    }

    out[bin] = row
  }
}

pub fn rows(count: Size) -> List<Row> { List.filled(count, zero) }
