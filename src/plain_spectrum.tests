// The spectrum of one frame, a number at a time. The program's has to match it to the last bit,
// since a vote can hang on that.
import math { tau }

data Complex { re: F32, im: F32 }

fn angle(step: Int) -> F64 { tau * F64(step) / 512.0 }

const hann: List<F32> = List.filled_by(512, i => F32(0.5 - 0.5 * angle(i).cos()))

const turns: List<Complex> =
  List.filled_by(512, i => Complex { re: F32(angle(i).cos()), im: F32(-angle(i).sin()) })

fn plus(a: Complex, b: Complex) -> Complex { Complex { re: a.re + b.re, im: a.im + b.im } }
fn minus(a: Complex, b: Complex) -> Complex { Complex { re: a.re - b.re, im: a.im - b.im } }

fn times(a: Complex, b: Complex) -> Complex {
  Complex { re: a.re * b.re - a.im * b.im, im: a.re * b.im + a.im * b.re }
}

// Reverses the four base-4 digits of a point's index.
fn digit_reversed(n: Int) -> Int {
  ((n & 3) << 6) | ((n & 12) << 2) | ((n >> 2) & 12) | ((n >> 6) & 3)
}

pub fn magnitudes(frame: [i16]) -> List<F32> {
  var points = List.filled_by(256, n => {
    at = 2 * digit_reversed(n)
    Complex { re: F32(frame[at]) * hann[at], im: F32(frame[at + 1]) * hann[at + 1] }
  })

  for span in [1, 4, 16, 64] {
    for n in 0..64 {
      (at, step) = (n / span * 4 * span + n % span, n % span * 128 / span)
      a = points[at]
      b = times(points[at + span], turns[step])
      c = times(points[at + 2 * span], turns[2 * step])
      d = times(points[at + 3 * span], turns[3 * step])
      across = Complex { re: b.im - d.im, im: d.re - b.re }
      points[at] = plus(plus(a, c), plus(b, d))
      points[at + span] = plus(minus(a, c), across)
      points[at + 2 * span] = minus(plus(a, c), plus(b, d))
      points[at + 3 * span] = minus(minus(a, c), across)
    }
  }

  List.filled_by(256, bin => {
    (point, mirror) = (points[bin], points[(256 - bin) % 256])
    even = Complex { re: point.re + mirror.re, im: point.im - mirror.im }
    odd = Complex { re: point.im + mirror.im, im: mirror.re - point.re }
    Complex { re, im } = plus(even, times(odd, turns[bin]))
    (re * re + im * im).sqrt()
  })
}
