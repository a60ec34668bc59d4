// A station may play a track fast or slow, as on a turntable, so that pitch and tempo change
// together.
import math { pi }
import cpu/simd512

// Speeds, and places between samples, are counted in this many parts of one.
pub const one = 1 << 32

// How much faster than its own speed a track runs. It's negative for a slow one.
pub type Speed = Int where -one / 8 <= it <= one / 8

// People read a speed in hundredths of a percent.
pub fn from_hundredths(count: Int) -> Speed { count * one / 10_000 }

pub fn in_hundredths(speed: Speed) -> Int {
  claim (result * one - 10_000 * speed).abs() <= one / 2

  speed.sign() * ((10_000 * speed.abs() + one / 2) / one)
}

// Returns a percentage, such as 2.00 or -1.50.
pub fn format(speed: Speed) -> Text {
  count = in_hundredths(speed)
  sign = if count < 0 { "-" } else { "" }
  "{sign}{count.abs() / 100}.{(count.abs() % 100).zero_pad(2)}"
}

// Tracks may air `most` fast or slow. It's written as a plain percentage.
pub data Range { most: Speed } where 0 <= most <= 4 * one / 100

pub Range is Shown {
  fn text(self) -> Text { format(@most) }
}

pub Range is FromText {
  misfit = "must be a plain number from 0 to 4"

  fn read(text: Str) -> Range? {
    (whole, after_point) = text.cut('.')
    fraction = after_point else ""
    if not text.last_bytes(1).bytes.any(u8.is_digit) or not fraction.bytes.all(u8.is_digit) {
      return none
    }

    percent = try "0{whole}".parse_digits_max(10, 4)
    if percent == 4 and fraction.bytes.any(digit => digit != '0') { return none }

    millionths = try fraction.first_bytes(6).pad_end(6, '0').parse_digits_max(10, 999_999)
    Range { most: (1_000_000 * percent + millionths) * one / 100_000_000 }
  }
}

// How a track is played. Its first sample on air is `phase` past its own first one.
pub data Pace { speed: Speed = 0, phase: Phase = 0 }
pub type Phase = Int where -256 * one <= it <= 256 * one

pub const own_pace = Pace {}

// How many samples it takes to play so many of a track's, to the nearest one.
pub fn Pace.time_for(self, size: Size) -> Size {
  claim 2 * (result * (one + @speed) - size * one).abs() <= one + @speed

  Size((i128(size) * one + (one + @speed) / 2) / (one + @speed))
}

// How many of a track's samples are played in so many, to the nearest one.
pub fn Pace.played_in(self, time: Int) -> Int {
  claim 2 * (result * one - time * (one + @speed)).abs() <= one

  time.mul_div(one + @speed, one, :half_up) else panic("no audio is that long")
}

// A value between two samples is worked out from this many around it, at the nearest of so many
// steps from one to the next.
const taps = 32
const steps = 256

// Sincs that taper off.
const weights: List<[F32; taps]> = List.filled_by(steps, step => {
  var row = [F32(0); taps]
  for tap in 0..taps {
    angle = pi * (F64(tap + 1 - taps / 2) - F64(step) / F64(steps))
    row[tap] = if angle == 0.0 { 1.0 } else { F32(angle.sin() / angle * (angle / F64(taps)).cos()) }
  }

  row
})

// Returns the sound from sample `start` up to `end` of a track that's played at this pace. `track`
// has to give its own samples from one up to another.
pub fn Pace.play<E>(
  self,
  start: Int,
  end: Int,
  track: fn(Int, Int) -> List<F32> fails E,
) -> List<F32> {
  require start <= end

  place = i128(start) * (one + @speed) + @phase + one / steps / 2
  (first, past) = (Int(place >> 32), Int(place & (one - 1)))
  around = track(first + 1 - taps / 2, first + @played_in(end - start) + 2 * lanes + taps / 2 + 1)
  resample(around, past, @speed, end - start)
}

// How many samples are worked out at once.
const lanes = 16
type Row = [F32; lanes]

simd fn resample(around: [F32], past: Int, speed: Speed, size: Size) -> List<F32> {
  simd512.enable()
  var out = List.filled(size.round_up(lanes), F32(0))
  for start in 0..size by lanes {
    gained = past + start * speed
    (first, fraction) = (start + (gained >> 32), gained & (one - 1))
    nearby = around[first..first + taps + 2 * lanes]
    var rows = [[F32(0); lanes]; lanes]
    for n in 0..lanes {
      place = fraction + n * (one + speed)
      (near, row) =
        (nearby[place >> 32..(place >> 32) + taps], weights[place / (one / steps) % steps])
      for k in 0..lanes {
        rows[n][k] = near[k] * row[k] + near[k + lanes] * row[k + lanes]
      }
    }

    // Each round halves the rows, until each lane has the sum of one.
    for n in 0..8 { rows[n] = folded<8>(rows[2 * n], rows[2 * n + 1]) }
    for n in 0..4 { rows[n] = folded<4>(rows[2 * n], rows[2 * n + 1]) }
    for n in 0..2 { rows[n] = folded<2>(rows[2 * n], rows[2 * n + 1]) }
    out[start..start + lanes].copy_from(folded<1>(rows[0], rows[1]))
  }

  out.truncate(size)
  out
}

// Adds each `width` lanes of two rows to the next `width`.
inline fn folded<width>(a: Row, b: Row) -> Row {
  both = [a, b]
  var low = [F32(0); lanes], high = [F32(0); lanes], out = [F32(0); lanes]
  for k in 0..lanes { low[k] = both[k / 8][k % 8 / width * 2 * width + k % width] }
  for k in 0..lanes {
    high[k] = both[k / 8][k % 8 / width * 2 * width + k % width + width]
  }

  for k in 0..lanes { out[k] = low[k] + high[k] }
  out
}
