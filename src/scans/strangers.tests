// Scans of songs that aren't in the library, and of real plays that are nearly as faint.
import random
import system { FakeDisk }
import ../helpers { jingle, second, sped }
import ../scan { Settings }
import ../spectrum { hop }
import ../speeds { Range }
import ./recordings {
  any_tune, muffled, places, reverberant, scanned, talk, talked_over, up_to, usual,
}

with Fs, Disk, FileInfo, FileControl = FakeDisk.new()

test "other tunes stay unknown at every speed" (seed: Int) {
  var rng = random.new(seed)
  air = sped(jingle(rng.between(3, 1000), 6 * second), rng.between(-40_000, 40_000))
  expect scanned([jingle(1, 3 * second), jingle(2, 5 * second)], air, up_to("4")).is_empty()
}

// Returns a tune in a track's key and tempo, which has two seconds of the track and now and again
// another of its notes.
fn stranger_like(edit rng: random.Rng, tune: Int, track: [i16]) -> List<i16> {
  var out = jingle(tune, 3 * track.size)[2 * track.size..].list()
  for at in 0..track.size - second by second {
    from = at + rng.below(3 * second / 4)
    out[from..from + second / 4].copy_from(track[from..from + second / 4])
  }

  at = rng.below(track.size - 2 * second)
  out[at..at + 2 * second].copy_from(track[at..at + 2 * second])
  out
}

test "a song with some of a track's notes isn't logged for long, at any speed" (seed: Int) {
  set_time_limit(120s)
  var rng = random.new(seed)
  tune = rng.between(1, 2)
  track = jingle(tune, rng.between(20 * second, 24 * second))
  (air, is_sped) = (stranger_like(edit rng, tune, track), rng.chance(0.25))
  found = if is_sped {
    scanned([track], sped(air, rng.between(-20_000, 20_000)), Settings {
      ..usual,
      range: Range.read("2"),
    })
  } else {
    scanned([track], air)
  }

  expect found.all(play => play.end - play.start <= 12 * second)
}

test "without a waveform to go by, a whole play is found, and a scrap is unknown" {
  track = jingle(1, 10 * second)
  [play] =
    scanned([track], talk(second) + reverberant(track)) else panic("there should be one play")
  expect (play.start - second).abs() < hop and play.cut() == 0

  scrap = track[3 * second..6 * second]
  expect places(scanned([track], scrap)) == [(0, 0, 3 * second)]
  expect scanned([track], reverberant(scrap)).is_empty()
}

test "a scrap at another speed is unknown if its waveform is only much like the track's" {
  track = jingle(1, 10 * second)
  scrap = sped(track[3 * second..5 * second], 20_000)
  expect scanned([track], scrap, up_to("2")).map(play => play.votes < 100) == [true]

  other = jingle(2, scrap.size)
  alike = List.filled_by(scrap.size, n => scrap[n] + other[n] / 3)
  expect scanned([track], alike, up_to("2")).is_empty()
}

// Adds noise of up to this many times the sound's usual level, in percent.
fn noisy(edit rng: random.Rng, samples: [i16], percent: Int) -> List<i16> {
  most = (samples.sum(each => Int(each) * each) / samples.size).isqrt() * percent / 100
  samples.map(each => each + i16(rng.between(-most, most)))
}

test "a real play that has few votes is still found under noise, a filter or a voice" (seed: Int) {
  var rng = random.new(seed)
  track = any_tune(edit rng, 5, 8)
  air = match rng.below(4) {
    0 => noisy(edit rng, track, 150)
    1 => muffled(track, 85)
    2 => reverberant(track)
    else => talked_over(track, rng.below(2) * (track.size - 2 * second), 2 * second)
  }

  expect scanned([track], talk(rng.below(second)) + air).map(play => play.track) == [0]
}
