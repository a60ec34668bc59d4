// What the tests of a scan share: sounds, recordings made from them, and checks of what was found.
import random
import system { FakeDisk }
import ../helpers { jingle, second, sped }
import ../libraries { Library }
import ../plays { Play }
import ../scan { Settings, find_plays }
import ../sounds
import ../speeds { Range }
import ../station { Station }
import ../wav

with Fs, Disk, FileInfo, FileControl = FakeDisk.new()

pub const usual = Settings { chunk: 60 * second, talk_over: 3 * second }

pub const patient = Settings { ..usual, talk_over: 15 * second }

pub fn up_to(percent: Str) -> Settings { Settings { ..patient, range: Range.read(percent) } }

pub fn scanned(tracks: [List<i16>], air: [i16], settings: Settings = usual) -> List<Play> {
  for n, track in tracks { Fs.files["library/{n}.wav"] = wav.file_of(track) }
  Fs.files["air.wav"] = wav.file_of(air)
  find_plays(Library.open("library"), wav.open("air.wav"), settings)
}

pub fn talk(size: Size, voice: Int = 1) -> List<i16> { wav.quantize(sounds.talk(voice, size)) }

pub fn silence(size: Size) -> List<i16> { List.filled(size, 0) }

// Any tune would do, except that some have too few notes to be recognized in a few seconds.
pub fn any_tune(edit rng: random.Rng, shortest: Size, longest: Size) -> List<i16> {
  jingle(rng.between(1, 2), rng.between(shortest * second, longest * second))
}

// Returns a track of the library that `synth --songs 40 --jingles 20 --seed 5` makes.
pub fn made_up(name: Str) -> List<i16> {
  library = Station(5, 40, 20, 0).library
  (library.first_where(track => track.name == name) else panic("there's no such track")).samples()
}

pub const bar = second

// Returns a song whose backing is the same in each bar. It has an opening, then one verse four
// times, and it fades out. So its parts match each other in many ways.
pub fn repetitive_song(edit rng: random.Rng) -> List<i16> {
  (opening, verse) = (rng.between(5, 7) * bar, rng.between(8, 9) * bar)
  (backing, tune) = (jingle(2, bar), jingle(1, opening + verse))
  melody = tune[..opening].list() + tune[opening..].list().repeat(4)
  List.filled_by(melody.size, at => {
    left = min(melody.size - at, 2 * second)
    i16((Int(melody[at]) + backing[at % bar] / 2) * left / (2 * second))
  })
}

// Turns a part of a track down, and puts one of many voices over it. A promo is made this way too.
pub fn talked_over(
  track: [i16],
  start: Size,
  size: Size,
  voice: Int = 1,
  divisor: Int = 4,
) -> List<i16> {
  var out = track.list()
  for at, sample in talk(size, voice) { out[start + at] = i16(out[start + at] / divisor) + sample }
  out
}

// Adds an echo, which leaves the pitches alone but changes the waveform.
pub fn reverberant(samples: [i16]) -> List<i16> {
  List.filled_by(samples.size, i => samples[i] / 2 + (samples.get(i - 101) else 0) / 2)
}

// Takes off the treble, as a cheap receiver would.
pub fn muffled(samples: [i16], percent: Int) -> List<i16> {
  var level = 0
  samples.map(sample => {
    level = (percent * level + (100 - percent) * sample) / 100
    i16(level)
  })
}

// Some audio, and the track, start and end of each play in it.
pub data Recording { air: List<i16>, real: List<(Int, Int, Int)> }

// Airs a whole track, which fades in over so many samples of what's before it.
pub fn Recording.add(edit self, number: Size, track: [i16], overlap: Size = 0) {
  start = @air.size - overlap
  @real.push((number, start, start + track.size))
  for at in 0..overlap {
    @air[start + at] = i16((Int(@air[start + at]) + track[at]) / 2)
  }

  @air.extend(track[overlap..])
}

// Returns it as it would be recorded by a clock that gains so many parts in a million.
pub fn Recording.drifted(self, parts: Int) -> Recording {
  step = 1_000_000 + parts
  real =
    @real.map(((track, start, end)) => (track, start * 1_000_000 / step, end * 1_000_000 / step))
  Recording { air: sped(@air, parts), real }
}

// Doubles some samples, or loses them if `count` is negative.
pub fn Recording.slipped(self, at: Int, count: Int) -> Recording {
  real = @real.map(((track, start, end)) => {
    (track, start + count * Int(start > at), end + count * Int(end > at))
  })

  Recording { air: @air[..at + max(count, 0)].list() + @air[at - min(count, 0)..].list(), real }
}

// Records some plays with any drift that's allowed, and any slips in each play.
pub fn badly_recorded(edit rng: random.Rng, perfect: Recording) -> Recording {
  var made = perfect.drifted([0, 100, -100, rng.between(-100, 100)][rng.below(4)])
  for n in 0..made.real.size {
    (times, sign) = ([0, 1, 1, 4][rng.below(4)], [1, -1][rng.below(2)])
    for _ in 0..times {
      (_, start, end) = made.real[n]
      made =
        made.slipped(rng.between(start + 1, end - 41), sign * min(rng.between(1, 80), 40) / times)
    }
  }

  made
}

// Returns each play's track, start and end.
pub fn places(found: [Play]) -> List<(Int, Int, Int)> {
  found.map(play => (play.track, play.start, play.end))
}

pub const ten_ms = second / 100

pub const quarter_second = second / 4

// Expects just these plays, with each edge right to within `slack` samples.
pub fn expect_plays(found: [Play], real: [(Int, Int, Int)], slack: Int) {
  expect found.size == real.size
  for at, (track, start, end) in real {
    play = found[at]
    expect play.track == track
    expect (play.start - start).abs() <= slack and (play.end - end).abs() <= slack
  }
}

pub fn expect_whole(found: [Play], real: [(Int, Int, Int)], slack: Int = 0) {
  expect_plays(found, real, slack)
  expect not found.any(Play.is_shortened)
}
