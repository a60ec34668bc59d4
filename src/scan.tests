import random
import system { FakeDisk }
import ./helpers { default_gap, jingle, second, sped }
import ./sounds
import ./station { Station }

with Fs, Disk, FileInfo, FileControl = FakeDisk.new()

const usual = Settings { chunk: 60 * second, talk_over: 3 * second }

expect Settings { ..usual, talk_over: 15 * second }.max_gap() == default_gap

fn talk(size: Size, voice: Int = 1) -> List<i16> { wav.quantize(sounds.talk(voice, size)) }

fn scanned(tracks: [List<i16>], air: [i16], settings: Settings = usual) -> List<Play> {
  for n, track in tracks { Fs.files["library/{n}.wav"] = wav.file_of(track) }
  Fs.files["air.wav"] = wav.file_of(air)
  find_plays(Library.open("library"), wav.open("air.wav"), settings)
}

// Returns each play's track, start and end.
fn places(found: [Play]) -> List<(Int, Int, Int)> {
  found.map(play => (play.track, play.start, play.end))
}

test "a play across chunk boundaries is logged once, and the same at any chunk size" {
  tracks = [jingle(1, 3 * second), jingle(2, 7 * second)]
  air = talk(10_001) + tracks[1] + talk(second)
  found = scanned(tracks, air, Settings { ..usual, chunk: each(1, 4 * second) })
  expect places(found) == [(1, 10_001, 66_001)]
  expect found == scanned(tracks, air)
}

test "back-to-back plays stay separate" {
  track = jingle(1, 20_001)
  expect places(scanned([track], track.repeat(3)))
    == [(0, 0, 20_001), (0, 20_001, 40_002), (0, 40_002, 60_003)]
}

test "back-to-back plays of a jingle that's one phrase twice stay separate" {
  track = jingle(each(1, 2), 20_100).repeat(2)
  expect places(scanned([track], talk(100) + track.repeat(2)))
    == [(0, 100, 40_300), (0, 40_300, 80_500)]
}

test "a talk-over is bridged if it's brief, even if it drowns the track" {
  track = jingle(1, 16 * second)
  air = track[..4 * second].list() + talk(8 * second) + track[12 * second..].list()
  expect places(scanned([track], air, Settings { ..usual, talk_over: 8 * second }))
    == [(0, 0, 16 * second)]

  [before, after] = scanned([track], air) else panic("a long talk-over should split the play")
  expect before.start == 0 and (before.end - 4 * second).abs() <= 8
  expect (after.start - 12 * second).abs() <= 8 and after.end == 16 * second
}

test "talk, silence and music that isn't in the library aren't plays" {
  air = talk(3 * second) + List.filled(3 * second, i16(0)) + jingle(3, 6 * second)
  expect scanned([jingle(1, 5 * second), jingle(2, 5 * second)], air).is_empty()
}

test "a play that the recording cuts into says how much is missing" {
  track = jingle(1, 8 * second)
  [play] = scanned([track], track[second..6 * second]) else panic("there should be one play")
  expect (play.origin, play.start, play.end, play.cut()) == (-second, 0, 5 * second, 3 * second)
}

test "a jingle over a song is logged as well as the song" {
  tracks = [jingle(1, 10 * second), jingle(2, 4 * second)]
  air = List.filled_by(10 * second, i => tracks[0][i] + (tracks[1].get(i - 25_000) else 0))
  expect places(scanned(tracks, air)) == [(0, 0, 80_000), (1, 25_000, 57_000)]
}

// Adds an echo, which leaves the pitches alone but changes the waveform.
fn reverberant(samples: [i16]) -> List<i16> {
  List.filled_by(samples.size, i => samples[i] / 2 + (samples.get(i - 101) else 0) / 2)
}

test "without a waveform to go by, a whole play is found, and a scrap is unknown" {
  track = jingle(1, 10 * second)
  [play] =
    scanned([track], talk(second) + reverberant(track)) else panic("there should be one play")
  expect (play.start - second).abs() < hop and play.cut() == 0

  scrap = track[3 * second..6 * second]
  expect places(scanned([track], scrap)) == [(0, 0, 3 * second)]
  expect scanned([track], reverberant(scrap)).is_empty()
}

test "empty audio has no plays" { expect scanned([[], jingle(1, second)], []).is_empty() }

fn silence(size: Size) -> List<i16> { List.filled(size, 0) }

test "back-to-back plays stay separate when the station skips a file's closing silence" {
  sound = jingle(1, 3 * second)
  expect scanned([sound + silence(5 * second)], sound.repeat(2) + talk(6 * second)).size == 2
}

// Expects just these plays, with each edge right to within `slack` samples.
fn expect_plays(found: [Play], real: [(Int, Int, Int)], slack: Int) {
  expect found.size == real.size
  for at, (track, start, end) in real {
    play = found[at]
    expect play.track == track
    expect (play.start - start).abs() <= slack and (play.end - end).abs() <= slack
  }
}

fn expect_whole(found: [Play], real: [(Int, Int, Int)], slack: Int = 0) {
  expect_plays(found, real, slack)
  expect not found.any(Play.is_shortened)
}

// Any tune would do, except that some have too few notes to be recognized in a few seconds.
fn any_tune(edit rng: random.Rng, shortest: Size, longest: Size) -> List<i16> {
  jingle(rng.between(1, 2), rng.between(shortest * second, longest * second))
}

test "a play covers its track's sound, whatever silence pads the file" (seed: Int) {
  var rng = random.new(seed)
  sound = any_tune(edit rng, 3, 4)
  padding = List.filled_by(2, _ => silence(rng.below(2) * rng.between(second / 2, 9 * second)))
  var air = List<i16>(), real = List<(Int, Int, Int)>()
  for _ in 0..rng.between(1, 3) {
    if rng.chance(0.3) { air.extend(padding[0]) }
    real.push((0, air.size, air.size + sound.size))
    air.extend(sound)
    if rng.chance(0.3) { air.extend(padding[1]) }
    if rng.chance(0.3) { air.append(talk(rng.below(3 * second))) }
  }

  expect_whole(scanned([padding[0] + sound + padding[1]], air), real, 20)
}

const patient = Settings { ..usual, talk_over: 15 * second }

test "a track that's drowned just after it starts isn't shortened" {
  track = jingle(1, 16 * second)
  air = track[..second].list() + talk(10 * second) + track[11 * second..].list()
  for lead in 0..2 * second by second / 4 {
    expect_whole(scanned([track], talk(lead) + air, patient), [(0, lead, lead + track.size)])
  }
}

test "a track that comes back in step is whole, wherever the gap is and whatever fills it" (
  seed: Int,
) {
  var rng = random.new(seed)
  track = any_tune(edit rng, 12, 23)
  gap = rng.between(second, track.size - 8 * second)
  (first, last) = (second, track.size - gap - second)
  at = [first, last, rng.between(first, last)][rng.below(3)]
  filler = [silence(gap), talk(gap), jingle(3, gap)][rng.below(3)]
  before = talk(rng.below(3 * second))
  air = before + track[..at].list() + filler + track[at + gap..].list() + talk(second)
  expect_whole(scanned([track], air, patient), [(0, before.size, before.size + track.size)])
}

test "a track with a long pause in it is logged once" {
  track = jingle(1, 4 * second) + silence(12 * second) + jingle(2, 4 * second)
  expect_whole(scanned([track], track), [(0, 0, track.size)])
}

test "a track with a pause is one play, which ends there only if it was cut there" (seed: Int) {
  var rng = random.new(seed)
  opening = jingle(1, rng.between(4 * second, 6 * second))
  track = opening + silence(rng.between(2 * second, 14 * second)) + jingle(2, 6 * second)
  before = talk(rng.below(2 * second))
  expect_whole(scanned([track], before + track), [(0, before.size, before.size + track.size)])

  other = jingle(rng.between(3, 1000), track.size - opening.size)
  [play] = scanned([track], before + opening + other) else panic("there should be one play")
  expect play.start == before.size and (play.end - before.size - opening.size).abs() <= second
}

// Turns a part of a track down, and puts one of many voices over it. A promo is made this way too.
fn talked_over(
  track: [i16],
  start: Size,
  size: Size,
  voice: Int = 1,
  divisor: Int = 4,
) -> List<i16> {
  var out = track.list()
  for at, sample in talk(size, voice) { out[start + at] = i16(out[start + at] / divisor) + sample }
  out
}

// Takes off the treble, as a cheap receiver would.
fn muffled(samples: [i16], percent: Int) -> List<i16> {
  var level = 0
  samples.map(sample => {
    level = (percent * level + (100 - percent) * sample) / 100
    i16(level)
  })
}

test "a talk-over at a track's edge doesn't shorten it in a muffled recording" {
  track = jingle(2, 16 * second)
  air = muffled(talk(second) + talked_over(track, each(0, 8 * second), 8 * second), 70)
  expect_whole(scanned([track], air, patient), [(0, second, 17 * second)], hop)
}

test "at either edge, a talk-over is told from a cut, however the air is filtered" (seed: Int) {
  check_filtered_edge(seed)
}

test "a talk-over is told from a cut if the waveform is lost just before the track's end" {
  check_filtered_edge(7)
}

test "a talk-over is told from a cut if an echo all but cancels some pitches" {
  check_filtered_edge(1_474_621_084)
}

fn check_filtered_edge(seed: Int) {
  var rng = random.new(seed)
  (track, size) = (any_tune(edit rng, 18, 20), rng.between(5 * second, 10 * second))
  (at, before) = (rng.below(2) * (track.size - size), talk(rng.between(second, 3 * second)))
  is_cut = rng.chance(0.3)
  var aired = talked_over(track, at, size)
  if is_cut { aired[at..at + size].copy_from(talk(size)) }

  air = before + aired + talk(second)
  heard = if rng.chance(0.3) { reverberant(air) } else { muffled(air, rng.below(80)) }
  found = scanned([track], heard, patient)
  if is_cut {
    expect found.size == 1 and (found[0].cut() - size).abs() <= 2 * second
  } else {
    expect_whole(found, [(0, before.size, before.size + track.size)], hop)
  }
}

test "a jingle that's taken from a song isn't logged when the song airs" {
  song = jingle(1, 20 * second)
  for lead in 0..256 by 32 {
    found = scanned([song, song[40_128..120_000].list()], talk(lead) + song)
    expect_whole(found, [(0, lead, lead + song.size)])
  }

  found = scanned([song, song[..10 * second].list()], song[..14 * second])
  expect places(found) == [(0, 0, 14 * second)]
}

test "of two tracks that share their audio, only the one that aired is logged" (seed: Int) {
  var rng = random.new(seed)
  long = any_tune(edit rng, 20, 24)
  short = long[rng.below(4 * second)..rng.between(9 * second, 14 * second)].list()
  (number, before) = (rng.below(2), talk(rng.below(2 * second)))
  tracks = if number == 0 { [copy long, copy short] } else { [copy short, copy long] }
  (track, aired) = match rng.below(3) {
    0 => (number, copy long)
    1 => (number, long[..rng.between(18 * second, 20 * second)].list())
    else => (1 - number, copy short)
  }

  expect places(scanned(tracks, before + aired)) == [(track, before.size, before.size + aired.size)]
}

test "a short loop that airs whole isn't shortened" {
  track = jingle(1, 3001).repeat(20)
  expect_whole(scanned([track], talk(100) + track + talk(second)), [(0, 100, 60_120)])
}

test "a short loop that airs three times, just after the recording starts, isn't shortened" {
  track = jingle(each(1, 2), 7030).repeat(7)
  found = scanned([track], talk(1752) + track.repeat(3) + talk(second))
  expect_whole(found, [(0, 1752, 50_962), (0, 50_962, 100_172), (0, 100_172, 149_382)])
}

test "each play of a loop is placed to the sample" (seed: Int) { check_loop(seed) }

test "a loop's plays are placed to the sample if the votes make four plays of three" {
  check_loop(each(24_001, 2_621_447_999))
}

fn check_loop(seed: Int) {
  var rng = random.new(seed)
  turn = jingle(rng.between(1, 2), rng.between(second / 2, 3 * second))
  track = turn.repeat(rng.between(5 * second, 9 * second).ceil_div(turn.size))
  (before, times) = (talk(rng.below(2 * second)), rng.between(1, 3))
  real = List.filled_by(
    times,
    n => (0, before.size + n * track.size, before.size + (n + 1) * track.size),
  )
  expect_whole(scanned([track], before + track.repeat(times) + talk(second)), real)
}

// Airs a track up to `cut`, and then again from its start up to `again`.
fn check_restart(track: [i16], cut: Size, again: Size) {
  found = scanned([track.list()], track[..cut].list() + track[..again].list(), patient)
  expect found.map(play => play.start) == [0, cut]
  expect (found[0].end - cut).abs() < second / 2 and (found[1].end - cut - again).abs() < second / 2
}

test "a song that's started again is two plays, even if its verse comes back in step" {
  verse = jingle(2, 6 * second)
  track = jingle(1, 5 * second) + verse.repeat(4)
  check_restart(track, 12 * second + 100, 16 * second)
}

test "a song that's started again is two plays, wherever it was cut" (seed: Int) {
  check_any_restart(seed)
}

test "a song that's started again is two plays if the replay starts late in a window" {
  check_any_restart(1_099_511_627_782)
}

fn check_any_restart(seed: Int) {
  var rng = random.new(seed)
  opening = jingle(1, rng.between(6 * second, 9 * second))
  verse = jingle(2, rng.between(6 * second, 8 * second))

  // Most cuts are about where the replay's verses line up with those that would have followed.
  cut = 2 * verse.size + [0, rng.between(-hop, hop), rng.below(4 * second)][rng.below(3)]
  check_restart(opening + verse.repeat(5), cut, opening.size + rng.below(2 * verse.size))
}

test "a track is heard under a voice at a fifth of its level, and not at a twelfth" {
  (track, divisor) = (jingle(each(1, 2), 16 * second), each(5, 12))
  air = talked_over(track, 0, 8 * second, divisor: divisor)
  expect scanned([track], air, patient).map(play => play.is_shortened()) == [divisor == 12]
}

test "a loop's play that's talked over isn't moved onto the next one" {
  track = jingle(each(1, 2), each(10_001, 15_001)).repeat(each(2, 3))
  found = scanned([track], talked_over(track, each(0, track.size - 4000), 4000) + track)
  expect found.size == 2 and found[0].end == track.size
}

// Some audio, and the track, start and end of each play in it.
data Recording { air: List<i16>, real: List<(Int, Int, Int)> }

// Returns it as it would be recorded by a clock that gains so many parts in a million.
fn Recording.drifted(self, parts: Int) -> Recording {
  step = 1_000_000 + parts
  real =
    @real.map(((track, start, end)) => (track, start * 1_000_000 / step, end * 1_000_000 / step))
  Recording { air: sped(@air, parts), real }
}

// Doubles some samples, or loses them if `count` is negative.
fn Recording.slipped(self, at: Int, count: Int) -> Recording {
  real = @real.map(((track, start, end)) => {
    (track, start + count * Int(start > at), end + count * Int(end > at))
  })

  Recording { air: @air[..at + max(count, 0)].list() + @air[at - min(count, 0)..].list(), real }
}

const ten_ms = second / 100

test "a whole song is whole if the recorder is 50 parts in a million fast, or loses five samples" {
  song = wav.quantize(sounds.song(1, 30 * second))
  perfect = Recording { air: talk(20_847) + song + talk(20_847), real: [(0, 20_847, 260_847)] }
  made = if each(true, false) { perfect.drifted(50) } else { perfect.slipped(140_847, -5) }
  expect_whole(scanned([song], made.air, patient), made.real, ten_ms)
}

// Records some plays with any drift that's allowed, and any slips in each play.
fn badly_recorded(edit rng: random.Rng, perfect: Recording) -> Recording {
  var made = perfect.drifted([0, 100, -100, rng.between(-100, 100)][rng.below(4)])
  for n in 0..made.real.size {
    (times, sign) = ([0, 1, 1, 4][rng.below(4)], [1, -1][rng.below(2)])
    for _ in 0..times {
      (_, start, end) = made.real[n]
      made =
        made.slipped(rng.between(start + 1, end - 41), sign * min(rng.between(1, 80), 40) / times)
    }
  }

  made
}

test "whole plays are whole and separate, however the recorder drifts and slips" (seed: Int) {
  var rng = random.new(seed)
  (track, before) = (any_tune(edit rng, 4, 10), talk(rng.below(2 * second)))
  real = List.filled_by(rng.between(1, 2), n => {
    (0, before.size + n * track.size, before.size + (n + 1) * track.size)
  })

  air = before + track.repeat(real.size) + talk(second)
  made = badly_recorded(edit rng, Recording { air, real })
  found = scanned([track], made.air, patient)
  expect_whole(found, made.real, ten_ms)
  expect scanned([track], made.air, Settings { ..patient, chunk: 1 }) == found
}

test "in a recording that drifts and slips, a talk-over is still bridged and a cut is still marked" (
  seed: Int,
) {
  var rng = random.new(seed)
  (track, size) = (any_tune(edit rng, 14, 16), rng.between(3 * second, 6 * second))
  (before, kept) = (talk(rng.below(2 * second)), track.size - size)
  (at, is_cut) = ([0, kept, rng.between(second, kept - second)][rng.below(3)], rng.chance(0.5))
  var aired = talked_over(track, at, size)
  if is_cut { aired[at..at + size].copy_from(talk(size)) }

  // A track that's drowned and comes back in step wasn't cut.
  (head, tail) = (size * Int(is_cut and at == 0), size * Int(is_cut and at == kept))
  real: List<(Int, Int, Int)> = [(0, before.size + head, before.size + track.size - tail)]
  made = badly_recorded(edit rng, Recording { air: before + aired + talk(second), real })
  found = scanned([track], made.air, patient)
  if head + tail == 0 { return expect_whole(found, made.real, ten_ms) }

  expect found.size == 1 and (found[0].cut() - size).abs() <= second
}

test "allowing for drift doesn't let the next tune hide a cut" (seed: Int) {
  var rng = random.new(seed)
  (track, size) = (any_tune(edit rng, 9, 10), rng.between(3 * second, 5 * second))
  air = track[..track.size - size].list() + jingle(rng.between(3, 1000), size)
  made = badly_recorded(edit rng, Recording { air, real: [(0, 0, track.size - size)] })
  expect scanned([track], made.air, patient).map(play => play.is_shortened()) == [true]
}

// Airs a whole track, which fades in over so many samples of what's before it.
fn Recording.add(edit self, number: Size, track: [i16], overlap: Size = 0) {
  start = @air.size - overlap
  @real.push((number, start, start + track.size))
  for at in 0..overlap {
    @air[start + at] = i16((Int(@air[start + at]) + track[at]) / 2)
  }

  @air.extend(track[overlap..])
}

test "a promo that never aired isn't logged on top of one with the same music" {
  tracks = [2, 3].map(voice => talked_over(jingle(2, 20 * second), 3 * second, 9 * second, voice))
  (next, overlap) = each((0, 0), (1, second / 2))
  var made = Recording { air: talk(25_190), real: [] }
  made.add(0, tracks[0])
  made.add(next, tracks[next], overlap)
  expect_whole(scanned(tracks, made.air, patient), made.real)
}

test "of promos on one bed, just those that aired are logged" (seed: Int) {
  var rng = random.new(seed)
  music = any_tune(edit rng, 8, 12)
  size = rng.between(second, music.size - 3 * second)
  (at, divisor) = (rng.below(music.size - size), [4, 2, 1][rng.below(3)])
  var tracks = [2, 3].map(voice => talked_over(music, at, size, voice, divisor))
  if rng.chance(0.3) { tracks.insert(rng.below(3), music) }

  var made = Recording { air: talk(rng.between(second, 3 * second)), real: [] }
  for n in 0..2 {
    number = rng.below(tracks.size)
    made.add(number, tracks[number], n * rng.below(2) * rng.below(second))
  }

  expect_whole(scanned(tracks, made.air + talk(second), patient), made.real)
}

test "a jingle over one of two promos on a bed is still logged beside it" {
  promos = [2, 3].map(voice => talked_over(jingle(1, 14 * second), second, 4 * second, voice))
  (tracks, number) = (promos + [jingle(2, 4 * second)], each(0, 1))
  air = List.filled_by(14 * second, i => tracks[number][i] + (tracks[2].get(i - 57_000) else 0))
  expect_whole(scanned(tracks, air, patient), [(number, 0, 14 * second), (2, 57_000, 89_000)])
}

test "of two identical files, the first gets every play" {
  track = jingle(1, 5 * second)
  var made = Recording { air: talk(1000), real: [] }
  for overlap in [0, 0, second / 2] { made.add(0, track, overlap) }
  expect_whole(scanned([copy track, copy track], made.air), made.real)
}

test "the first of two identical files gets every play, even of a loop or in a crossfade" (
  seed: Int,
) {
  check_twins(seed)
}

test "the first of two identical files gets every play, even if the second is left with more votes" {
  check_twins(65)
}

fn check_twins(seed: Int) {
  var rng = random.new(seed)
  turn = any_tune(edit rng, 1, 8)
  track = turn.repeat((6 * second).ceil_div(turn.size))
  var made = Recording { air: talk(rng.between(second, 3 * second)), real: [] }
  for n in 0..2 { made.add(0, track, n * rng.below(2) * rng.below(second)) }
  expect scanned([copy track, copy track], made.air)
    == scanned([track, jingle(3, second)], made.air)
}

// Airs `size` samples of a loop's turns, as whole plays and then a part of one.
fn Recording.add_turns(edit self, track: [i16], size: Size) {
  for at in 0..size by track.size { @add(0, track[..min(track.size, size - at)]) }
}

// Expects just these plays of a track, each from its start, with no overlap and edges within 10 ms.
fn expect_laid(track: [i16], made: Recording) {
  found = scanned([track.list()], made.air, patient)
  expect_plays(found, made.real, ten_ms)
  for at, (_, start, end) in made.real {
    play = found[at]
    expect play.is_shortened() == (end - start < track.size) and play.origin == play.start
    expect at == 0 or found[at - 1].end <= play.start
  }
}

test "a looped bed's last, partial play is shortened, on the bar or in the middle of one" {
  bed = jingle(1, 2 * second).repeat(10)
  var made = Recording { air: talk(20_847), real: [] }
  made.add_turns(bed, 2 * bed.size + each(14, 9) * second)
  made.air.append(talk(20_847))
  expect_laid(bed, made)
}

test "three whole plays of a loop are three, with talk before the last" {
  sting = jingle(each(1, 2), 6121).repeat(8)
  var made = Recording { air: talk(18_840), real: [] }
  made.add_turns(sting, 2 * sting.size)
  made.air.append(talk(each(11_921, 12_242, 12_500)))
  made.add_turns(sting, sting.size)
  expect_laid(sting, made)
}

test "a loop's plays are laid end to end from each break" (seed: Int) {
  var rng = random.new(seed)
  turn = jingle(rng.between(1, 2), rng.between(second / 2, 5 * second))
  track = turn.repeat(max(rng.between(6 * second, 8 * second).ceil_div(turn.size), 2))
  var made = Recording { air: talk(rng.below(2 * second)), real: [] }
  for _ in 0..rng.between(1, 2) {
    // What's left over is long enough to have its votes.
    (whole, rest) = (rng.below(3), rng.between(5 * second, track.size - second / 2))
    made.add_turns(track, whole * track.size + if whole > 0 and rng.chance(0.4) { 0 } else { rest })
    gap = rng.between(second / 2, 2 * second)
    made.air.append(if rng.chance(0.7) { talk(gap) } else { silence(gap) })
  }

  expect_laid(track, made)
}

test "what's left of a loop is unknown if it has too few votes" {
  track = jingle(1, second).repeat(6)
  found = scanned([track], talk(999) + track + track[..second / 2].list() + talk(second))
  expect_whole(found, [(0, 999, 999 + track.size)])
}

test "a loop that's drowned for a while and comes back in step is still one play" {
  track = jingle(1, 2 * second).repeat(7)
  air = track[..5 * second].list() + talk(4 * second) + track[9 * second..].list()
  expect_whole(scanned([track], air, patient), [(0, 0, track.size)])
}

test "a loop's plays don't take the turns that a promo on that loop starts or ends with" {
  bed = jingle(1, 2 * second).repeat(6)
  tracks = [copy bed, talked_over(bed, 4 * second, 4 * second, voice: 2)]
  var made = Recording { air: talk(999), real: [] }
  for number in [1, 0, 1] { made.add(number, tracks[number]) }
  expect_whole(scanned(tracks, made.air, patient), made.real)
}

test "a loop's whole plays stay separate in a recording that drifts and slips" {
  track = jingle(1, 7001).repeat(8)
  var perfect = Recording { air: talk(9999), real: [] }
  perfect.add_turns(track, 3 * track.size)
  made = perfect.drifted(each(100, -100)).slipped(90_000, each(40, -40))
  expect_whole(scanned([track], made.air + talk(second), patient), made.real, ten_ms)
}

test "a loop's plays are laid across a talk-over, with no overlap" {
  track = jingle(1, 2 * second).repeat(5)
  var made = Recording { air: talk(999), real: [] }
  made.add_turns(track, 2 * track.size + 7 * second)
  at = 999 + each(3, 13) * second
  made.air[at..at + 4 * second].copy_from(talk(4 * second))
  expect_laid(track, made)
}

fn up_to(percent: Str) -> Settings { Settings { ..patient, range: Range.read(percent) } }

// Expects each play to have run so many parts in a million fast, as nearly as the log promises.
fn expect_speeds(found: [Play], real: [Int]) {
  expect found.size == real.size
  for at, parts in real {
    slack = if found[at].end - found[at].start >= 10 * second { 200 } else { 1000 }
    expect (100 * speeds.in_hundredths(found[at].speed) - parts).abs() <= slack
  }
}

test "a play that's just too fast or slow to be drift is whole, and has its speed" {
  (track, parts) = (jingle(1, 20 * second), each(-1000, -300, 130, 600))
  var made = Recording { air: talk(9999), real: [] }
  made.add(0, sped(track, parts))
  found = scanned([track], made.air + talk(second), up_to("0.1"))
  expect_whole(found, made.real, ten_ms)
  expect_speeds(found, [parts])
}

// Airs a whole track so many parts in a million fast, and returns those.
fn Recording.add_at_any_speed(edit self, edit rng: random.Rng, number: Size, track: [i16]) -> Int {
  parts = [0, 40_000, -40_000, rng.between(-3000, 3000), rng.between(-40_000, 40_000)][rng.below(5)]
  @add(number, sped(track, parts))
  parts
}

test "each whole play is one row with its own speed, at any chunk size" (seed: Int) {
  set_time_limit(120s)
  var rng = random.new(seed)
  tracks = [
    jingle(1, rng.between(3 * second, 4 * second)),
    jingle(2, rng.between(9 * second, 12 * second)),
  ]
  var made = Recording { air: talk(rng.below(2 * second)), real: [] }
  real = [0, rng.below(2)].map(number => made.add_at_any_speed(edit rng, number, tracks[number]))
  found = scanned(tracks, made.air, up_to("4"))
  expect_whole(found, made.real, ten_ms)
  expect_speeds(found, real)
  if rng.chance(0.2) {
    expect scanned(tracks, made.air, Settings { ..up_to("4"), chunk: 1 }) == found
  }
}

test "a fast or slow play is bridged across a talk-over, and marked if it's cut" {
  (track, parts) = (jingle(2, 16 * second), each(27_500, -12_345))
  aired = talked_over(sped(track, parts), each(0, 4 * second), 5 * second)
  air = talk(999) + aired
  expect_whole(scanned([track], air + talk(second), up_to("3")), [(0, 999, air.size)], ten_ms)

  [play] = scanned([track], air[..air.size - 3 * second].list() + talk(4 * second), up_to("3"))
    else panic("there should be one play")
  expect play.start == 999 and (play.cut() - 3 * second).abs() <= ten_ms
}

test "a jingle over a fast song is logged at its own speed" {
  (tracks, parts) = ([jingle(1, 10 * second), jingle(2, 4 * second)], each(0, -20_000))
  (song, over) = (sped(tracks[0], 30_000), sped(tracks[1], parts))
  air = List.filled_by(song.size, i => song[i] + (over.get(i - 25_000) else 0))
  found = scanned(tracks, air, up_to("3"))
  expect_whole(found, [(0, 0, song.size), (1, 25_000, 25_000 + over.size)], ten_ms)
  expect_speeds(found, [30_000, parts])
}

test "of promos on one bed, just the one that aired fast is logged" {
  tracks = [2, 3].map(voice => talked_over(jingle(1, 10 * second), 3 * second, 3 * second, voice))
  number = each(0, 1)
  var made = Recording { air: talk(9999), real: [] }
  made.add(number, sped(tracks[number], each(2000, 20_000)))
  expect_whole(scanned(tracks, made.air, up_to("2")), made.real, ten_ms)
}

test "a play that's well beyond the range is unknown" {
  track = jingle(1, 6 * second)
  expect scanned([track], sped(track, each(30_000, -30_000)), up_to("1")).is_empty()
}

test "other tunes stay unknown at every speed" (seed: Int) {
  var rng = random.new(seed)
  air = sped(jingle(rng.between(3, 1000), 6 * second), rng.between(-40_000, 40_000))
  expect scanned([jingle(1, 3 * second), jingle(2, 5 * second)], air, up_to("4")).is_empty()
}

test "an echo doesn't hide a play's speed, or give it one" {
  (track, parts) = (jingle(each(1, 2), 30 * second), each(0, 31_400))
  aired = sped(track, parts)
  found = scanned([track], reverberant(talk(second) + aired + talk(second)), up_to("4"))
  expect_whole(found, [(0, second, second + aired.size)], hop)
  expect_speeds(found, [parts])
  expect (found[0].speed == 0) == (parts == 0)
}

test "--varispeed changes no play at its own speed, however the recorder drifts and slips" (
  seed: Int,
) {
  var rng = random.new(seed), made = Recording { air: talk(rng.below(2 * second)), real: [] }
  track = any_tune(edit rng, 4, 12)
  made.add(0, track)
  air = badly_recorded(edit rng, made).air
  found = scanned([track], air, up_to("1"))
  expect found.map(play => Play { ..play, speed: 0 }) == scanned([track], air, patient)
  expect found.all(play => speeds.in_hundredths(play.speed).abs() <= 2)
}

test "a play goes to the song or its sped-up copy, whichever is nearer to its own speed" (
  seed: Int,
) {
  var rng = random.new(seed)
  (song, faster, number) = (any_tune(edit rng, 4, 7), rng.between(5000, 30_000), rng.below(2))
  var tracks: List<List<i16>> = [copy song, sped(song, faster)]
  tracks.swap(0, number)
  parts = [0, faster, faster / 2 - 300, faster / 2 + 300, rng.between(-9000, 0)][rng.below(5)]
  var made = Recording { air: talk(rng.below(2 * second)), real: [] }
  made.add(if 2 * parts < faster { number } else { 1 - number }, sped(song, parts))
  expect_whole(scanned(tracks, made.air + talk(second), up_to("4")), made.real, ten_ms)
}

test "in a tie between a song and its sped-up copy, a play goes to the first by name" {
  song = jingle(1, 10 * second)
  var tracks: List<List<i16>> = [copy song, sped(song, 20_202)]
  tracks.swap(0, each(0, 1))
  [play] = scanned(tracks, sped(song, 10_000), up_to("2")) else panic("there should be one play")
  expect play.track == 0 and speeds.in_hundredths(play.speed).abs() == 100
}

test "a play's votes are counted once, however many speeds it nearly fits" {
  song = jingle(1, 6 * second)
  air = talk(999) + sped(song, each(700, 1700))
  [alone] = scanned([copy song], air, up_to("2")) else panic("there should be one play")
  [play] = scanned([sped(song, each(10_000, -10_000)), song], air, up_to("2"))
    else panic("there should be one play")
  expect (play.track, play.votes) == (1, alone.votes)
}

test "a short loop that airs whole, fast or slow, isn't shortened" {
  track = jingle(1, each(5001, 6121)).repeat(7)
  var made = Recording { air: talk(9999), real: [] }
  made.add(0, sped(track, each(-28_460, 5330)))
  expect_whole(scanned([track], made.air + talk(second), up_to("3")), made.real, ten_ms)
}

test "a fast song's cut is placed even if a jingle is on by then" {
  tracks = [jingle(1, 12 * second), jingle(2, 4 * second)]
  (song, overlap) = (sped(tracks[0], 27_500), each(0, second))
  var made = Recording { air: talk(999), real: [] }
  if each(true, false) {
    made.add(0, song[..8 * second])
    made.add(1, tracks[1], overlap)
  } else {
    made.add(1, tracks[1])
    made.add(0, song[song.size - 8 * second..], overlap)
  }

  found = scanned(tracks, made.air + talk(second), up_to("3"))
  expect_plays(found, made.real, 400)
  expect found.all(play => play.is_shortened() == (play.track == 0))
}

test "a scrap at another speed is unknown if its waveform is only much like the track's" {
  track = jingle(1, 10 * second)
  scrap = sped(track[3 * second..5 * second], 20_000)
  expect scanned([track], scrap, up_to("2")).map(play => play.votes < 100) == [true]

  other = jingle(2, scrap.size)
  alike = List.filled_by(scrap.size, n => scrap[n] + other[n] / 3)
  expect scanned([track], alike, up_to("2")).is_empty()
}

test "a copy that would be just beyond the range doesn't take a song's play" {
  song = jingle(each(1, 2), 5 * second)
  var made = Recording { air: talk(999), real: [] }
  made.add(1, sped(song, each(-22_000, -24_000)))
  expect_whole(scanned([sped(song, 20_000), song], made.air, up_to("4")), made.real, ten_ms)
}

// Returns a tune in a track's key and tempo, which has two seconds of the track and now and again
// another of its notes.
fn stranger_like(edit rng: random.Rng, tune: Int, track: [i16]) -> List<i16> {
  var out = jingle(tune, 3 * track.size)[2 * track.size..].list()
  for at in 0..track.size - second by second {
    from = at + rng.below(3 * second / 4)
    out[from..from + second / 4].copy_from(track[from..from + second / 4])
  }

  at = rng.below(track.size - 2 * second)
  out[at..at + 2 * second].copy_from(track[at..at + 2 * second])
  out
}

test "a song with some of a track's notes isn't logged for long, at any speed" (seed: Int) {
  set_time_limit(120s)
  var rng = random.new(seed)
  tune = rng.between(1, 2)
  track = jingle(tune, rng.between(20 * second, 24 * second))
  (air, is_sped) = (stranger_like(edit rng, tune, track), rng.chance(0.25))
  found = if is_sped {
    scanned([track], sped(air, rng.between(-20_000, 20_000)), Settings {
      ..usual,
      range: Range.read("2"),
    })
  } else {
    scanned([track], air)
  }

  expect found.all(play => play.end - play.start <= 12 * second)
}

// Adds noise of up to this many times the sound's usual level, in percent.
fn noisy(edit rng: random.Rng, samples: [i16], percent: Int) -> List<i16> {
  most = (samples.sum(each => Int(each) * each) / samples.size).isqrt() * percent / 100
  samples.map(each => each + i16(rng.between(-most, most)))
}

test "a real play that has few votes is still found under noise, a filter or a voice" (seed: Int) {
  var rng = random.new(seed)
  track = any_tune(edit rng, 5, 8)
  air = match rng.below(4) {
    0 => noisy(edit rng, track, 150)
    1 => muffled(track, 85)
    2 => reverberant(track)
    else => talked_over(track, rng.below(2) * (track.size - 2 * second), 2 * second)
  }

  expect scanned([track], talk(rng.below(second)) + air).map(play => play.track) == [0]
}

// Returns a track of the library that `synth --songs 40 --jingles 20 --seed 5` makes.
fn made_up(name: Str) -> List<i16> {
  library = Station(5, 40, 20, 0).library
  (library.first_where(track => track.name == name) else panic("there's no such track")).samples()
}

test "a song that's under a voice for 35 seconds is one whole play" {
  song = made_up("song-034")
  var aired = copy song
  for at, sample in Station(1, 40, 10, 50 * second).render_block(0)[..35 * second] {
    aired[848_000 + at] = i16(3 * Int(song[848_000 + at]) / 10) + sample
  }

  found = scanned([song], silence(4000) + aired + silence(second), patient)
  expect_whole(found, [(0, 4000, 1_965_410)])
}

const bar = second

// Returns a song whose backing is the same in each bar. It has an opening, then one verse four
// times, and it fades out. So its parts match each other in many ways.
fn repetitive_song(edit rng: random.Rng) -> List<i16> {
  (opening, verse) = (rng.between(5, 7) * bar, rng.between(8, 9) * bar)
  (backing, tune) = (jingle(2, bar), jingle(1, opening + verse))
  melody = tune[..opening].list() + tune[opening..].list().repeat(4)
  List.filled_by(melody.size, at => {
    left = min(melody.size - at, 2 * second)
    i16((Int(melody[at]) + backing[at % bar] / 2) * left / (2 * second))
  })
}

const quarter_second = second / 4

// Expects the plays to have all the air from one sample up to another, give or take their edges.
fn expect_covered(found: [Play], start: Int, end: Int) {
  var covered = start
  for play in found {
    if play.start <= covered + quarter_second { covered = max(covered, play.end) }
  }

  expect covered >= end - quarter_second
}

test "a long talk-over loses none of the song that aired clean" (seed: Int) {
  set_time_limit(120s)
  var rng = random.new(seed)
  (song, before) = (repetitive_song(edit rng), talk(rng.below(2 * second)))
  size = rng.between(8 * second, 14 * second)
  at = rng.between(5 * second, song.size - size - 6 * second)
  var aired = talked_over(song, at, size)
  if rng.chance(0.5) { aired[at..at + size].copy_from(talk(size)) }

  found = scanned([song], before + aired + talk(second))
  expect_covered(found, before.size, before.size + at)
  expect_covered(found, before.size + at + size, before.size + song.size)
  expect found.map(play => play.is_shortened()) is [false] | [true, true]
}

// Expects just these plays, all shortened, with each edge right to within a quarter second.
fn expect_parts(found: [Play], real: [(Int, Int, Int)]) {
  expect_plays(found, real, quarter_second)
  expect found.all(Play.is_shortened)
}

test "a song that's trimmed by five seconds on the beat keeps its airtime" {
  song = made_up("song-027")
  found = scanned([copy song], song[..904_000].list() + song[944_000..].list(), patient)
  expect_parts(found, [(0, 0, 904_000), (0, 904_000, 1_714_557)])
}

test "a song that's trimmed by a second doesn't pass as whole" {
  song = made_up("song-027")
  air = silence(72_000) + song[..592_000].list() + song[600_000..].list() + silence(40_000)
  expect_parts(scanned([song], air, patient), [(0, 72_000, 664_000), (0, 664_000, 1_818_557)])
}

test "a song that skips is a shortened play for each part, on the beat or off it" (seed: Int) {
  set_time_limit(120s)
  var rng = random.new(seed), made = Recording { air: talk(rng.below(2 * second)), real: [] }
  song = repetitive_song(edit rng)

  // No skip is as long as a verse, so none lands in step with a repeat.
  var from = 0
  for _ in 0..rng.between(1, 2) {
    to = from + rng.between(6 * second, 9 * second)
    made.add(0, song[from..to])
    size = if rng.chance(0.8) { rng.between(1, 3) * bar } else { rng.between(bar / 4, 3 * bar) }
    from = to + if rng.chance(0.8) { size } else { -size }
  }

  made.add(0, song[from..])
  found = scanned([song], made.air + talk(second), patient)
  expect_parts(found, made.real)
  if rng.chance(0.2) {
    expect scanned([song], made.air + talk(second), Settings { ..patient, chunk: 1 }) == found
  }
}

test "three plays are three if the station skips six seconds of hiss at the file's end" {
  sound = made_up("jingle-019")
  hiss = List.filled_by(6 * second, n => i16(n * 7919 % 81 - 40))
  found = scanned([sound + hiss], sound.repeat(3) + silence(10 * second), patient)
  expect found.map(play => play.start) == [0, 42_244, 84_488]
  expect found[..2].map(play => play.end) == [42_244, 84_488]
}

test "back-to-back plays stay separate, whatever faint sound the station skips" (seed: Int) {
  var rng = random.new(seed), made = Recording { air: talk(rng.below(2 * second)), real: [] }
  (sound, loudest) = (any_tune(edit rng, 4, 6), rng.between(33, 50))
  edges = [[0, 1], [1, 0], [1, 1]][rng.below(3)].map(times => {
    List.filled_by(
      times * rng.between(2 * second, 8 * second),
      _ => i16(rng.between(-loudest, loudest)),
    )
  })

  for _ in 0..rng.between(2, 3) { made.add(0, sound) }
  found = scanned([edges[0] + sound + edges[1]], made.air + talk(second), patient)
  expect found.size == made.real.size
  for at in 1..found.size {
    expect found[at - 1].end <= found[at].start
    expect (found[at].start - made.real[at].1).abs() <= quarter_second
  }
}
