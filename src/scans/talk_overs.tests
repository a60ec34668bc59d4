// Scans of tracks that are under a voice, or are lost for a while.
import random
import system { FakeDisk }
import ../helpers { jingle, second }
import ../plays { Play }
import ../scan { Settings }
import ../spectrum { hop }
import ../station { Station }
import ./recordings {
  any_tune, expect_whole, made_up, muffled, patient, places, quarter_second, repetitive_song,
  reverberant, scanned, silence, talk, talked_over, usual,
}

with Fs, Disk, FileInfo, FileControl = FakeDisk.new()

test "a talk-over is bridged if it's brief, even if it drowns the track" {
  track = jingle(1, 16 * second)
  air = track[..4 * second].list() + talk(8 * second) + track[12 * second..].list()
  expect places(scanned([track], air, Settings { ..usual, talk_over: 8 * second }))
    == [(0, 0, 16 * second)]

  [before, after] = scanned([track], air) else panic("a long talk-over should split the play")
  expect before.start == 0 and (before.end - 4 * second).abs() <= 8
  expect (after.start - 12 * second).abs() <= 8 and after.end == 16 * second
}

test "a track that's drowned just after it starts isn't shortened" {
  track = jingle(1, 16 * second)
  air = track[..second].list() + talk(10 * second) + track[11 * second..].list()
  for lead in 0..2 * second by second / 4 {
    expect_whole(scanned([track], talk(lead) + air, patient), [(0, lead, lead + track.size)])
  }
}

test "a track that comes back in step is whole, wherever the gap is and whatever fills it" (
  seed: Int,
) {
  var rng = random.new(seed)
  track = any_tune(edit rng, 12, 23)
  gap = rng.between(second, track.size - 8 * second)
  (first, last) = (second, track.size - gap - second)
  at = [first, last, rng.between(first, last)][rng.below(3)]
  filler = [silence(gap), talk(gap), jingle(3, gap)][rng.below(3)]
  before = talk(rng.below(3 * second))
  air = before + track[..at].list() + filler + track[at + gap..].list() + talk(second)
  expect_whole(scanned([track], air, patient), [(0, before.size, before.size + track.size)])
}

test "a track is heard under a voice at a fifth of its level, and not at a twelfth" {
  (track, divisor) = (jingle(each(1, 2), 16 * second), each(5, 12))
  air = talked_over(track, 0, 8 * second, divisor: divisor)
  expect scanned([track], air, patient).map(play => play.is_shortened()) == [divisor == 12]
}

test "a song that's under a voice for 35 seconds is one whole play" {
  song = made_up("song-034")
  var aired = copy song
  for at, sample in Station(1, 40, 10, 50 * second).render_block(0)[..35 * second] {
    aired[848_000 + at] = i16(3 * Int(song[848_000 + at]) / 10) + sample
  }

  found = scanned([song], silence(4000) + aired + silence(second), patient)
  expect_whole(found, [(0, 4000, 1_965_410)])
}

// Expects the plays to have all the air from one sample up to another, give or take their edges.
fn expect_covered(found: [Play], start: Int, end: Int) {
  var covered = start
  for play in found {
    if play.start <= covered + quarter_second { covered = max(covered, play.end) }
  }

  expect covered >= end - quarter_second
}

test "a long talk-over loses none of the song that aired clean" (seed: Int) {
  set_time_limit(120s)
  var rng = random.new(seed)
  (song, before) = (repetitive_song(edit rng), talk(rng.below(2 * second)))
  size = rng.between(8 * second, 14 * second)
  at = rng.between(5 * second, song.size - size - 6 * second)
  var aired = talked_over(song, at, size)
  if rng.chance(0.5) { aired[at..at + size].copy_from(talk(size)) }

  found = scanned([song], before + aired + talk(second))
  expect_covered(found, before.size, before.size + at)
  expect_covered(found, before.size + at + size, before.size + song.size)
  expect found.map(play => play.is_shortened()) is [false] | [true, true]
}

test "a talk-over at a track's edge doesn't shorten it in a muffled recording" {
  track = jingle(2, 16 * second)
  air = muffled(talk(second) + talked_over(track, each(0, 8 * second), 8 * second), 70)
  expect_whole(scanned([track], air, patient), [(0, second, 17 * second)], hop)
}

fn check_filtered_edge(seed: Int) {
  var rng = random.new(seed)
  (track, size) = (any_tune(edit rng, 18, 20), rng.between(5 * second, 10 * second))
  (at, before) = (rng.below(2) * (track.size - size), talk(rng.between(second, 3 * second)))
  is_cut = rng.chance(0.3)
  var aired = talked_over(track, at, size)
  if is_cut { aired[at..at + size].copy_from(talk(size)) }

  air = before + aired + talk(second)
  heard = if rng.chance(0.3) { reverberant(air) } else { muffled(air, rng.below(80)) }
  found = scanned([track], heard, patient)
  if is_cut {
    expect found.size == 1 and (found[0].cut() - size).abs() <= 2 * second
  } else {
    expect_whole(found, [(0, before.size, before.size + track.size)], hop)
  }
}

test "at either edge, a talk-over is told from a cut, however the air is filtered" (seed: Int) {
  check_filtered_edge(seed)
}

test "a talk-over is told from a cut if the waveform is lost just before the track's end" {
  check_filtered_edge(7)
}

test "a talk-over is told from a cut if an echo all but cancels some pitches" {
  check_filtered_edge(1_474_621_084)
}
