// The plainest cases of a scan. scans/ has the rest, by subject.
import system { FakeDisk }
import ./helpers { default_gap, jingle, second }
import ./scans/recordings { places, scanned, talk, usual }

with Fs, Disk, FileInfo, FileControl = FakeDisk.new()

expect Settings { ..usual, talk_over: 15 * second }.max_gap() == default_gap

test "a play across chunk boundaries is logged once, and the same at any chunk size" {
  tracks = [jingle(1, 3 * second), jingle(2, 7 * second)]
  air = talk(10_001) + tracks[1] + talk(second)
  found = scanned(tracks, air, Settings { ..usual, chunk: each(1, 4 * second) })
  expect places(found) == [(1, 10_001, 66_001)]
  expect found == scanned(tracks, air)
}

test "back-to-back plays stay separate" {
  track = jingle(1, 20_001)
  expect places(scanned([track], track.repeat(3)))
    == [(0, 0, 20_001), (0, 20_001, 40_002), (0, 40_002, 60_003)]
}

test "back-to-back plays of a jingle that's one phrase twice stay separate" {
  track = jingle(each(1, 2), 20_100).repeat(2)
  expect places(scanned([track], talk(100) + track.repeat(2)))
    == [(0, 100, 40_300), (0, 40_300, 80_500)]
}

test "talk, silence and music that isn't in the library aren't plays" {
  air = talk(3 * second) + List.filled(3 * second, i16(0)) + jingle(3, 6 * second)
  expect scanned([jingle(1, 5 * second), jingle(2, 5 * second)], air).is_empty()
}

test "empty audio has no plays" { expect scanned([[], jingle(1, second)], []).is_empty() }

test "a play that the recording cuts into says how much is missing" {
  track = jingle(1, 8 * second)
  [play] = scanned([track], track[second..6 * second]) else panic("there should be one play")
  expect (play.origin, play.start, play.end, play.cut()) == (-second, 0, 5 * second, 3 * second)
}

test "a jingle over a song is logged as well as the song" {
  tracks = [jingle(1, 10 * second), jingle(2, 4 * second)]
  air = List.filled_by(10 * second, i => tracks[0][i] + (tracks[1].get(i - 25_000) else 0))
  expect places(scanned(tracks, air)) == [(0, 0, 80_000), (1, 25_000, 57_000)]
}
