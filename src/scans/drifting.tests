// Scans of recordings whose clocks drift and slip.
import random
import system { FakeDisk }
import ../helpers { jingle, second }
import ../scan { Settings }
import ../sounds
import ../wav
import ./recordings {
  Recording, any_tune, badly_recorded, expect_whole, patient, scanned, talk, talked_over, ten_ms,
}

with Fs, Disk, FileInfo, FileControl = FakeDisk.new()

test "a whole song is whole if the recorder is 50 parts in a million fast, or loses five samples" {
  song = wav.quantize(sounds.song(1, 30 * second))
  perfect = Recording { air: talk(20_847) + song + talk(20_847), real: [(0, 20_847, 260_847)] }
  made = if each(true, false) { perfect.drifted(50) } else { perfect.slipped(140_847, -5) }
  expect_whole(scanned([song], made.air, patient), made.real, ten_ms)
}

test "whole plays are whole and separate, however the recorder drifts and slips" (seed: Int) {
  var rng = random.new(seed)
  (track, before) = (any_tune(edit rng, 4, 10), talk(rng.below(2 * second)))
  real = List.filled_by(rng.between(1, 2), n => {
    (0, before.size + n * track.size, before.size + (n + 1) * track.size)
  })

  air = before + track.repeat(real.size) + talk(second)
  made = badly_recorded(edit rng, Recording { air, real })
  found = scanned([track], made.air, patient)
  expect_whole(found, made.real, ten_ms)
  expect scanned([track], made.air, Settings { ..patient, chunk: 1 }) == found
}

test "in a recording that drifts and slips, a talk-over is still bridged and a cut is still marked" (
  seed: Int,
) {
  var rng = random.new(seed)
  (track, size) = (any_tune(edit rng, 14, 16), rng.between(3 * second, 6 * second))
  (before, kept) = (talk(rng.below(2 * second)), track.size - size)
  (at, is_cut) = ([0, kept, rng.between(second, kept - second)][rng.below(3)], rng.chance(0.5))
  var aired = talked_over(track, at, size)
  if is_cut { aired[at..at + size].copy_from(talk(size)) }

  // A track that's drowned and comes back in step wasn't cut.
  (head, tail) = (size * Int(is_cut and at == 0), size * Int(is_cut and at == kept))
  real: List<(Int, Int, Int)> = [(0, before.size + head, before.size + track.size - tail)]
  made = badly_recorded(edit rng, Recording { air: before + aired + talk(second), real })
  found = scanned([track], made.air, patient)
  if head + tail == 0 { return expect_whole(found, made.real, ten_ms) }

  expect found.size == 1 and (found[0].cut() - size).abs() <= second
}

test "allowing for drift doesn't let the next tune hide a cut" (seed: Int) {
  var rng = random.new(seed)
  (track, size) = (any_tune(edit rng, 9, 10), rng.between(3 * second, 5 * second))
  air = track[..track.size - size].list() + jingle(rng.between(3, 1000), size)
  made = badly_recorded(edit rng, Recording { air, real: [(0, 0, track.size - size)] })
  expect scanned([track], made.air, patient).map(play => play.is_shortened()) == [true]
}
