// What several modules' tests share.
import ./choice
import ./peaks { Peak }
import ./plays { Chosen }
import ./quorums
import ./runs { Run }
import ./sounds
import ./wav

pub const second = 8000

// The `max_gap` that the default talk-over gives.
pub const default_gap = 597

pub fn jingle(seed: Int, size: Size) -> List<i16> { wav.quantize(sounds.jingle(seed, size)) }

// Returns the samples from `start` up to `end`, with silence before and after the audio.
pub fn padded(samples: [i16], start: Int, end: Int) -> List<i16> {
  List.filled_by(end - start, i => samples.get(start + i) else 0)
}

pub fn peaks_of(samples: [i16], first: Int, end: Int) -> List<Peak> {
  peaks.find(first, end, (start, edit bytes) => {
    bytes.copy_from(wav.encode(padded(samples, start, start + bytes.size / 2)))
  })
}

// Returns a pair as the program holds it.
pub fn pack(pitches: u16, gap: Size, frame_in_window: Size) -> u32 {
  u32((Int(pitches) << 15) + (gap << 6) + frame_in_window)
}

// Returns the winners, runners-up and spares of a whole recording's runs, in the stitcher's order.
pub fn chosen_at_once(all: [Run], tracks: [quorums.Track], max_gap: Size) -> List<Chosen> {
  winners = choice.winners(all.list(), tracks, max_gap)
  rivals = choice.runners_up(all, winners, tracks)
  (other_parts, repeats) = choice.spares(all, winners, tracks)
  chosen = winners.map(run => Chosen.of(run, :winner))
    + rivals.map(run => Chosen.of(run, :runner_up))
    + other_parts.map(run => Chosen.of(run, :other_part))
    + repeats.map(run => Chosen.of(run, :repeat))
  chosen.sorted_by(run => (run.clearest.candidate, run.first))
}

// Plays a track so many parts in a million fast, by straight lines between its samples. That dulls
// the high notes, so it's never quite what the program would make of the track.
pub fn sped(track: [i16], parts: Int) -> List<i16> {
  step = 1_000_000 + parts
  List.filled_by(track.size * 1_000_000 / step, n => {
    (at, past) = (n * step / 1_000_000, n * step % 1_000_000)
    i16((track[at] * (1_000_000 - past) + (track.get(at + 1) else 0) * past) / 1_000_000)
  })
}
