// What several modules' tests share.
import ./peaks { Peak }
import ./sounds
import ./wav

pub const second = 8000

// The `max_gap` that the default talk-over gives.
pub const default_gap = 597

pub fn jingle(seed: Int, size: Size) -> List<i16> { sounds.quantize(sounds.jingle(seed, size)) }

// Returns the samples from `start` up to `end`, with silence before and after the audio.
pub fn padded(samples: [i16], start: Int, end: Int) -> List<i16> {
  List.filled_by(end - start, i => samples.get(start + i) else 0)
}

pub fn peaks_of(samples: [i16], first: Int, end: Int) -> List<Peak> {
  peaks.find(first, end, (start, edit bytes) => {
    bytes.copy_from(wav.encode(padded(samples, start, start + bytes.size / 2)))
  })
}

// Returns a pair as the program holds it.
pub fn pack(pitches: u16, gap: Size, frame_in_window: Size) -> u32 {
  u32((Int(pitches) << 15) + (gap << 6) + frame_in_window)
}
