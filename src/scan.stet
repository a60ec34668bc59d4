// Finds a library's tracks in a recording, on all cores.
//
// Threads only share out the tracks, the chunks and the plays. Each of those is worked out from the
// audio alone and the results are put together in order, so the thread count can't change them.
import cores
import io
import ./choice
import ./fingerprints { Index, Print }
import ./peaks { Peak }
import ./plays { Play }
import ./pairs { reach, window_frames }
import ./runs { Run }
import ./spectrum { hop }
import ./votes
import ./wav { Audio }

// Both are in samples. A chunk is rounded up to whole windows.
pub data Settings { chunk: Size, talk_over: Size } where chunk > 0

// The tracks are the files NAME.wav in a folder, and are numbered in order of their names.
pub type Library { folder: Path, files: List<Text> }

pub fn Library.open(folder: Path) -> Library {
  files = io.list_names(folder).filter(name => {
    name.ends_with_no_case_ascii(".wav") and not name.starts_with(".")
  })

  Library { folder, files }
}

pub fn Library.names(self) -> List<Text> {
  @files.map(file => copy file[..file.size - ".wav".size])
}

fn Library.audio(self, file: Str) -> Audio { wav.open("{@folder}/{file}") }

fn frames_in(audio: Audio) -> Size { audio.size.ceil_div(hop) }

fn peaks_in(audio: Audio, first: Int, end: Int) -> List<Peak> {
  peaks.find(first, end, (start, edit bytes) => audio.read_into(start, edit bytes))
}

fn fingerprint(track: Audio) -> Print {
  Print.of(peaks_in(track, 0, frames_in(track)), frames_in(track))
}

// Returns the partial runs whose votes come from the frames from `first` up to `end`.
fn scan_chunk(index: Index, air: Audio, first: Int, end: Int, max_gap: Int) -> List<Run> {
  heard = fingerprints.recording_pairs(peaks_in(air, first, end + reach), end)
  runs.of(votes.count(index, heard), max_gap)
}

// Returns the plays in order of their starts.
pub fn find_plays(library: Library, air: Audio, settings: Settings) -> List<Play> {
  prints = cores.map(library.files, file => fingerprint(library.audio(file)))
  tracks = prints.map(print => choice.Track { frames: print.frames, pairs: print.pairs.size })
  index = Index(prints)

  // A talk-over can spoil the votes of a whole window on each side of it.
  max_gap = settings.talk_over.ceil_div(hop) + 2 * window_frames
  (frames, step) = (frames_in(air), settings.chunk.ceil_div(hop).round_up(window_frames))
  firsts = List.filled_by(frames.ceil_div(step), n => n * step)
  parts =
    cores.map(firsts, first => scan_chunk(index, air, first, min(first + step, frames), max_gap))

  chosen = choice.plays(runs.join(parts.flatten(), max_gap), tracks, max_gap)
  measured = cores.map(chosen, run => {
    track = library.audio(library.files[run.candidate().track])
    plays.measure(run, air, track, max_gap * hop)
  })

  plays.in_order(measured.filter_map(play => play))
}
