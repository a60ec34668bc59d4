// A library's files, and the names, numbers and audio of its tracks.
import io
import ./plan
import ./plays { Play }
import ./wav { Audio, sample_rate }

// The tracks are the files NAME.wav in a folder, and are numbered in order of their names.
pub type Library { folder: Path, files: List<TrackFile> }
  claim every at in 1..@files.size { @files[at - 1].name <= @files[at].name }

data TrackFile { name: Text, file_name: Text }

pub fn Library.open(folder: Path) -> Library {
  files = io.list_names(folder)
    .filter(each => each.ends_with_no_case_ascii(".wav") and not each.starts_with("."))
    .map(each => TrackFile { name: each[..each.size - ".wav".size], file_name: each })
  Library { folder, files: files.sorted_by(file => file.name[..]) }
}

pub fn Library.size(self) -> Size { @files.size }

// Two files differ only in their extensions, as a.wav and a.WAV do.
pub data SameName { name: Text }

pub fn Library.names(self) -> List<Text> {
  claim if succeeds { result.size == @files.size and plan.are_distinct(result) }

  // Wherever the first track by name wins, that's the one with the lowest number.
  claim if succeeds { result.is_sorted() }

  names = @files.map(file => file.name)
  var seen = Set<Text>()
  for at, name in names {
    invariant plan.are_distinct(names[..at]) and every each in names[..at] { seen.has(each) }

    if seen.has(name) { fail SameName { name } }
    seen.add(name)
  }

  names
}

// A station may skip the silence that pads a file, and air anything in its place. So padding of
// half a second or more isn't part of the track.
pub fn Library.audio(self, track: Size) -> Audio {
  wav.open("{@folder}/{@files[track].file_name}").trimmed(sample_rate / 2)
}

// Returns a play's track, at its pace.
pub fn Library.as_aired(self, play: Play) -> Audio { @audio(play.track).at(play.pace) }

pub fn Library.samples(self, track: Size) -> List<i16> {
  audio = @audio(track)
  audio.read(0, audio.size)
}
