// The command line, and the files that each command reads and writes.
import cli
import cores
import io
import parallel
import system
import ./libraries { Library }
import ./log
import ./plan
import ./scan
import ./speeds { Range }
import ./station { Station }
import ./timecode
import ./wav

// Finds known songs and jingles in a station's audio, and checks them against its plan.
data Options {
  threads: Count?,  // use at most N threads, and not one for each core
  command: Command,
}

type Command =
  | scan(library: cli.File, recording: cli.File, Scan)  // print the play log of RECORDING, as CSV
  | synth(folder: cli.File, Synth)  // make up a library, a plan and a recording in FOLDER

data Scan {
  plan: cli.File?,  // mark what differs from this CSV file of times and tracks
  tolerance: Length = 5m,  // how far from its planned time a play may start
  talk_over: Length = 15s,  // how long a voice may hide a track without ending its play
  chunk: Chunk = 30m,  // how much of the recording a thread takes at a time
  varispeed: Range?,  // also find tracks that air up to PERCENT fast or slow, and log each speed
}

data Synth {
  length: Length = 1h,   // how long the recording is, such as 168h for a week
  songs: Tracks = 40,    // songs in the library
  jingles: Tracks = 10,  // jingles in the library
  seed: Int = 1,         // the same seed makes the same station
  varispeed: Range?,     // air about half of the songs and some jingles up to PERCENT fast or slow
}

type Count = Int where it >= 1, "must be at least 1"
type Tracks = Int where 1 <= it <= 1_000_000, "must be from 1 to a million"
type Length = Duration where it >= 0s, "can't be negative"
type Chunk = Duration where it >= 1ms, "must be at least 1ms"

type NoTracks {}

Options is cli.Cli { threads as "-j --threads N", command as "COMMAND" }
Scan is cli.Cli { varispeed as "--varispeed PERCENT" }
Synth is cli.Cli { varispeed as "--varispeed PERCENT" }

fn print_log(folder: Path, recording: Path, options: Scan) {
  // A scan changes no file.
  claim never uses files except [files.read]

  (library, air) = (Library.open(folder), wav.open(recording))
  names = library.names()
  if names.is_empty() { fail NoTracks {} }

  planned = options.plan.map(file => plan.parse(io.read_text(file.path()), names))
  settings = scan.Settings {
    chunk: timecode.samples_in(options.chunk),
    talk_over: timecode.samples_in(options.talk_over),
    range: options.varispeed,
  }

  found = scan.find_plays(library, air, settings)
  rows = log.rows(found, planned, names, timecode.samples_in(options.tolerance), air.size)
  io.write_stdout(log.to_csv(rows, names, options.varispeed is not none))
}

// How many blocks are rendered before they're written. This bounds the memory that synth uses.
const blocks_per_batch = 8

fn synth(folder: Path, options: Synth) {
  // Tracks that were left by an earlier station would pass for this one's.
  io.make_folders(folder)
  if not io.list_names(folder).is_empty() { fail io.error(folder, :not_empty) }

  size = timecode.samples_in(options.length)
  made = Station.new(options.seed, options.songs, options.jingles, size, options.varispeed)
  io.make_folders("{folder}/library")
  _ = cores.map(made.library, track => {
    io.save("{folder}/library/{track.name}.wav", wav.file_of(track.samples()), durable: false)
  })

  io.save("{folder}/plan.csv", made.plan, durable: false)
  io.save("{folder}/truth.csv", made.truth, durable: false)
  io.save_with("{folder}/air.wav", durable: false, fill: add => {
    add(wav.header(size))
    for batch in List.filled_by(made.block_count(), n => n).chunks(blocks_per_batch) {
      for bytes in parallel.map(batch, n => wav.encode(made.render_block(n))) { add(bytes) }
    }
  })
}

fn run(options: Options) {
  if options.threads is some(threads) { cores.at_most(threads) }
  match options.command {
    :scan(library, recording, settings) => print_log(library.path(), recording.path(), settings)
    :synth(folder, settings) => synth(folder.path(), settings)
  }
}

fn main() -> u8 {
  options = cli.read<Options>("aired") catch e { return cli.report(e) }
  run(options) catch e {
    message: Text = match e {
      io.Error(error) => error.unquoted()
      wav.BadAudio(bad) => "{bad.path}: {bad.problem.message}"
      plan.BadPlan(bad) => "line {bad.line} of the plan: {bad.message}"
      libraries.SameName(same) => "the library has two tracks named \"{same.name}\""
      NoTracks(_) => "the library has no .wav files"
    }

    return io.report(1, "aired: {system.unquoted_line(message)}")
  }

  0
}
