// These tests run the real main on a simulated machine.
import server/scenarios { CommandResult, read_file, read_file_bytes, run_command, write_file }
import ./helpers { jingle, second }
import ./sounds

fn with_tool(scene: fn()) { scenarios.run(main, autostart: false, scene) }

fn failure(message: Str) -> CommandResult {
  CommandResult { exit_code: 1, stderr: "aired: {message}\n" }
}

// The station airs "one", a jingle that isn't in its library, and then most of "two".
fn with_station(scene: fn()) {
  (one, two) = (jingle(1, 3 * second), jingle(2, 4 * second))
  with_tool(() => {
    write_file("library/one.wav", wav.file_of(one))
    write_file("library/two.WAV", wav.file_of(two))
    write_file("library/notes.txt", "not a track")
    write_file("air.wav", wav.file_of(one + jingle(3, second) + two[..3 * second].list()))
    scene()
  })
}

// Returns the status, track, start and end of each row that a command prints.
fn logged(arguments: Str) -> List<Text> {
  result = run_command(arguments)
  expect result.exit_code == 0 and result.stderr == ""
  result.stdout.lines()[1..].map(line => line.split(',').list()[..4].join(" "))
}

test "scan prints the log, at any thread count" with scenarios {
  options = each("", "--threads 1", "--threads 3 --chunk 2s")
  with_station(() => {
    expect logged("scan library air.wav {options}")
      == ["ok one 0 24000", "unknown  24000 32000", "shortened two 32000 56000"]
  })
}

test "by default, a voice may drown a track for 15 seconds, wherever the chunks end"
    with scenarios {
  track = jingle(1, 29 * second)
  (hidden, options) = (each(15, 21) * second, each("", "--chunk 2s", "--chunk 12s -j 3"))
  voice = wav.quantize(sounds.talk(1, hidden))
  with_tool(() => {
    write_file("library/one.wav", wav.file_of(track))
    write_file(
      "air.wav",
      wav.file_of(track[..4 * second].list() + voice + track[4 * second + hidden..].list()),
    )
    rows = logged("scan library air.wav {options}")
    if hidden == 15 * second {
      expect rows == ["ok one 0 232000"]
    } else {
      expect rows.map(row => copy row.cut(' ').0) == ["shortened", "unknown", "shortened"]
    }
  })
}

test "where all airs at its own speed, --varispeed only adds a column" with scenarios {
  range = each("0", "4")
  with_station(() => {
    plain = run_command("scan library air.wav").stdout.lines()
    expect run_command("scan library air.wav --varispeed {range}").stdout.lines()
      == ["{plain[0]},speed", "{plain[1]},0.00", "{plain[2]},", "{plain[3]},0.00"]
  })
}

test "scan checks the log against a plan" with scenarios {
  with_station(() => {
    write_file("plan.csv", "time,track\n0:00:02,two\n")
    expect logged("scan library air.wav --plan plan.csv")
      == ["extra one 0 24000", "unknown  24000 32000", "shortened two 32000 56000"]
    expect logged("scan library air.wav --plan plan.csv --tolerance 1s") == [
      "extra one 0 24000",
      "missed two  ",
      "unknown  24000 32000",
      "extra_shortened two 32000 56000",
    ]
  })
}

test "by default, a play may be five minutes from its planned time" with scenarios {
  with_station(() => {
    write_file("plan.csv", "time,track\n0:05:00,one\n0:05:04.001,two\n")
    expect logged("scan library air.wav --plan plan.csv") == [
      "ok one 0 24000",
      "unknown  24000 32000",
      "extra_shortened two 32000 56000",
      "unrecorded two  ",
    ]
  })
}

test "a plan may say any track, and doesn't change what was heard" with scenarios {
  options = each("", "--varispeed 1")
  with_station(() => {
    write_file("plan.csv", "time,track\n0:00:00,t*\n0:00:01,*\n0:00:04,two*\n0:00:09,o*\n")
    expect logged("scan library air.wav --plan plan.csv --tolerance 2s {options}") == [
      "ok one 0 24000",
      "missed t*  ",
      "unknown  24000 32000",
      "shortened two 32000 56000",
      "unrecorded o*  ",
    ]
  })
}

test "scan says which input it can't use, and prints no log" with scenarios {
  with_station(() => {
    expect run_command("scan library x") == failure("x: no such file or folder")
    expect run_command("scan x air.wav") == failure("x: no such file or folder")
    expect run_command("scan library library/notes.txt")
      == failure("library/notes.txt: it isn't a WAV file")

    write_file("plan.csv", "time,track\n0:00:02,three\n")
    expect run_command("scan library air.wav --plan plan.csv")
      == failure("line 2 of the plan: \"three\" isn't in the library")

    write_file("empty/notes.txt", "")
    expect run_command("scan empty air.wav") == failure("the library has no .wav files")

    write_file("library/cut.wav", wav.header(5))
    expect run_command("scan library air.wav")
      == failure("library/cut.wav: it ends before its audio does")
  })
}

test "a library with two tracks of one name is refused" with scenarios {
  with_station(() => {
    write_file("library/two.wav", wav.file_of(jingle(4, second)))
    expect run_command("scan library air.wav")
      == failure("the library has two tracks named \"two\"")
  })
}

test "synth writes a library, a plan, the truth and a recording" with scenarios {
  with_tool(() => {
    expect run_command("synth s --length 2s --songs 1 --jingles 1") == CommandResult {}
    expect read_file("s/plan.csv") == "time,track\n"
    expect read_file("s/truth.csv") == "status,track,start_sample,end_sample\n"
    expect read_file_bytes("s/air.wav")?.size == 44 + 2 * 16_000
    expect read_file_bytes("s/library/song-001.wav") is not none
    expect read_file_bytes("s/library/jingle-001.wav") is not none
  })
}

test "synth leaves a folder that's in use alone" with scenarios {
  with_tool(() => {
    write_file("s/air.wav", "precious")
    expect run_command("synth s") == failure("s: the folder isn't empty")
    expect read_file("s/air.wav") == "precious"
  })
}

test "a wrong speed is named" with scenarios {
  arguments =
    each("scan a b --varispeed 4.01", "scan a b --varispeed fast", "synth s --varispeed 5")
  with_tool(() => {
    result = run_command(arguments)
    expect result.exit_code == 2 and result.stdout == "" and result.stderr.contains("varispeed")
  })
}

test "a wrong option exits with 2" with scenarios {
  arguments = each(
    "",
    "synth",
    "synth s --songs 0",
    "synth s --songs 92233720368547758",
    "synth s --jingles 1000001",
    "synth s --length -1s",
    "scan a b -j 0",
    "scan a b --chunk 0s",
  )
  with_tool(() => { expect run_command(arguments).exit_code == 2 })
}

test "a stray copy of a file doesn't take its plays" with scenarios {
  name = each("one copy", "one (1)", "one-old")
  with_station(() => {
    write_file("library/{name}.wav", wav.file_of(jingle(1, 3 * second)))
    expect logged("scan library air.wav")[0] == "ok one 0 24000"
  })
}
