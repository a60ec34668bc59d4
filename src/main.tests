// These tests run the real main on a simulated machine.
import server/scenarios { CommandResult, read_file, read_file_bytes, run_command, write_file }

fn with_tool(scene: fn()) { scenarios.run(main, autostart: false, scene) }

fn failure(message: Str) -> CommandResult {
  CommandResult { exit_code: 1, stderr: "aired: {message}\n" }
}

test "synth writes a library, a plan, the truth and a recording" with scenarios {
  with_tool(() => {
    expect run_command("synth s --length 2s --songs 1 --jingles 1") == CommandResult {}
    expect read_file("s/plan.csv") == "time,track\n"
    expect read_file("s/truth.csv") == "status,track,start_sample,end_sample\n"
    expect read_file_bytes("s/air.wav")?.size == 44 + 2 * 16_000
    expect read_file_bytes("s/library/song-001.wav") is not none
    expect read_file_bytes("s/library/jingle-001.wav") is not none
  })
}

test "synth leaves a folder that's in use alone" with scenarios {
  with_tool(() => {
    write_file("s/air.wav", "precious")
    expect run_command("synth s") == failure("s: the folder isn't empty")
    expect read_file("s/air.wav") == "precious"
  })
}

test "a wrong option exits with 2" with scenarios {
  arguments = each("", "synth", "synth s --songs 0", "synth s --length -1s", "synth s -j 0")
  with_tool(() => { expect run_command(arguments).exit_code == 2 })
}
