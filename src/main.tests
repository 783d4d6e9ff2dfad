// These tests run the real main on a simulated machine.
import server/scenarios {
  CommandResult, check_all_or_nothing, read_file, read_file_bytes, run_command, write_file,
}

const beats = """
  pattern One
  tempo 120
  swing 50
  kick  X...x...

  pattern Two
  tempo 90
  swing 62
  snare .o.X
  hat   xxxx

  pattern Three
  tempo 300
  swing 75
  crash X

  """

fn with_tool(scene: fn()) {
  scenarios.run(main, autostart: false, files: [("beats", beats)], scene)
}

fn refused(message: Str) -> CommandResult {
  CommandResult { exit_code: 2, stderr: "cassette: {message}\n" }
}

fn bytes_of(path: Str) -> List<u8> { read_file_bytes(path) else panic("the file was written") }

test "record writes as many samples as its header says" with scenarios {
  with_tool(() => {
    expect run_command("record beats -o tape") == CommandResult {}
    tape = bytes_of("tape")
    expect tape.size == 44 + 2 * (3 * 12_480 + 2 * 4410)
    expect tape.load_le32(40) == tape.size - 44
  })
}

test "record refuses bad input, and writes nothing" with scenarios {
  with_tool(() => {
    expect run_command("record x -o tape") == refused("\"x\": no such file or folder")
    expect run_command("record - -o tape", input: "\n")
      == refused("a tape holds 1 to 65,535 patterns, not 0")
    expect run_command("record - -o tape", input: "pattern a\ntempo 5")
      == refused("line 2: the tempo is a whole number from 30 to 300")
    expect read_file_bytes("tape") is none

    expect run_command("record beats -o ./beats") == refused("the output would overwrite the input")
    expect read_file("beats") == beats
  })
}

test "whatever fails, record leaves the old tape or the whole new one" with scenarios {
  with_tool(() => {
    write_file("tape", "the old tape")
    check_all_or_nothing("record beats -o tape")
  })
}
