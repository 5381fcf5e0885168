// These tests run the real main on a simulated machine.
import server/scenarios { CommandResult, read_file, read_file_bytes, run_command, write_file }

const short_tune = "tempo 750\nvoice lead 50\nvoice bass 25\nlead A5 - C6\nbass A3 - -\n"

fn with_tool(scene: fn()) {
  scenarios.run(main, autostart: false, files: [("tune", short_tune)], scene)
}

fn saved(path: Str) -> List<u8> { read_file_bytes(path) else panic("{path} wasn't saved") }

fn refused(message: Str) -> CommandResult {
  CommandResult { exit_code: 1, stderr: "beeper: {message}\n" }
}

test "a tune becomes a cartridge and a sound" with scenarios {
  with_tool(() => {
    expect run_command("tune --out o").exit_code == 0
    expect saved("o/program.bin") == program.build(tune.parse(short_tune), [], 39).rom
    expect saved("o/sound.wav").size == 44 + 2 * 3 * 960
  })
}

test "the report has each note's measured pitch" with scenarios {
  with_tool(() => {
    write_file("tune", "tempo 150\nvoice lead 50\nvoice bass 25\nlead A5 - C6\nbass A1 - C0")
    summary = """
      Program  231 bytes, run for 15 frames (0.30 s)
      Loop     128 cycles on every path (37,500 Hz), with 2 x 39 for drawing
      Pitch    3 notes measured, 1 too short to measure, the worst -2.2 cents (A1 in bass)

      """
    expect run_command("tune -o o") == CommandResult { stdout: summary }
    expect read_file("o/report.txt") == summary + """

      voice  step  note  wanted Hz  measured Hz  cents
      lead      0  A5       880.00       880.08   +0.2
      lead      2  C6      1046.50      1046.51   +0.0
      bass      0  A1        55.00        54.93   -2.2
      bass      2  C0        16.35    too short      -

      """
  })
}

test "a mistake in the inputs is named, and nothing is saved" with scenarios {
  with_tool(() => {
    write_file("bad", "voice v 50\nv C4 X")
    expect run_command("bad -o o") == refused("bad:2: 'X' isn't a note such as C4, F#3 or Bb5")
    write_file("bad", "")
    expect run_command("bad -o o") == refused("bad: the tune has no voices")
    write_file("bad", "voice v 50\nv" + " C4".repeat(4100))
    expect run_command("bad -o o")
      == refused("the program doesn't fit in a cartridge of 65536 bytes")
    expect read_file_bytes("o/program.bin") is none
  })
}

test "a wrong option or a missing file exits with 2" with scenarios {
  with_tool(() => {
    expect run_command("x -o o")
      == CommandResult { exit_code: 2, stderr: "beeper: \"x\": no such file or folder\n" }
    for arguments in ["tune", "tune -o o --gap 15", "tune -o o --gap 256", "tune -o tune"] {
      expect run_command(arguments).exit_code == 2
    }
  })
}
