// The command itself: the files that it reads and saves, and how it exits. What it makes of them is
// tested in src/rules, a rule to a file.
import server/scenarios { CommandResult, read_file, read_file_bytes, run_command, write_file }
import ./backlog
import ./command { duet, one_note, printed, refused, run_show, saved, saved_text, with_tool }

test "a tune becomes a cartridge, a sound and a film" with scenarios {
  with_tool(() => {
    expect run_command("tune --out o").exit_code == 0
    expect saved("o/program.bin") == program.build(tune.parse(duet), [], 39).rom
    expect saved("o/sound.wav").size == 44 + 2 * 3 * 960
    expect saved("o/frames.gif").starts_with("GIF89a")
  })
}

test "the saved listing has all of the saved cartridge's code" (seed: u32, gap: Gap)
    with scenarios {
  with_tool(() => {
    write_file("jobs", backlog.job_text(seed))
    expect run_command("tune jobs -o o --gap {gap}").exit_code == 0
    rom = saved("o/program.bin")
    listed = saved_text("o/program.txt")

    // The code begins with the sound loop, and goes on to the end.
    var address = Int(rom.load_le16(0))
    for line in listed.lines()[1..] {
      if line.is_empty() { continue }
      expect line[..4].parse_digits(16) == address
      for byte in line[6..22].words() {
        expect byte.parse_digits(16) == Int(rom[address])
        address += 1
      }
    }

    expect address == rom.size
  })
}

test "a mistake in the inputs is named, and nothing is saved" with scenarios {
  with_tool(() => {
    write_file("bad", "voice v 50\nv C4 X")
    expect run_command("bad -o o") == refused("bad:2: 'X' isn't a note such as C4, F#3 or Bb5")
    write_file("bad", "")
    expect run_command("bad -o o") == refused("bad: the tune has no voices")
    write_file("bad", "voice v 50\nv" + " C4".repeat(4100))
    expect run_command("bad -o o")
      == refused("the program doesn't fit in a cartridge of 65536 bytes")
    write_file("jobs", "\njob j from 0 by 1 stamp b 0 0")
    expect run_command("tune jobs -o o")
      == refused("jobs:2: there's no bitmap named 'b' above this line")
    expect read_file_bytes("o/program.bin") is none
  })
}

test "a mistake in the jobs is named before one in the tune" with scenarios {
  with_tool(() => {
    expect run_show("voice v 50\nv X", "job j from 0 by 1 stamp b 0 0")
      == refused("jobs:1: there's no bitmap named 'b' above this line")
  })
}

test "a wrong option or a missing file exits with 2" with scenarios {
  with_tool(() => {
    expect run_command("x -o o")
      == CommandResult { exit_code: 2, stderr: "beeper: \"x\": no such file or folder\n" }
    for arguments in ["tune", "tune -o o --gap 15", "tune -o o --gap 256", "tune -o tune"] {
      expect run_command(arguments).exit_code == 2
    }
  })
}

test "an input is never overwritten" with scenarios {
  name = each("program.txt", "report.txt")
  with_tool(() => {
    expected = refused("{name} is an input, so choose another folder for --out")
    write_file(name, duet)
    expect run_command("{name} -o .") == expected
    job_text = each("; no jobs", "job dot from 0 by 1 box dark 0 0 1 1\n")
    write_file(name, job_text)
    expect run_command("tune {name} -o .") == expected
    expect read_file(name) == job_text and read_file("program.bin") is none
  })
}

test "a job after a comment that ends in CR alone is drawn" with scenarios {
  with_tool(() => {
    expect run_show(one_note, "; jobs\rjob a from 0 by 1 box dark 0 0 1 1") == printed("""
      Program  169 bytes, run for 7 frames (0.14 s)
      Loop     64 cycles on every path (75,000 Hz), with 1 x 39 for drawing
      Pitch    1 note measured, the worst -2.1 cents (A4 in v)
      Drawing  1 job, 0 late
      """)
  })
}

test "lines may end in LF, CR LF or CR, in any mix, and each counts as one" with scenarios {
  with_tool(() => {
    write_file("tune", "; a tune\rtempo 150\r\nvoice v 50 ; the lead\rv A4 - C5\nv E5\r")
    write_file(
      "jobs",
      "bitmap dot\r#.\r.#\r\r\njob dot from 0 by 1 stamp dot 0 0\n\r"
        + "job flash from 1 by 2 box flip 0 0 128 64\r",
    )
    summary = """
      Program  383 bytes, run for 20 frames (0.40 s)
      Loop     64 cycles on every path (75,000 Hz), with 1 x 39 for drawing
      Pitch    3 notes measured, the worst -2.2 cents (A4 in v)
      Drawing  2 jobs, 1 late
      Late     flash (line 7) lacked 51,328 cycles: due in frame 2, done in frame 3
      """
    expect run_command("tune jobs -o o") == printed(summary)

    write_file("bad", "; a tune\rvoice v 50\r\n\rv A4\nv H4\r")
    expect run_command("bad -o o") == refused("bad:5: 'H4' isn't a note such as C4, F#3 or Bb5")
  })
}
