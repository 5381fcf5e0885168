// Which notes are accepted, and that each is heard and reported at the pitch that it was played at.
import server/scenarios { read_file, read_file_bytes, run_command, write_file }
import ../backlog { Voices }
import ../command { printed, refused, replay, report_rows, run_show, saved, with_tool }
import ../cpu
import ../ear
import ../program { Program }
import ../recording { record }
import ../score
import ../sound_loop { Gap }
import ../source { Mistake }
import ../tune

test "C0, Cb1 and Db9 are notes" with scenarios {
  summary = """
    Program  184 bytes, run for 113 frames (2.26 s)
    Loop     64 cycles on every path (75,000 Hz), with 1 x 39 for drawing
    Pitch    3 notes measured, the worst -35.3 cents (C0 in v)
    Drawing  0 jobs, 0 late
    """
  with_tool(() => {
    write_file("a.tune", "voice v 50\nv C0 - - - - - - - | Cb1 - - - - - - - | Db9 -\n")
    expect run_command("a.tune --out show") == printed(summary)
  })
}

test "Cb0 is a mistake, and nothing is saved" with scenarios {
  with_tool(() => {
    write_file("a.tune", "voice v 50\nv C4 -\nv Cb0 -\n")
    expect run_command("a.tune --out show")
      == refused("a.tune:3: Cb0 is too low, since notes begin at C0")
    expect read_file_bytes("show/program.bin") is none
  })
}

test "a note that the speaker can't play is refused, though the loop is quick enough"
    with scenarios {
  with_tool(() => {
    write_file("high", "voice v 50\nv C#9\nv A9")
    expect run_command("high -o o")
      == refused("high:3: A9 is too high for the speaker, which plays up to 9000 Hz")
  })
}

test "the first note above the speaker's range, or above half of the loop's rate, is refused"
    with scenarios {
  four_voices = "voice a 50\nvoice b 50\nvoice c 50\nvoice d 50\na C7\nb D7\n"
  with_tool(() => {
    expect run_show("voice v 50\nv C#9\nv D9\n")
      == refused("tune:3: D9 is too high for the speaker, which plays up to 9000 Hz")
    expect run_show(four_voices, options: "--gap 255") == refused(
      "tune:6: D7 is too high for a loop of 1120 cycles. Try fewer voices or a shorter gap"
    )
  })
}

type Key = Int where -58 <= it <= 63  // From Cb0 to B#9

// A note brings overtones with it, and a slow loop whines, but those are all above it. A louder
// tone below it would be heard in its place. score.tests says which notes may be refused.
fn expect_heard_or_refused(key: Key, voices: Voices, pulse: tune.Pulse, gap: Gap) {
  var band = List.filled(voices, tune.Voice { name: "v", pulse, steps: 1 })
  band[0].notes.push(tune.Note { name: "n", key, start: 0, end: 1, line: 1 })
  run = record(program.build(tune.Tune(30, band), [], gap)) catch Mistake(_) { return }

  reported = run.outcome.readings[0][0].hz() else panic("the note is long enough")

  // The cone has settled after 3 frames. The margin is a quarter tone, and the ear's own.
  margin = 0.03 * reported + 2.0 * ear.hz_per_line
  expect (ear.loudest_hz(run.samples[3 * 960..], reported + margin) - reported).abs() <= margin
}

test "every note that's accepted is heard at its reported pitch" {
  expect_heard_or_refused(each(-58..=63), each(1, 4), 50, 39)
}

test "a note that's accepted is heard at its reported pitch, in any loop" (
  key: Key,
  voices: Voices,
  pulse: tune.Pulse,
  gap: Gap,
) {
  expect_heard_or_refused(key, voices, pulse, gap)
}

test "a note is measured at the pitch that its counter gives" (
  voices: Voices,
  pulse: tune.Pulse,
  gap: Gap,
) {
  var text = "tempo 250\n"
  for voice in 0..voices {
    text.add("voice v{voice} {pulse}\nv{voice} A{voice + 2} - C#{voice + 3}\n")
  }

  built = program.build(tune.parse(text), [], gap)
  outcome = record(built).outcome
  for voice, own in built.notes {
    for index, note in own {
      cue = note.cue

      // The first and last waves can each begin up to a pass late, and those at the ends are lost.
      exact = score.hz_of(cue.step, built.pace.period)
      passes = cue.end - cue.start - 2 * (65_536 / Int(cue.step) + 2)
      measured = outcome.readings[voice][index].hz() else panic("the note is long enough")
      expect (measured - exact).abs() <= exact / F64(passes)
    }
  }
}

test "the report has each note's measured pitch" with scenarios {
  with_tool(() => {
    write_file("tune", "tempo 150\nvoice lead 50\nvoice bass 25\nlead A5 - C6\nbass A1 - C0")
    summary = """
      Program  231 bytes, run for 15 frames (0.30 s)
      Loop     128 cycles on every path (37,500 Hz), with 2 x 39 for drawing
      Pitch    3 notes measured, 1 too short to measure, the worst -2.2 cents (A1 in bass)
      Drawing  0 jobs, 0 late
      """
    expect run_command("tune -o o") == printed(summary)
    expect read_file("o/report.txt") == """
      {summary}

      voice  step  note  wanted Hz  measured Hz  cents
      lead      0  A5       880.00       880.08   +0.2
      lead      2  C6      1046.50      1046.51   +0.0
      bass      0  A1        55.00        54.93   -2.2
      bass      2  C0        16.35    too short      -

      job  line  from  by  done  cycles lacked

      """
  })
}

const note_names: List<Text> = ["C0", "E1", "A2", "F#3", "C4", "Bb5", "C7"]

type NoteChoice = Int where 0 <= it < 7
type Part { pulse: tune.Pulse, notes: [NoteChoice; 2] }
type Band = List<Part> where 1 <= it.size <= 4

// The cycles at which a voice's waves begin, in the passes after `start` and before `end`.
fn wave_starts(levels: [cpu.Signal], voice: Int, voices: Int, start: Int, end: Int) -> List<Int> {
  var found = List<Int>()
  for pass in start + 1..end {
    (before, now) = (levels[(pass - 1) * voices + voice], levels[pass * voices + voice])
    if before.effect == :speaker(false) and now.effect == :speaker(true) { found.push(now.cycle) }
  }

  found
}

test "the reported pitches are those that the saved cartridge plays" (
  parts: Band,
  seed: u32,
  gap: Gap,
) with scenarios {
  var text = "tempo 100\n"
  for voice, part in parts {
    text.add(
      "voice v{voice} {part.pulse}\nv{voice} {note_names[part.notes[0]]} {note_names[part.notes[1]]}\n"
    )
  }

  with_tool(() => {
    seen = replay(run_show(text, backlog.job_text(seed), "--gap {gap}"))
    levels = seen.signals.filter(signal => signal.effect is :speaker(_))
    rows = report_rows()
    period = parts.size * (25 + gap)
    for voice, part in tune.parse(text).voices {
      for step, note in part.notes {
        // A step lasts for 720,000 cycles, and a note for seven eighths of that.
        start = step * 720_000
        waves = wave_starts(levels, voice, parts.size, start / period, (start + 630_000) / period)
        var measured = "too short -"
        if waves.size >= 2 {
          hz = F64((waves.size - 1) * 4_800_000) / F64(waves[waves.size - 1] - waves[0])
          cents = 1200.0 * (hz / note.hz()).log2()
          measured =
            "{hz.to_fixed(2)} {if cents < 0.0 { "-" } else { "+" }}{cents.abs().to_fixed(1)}"
        }

        expect rows.has("v{voice} {step} {note.name} {note.hz().to_fixed(2)} {measured}")
      }
    }
  })
}
