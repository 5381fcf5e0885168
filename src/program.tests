import ./backlog { jobs_in }
import ./cpu { Signal }
import ./job_parser
import ./parade
import ./recording { signals_of }
import ./repeats { Repeat }
import ./sketches { Sketch }
import ./tracer

table Step | word: Str {
  low      | "A2"
  middle   | "C#5"
  high     | "C7"
  hold     | "-"
  rest     | "."
}

type Part { pulse: tune.Pulse, steps: [Step; 4] }
type Band = List<Part> where 1 <= it.size <= 4

fn quick_tune(parts: Band) -> Tune {
  var text = "tempo 1000\n"
  for index, part in parts {
    text.add(
      "voice v{index} {part.pulse}\nv{index} {part.steps.map(step => step.word).join(" ")}\n"
    )
  }

  tune.parse(text)
}

test "the speaker follows a plain model of the voices, to the cycle" (parts: Band, gap: Gap) {
  built = build(quick_tune(parts), [], gap)
  passes = 5 * 72_000 / Int(built.pace.period)
  var expected = List<Signal>()
  for pass in 0..passes {
    for voice, own in built.notes {
      var is_on = false
      if own.first_where(each => each.cue.start <= pass < each.cue.end) is some(note) {
        cue = note.cue
        is_on = (note.phase + (pass - cue.start) * cue.step) % 65_536 < cue.width
      }

      expected.push(Signal {
        cycle: (pass * parts.size + voice) * (25 + gap) + 6,
        effect: :speaker(is_on),
      })
    }
  }

  expect signals_of(built, passes) == expected
}

test "a lone voice's counter starts at 0, and moves only in its notes" (part: Part, gap: Gap) {
  notes = build(quick_tune([part]), [], gap).notes[0]
  expect steering.first_counter(notes) == 0
  expect steering.tones(notes).all(tone => tone.width > 0 or tone.step == 0)
}

// Each instruction of the sound loop, by its distance from the loop's start.
fn sound_code(built: Program) -> List<(Int, isa.Op)> {
  chart = built.power_on().chart
  var found = List<(Int, isa.Op)>()
  for address, charted in chart.cells {
    if charted is some(cell) and cell.place is :sound(_) {
      found.push((address - chart.loop_start, cell.op))
    }
  }

  found
}

// Few enough to fit in a cartridge, even in the longest gaps.
type Shapes = List<Sketch> where it.size <= 20

// This is the condition under which src/same_sound.stet proves that two cartridges sound alike.
fn expect_same_music(parts: Band, entries: [Entry], gap: Gap) {
  alone = build(quick_tune(parts), [], gap)
  woven = build(quick_tune(parts), entries, gap)
  expect woven.pace == alone.pace and sound_code(woven) == sound_code(alone)

  // If a job repeats, the drawing's last register points to its table.
  alike = if entries.all(entry => entry.repeat is none) { 32 } else { 31 }
  expect cpu.power_on(woven.rom).registers[..alike] == cpu.power_on(alone.rom).registers[..alike]

  // By this time, each voice has loaded its last rest, which leads only to itself.
  loads = tracer.run(alone.rom, 5 * 72_000).loads
  expect loads.is_empty() == alone.notes.all(own => own.is_empty())
  for address in loads { expect woven.rom.le16(address) == alone.rom.le16(address) }
}

fn job_for(sketch: Sketch) -> Job {
  Job { name: "j", line: 1, from: jobs.Start { frame: 0 }, deadline: 1, shape: sketch.shape() }
}

test "a tune's cartridges have the same music, whatever the jobs" (
  parts: Band,
  shapes: Shapes,
  gap: Gap,
) {
  expect_same_music(parts, shapes.map(sketch => Entry { job: job_for(sketch) }), gap)
}

test "a tune's cartridges have the same music, however the jobs repeat" (
  parts: Band,
  seed: u32,
  gap: Gap,
) {
  expect_same_music(parts, job_parser.parse(parade.generate(seed).repeating), gap)
}

test "a note that outlasts its timer goes on without a break" {
  built = build(tune.parse("tempo 20\nvoice v 50\nv A4"), [], 16)
  cue = built.notes[0][0].cue
  expect cue.end > 65_535
  for pass, signal in signals_of(built, cue.end) {
    expect signal.effect == :speaker((pass + 1) * cue.step % 65_536 < 32_768)
  }
}

test "a voice stays silent after its last note" {
  signals = signals_of(build(tune.parse("tempo 1000\nvoice v 50\nv A4"), [], 16), 140_000)
  expect signals[1600..].all(signal => signal.effect == :speaker(false))
}

test "a tune that doesn't fit in a cartridge is refused" {
  // The header has 68 bytes, a note and its rest 16, the loop 47, and the idle drawing 5.
  expect build(tune.parse("voice v 50\nv" + " A4".repeat(4088)), [], 39).rom.size
    == 68 + 16 * 4088 + 47 + 5
  expect build(
    tune.parse("voice v 50\nv" + " A4".repeat(each(4089, 5000))),
    [],
    39,
  ) fails TooLarge {}
}

test "jobs that don't fit in a cartridge are refused" {
  too_many = job_parser.parse("job j from 0 by 1 box dark 0 0 1 1\n".repeat(3000))
  expect build(tune.parse("voice v 50"), too_many, 39) fails TooLarge {}
}

test "a bitmap is stored once" {
  job_list = jobs_in("bitmap b\n#.\n.#\n" + "job j from 0 by 1 stamp b 0 0\n".repeat(3))
  var rom = List<u8>()
  _ = compile_jobs(edit rom, job_list, 39)
  expect rom == [0, 0x80, 0, 0x40]
}

// The stamp, which takes several frames, pauses in each of them.
fn pausing_jobs() -> List<Entry> {
  var text = "bitmap b\n" + "{"#..".repeat(42)}\n".repeat(64) + "job s from 0 by 99 stamp b 0 0\n"
  for from in 1..=3 {
    text.add("job dot from {from} by {from + 1} box flip 127 0 1 1\n")
  }

  job_parser.parse(text)
}

test "a bitmap is stored once, however often its job pauses" {
  var rom = List<u8>()
  plan = compile_jobs(edit rom, pausing_jobs().map(entry => entry.job), 39).plan
  expect plan.stints.map(stint => stint.task) == [0, 1, 0, 2, 0, 3, 0]
  expect rom.size == 64 * 16
}

test "jobs whose pauses don't fit in a cartridge are refused" {
  // A note and its rest take 16 bytes.
  room = rom_limit - build(tune.parse("voice v 50\nv A4"), pausing_jobs(), 39).rom.size
  longest = "voice v 50\nv A4" + " A4".repeat(room / 16)
  expect build(tune.parse(longest), pausing_jobs(), 39).rom.size > rom_limit - 16
  expect build(tune.parse(longest + " A4"), pausing_jobs(), 39) fails TooLarge {}
}

test "jobs that share code take 12 bytes for each stint" {
  var rom = List<u8>(), unpaused = List<u8>()
  job_list = pausing_jobs().map(entry => Job { ..entry.job, is_repeated: true })
  compiled = compile_jobs(edit rom, job_list, 39)
  expect compiled.plan.stints.size == 7 and compiled.code.size + compiled.call_table.size == 7 * 12

  _ = compile_jobs(edit unpaused, [job_list[0], Job { ..job_list[1], deadline: 99 }], 39)
  expect rom == unpaused
}

type Rounds = Int where 2 <= it <= 50

test "each further round and eraser takes 12 bytes, whatever the shape and the gap" (
  sketch: Sketch,
  times: Rounds,
  erases: Bool,
  gap: Gap,
) {
  sizes = [2, times].map(rounds => {
    entry = Entry { job: job_for(sketch), repeat: Repeat { interval: 1, times: rounds, erases } }
    build(tune.parse("voice v 50"), [entry], gap).rom.size
  })

  expect sizes[1] - sizes[0] == (times - 2) * if erases { 24 } else { 12 }
}

test "once each bitmap has had its turn, moving and pausing take 12 bytes a stint" (
  seed: u32,
  gap: Gap,
) {
  var entries = job_parser.parse(parade.generate(seed).repeating)
    .filter(entry => entry.repeat?.bounce is not none)
  fixed_costs = [3, 20].map(times => {
    for edit entry in entries {
      if edit entry.repeat is some(repeat) { repeat.times = times }
    }

    built = build(tune.parse("voice v 50"), entries, gap)
    built.rom.size - 12 * built.plan.stints.size
  })

  expect fixed_costs[0] == fixed_costs[1]
}

fn build_dots(times: Int) -> Program {
  build(
    tune.parse("voice v 50"),
    job_parser.parse("job j from 0 by 1 box flip 0 0 1 1 every 1 times {times}"),
    39,
  )
}

test "rounds are refused only when there's no room for them" {
  most = 1 + (rom_limit - build_dots(1).rom.size) / 12
  expect build_dots(most).rom.size > rom_limit - 12
  for times in most + 1..most + 30 { expect build_dots(times) fails TooLarge {} }
}
