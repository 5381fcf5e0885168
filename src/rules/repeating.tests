// A repeating job's rounds and erasers are drawn, paused and reported as if written by hand.
import server/scenarios { read_file_bytes }
import ../backlog { Voices, short_tune }
import ../command {
  dark_pixels, one_note, printed, refused, report_rows, run_show, saved, with_tool,
}
import ../cpu { Effect }
import ../isa { cycles_per_frame }
import ../job_parser
import ../parade
import ../program { Program }
import ../recording { Recording, build_jobs, record }
import ../repeats { Repeat }
import ../sound_loop { Gap }
import ../tracer
import ./late_jobs { expect_jobs_reported }
import ./pictures { expect_drawn_whole }
import ./urgency { expect_run_as_planned, expect_waits_one_row_at_most }

test "a stamp walks, bounces and is erased" with scenarios {
  with_tool(() => {
    ran = run_show(
      one_note,
      "bitmap a\n#.\nbitmap b\n.#\n"
        + "job w from 0 by 1 stamp a 11 0 every 2 times 4 move 3 0 bounce 10 0 7 1 erase then b",
    )
    expect ran.stdout.contains("run for 8 frames")
    expect ran.stdout.lines()[3..] == ["Drawing  7 jobs, 0 late"]
    expected: List<List<(Int, Int)>> = [
      [],
      [(11, 0)],
      [(11, 0)],
      [(15, 0)],
      [(15, 0)],
      [(13, 0)],
      [(13, 0)],
      [(11, 0)],
    ]
    expect dark_pixels() == expected
    expect report_rows().last_items(7)[1] == "w#0:erase 5 2 3 3 -"
  })
}

test "a ball that moves for 2,500 frames fits, and is whole in each" with scenarios {
  gap = each(16, 39, 255)
  with_tool(() => {
    ran = run_show(
      one_note,
      "job ball from 0 by 1 box flip 0 0 8 8 every 1 times 2500 move 3 2 bounce 0 0 128 64 erase",
      "--gap {gap}",
    )
    expect ran.stdout.contains("run for 2,501 frames")
    expect ran.stdout.lines()[3..] == ["Drawing  4,999 jobs, 0 late"]

    dark = dark_pixels()
    expect dark.size == 2501 and dark[0].is_empty() and dark[2500][0] == (57, 42)
    for pixels in dark[1..] {
      (left, top) = pixels[0]
      expect pixels == List.filled_by(64, at => (left + at % 8, top + at / 8))
    }
  })
}

test "a stamp, a box and a line repeat together, each with a subroutine of its own" with scenarios {
  tune_text = "voice lead 50\nvoice bass 25\nlead E5 - C5 -\nbass A2 - C3 -\n"
  job_text = """
    bitmap a
    #.
    ##
    bitmap b
    .#
    ##
    job w from 0 by 1 stamp a 11 58 every 2 times 6 move 3 -1 bounce 10 56 7 8 erase then b
    job sky from 0 by 30 box flip 0 0 128 56 every 2 times 2
    job rope from 3 by 4 line dark 40 63 60 57 every 1 times 3 move 5 0 erase
    """
  with_tool(() => {
    expect run_show(tune_text, job_text) == printed("""
      Program  1,015 bytes, run for 25 frames (0.50 s)
      Loop     128 cycles on every path (37,500 Hz), with 2 x 39 for drawing
      Pitch    4 notes measured, the worst +2.8 cents (C3 in bass)
      Drawing  18 jobs, 0 late
      """)
  })
}

test "jobs that are only named like repeating ones don't repeat" with scenarios {
  job_text = """
    bitmap every
    #.
    bitmap then
    .#
    job times from 0 by 1 stamp every 0 0
    job erase from 0 by 1 sprite flip then 4 0
    job f#0 from 1 by 2 box flip 0 0 128 64
    job f#1 from 2 by 3 box flip 0 0 128 64
    """
  summary = """
    Program  524 bytes, run for 7 frames (0.14 s)
    Loop     64 cycles on every path (75,000 Hz), with 1 x 39 for drawing
    Pitch    1 note measured, the worst -2.1 cents (A4 in v)
    Drawing  4 jobs, 2 late
    Late     f#0 (line 7) lacked 51,328 cycles: due in frame 2, done in frame 3
    Late     f#1 (line 8) lacked 102,691 cycles: due in frame 3, done in frame 5
    """
  with_tool(() => { expect run_show(one_note, job_text) == printed(summary) })
}

test "a mistake in a repeating job is named, and nothing is saved" with scenarios {
  with_tool(() => {
    expect run_show(
      one_note,
      "job rope from 0 by 1 line dark 20 9 10 14 every 1 times 50 move 3 -2 erase\n",
    ) == refused("jobs:1: rope#5 runs off the screen, which is 128 by 64")
    expect run_show(one_note, "job tick from 0 by 2 box flip 0 0 1 1 every 32767 times 4\n")
      == refused("jobs:1: tick#2 is due after frame 65535")
    expect run_show(one_note, """
      ; the box sticks out by one pixel
      job ball from 0 by 1 box flip 13 10 8 8 every 1 times 5 move -1 0 bounce 10 10 10 20
      """)
      == refused("jobs:2: the bounce area doesn't hold round 0")
    expect run_show(
      one_note,
      "bitmap a\n#.\nbitmap b\n.#\nbitmap c\n#.\n.#\n"
        + "job ok from 0 by 1 stamp a 0 0 every 1 times 2 then b\n"
        + "job w from 0 by 1 stamp a 8 0 every 1 times 2 then b c\n",
    ) == refused("jobs:9: the bitmap 'c' must be 2 by 1, like the job's own")
    expect read_file_bytes("o/program.bin") is none
  })
}

test "rounds that don't fit in a cartridge are refused" with scenarios {
  with_tool(() => {
    expect run_show(one_note, "job dot from 0 by 1 box flip 0 0 1 1 every 1 times 5500\n")
      == refused("the program doesn't fit in a cartridge of 65536 bytes")
  })
}

test "a list with far too many rounds is refused, but its mistakes come first" with scenarios {
  endless = "job j from 0 by 1 box flip 0 0 1 1 every 1 times 65535 erase\n".repeat(2000)
  with_tool(() => {
    expect run_show(one_note, endless)
      == refused("the program doesn't fit in a cartridge of 65536 bytes")
    expect run_show(one_note, endless + "job k from 0 by 2 box flip 0 0 1 1 every 1 times 65535")
      == refused("jobs:2001: k#65534 is due after frame 65535")
    expect read_file_bytes("o/program.bin") is none
  })
}

test "late rounds get one Late line, and each is in the report" with scenarios {
  with_tool(() => {
    // Each takes 2 gaps and then 44 for each row, and is done 14 cycles into the last.
    lacked = [1, 2, 3].map(rounds => (rounds * (2 + 64 * 44 - 1500) - 1) * 39 + 14)
    ran = run_show(one_note, "job flash from 0 by 1 box flip 0 0 128 64 every 1 times 3")
    expect ran.stdout.lines()[3..] == [
      "Drawing  3 jobs, 3 late",
      "Late     flash#2 (line 1) lacked 154,181 cycles: due in frame 3, done in frame 6, the worst of 3 late",
    ]

    expect report_rows().last_items(3) == [
      "flash#0 1 0 1 2 {lacked[0]}",
      "flash#1 1 1 2 4 {lacked[1]}",
      "flash#2 1 2 3 6 {lacked[2]}",
    ]
  })
}

test "the report says what the saved cartridge really does with each round and eraser" (
  seed: u32,
  voices: Voices,
  gap: Gap,
) with scenarios {
  job_text = parade.generate(seed).repeating
  with_tool(() => {
    ran = run_show(backlog.short_tune_text(voices), job_text, "--gap {gap}")
    expect_jobs_reported(job_text, ran)
  })
}

test "in the generated parades, rounds, erasers and other jobs all pause and run late" {
  gap = each(16, 39, 255)
  var paused = Set<(Bool, Bool)>(), late = Set<(Bool, Bool)>()
  for seed in 0..20 {
    run = record(build_jobs(parade.generate(u32(seed)).repeating, 1, gap))
    for stint in run.built.plan.stints {
      job = run.built.job_list[stint.task]
      kind = (job.is_repeated, job.name.ends_with(":erase"))
      if stint.rows.first > 0 { paused.add(kind) }
      if run.outcome.finishes[stint.task] > Int(job.deadline) * cycles_per_frame { late.add(kind) }
    }
  }

  expect paused.size == 3 and late.size == 3
}

fn paints_by_job(run: Recording) -> List<List<Effect>> {
  seen = tracer.run(run.built.rom, run.screens.size * cycles_per_frame)
  backlog.paints(seen, run.built.job_list).map(painted => painted.map(each => each.effect))
}

test "a repeating job paints what it would if written by hand, and leaves the same picture" (
  seed: u32,
  voices: Voices,
  gap: Gap,
) {
  repeating = record(build_jobs(parade.generate(seed).repeating, voices, gap))
  by_hand = record(build_jobs(parade.generate(seed).by_hand, voices, 39))
  expect_drawn_whole(repeating)
  expect paints_by_job(repeating) == paints_by_job(by_hand)
  expect repeating.screens.last() == by_hand.screens.last()
}

test "jobs that share code are drawn whole and as planned, among those that don't" (
  seed: u32,
  voices: Voices,
  gap: Gap,
) {
  var entries = job_parser.parse(backlog.lanes_text(seed))
  for edit entry in entries {
    if entry.job.line % 2 == 0 { entry.repeat = Repeat { interval: 1, times: 1 } }
  }

  run = record(program.build(short_tune(voices), entries, gap))
  expect_drawn_whole(run)
  expect_run_as_planned(run.built)
}

test "rounds and erasers run and pause by the same rules as other jobs" (
  seed: u32,
  voices: Voices,
  gap: Gap,
) {
  job_text = parade.generate(seed).repeating
  expect_run_as_planned(build_jobs(job_text, voices, gap))
  expect_waits_one_row_at_most(job_text, voices, gap)
}

test "a round starts and gives way on time, wherever in a slot or a row a frame is shown" {
  set_time_limit(120s)
  (width, count) = each((1, 50), (127, 1))
  job_text = "job scenery from 1 by 9 box flip 1 0 {width} 64 every 1 times 1\n".repeat(count)
    + "job ball from 2 by 3 box dark 0 0 1 2 every 1 times 2"
  for gap in 16..=255 {
    expect_run_as_planned(build_jobs(job_text, 1, gap))
    expect_waits_one_row_at_most(job_text, 1, gap)
  }
}
