// The most urgent job is drawn next, and a less urgent one pauses for it within a row.
import server/scenarios
import ../backlog { Voices, Wishes, jobs_for, place, short_tune }
import ../command { one_note, printed, report_rows, run_show, saved, with_tool }
import ../cpu { Effect }
import ../isa { cycles_per_frame }
import ../job_parser
import ../jobs { Job }
import ../program { Program }
import ../recording { build_jobs }
import ../sketches { row_of, strokes }
import ../sound_loop { Gap }
import ../tracer
import ../viewer
import ./late_jobs { expect_jobs_reported }

test "a job with time to spare gives way to an urgent one" with scenarios {
  with_tool(() => {
    job_text = "job sky from 0 by 100 box dark 0 0 128 56\njob ball from 1 by 2 box dark 0 58 4 4"
    ran = run_show(one_note, job_text, "--gap 16")
    expect ran.stdout.lines()[3..] == ["Drawing  2 jobs, 0 late"]
    expect report_rows().last_items(2) == ["sky 1 0 100 4 -", "ball 2 1 2 2 -"]
    expect_jobs_reported(job_text, ran)

    shown = viewer.frames(saved("o/frames.gif"))[2].pixels
    expect shown[128 * 56..].count(is_dark => is_dark) == 4 * 4
    expect 0 < shown[..128 * 56].count(is_dark => is_dark) < 128 * 56
  })
}

test "a job that took another's place pauses in its turn" with scenarios {
  with_tool(() => {
    job_text = """
      job sky  from 0 by 100 box dark 0 0 128 24
      job sea  from 1 by 6   box flip 0 24 128 32
      job ball from 2 by 3   box dark 0 58 4 4
      """
    ran = run_show(one_note, job_text, "--gap 16")
    expect ran == printed("""
      Program  500 bytes, run for 7 frames (0.14 s)
      Loop     41 cycles on every path (117,073 Hz), with 1 x 16 for drawing
      Pitch    1 note measured, the worst -2.1 cents (A4 in v)
      Drawing  3 jobs, 0 late
      """)
    expect report_rows().last_items(3) == ["sky 1 0 100 4 -", "sea 2 1 6 3 -", "ball 3 2 3 3 -"]
    expect_jobs_reported(job_text, ran)
  })
}

test "a job doesn't pause for one that's only as urgent" with scenarios {
  job_text = "job sky from 0 by 2 box dark 0 0 128 56\njob ball from 1 by 2 box dark 0 58 4 4\n"
  with_tool(() => {
    expect run_show(one_note, job_text, "--gap 16") == printed("""
      Program  284 bytes, run for 7 frames (0.14 s)
      Loop     41 cycles on every path (117,073 Hz), with 1 x 16 for drawing
      Pitch    1 note measured, the worst -2.1 cents (A4 in v)
      Drawing  2 jobs, 2 late
      Late     sky (line 1) lacked 41,561 cycles: due in frame 2, done in frame 4
      Late     ball (line 2) lacked 41,961 cycles: due in frame 2, done in frame 4
      """)
  })
}

test "a job doesn't pause for one that's to be painted over it" with scenarios {
  job_text = "job sky from 0 by 100 box dark 0 0 128 56\njob ball from 1 by 2 box flip 0 54 4 4\n"
  with_tool(() => {
    expect run_show(one_note, job_text, "--gap 16") == printed("""
      Program  284 bytes, run for 7 frames (0.14 s)
      Loop     41 cycles on every path (117,073 Hz), with 1 x 16 for drawing
      Pitch    1 note measured, the worst -2.1 cents (A4 in v)
      Drawing  2 jobs, 1 late
      Late     ball (line 2) lacked 41,961 cycles: due in frame 2, done in frame 4
      """)
  })
}

test "a job that's as urgent as one to be painted over it doesn't pause for their equal"
    with scenarios {
  job_text = """
    job sky from 0 by 100 box dark 0 0 128 56
    job ball from 1 by 3 box dark 0 58 4 4
    job moon from 2 by 3 box light 8 8 4 4
    """
  with_tool(() => {
    expect run_show(one_note, job_text, "--gap 16") == printed("""
      Program  358 bytes, run for 7 frames (0.14 s)
      Loop     41 cycles on every path (117,073 Hz), with 1 x 16 for drawing
      Pitch    1 note measured, the worst -2.1 cents (A4 in v)
      Drawing  3 jobs, 2 late
      Late     ball (line 2) lacked 4,502 cycles: due in frame 3, done in frame 4
      Late     moon (line 3) lacked 4,902 cycles: due in frame 3, done in frame 4
      """)
  })
}

test "in the generated lanes, jobs of each kind pause, some often, and some while another is paused" {
  gap = each(16, 39, 255)
  var kinds = Set<Text>(), most_pauses = 0, most_paused = 0
  for seed in 0..20 {
    entries = job_parser.parse(backlog.lanes_text(u32(seed)))
    var pauses = Map<Int, Int>()  // For each job that has begun, and isn't done
    for stint in program.build(short_tune(1), entries, gap).plan.stints {
      shape = entries[stint.task].job.shape
      if stint.rows.end == shape.row_count() {
        _ = pauses.swap_remove(stint.task)
        continue
      }

      kinds.add(match shape {
        :sprite(_, none, _, _) => "sprite"
        :sprite(_, _, _, _) => "stamp"
        else => "box"
      })

      pauses.increment(stint.task)
      most_pauses = max(most_pauses, pauses[stint.task])
      most_paused = max(most_paused, pauses.size)
    }
  }

  expect kinds.size == 3 and most_pauses >= 3 and most_paused >= 2
}

// A job is as urgent as any that has to be painted over it, or over one of those.
fn urgencies(job_list: [Job]) -> List<u16> {
  var urgency = job_list.map(job => job.deadline)
  for _ in job_list {
    for i, under in job_list {
      for j, over in job_list {
        (a, b) = (under.shape.area(), over.shape.area())
        is_shared = max(a.left, b.left) <= min(a.right, b.right)
          and max(a.top, b.top) <= min(a.bottom, b.bottom)
        if is_shared and (place(under), i) < (place(over), j) {
          urgency[i] = min(urgency[i], urgency[j])
        }
      }
    }
  }

  urgency
}

// Runs the cartridge's bytes, and compares when each job ran with the plan, and with README.md's
// rule.
pub fn expect_run_as_planned(built: Program) {
  job_list = built.job_list
  seen = tracer.run(built.rom, built.frames * cycles_per_frame)
  finishes = backlog.finishes(seen, job_list.size)
  stints = built.plan.stints

  // A round or an eraser is called a gap before it can look at the clock.
  leads = job_list.map(job => if job.is_repeated { 1 } else { 0 })
  expect stints.map(stint => stint.start + leads[stint.task]) == seen.starts

  // The drawing looks at the clock 2 cycles into a gap.
  ready_at = job_list.map(
    job => seen.gaps.partition_point(gap => gap.start + 2 < Int(job.from.frame) * 96_000)
  )
  urgency = urgencies(job_list)
  var waiting = List.filled_by(job_list.size, at => at), free = 0, paused: Int? = none
  for stint in stints {
    now = max(free, waiting.map(at => ready_at[at]).min() else 0)
    expect stint.start == max(free, now - leads[stint.task])
    ready = waiting.filter(at => ready_at[at] <= now)
    expect ready.min_by(at => (urgency[at], place(job_list[at]), at)) == stint.task
    if paused is some(at) { expect urgency[stint.task] < urgency[at] }

    shape = job_list[stint.task].shape
    expected = strokes(shape)
      .filter(((_, at)) => stint.rows.first <= row_of(shape, at) < stint.rows.end)
      .map(((ink, at)) => Effect.paint(ink, u16(at)))
    expect seen.effects_in(stint.start, stint.end).filter(effect => effect is :paint(_, _))
      == expected

    paused = if stint.rows.end < shape.row_count() { stint.task } else { none }
    if paused is none {
      expect seen.gap_at(finishes[stint.task]) == stint.end - 1
      waiting.retain(at => at != stint.task)
    }

    free = stint.end
  }

  expect waiting.is_empty()
  drawn_by = if free == 0 { 0 } else { seen.gaps[free - 1].end.ceil_div(96_000) }
  expect built.frames == max(built.song.frames(), drawn_by + 1)
}

test "in a backlog, each job runs just when it was planned to, the most urgent first" (
  seed: u32,
  voices: Voices,
  gap: Gap,
) {
  expect_run_as_planned(build_jobs(backlog.job_text(seed), voices, gap))
}

test "jobs pause and go on just when they were planned to, and only for a more urgent one" (
  seed: u32,
  voices: Voices,
  gap: Gap,
) {
  expect_run_as_planned(build_jobs(backlog.lanes_text(seed), voices, gap))
}

test "a few jobs run just when they were planned to" (voices: Voices, wishes: Wishes, gap: Gap) {
  expect_run_as_planned(program.build(short_tune(voices), jobs_for(wishes), gap))
}

test "a job starts when it was planned to, wherever in a slot its frame is shown" {
  entries =
    job_parser.parse("job a from 1 by 2 line dark 0 0 9 3\njob b from 2 by 3 box dark 0 0 2 2")
  for gap in 16..=255 {
    expect_run_as_planned(program.build(short_tune(1), entries, gap))
  }
}

// This looks only at what the cartridge paints, and not at the plan.
pub fn expect_waits_one_row_at_most(job_text: Str, voices: Voices, gap: Gap) {
  built = build_jobs(job_text, voices, gap)
  job_list = built.job_list
  seen = tracer.run(built.rom, built.frames * cycles_per_frame)
  painted = backlog.paints(seen, job_list)
  urgency = urgencies(job_list)
  for at, finish in backlog.finishes(seen, job_list.size) {
    var rows_waited = Set<(Int, Int)>()
    for other, signals in painted {
      if urgency[other] <= urgency[at] { continue }
      first =
        signals.partition_point(signal => signal.cycle <= Int(job_list[at].from.frame) * 96_000)
      for signal in signals[first..] {
        if signal.cycle > finish { break }
        if signal.effect is :paint(_, pixel) {
          rows_waited.add((other, row_of(job_list[other].shape, pixel)))
        }
      }
    }

    expect rows_waited.size <= 1
  }
}

test "a job never waits for more than one row, or one line, of less urgent ones" (
  seed: u32,
  voices: Voices,
  gap: Gap,
) {
  expect_waits_one_row_at_most(each(backlog.lanes_text(seed), backlog.job_text(seed)), voices, gap)
}

test "a job waits for one row at most, wherever in a row its frame is shown" {
  (width, count) = each((1, 50), (127, 1))
  scenery = "job scenery from 0 by 9 box flip 1 0 {width} 64\n".repeat(count)
  for gap in 16..=255 {
    expect_waits_one_row_at_most(scenery + "job ball from 1 by 2 box dark 0 0 1 2", 1, gap)
  }
}
