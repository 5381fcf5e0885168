import ./backlog { Voices, Wishes, jobs_for, place, short_tune }
import ./cpu { Effect }
import ./jobs { Job }
import ./parade
import ./recording { Recording, build_jobs, record }
import ./repeats { Entry, Repeat }
import ./rules/pictures { expect_drawn_whole }
import ./sketches { Sketch, row_of, strokes }
import ./sound_loop { Gap }
import ./tracer

test "in the generated lanes, jobs of each kind pause, some often, and some while another is paused" {
  gap = each(16, 39, 255)
  var kinds = Set<Text>(), most_pauses = 0, most_paused = 0
  for seed in 0..20 {
    entries = jobs.parse(backlog.lanes_text(u32(seed)))
    var pauses = Map<Int, Int>()  // For each job that has begun, and isn't done
    for stint in program.build(short_tune(1), entries, gap).plan.stints {
      shape = entries[stint.task].job.shape
      if stint.rows.end == shape.row_count() {
        _ = pauses.swap_remove(stint.task)
        continue
      }

      kinds.add(match shape {
        :sprite(_, none, _, _) => "sprite"
        :sprite(_, _, _, _) => "stamp"
        else => "box"
      })

      pauses.increment(stint.task)
      most_pauses = max(most_pauses, pauses[stint.task])
      most_paused = max(most_paused, pauses.size)
    }
  }

  expect kinds.size == 3 and most_pauses >= 3 and most_paused >= 2
}

// A job is as urgent as any that has to be painted over it, or over one of those.
fn urgencies(job_list: [Job]) -> List<u16> {
  var urgency = job_list.map(job => job.deadline)
  for _ in job_list {
    for i, under in job_list {
      for j, over in job_list {
        (a, b) = (under.shape.area(), over.shape.area())
        is_shared = max(a.left, b.left) <= min(a.right, b.right)
          and max(a.top, b.top) <= min(a.bottom, b.bottom)
        if is_shared and (place(under), i) < (place(over), j) {
          urgency[i] = min(urgency[i], urgency[j])
        }
      }
    }
  }

  urgency
}

// Runs the cartridge's bytes, and compares when each job ran with the plan, and with README.md's
// rule.
fn expect_run_as_planned(built: Program) {
  job_list = built.job_list
  seen = tracer.run(built.rom, built.frames * cycles_per_frame)
  finishes = backlog.finishes(seen, job_list.size)
  stints = built.plan.stints

  // A round or an eraser is called a gap before it can look at the clock.
  leads = job_list.map(job => if job.is_repeated { 1 } else { 0 })
  expect stints.map(stint => stint.start + leads[stint.task]) == seen.starts

  // The drawing looks at the clock 2 cycles into a gap.
  ready_at =
    job_list.map(job => seen.gaps.partition_point(gap => gap.start + 2 < Int(job.from) * 96_000))
  urgency = urgencies(job_list)
  var waiting = List.filled_by(job_list.size, at => at), free = 0, paused: Int? = none
  for stint in stints {
    now = max(free, waiting.map(at => ready_at[at]).min() else 0)
    expect stint.start == max(free, now - leads[stint.task])
    ready = waiting.filter(at => ready_at[at] <= now)
    expect ready.min_by(at => (urgency[at], place(job_list[at]), at)) == stint.task
    if paused is some(at) { expect urgency[stint.task] < urgency[at] }

    shape = job_list[stint.task].shape
    expected = strokes(shape)
      .filter(((_, at)) => stint.rows.first <= row_of(shape, at) < stint.rows.end)
      .map(((ink, at)) => Effect.paint(ink, u16(at)))
    expect seen.effects_in(stint.start, stint.end).filter(effect => effect is :paint(_, _))
      == expected

    paused = if stint.rows.end < shape.row_count() { stint.task } else { none }
    if paused is none {
      expect seen.gap_at(finishes[stint.task]) == stint.end - 1
      waiting.retain(at => at != stint.task)
    }

    free = stint.end
  }

  expect waiting.is_empty()
  drawn_by = if free == 0 { 0 } else { seen.gaps[free - 1].end.ceil_div(96_000) }
  expect built.frames == max(built.song.frames(), drawn_by + 1)
}

test "in a backlog, each job runs just when it was planned to, the most urgent first" (
  seed: u32,
  voices: Voices,
  gap: Gap,
) {
  expect_run_as_planned(build_jobs(backlog.job_text(seed), voices, gap))
}

test "jobs pause and go on just when they were planned to, and only for a more urgent one" (
  seed: u32,
  voices: Voices,
  gap: Gap,
) {
  expect_run_as_planned(build_jobs(backlog.lanes_text(seed), voices, gap))
}

test "a few jobs run just when they were planned to" (voices: Voices, wishes: Wishes, gap: Gap) {
  expect_run_as_planned(program.build(short_tune(voices), jobs_for(wishes), gap))
}

test "a job starts when it was planned to, wherever in a slot its frame is shown" {
  entries = jobs.parse("job a from 1 by 2 line dark 0 0 9 3\njob b from 2 by 3 box dark 0 0 2 2")
  for gap in 16..=255 {
    expect_run_as_planned(program.build(short_tune(1), entries, gap))
  }
}

test "jobs that share code are drawn whole and as planned, among those that don't" (
  seed: u32,
  voices: Voices,
  gap: Gap,
) {
  var entries = jobs.parse(backlog.lanes_text(seed))
  for edit entry in entries {
    if entry.job.line % 2 == 0 { entry.repeat = Repeat { interval: 1, times: 1 } }
  }

  run = record(program.build(short_tune(voices), entries, gap))
  expect_drawn_whole(run)
  expect_run_as_planned(run.built)
}

// This looks only at what the cartridge paints, and not at the plan.
fn expect_waits_one_row_at_most(job_text: Str, voices: Voices, gap: Gap) {
  built = build_jobs(job_text, voices, gap)
  job_list = built.job_list
  seen = tracer.run(built.rom, built.frames * cycles_per_frame)
  painted = backlog.paints(seen, job_list)
  urgency = urgencies(job_list)
  for at, finish in backlog.finishes(seen, job_list.size) {
    var rows_waited = Set<(Int, Int)>()
    for other, signals in painted {
      if urgency[other] <= urgency[at] { continue }
      first = signals.partition_point(signal => signal.cycle <= Int(job_list[at].from) * 96_000)
      for signal in signals[first..] {
        if signal.cycle > finish { break }
        if signal.effect is :paint(_, pixel) {
          rows_waited.add((other, row_of(job_list[other].shape, pixel)))
        }
      }
    }

    expect rows_waited.size <= 1
  }
}

test "a job never waits for more than one row, or one line, of less urgent ones" (
  seed: u32,
  voices: Voices,
  gap: Gap,
) {
  expect_waits_one_row_at_most(each(backlog.lanes_text(seed), backlog.job_text(seed)), voices, gap)
}

test "a job waits for one row at most, wherever in a row its frame is shown" {
  (width, count) = each((1, 50), (127, 1))
  scenery = "job scenery from 0 by 9 box flip 1 0 {width} 64\n".repeat(count)
  for gap in 16..=255 {
    expect_waits_one_row_at_most(scenery + "job ball from 1 by 2 box dark 0 0 1 2", 1, gap)
  }
}

test "in the generated parades, rounds, erasers and other jobs all pause and run late" {
  gap = each(16, 39, 255)
  var paused = Set<(Bool, Bool)>(), late = Set<(Bool, Bool)>()
  for seed in 0..20 {
    run = record(build_jobs(parade.generate(u32(seed)).repeating, 1, gap))
    for stint in run.built.plan.stints {
      job = run.built.job_list[stint.task]
      kind = (job.is_repeated, job.name.ends_with(":erase"))
      if stint.rows.first > 0 { paused.add(kind) }
      if run.outcome.finishes[stint.task] > Int(job.deadline) * cycles_per_frame { late.add(kind) }
    }
  }

  expect paused.size == 3 and late.size == 3
}

fn paints_by_job(run: Recording) -> List<List<Effect>> {
  seen = tracer.run(run.built.rom, run.screens.size * cycles_per_frame)
  backlog.paints(seen, run.built.job_list).map(painted => painted.map(each => each.effect))
}

test "a repeating job paints what it would if written by hand, and leaves the same picture" (
  seed: u32,
  voices: Voices,
  gap: Gap,
) {
  repeating = record(build_jobs(parade.generate(seed).repeating, voices, gap))
  by_hand = record(build_jobs(parade.generate(seed).by_hand, voices, 39))
  expect_drawn_whole(repeating)
  expect paints_by_job(repeating) == paints_by_job(by_hand)
  expect repeating.screens.last() == by_hand.screens.last()
}

test "rounds and erasers run and pause by the same rules as other jobs" (
  seed: u32,
  voices: Voices,
  gap: Gap,
) {
  job_text = parade.generate(seed).repeating
  expect_run_as_planned(build_jobs(job_text, voices, gap))
  expect_waits_one_row_at_most(job_text, voices, gap)
}

test "a round starts and gives way on time, wherever in a slot or a row a frame is shown" {
  (width, count) = each((1, 50), (127, 1))
  job_text = "job scenery from 1 by 9 box flip 1 0 {width} 64 every 1 times 1\n".repeat(count)
    + "job ball from 2 by 3 box dark 0 0 1 2 every 1 times 2"
  for gap in 16..=255 {
    expect_run_as_planned(build_jobs(job_text, 1, gap))
    expect_waits_one_row_at_most(job_text, 1, gap)
  }
}

// A slower show would only take longer to run.
type Beats = Int where 100 <= it <= 1000

fn any_list(seed: u32) -> Text {
  each(backlog.job_text(seed), backlog.lanes_text(seed), parade.generate(seed).repeating)
}

test "at another tempo, jobs keep their places in the music, and leave the same picture" (
  seed: u32,
  beats: Beats,
  voices: Voices,
  gap: Gap,
) {
  job_text = any_list(seed)
  written = backlog.jobs_in(job_text)
  run = record(program.build(short_tune(voices, 200), jobs.parse(job_text), gap, beats))
  expect run.built.job_list.size == written.size
  for at, job in run.built.job_list {
    expect (job.name, job.line, job.shape)
      == (written[at].name, written[at].line, written[at].shape)
    expect 0 <= Int(written[at].from) * 200 - Int(job.from) * beats < beats
    expect 0 <= Int(job.deadline) * beats - Int(written[at].deadline) * 200 < beats
  }

  expect run.screens.last() == backlog.final_picture(written)
  expect_drawn_whole(run)
  expect_run_as_planned(run.built)
}

test "hurrying the generated lists brings jobs into one frame where their order matters" {
  expect [0, 1, 2, 3, 4].any(seed => {
    job_text = backlog.job_text(u32(seed))
    hurried = program.build(short_tune(1, 200), jobs.parse(job_text), 39, 500).job_list
    as_listed = hurried.map(job => Job { ..job, rounded_off: 0 })
    backlog.final_picture(as_listed) != backlog.final_picture(backlog.jobs_in(job_text))
  })
}

test "at another tempo, the tune sounds as it would if its file gave that one" (
  seed: u32,
  beats: Beats,
  voices: Voices,
  gap: Gap,
) {
  run = record(
    program.build(short_tune(voices, 200), jobs.parse(parade.generate(seed).repeating), gap, beats)
  )
  alone = record(program.build(short_tune(voices, beats), [], gap))
  expect run.samples[..alone.samples.size] == alone.samples
  expect run.outcome.readings == alone.outcome.readings
}

test "a tune's own tempo builds the same program" (seed: u32, beats: Beats, gap: Gap) {
  job_text = any_list(seed)
  built = program.build(short_tune(2, beats), jobs.parse(job_text), gap, beats)
  expect built.job_list == backlog.jobs_in(job_text)
  expect built == program.build(short_tune(2, beats), jobs.parse(job_text), gap)
}
