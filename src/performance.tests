import ./backlog { Voices, Wishes, jobs_for, place, short_tune }
import ./cpu { Effect }
import ./jobs { Job }
import ./parade
import ./recording { Recording, build_jobs, record }
import ./repeats { Entry, Repeat }
import ./rules/pictures { expect_drawn_whole }
import ./rules/urgency { expect_run_as_planned, expect_waits_one_row_at_most }
import ./sound_loop { Gap }
import ./tracer

test "jobs that share code are drawn whole and as planned, among those that don't" (
  seed: u32,
  voices: Voices,
  gap: Gap,
) {
  var entries = jobs.parse(backlog.lanes_text(seed))
  for edit entry in entries {
    if entry.job.line % 2 == 0 { entry.repeat = Repeat { interval: 1, times: 1 } }
  }

  run = record(program.build(short_tune(voices), entries, gap))
  expect_drawn_whole(run)
  expect_run_as_planned(run.built)
}

test "in the generated parades, rounds, erasers and other jobs all pause and run late" {
  gap = each(16, 39, 255)
  var paused = Set<(Bool, Bool)>(), late = Set<(Bool, Bool)>()
  for seed in 0..20 {
    run = record(build_jobs(parade.generate(u32(seed)).repeating, 1, gap))
    for stint in run.built.plan.stints {
      job = run.built.job_list[stint.task]
      kind = (job.is_repeated, job.name.ends_with(":erase"))
      if stint.rows.first > 0 { paused.add(kind) }
      if run.outcome.finishes[stint.task] > Int(job.deadline) * cycles_per_frame { late.add(kind) }
    }
  }

  expect paused.size == 3 and late.size == 3
}

fn paints_by_job(run: Recording) -> List<List<Effect>> {
  seen = tracer.run(run.built.rom, run.screens.size * cycles_per_frame)
  backlog.paints(seen, run.built.job_list).map(painted => painted.map(each => each.effect))
}

test "a repeating job paints what it would if written by hand, and leaves the same picture" (
  seed: u32,
  voices: Voices,
  gap: Gap,
) {
  repeating = record(build_jobs(parade.generate(seed).repeating, voices, gap))
  by_hand = record(build_jobs(parade.generate(seed).by_hand, voices, 39))
  expect_drawn_whole(repeating)
  expect paints_by_job(repeating) == paints_by_job(by_hand)
  expect repeating.screens.last() == by_hand.screens.last()
}

test "rounds and erasers run and pause by the same rules as other jobs" (
  seed: u32,
  voices: Voices,
  gap: Gap,
) {
  job_text = parade.generate(seed).repeating
  expect_run_as_planned(build_jobs(job_text, voices, gap))
  expect_waits_one_row_at_most(job_text, voices, gap)
}

test "a round starts and gives way on time, wherever in a slot or a row a frame is shown" {
  (width, count) = each((1, 50), (127, 1))
  job_text = "job scenery from 1 by 9 box flip 1 0 {width} 64 every 1 times 1\n".repeat(count)
    + "job ball from 2 by 3 box dark 0 0 1 2 every 1 times 2"
  for gap in 16..=255 {
    expect_run_as_planned(build_jobs(job_text, 1, gap))
    expect_waits_one_row_at_most(job_text, 1, gap)
  }
}

// A slower show would only take longer to run.
type Beats = Int where 100 <= it <= 1000

fn any_list(seed: u32) -> Text {
  each(backlog.job_text(seed), backlog.lanes_text(seed), parade.generate(seed).repeating)
}

test "at another tempo, jobs keep their places in the music, and leave the same picture" (
  seed: u32,
  beats: Beats,
  voices: Voices,
  gap: Gap,
) {
  job_text = any_list(seed)
  written = backlog.jobs_in(job_text)
  run = record(program.build(short_tune(voices, 200), jobs.parse(job_text), gap, beats))
  expect run.built.job_list.size == written.size
  for at, job in run.built.job_list {
    expect (job.name, job.line, job.shape)
      == (written[at].name, written[at].line, written[at].shape)
    expect 0 <= Int(written[at].from) * 200 - Int(job.from) * beats < beats
    expect 0 <= Int(job.deadline) * beats - Int(written[at].deadline) * 200 < beats
  }

  expect run.screens.last() == backlog.final_picture(written)
  expect_drawn_whole(run)
  expect_run_as_planned(run.built)
}

test "hurrying the generated lists brings jobs into one frame where their order matters" {
  expect [0, 1, 2, 3, 4].any(seed => {
    job_text = backlog.job_text(u32(seed))
    hurried = program.build(short_tune(1, 200), jobs.parse(job_text), 39, 500).job_list
    as_listed = hurried.map(job => Job { ..job, rounded_off: 0 })
    backlog.final_picture(as_listed) != backlog.final_picture(backlog.jobs_in(job_text))
  })
}

test "at another tempo, the tune sounds as it would if its file gave that one" (
  seed: u32,
  beats: Beats,
  voices: Voices,
  gap: Gap,
) {
  run = record(
    program.build(short_tune(voices, 200), jobs.parse(parade.generate(seed).repeating), gap, beats)
  )
  alone = record(program.build(short_tune(voices, beats), [], gap))
  expect run.samples[..alone.samples.size] == alone.samples
  expect run.outcome.readings == alone.outcome.readings
}

test "a tune's own tempo builds the same program" (seed: u32, beats: Beats, gap: Gap) {
  job_text = any_list(seed)
  built = program.build(short_tune(2, beats), jobs.parse(job_text), gap, beats)
  expect built.job_list == backlog.jobs_in(job_text)
  expect built == program.build(short_tune(2, beats), jobs.parse(job_text), gap)
}
