import ./backlog { Voices, Wishes, jobs_for, place, short_tune }
import ./jobs { Job }
import ./parade
import ./recording { Recording, build_jobs, record }
import ./rules/pictures { expect_drawn_whole }
import ./rules/urgency { expect_run_as_planned, expect_waits_one_row_at_most }
import ./sound_loop { Gap }

// A slower show would only take longer to run.
type Beats = Int where 100 <= it <= 1000

fn any_list(seed: u32) -> Text {
  each(backlog.job_text(seed), backlog.lanes_text(seed), parade.generate(seed).repeating)
}

test "at another tempo, jobs keep their places in the music, and leave the same picture" (
  seed: u32,
  beats: Beats,
  voices: Voices,
  gap: Gap,
) {
  job_text = any_list(seed)
  written = backlog.jobs_in(job_text)
  run = record(program.build(short_tune(voices, 200), jobs.parse(job_text), gap, beats))
  expect run.built.job_list.size == written.size
  for at, job in run.built.job_list {
    expect (job.name, job.line, job.shape)
      == (written[at].name, written[at].line, written[at].shape)
    expect 0 <= Int(written[at].from) * 200 - Int(job.from) * beats < beats
    expect 0 <= Int(job.deadline) * beats - Int(written[at].deadline) * 200 < beats
  }

  expect run.screens.last() == backlog.final_picture(written)
  expect_drawn_whole(run)
  expect_run_as_planned(run.built)
}

test "hurrying the generated lists brings jobs into one frame where their order matters" {
  expect [0, 1, 2, 3, 4].any(seed => {
    job_text = backlog.job_text(u32(seed))
    hurried = program.build(short_tune(1, 200), jobs.parse(job_text), 39, 500).job_list
    as_listed = hurried.map(job => Job { ..job, rounded_off: 0 })
    backlog.final_picture(as_listed) != backlog.final_picture(backlog.jobs_in(job_text))
  })
}

test "at another tempo, the tune sounds as it would if its file gave that one" (
  seed: u32,
  beats: Beats,
  voices: Voices,
  gap: Gap,
) {
  run = record(
    program.build(short_tune(voices, 200), jobs.parse(parade.generate(seed).repeating), gap, beats)
  )
  alone = record(program.build(short_tune(voices, beats), [], gap))
  expect run.samples[..alone.samples.size] == alone.samples
  expect run.outcome.readings == alone.outcome.readings
}

test "a tune's own tempo builds the same program" (seed: u32, beats: Beats, gap: Gap) {
  job_text = any_list(seed)
  built = program.build(short_tune(2, beats), jobs.parse(job_text), gap, beats)
  expect built.job_list == backlog.jobs_in(job_text)
  expect built == program.build(short_tune(2, beats), jobs.parse(job_text), gap)
}
