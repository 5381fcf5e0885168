// Drawing never changes the sound, however it pauses or repeats.
import ../backlog { Voices, Wishes, jobs_for, short_tune }
import ../parade
import ../program { Program }
import ../recording { Recording, build_jobs, record }
import ../sound_loop { Gap }

test "the sound is the same, sample for sample, whatever is drawn" (
  voices: Voices,
  wishes: Wishes,
  gap: Gap,
) {
  alone = record(program.build(short_tune(voices), [], gap))
  woven = record(program.build(short_tune(voices), jobs_for(wishes), gap))
  expect woven.samples[..alone.samples.size] == alone.samples
  expect woven.outcome.readings == alone.outcome.readings
}

fn expect_sound_untouched(woven: Recording) {
  // With no jobs, it's run for just as long.
  no_jobs = program.build(woven.built.song, [], woven.built.gap)
  alone = record(Program { ..no_jobs, frames: woven.built.frames })
  expect woven.samples == alone.samples and woven.outcome.readings == alone.outcome.readings

  // The cone takes a few frames to come to rest.
  expect woven.samples[min(10 * 960, woven.samples.size)..].all(sample => sample == 0)
}

test "a backlog leaves the sound as it was, and then adds only silence" (
  seed: u32,
  voices: Voices,
  gap: Gap,
) {
  expect_sound_untouched(record(build_jobs(backlog.job_text(seed), voices, gap)))
}

test "pausing never changes the sound" (seed: u32, voices: Voices, gap: Gap) {
  expect_sound_untouched(record(build_jobs(backlog.lanes_text(seed), voices, gap)))
}

test "repeating never changes the sound" (seed: u32, voices: Voices, gap: Gap) {
  expect_sound_untouched(record(build_jobs(parade.generate(seed).repeating, voices, gap)))
}
