// Each job is drawn in full, the final picture is as if none were hurried, and the film shows that.
import server/scenarios { run_command, write_file }
import ../backlog { Voices, Wishes, jobs_for, short_tune }
import ../command { dark_pixels, replay, run_show, saved, with_tool }
import ../cpu { Effect }
import ../isa { cycles_per_frame }
import ../program
import ../recording { Recording, build_jobs, record }
import ../sketches { strokes }
import ../sound_loop { Gap }
import ../speaker
import ../tracer
import ../viewer
import ../wav

test "the last frame has every job, as if they'd been painted in order" (
  voices: Voices,
  wishes: Wishes,
  gap: Gap,
) {
  entries = jobs_for(wishes)
  screens = record(program.build(short_tune(voices), entries, gap)).screens
  expect screens[screens.size - 1] == backlog.final_picture(entries.map(entry => entry.job))
}

test "a job isn't seen before its first frame, and is whole in the frame after its finish" (
  gap: Gap,
) {
  run = record(build_jobs("job j from 2 by 3 box dark 0 0 128 40", 2, gap))
  for frame, shown in run.screens {
    dark = shown.pixels.count(is_dark => is_dark)
    expect (dark == 0) == (frame <= 2)
    if run.outcome.finishes[0] <= frame * cycles_per_frame { expect dark == 128 * 40 }

    // It may take one more gap to signal that it's done.
    if run.outcome.finishes[0] > frame * cycles_per_frame + 25 + gap + 1 { expect dark < 128 * 40 }
  }
}

pub fn expect_drawn_whole(run: Recording) {
  job_list = run.built.job_list
  seen = tracer.run(run.built.rom, run.screens.size * cycles_per_frame)
  expect run.outcome.finishes.map(finish => Int(finish)) == backlog.finishes(seen, job_list.size)

  // Each job paints all of its shape, once, before it's done, and nothing else.
  for job, painted in backlog.paints(seen, job_list) {
    expected = strokes(job_list[job].shape).map(((ink, at)) => Effect.paint(ink, u16(at)))
    expect painted.map(each => each.effect) == expected
    expect painted.all(each => each.cycle > Int(job_list[job].from.frame) * cycles_per_frame)
  }

  expect run.screens == backlog.frames(seen.signals, run.screens.size)
  expect run.screens.last() == backlog.final_picture(job_list)
}

test "in a backlog, each job is drawn whole, and each frame has what was painted by then" (
  seed: u32,
  voices: Voices,
  gap: Gap,
) {
  expect_drawn_whole(record(build_jobs(backlog.job_text(seed), voices, gap)))
}

test "however often a job pauses, it paints each pixel once, and the picture is the same" (
  seed: u32,
  voices: Voices,
  gap: Gap,
) {
  expect_drawn_whole(record(build_jobs(backlog.lanes_text(seed), voices, gap)))
}

test "the saved film shows each job from the frame after it's drawn" with scenarios {
  with_tool(() => {
    write_file("jobs", "job a from 0 by 1 box dark 3 5 2 2\njob b from 2 by 3 line flip 4 6 4 7")
    expect run_command("tune jobs -o o").exit_code == 0
    box: List<(Int, Int)> = [(3, 5), (4, 5), (3, 6), (4, 6)]
    expect dark_pixels() == [[], box, box, [(3, 5), (4, 5), (3, 6), (4, 7)]]
  })
}

test "a backlog's film and sound are those of the saved cartridge" (
  seed: u32,
  voices: Voices,
  gap: Gap,
) with scenarios {
  with_tool(() => {
    seen = replay(run_show(backlog.short_tune_text(voices), backlog.job_text(seed), "--gap {gap}"))
    film_frames = viewer.frames(saved("o/frames.gif"))
    expect film_frames == backlog.frames(seen.signals, film_frames.size)
    expect film_frames.last() == backlog.final_picture(backlog.jobs_in(backlog.job_text(seed)))

    var cone = speaker.Speaker(), samples = List<i16>()
    for frame in 0..film_frames.size {
      first = seen.signals.partition_point(signal => signal.cycle <= frame * 96_000)
      for signal in seen.signals[first..] {
        if signal.cycle > (frame + 1) * 96_000 { break }
        if signal.effect is :speaker(is_on) { cone.set(signal.cycle - frame * 96_000, is_on) }
      }

      samples.extend(cone.end_frame())
    }

    expect saved("o/sound.wav") == wav.header(48_000, u32(samples.size)) + wav.data(samples)
  })
}
