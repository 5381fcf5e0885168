import ./jobs { Job }
import ./score
import ./sketches { Sketch, strokes }
import ./sound_loop { Gap }
import ./tune

type Voices = Int where 1 <= it <= 4

test "a note is measured at the pitch that its counter gives" (
  voices: Voices,
  pulse: tune.Pulse,
  gap: Gap,
) {
  var text = "tempo 250\n"
  for voice in 0..voices {
    text.add("voice v{voice} {pulse}\nv{voice} A{voice + 2} - C#{voice + 3}\n")
  }

  built = program.build(tune.parse(text), [], gap)
  outcome = play(built, (_, _) => {})
  for voice, cues in built.cues {
    for index, cue in cues {
      // The first and last waves can each begin up to a pass late, and those at the ends are lost.
      exact = score.hz_of(cue.step, built.pace.period)
      passes = cue.end - cue.start - 2 * (65_536 / Int(cue.step) + 2)
      measured = outcome.readings[voice][index].hz() else panic("the note is long enough")
      expect (measured - exact).abs() <= exact / F64(passes)
    }
  }
}

type Soon = u16 where it < 3
type Wish { from: Soon, extra_frames: Soon, sketch: Sketch }
type Wishes = List<Wish> where it.size <= 8

fn jobs_for(wishes: [Wish]) -> List<Job> {
  wishes.map(wish => Job {
    name: "j",
    line: 1,
    from: wish.from,
    deadline: wish.from + 1 + wish.extra_frames,
    shape: wish.sketch.shape(),
  })
}

fn short_tune(voices: Voices) -> tune.Tune {
  var text = "tempo 1000\n"
  for voice in 0..voices {
    text.add("voice v{voice} 30\nv{voice} A{voice + 3} - . E{voice + 3} G5\n")
  }

  tune.parse(text)
}

data Recording { built: Program, outcome: Outcome, screens: List<Screen>, samples: List<i16> }

fn record(song: tune.Tune, job_list: [Job], gap: Gap) -> Recording {
  built = program.build(song, job_list, gap)
  var screens = List<Screen>(), samples = List<i16>()
  outcome = play(built, (shown, heard) => {
    screens.push(shown)
    samples.extend(heard)
  })

  Recording { built, outcome, screens, samples }
}

test "the sound is the same, sample for sample, whatever is drawn" (
  voices: Voices,
  wishes: Wishes,
  gap: Gap,
) {
  alone = record(short_tune(voices), [], gap)
  woven = record(short_tune(voices), jobs_for(wishes), gap)
  expect woven.samples[..alone.samples.size] == alone.samples
  expect woven.outcome.readings == alone.outcome.readings
}

test "the last frame has every job, as if they'd been painted in order" (
  voices: Voices,
  wishes: Wishes,
  gap: Gap,
) {
  job_list = jobs_for(wishes)
  var expected = [false; 128 * 64]
  for job in job_list.sorted_by(each => each.from) {
    for (ink, at) in strokes(job.shape) {
      expected[at] = ink == :dark or (ink == :flip and not expected[at])
    }
  }

  screens = record(short_tune(voices), job_list, gap).screens
  expect screens[screens.size - 1].pixels == expected
}

test "a job isn't seen before its first frame, and is whole in the frame after its finish" (
  gap: Gap,
) {
  run = record(short_tune(2), jobs.parse("job j from 2 by 3 box dark 0 0 128 40"), gap)
  for frame, shown in run.screens {
    dark = shown.pixels.count(is_dark => is_dark)
    expect (dark == 0) == (frame <= 2)
    if run.outcome.finishes[0] <= frame * cycles_per_frame { expect dark == 128 * 40 }

    // It may take one more gap to signal that it's done.
    if run.outcome.finishes[0] > frame * cycles_per_frame + 25 + gap + 1 { expect dark < 128 * 40 }
  }
}
