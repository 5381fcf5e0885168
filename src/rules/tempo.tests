// With --tempo, the jobs keep their places in the music, and leave the same picture.
import server/scenarios { read_file_bytes, run_command, write_file }
import ../backlog { Voices, short_tune }
import ../command { dark_pixels, printed, refused, report_rows, run_show, with_tool }
import ../job_parser
import ../jobs { Job, Start }
import ../parade
import ../program { Program }
import ../recording { record }
import ../sound_loop { Gap }
import ./pictures { expect_drawn_whole }
import ./urgency { expect_run_as_planned }

const four_steps = "voice v 50\nv A4 - C5 -\n"
const at_150 = "tempo 150\n{four_steps}"

test "a tune that gives no tempo is slowed from 120" with scenarios {
  with_tool(() => {
    job_text = "job flash from 25 by 26 box flip 0 0 128 64\n"
    expect run_show(four_steps, job_text, "--tempo 60") == printed("""
      Program  254 bytes, run for 53 frames (1.06 s)
      Loop     64 cycles on every path (75,000 Hz), with 1 x 39 for drawing
      Pitch    2 notes measured, the worst -2.2 cents (A4 in v)
      Drawing  1 job, 0 late
      """)
    expect report_rows().last_items(1) == ["flash 1 50 52 52 -"]
  })
}

test "hurried jobs are reported by their new frames" with scenarios {
  job_text = """
    job a from 10 by 11 box dark 0 0 128 64
    job b from 12 by 14 box light 0 0 128 64
    job c from 30 by 31 box flip 0 0 128 64
    """
  with_tool(() => {
    expect run_show(at_150, job_text, "--tempo 180") == printed("""
      Program  458 bytes, run for 28 frames (0.56 s)
      Loop     64 cycles on every path (75,000 Hz), with 1 x 39 for drawing
      Pitch    2 notes measured, the worst -2.2 cents (A4 in v)
      Drawing  3 jobs, 1 late
      Late     c (line 3) lacked 51,328 cycles: due in frame 26, done in frame 27
      """)

    expect report_rows().last_items(3) == ["a 1 8 10 10 -", "b 2 10 12 12 -", "c 3 25 26 27 51328"]
  })
}

test "hurried rounds may be late, since the computer is no faster" with scenarios {
  with_tool(() => {
    job_text = "job flash from 0 by 2 box flip 0 0 128 64 every 2 times 5\n"
    expect run_show(at_150, job_text, "--tempo 200") == printed("""
      Program  339 bytes, run for 15 frames (0.30 s)
      Loop     64 cycles on every path (75,000 Hz), with 1 x 39 for drawing
      Pitch    2 notes measured, the worst -2.2 cents (A4 in v)
      Drawing  5 jobs, 4 late
      Late     flash#3 (line 1) lacked 88,583 cycles: due in frame 6, done in frame 8, the worst of 4 late
      """)
  })
}

test "hurried jobs and rounds that come to share frames are all late" with scenarios {
  job_text = """
    job wipe from 11 by 12 box light 0 0 128 60
    job wall from 10 by 12 box dark 0 0 128 60 every 3 times 3 erase
    job dot from 12 by 13 box flip 0 63 1 1
    """
  with_tool(() => {
    expect run_show(at_150, job_text, "--tempo 450") == printed("""
      Program  601 bytes, run for 15 frames (0.30 s)
      Loop     64 cycles on every path (75,000 Hz), with 1 x 39 for drawing
      Pitch    2 notes measured, the worst -2.0 cents (A4 in v)
      Drawing  7 jobs, 7 late
      Late     wipe (line 1) lacked 147,463 cycles: due in frame 4, done in frame 7
      Late     wall#2 (line 2) lacked 442,664 cycles: due in frame 6, done in frame 14, the worst of 5 late
      Late     dot (line 3) lacked 89,016 cycles: due in frame 5, done in frame 7
      """)
  })
}

test "a repeating job doesn't drift at another tempo" with scenarios {
  with_tool(() => {
    job_text = "job tick from 0 by 1 box flip 0 0 1 1 every 5 times 200\n"
    expect run_show(at_150, job_text, "--tempo 180") == printed("""
      Program  2,610 bytes, run for 831 frames (16.62 s)
      Loop     64 cycles on every path (75,000 Hz), with 1 x 39 for drawing
      Pitch    2 notes measured, the worst -2.2 cents (A4 in v)
      Drawing  200 jobs, 0 late
      """)
    expect report_rows().last_items(1) == ["tick#199 1 829 830 830 -"]
  })
}

test "a slowed job may be due in the last frame" with scenarios {
  with_tool(() => {
    job_text = "job last from 0 by 43690 box dark 0 0 1 1\n"
    expect run_show(at_150, job_text, "--tempo 100") == printed("""
      Program  185 bytes, run for 30 frames (0.60 s)
      Loop     64 cycles on every path (75,000 Hz), with 1 x 39 for drawing
      Pitch    2 notes measured, the worst -2.1 cents (A4 in v)
      Drawing  1 job, 0 late
      """)
  })
}

test "a show that's slowed beyond the last frame is refused, even if it's also too large"
    with scenarios {
  with_tool(() => {
    expect run_show(
      at_150,
      "job tick from 0 by 3691 box flip 0 0 1 1 every 10000 times 6\n",
      "--tempo 100",
    ) == refused("jobs:1: at tempo 100, tick#4 is due after frame 65535")
    endless = "job j from 0 by 1 box flip 0 0 1 1 every 1 times 43690 erase\n".repeat(2000)
    expect run_show(at_150, endless, "--tempo 100")
      == refused("the program doesn't fit in a cartridge of 65536 bytes")
    expect run_show(at_150, endless + "job k from 0 by 43691 box flip 0 0 1 1", "--tempo 100")
      == refused("jobs:2001: at tempo 100, k is due after frame 65535")

    write_file("tune", "voice v 50\nv A4" + " -".repeat(87))
    expect run_command("{each("tune", "tune jobs")} -o o --tempo 1") == refused(
      "tune: at tempo 1, the tune lasts 66000 frames, but the computer counts only to 65535"
    )
    expect read_file_bytes("o/program.bin") is none
  })
}

test "a job that's slowed too far is named before a note that's too high" with scenarios {
  with_tool(() => {
    too_high = "{at_150}v D9\n"
    expect run_show(too_high, "job j from 0 by 43691 box dark 0 0 1 1", "--tempo 100")
      == refused("jobs:1: at tempo 100, j is due after frame 65535")
    expect run_show(too_high, "job j from 0 by 43690 box dark 0 0 1 1", "--tempo 100")
      == refused("tune:4: D9 is too high for the speaker, which plays up to 9000 Hz")
  })
}

test "hurrying doesn't excuse a file that's wrong as it's written" with scenarios {
  with_tool(() => {
    expect run_show(
      at_150,
      "job tick from 0 by 2 box flip 0 0 1 1 every 32767 times 4",
      "--tempo 1000",
    ) == refused("jobs:1: tick#2 is due after frame 65535")
    write_file("tune", "tempo 1\nvoice v 50\nv A4" + " -".repeat(87))
    expect run_command("tune -o o --tempo 1000")
      == refused("tune: the tune lasts 66000 frames, but the computer counts only to 65535")
    expect read_file_bytes("o/program.bin") is none
  })
}

test "a tempo that's missing or out of range exits with 2" with scenarios {
  with_tool(() => {
    ran = run_command("tune -o o --tempo{each("", " 0", " 1001", " -1", " 1.5", " fast")}")
    expect ran.exit_code == 2 and ran.stdout == "" and ran.stderr.contains("--tempo")
    expect read_file_bytes("o/program.bin") is none
  })
}

test "jobs that are hurried into one frame are still painted in their written order"
    with scenarios {
  with_tool(() => {
    job_text = "job hole from 11 by 12 box light 0 0 1 1\njob wall from 10 by 12 box dark 0 0 2 1"
    expect run_show(at_150, job_text, "--tempo {each(150, 300, 1000)}").exit_code == 0
    expected: List<(Int, Int)> = [(1, 0)]
    expect dark_pixels().last() == expected
  })
}

// A slower show would only take longer to run.
type Beats = Int where 100 <= it <= 1000

fn any_list(seed: u32) -> Text {
  each(backlog.job_text(seed), backlog.lanes_text(seed), parade.generate(seed).repeating)
}

test "at another tempo, jobs keep their places in the music, and leave the same picture" (
  seed: u32,
  beats: Beats,
  voices: Voices,
  gap: Gap,
) {
  job_text = any_list(seed)
  written = backlog.jobs_in(job_text)
  run = record(
    program.build(short_tune(voices, 200).at_tempo(beats), job_parser.parse(job_text), gap)
  )
  expect run.built.job_list.size == written.size
  for at, job in run.built.job_list {
    expect (job.name, job.line, job.shape)
      == (written[at].name, written[at].line, written[at].shape)
    expect 0 <= Int(written[at].from.frame) * 200 - Int(job.from.frame) * beats < beats
    expect 0 <= Int(job.deadline) * beats - Int(written[at].deadline) * 200 < beats
  }

  expect run.screens.last() == backlog.final_picture(written)
  expect_drawn_whole(run)
  expect_run_as_planned(run.built)
}

test "hurrying the generated lists brings jobs into one frame where their order matters" {
  expect [0, 1, 2, 3, 4].any(seed => {
    job_text = backlog.job_text(u32(seed))
    hurried =
      program.build(short_tune(1, 200).at_tempo(500), job_parser.parse(job_text), 39).job_list
    as_listed = hurried.map(job => Job { ..job, from: Start { frame: job.from.frame } })
    backlog.final_picture(as_listed) != backlog.final_picture(backlog.jobs_in(job_text))
  })
}

test "at another tempo, the tune sounds as it would if its file gave that one" (
  seed: u32,
  beats: Beats,
  voices: Voices,
  gap: Gap,
) {
  run = record(
    program.build(
      short_tune(voices, 200).at_tempo(beats),
      job_parser.parse(parade.generate(seed).repeating),
      gap,
    )
  )
  alone = record(program.build(short_tune(voices, beats), [], gap))
  expect run.samples[..alone.samples.size] == alone.samples
  expect run.outcome.readings == alone.outcome.readings
}

test "a tune's own tempo builds the same program" (seed: u32, beats: Beats, gap: Gap) {
  job_text = any_list(seed)
  built = program.build(short_tune(2, beats).at_tempo(beats), job_parser.parse(job_text), gap)
  expect built.job_list == backlog.jobs_in(job_text)
  expect built == program.build(short_tune(2, beats), job_parser.parse(job_text), gap)
}
