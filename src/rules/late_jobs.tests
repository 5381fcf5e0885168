// Every late job is reported with the cycles it lacked, and no other is called late.
import server/scenarios { CommandResult, run_command, write_file }
import ../backlog { Voices }
import ../command { duet, replay, report_rows, run_show, saved, saved_text, with_tool }
import ../geometry { Area }
import ../isa { cycles_per_frame }
import ../recording { build_jobs, record }
import ../sound_loop { Gap }

test "each late job is reported with the cycles it lacked" with scenarios {
  with_tool(() => {
    write_file(
      "jobs",
      """
        job wipe from 0 by 1 box dark 0 0 128 64
        job dot from 1 by 2 box light 5 5 1 1
        job tiny from 1 by 9 box light 6 6 1 1
        job big from 3 by 4 box flip 0 0 128 64
        job stuck from 4 by 5 box flip 0 0 128 16
        """,
    )

    // A frame has 1,500 gaps of 39 cycles. A box takes one gap, and then 44 for each full row, and
    // it's done 4 cycles into the last. So a whole screen lacks (64 * 44 - 1,500) * 39 + 4 cycles.
    ran = run_command("tune jobs -o o")
    expect ran.exit_code == 0
    expect ran.stdout.lines()[3..] == [
      "Drawing  5 jobs, 3 late",
      "Late     wipe (line 1) lacked 51,328 cycles: due in frame 1, done in frame 2",
      "Late     big (line 4) lacked 51,328 cycles: due in frame 4, done in frame 5",
      "Late     stuck (line 5) lacked 20,323 cycles: due in frame 5, done in frame 6",
    ]

    expect saved_text("o/report.txt").lines().last_items(6) == [
      "job    line  from  by  done  cycles lacked",
      "wipe      1     0   1     2          51328",
      "dot       2     1   2     2              -",
      "tiny      3     1   9     2              -",
      "big       4     3   4     5          51328",
      "stuck     5     4   5     6          20323",
    ]
  })
}

data LateJob { line: Int, lacked: Int, text: Text }

// Compares the summary and the report with what the saved cartridge does.
pub fn expect_jobs_reported(job_text: Str, ran: CommandResult) {
  seen = replay(ran)
  job_list = backlog.jobs_in(job_text)
  var late = List<LateJob>(), rows = List<Text>()
  for at, finish in backlog.finishes(seen, job_list.size) {
    job = job_list[at]
    due = Int(job.deadline) * 96_000
    frame = (finish + 95_999) / 96_000
    lacked = seen.gaps.sum(gap => max(min(gap.end, finish) - max(gap.start, due), 0))
    rows.push(
      "{job.name} {job.line} {job.from.frame} {job.deadline} {frame} {if finish > due { "{lacked}" } else { "-" }}"
    )
    if finish > due {
      cycles = if lacked == 1 { "1 cycle" } else { "{lacked.with_commas()} cycles" }
      late.push(LateJob {
        line: job.line,
        lacked,
        text: "Late     {job.name} (line {job.line}) lacked {cycles}: due in frame {job.deadline}, done in frame {frame}",
      })
    }
  }

  expect ran.stdout.lines()[3]
    == "Drawing  {job_list.size.with_noun("job", "jobs")}, {late.size} late"
  var named = List<Text>()
  for at, job in late {
    is_worst = late[..at].all(other => other.line != job.line or other.lacked < job.lacked)
      and late[at..].all(other => other.line != job.line or other.lacked <= job.lacked)
    count = late.count(other => other.line == job.line)
    if is_worst {
      named.push(if count == 1 { job.text } else { "{job.text}, the worst of {count} late" })
    }
  }

  expect ran.stdout.lines()[4..].join("\n") == named.join("\n")
  expect saved_text("o/report.txt").starts_with(ran.stdout)
  expect report_rows().last_items(rows.size) == rows
}

test "a backlog's report says what the saved cartridge really does" (
  seed: u32,
  voices: Voices,
  gap: Gap,
) with scenarios {
  with_tool(() => {
    ran = run_show(backlog.short_tune_text(voices), backlog.job_text(seed), "--gap {gap}")
    expect_jobs_reported(backlog.job_text(seed), ran)
  })
}

test "a job that's done on the very cycle of its deadline is on time, and one cycle later isn't"
    with scenarios {
  with_tool(() => {
    job_text = "job just from 2 by 3 box dark 0 0 60 36\njob over from 36 by 37 box flip 0 0 60 36"
    ran = run_show(duet, job_text, "--gap 18")
    expect backlog.finishes(replay(ran), 2) == [3 * 96_000, 37 * 96_000 + 1]
    expect ran.stdout.lines()[3..] == [
      "Drawing  2 jobs, 1 late",
      "Late     over (line 2) lacked 1 cycle: due in frame 37, done in frame 38",
    ]

    expect_jobs_reported(job_text, ran)
  })
}

test "a job that pauses is reported once, and is done after its last row" (
  seed: u32,
  voices: Voices,
  gap: Gap,
) with scenarios {
  with_tool(() => {
    ran = run_show(backlog.short_tune_text(voices), backlog.lanes_text(seed), "--gap {gap}")
    expect_jobs_reported(backlog.lanes_text(seed), ran)
  })
}

test "the generated backlogs have late jobs that overlap, and long outlast the tune" {
  run = record(build_jobs(backlog.job_text(u32(each(0..5))), 2, 39))
  var late = List<Area>()
  for at, job in run.built.job_list {
    if run.outcome.finishes[at] > Int(job.deadline) * cycles_per_frame {
      late.push(job.shape.area())
    }
  }

  expect late.count(area => late.count(other => area.overlaps(other)) > 1) >= 4
  expect run.screens.size >= 4 * run.built.song.frames()
}
