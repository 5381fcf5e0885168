import ./backlog { jobs_in }

// Two repeating jobs with the same name, each of three jobs, that lacked these cycles.
fn late_lines(lacks: [Int?]) -> List<Text> {
  job_list = jobs_in("job j from 0 by 1 box dark 0 0 1 1 every 1 times 2 erase\n".repeat(2))
  drawn = List.filled_by(6, at => Drawn { job: job_list[at], frame: 10 + at, lacked: lacks[at] })
  drawing_summary(drawn).lines().map(line => "{line}")
}

test "each repeating job gets one Late line, for its worst, and counts them if there are several" {
  expect late_lines([5, none, 7, none, 1, none]) == [
    "Drawing  6 jobs, 3 late",
    "Late     j#1 (line 1) lacked 7 cycles: due in frame 2, done in frame 12, the worst of 2 late",
    "Late     j#0:erase (line 2) lacked 1 cycle: due in frame 2, done in frame 14",
  ]
}

test "a tie for the worst goes to the first that's listed" {
  expect late_lines([none, none, none, 3, 9, 9])[1..] == [
    "Late     j#0:erase (line 2) lacked 9 cycles: due in frame 2, done in frame 14, the worst of 3 late",
  ]
}
