import ./backlog { jobs_in }
import ./job_parser

const hurried = Retiming { own: 150, played: 180 }
const slowed = Retiming { own: 150, played: 100 }

fn frames(retiming: Retiming, text: Str) -> List<Text> {
  jobs_in(text).map(written => {
    job = retiming.job(written)
    "{job.from.frame}-{job.deadline}"
  })
}

fn mistake_in(retiming: Retiming, text: Str) -> Text {
  entries = job_parser.parse(text) catch _ { panic("it's right as it's written") }
  retiming.ensure_in_time(entries) catch e { return "{e.line else 0}: {e.message}" }
  "none"
}

test "a first frame is rounded down, and a deadline up" {
  expect frames(hurried, "job j from 10 by 11 box dark 0 0 1 1") == ["8-10"]
  expect frames(slowed, "job j from 1 by 43690 box dark 0 0 1 1") == ["1-65535"]
  expect frames(Retiming { own: 1, played: 1000 }, "job j from 65534 by 65535 box dark 0 0 1 1")
    == ["65-66"]
}

test "each round and eraser is rounded separately" {
  dot = "job j from 0 by 1 box flip 0 0 1 1 every 5"
  expect frames(hurried, "{dot} times 7")
    == ["0-1", "4-5", "8-10", "12-14", "16-18", "20-22", "25-26"]
  expect frames(hurried, "{dot} times 3 erase") == ["0-1", "4-5", "4-5", "8-10", "8-10"]
}

test "a job may be due in the last frame, and the first that's due after it is named" {
  last = "job last from 0 by 43690 box dark 0 0 1 1\n"
  over = "job over from 0 by 43691 box dark 0 0 1 1\n"
  expect mistake_in(slowed, last) == "none"
  expect mistake_in(slowed, last + over + over) == "2: at tempo 100, over is due after frame 65535"
}

test "the first round that's due too late is named, and not the eraser before it" {
  (deadline, times, expected) = each(
    (3690, 5, "none"),
    (3691, 4, "none"),
    (3690, 6, "1: at tempo 100, j#5 is due after frame 65535"),
    (3691, 6, "1: at tempo 100, j#4 is due after frame 65535"),
    (43_691, 1, "1: at tempo 100, j#0 is due after frame 65535"),
  )
  expect mistake_in(
    slowed,
    "job j from 0 by {deadline} box flip 0 0 1 1 every 10000 times {times} {each("", "erase")}",
  ) == expected
}
