import ./backlog { jobs_in }
import ./job_parser
import ./parade

const bitmaps = "bitmap a\n#.\nbitmap b\n.#\nbitmap c\n##\n"

fn job_for(shape: Str) -> Job {
  job_parser.parse("{bitmaps}job j from 3 by 5 {shape}")[0].job
}

fn expect_shapes(first: Str, take repeat: Repeat, rest: [Str]) {
  expect Entry { job: job_for(first), repeat }.jobs().map(job => job.shape)
    == [job_for(first).shape] + rest.map(shape => job_for(shape).shape)
}

test "a position is reflected as many times as it takes" {
  expect [17, 8, 15, 10, 21, 26, -1].map(x => reflect(x, 10, 15)) == [13, 12, 15, 10, 11, 14, 11]
  expect reflect(each(-3, 10, 17), 10, 10) == 10
}

test "an eraser comes after its round, with the next round's frames" {
  entry = Entry {
    job: job_for("stamp a 0 0"),
    repeat: Repeat { interval: 10, times: 3, erases: true },
  }

  expect entry.jobs().map(job => "{job.name} {job.line} {job.from.frame} {job.deadline}")
    == ["j#0 7 3 5", "j#0:erase 7 13 15", "j#1 7 13 15", "j#1:erase 7 23 25", "j#2 7 23 25"]
}

test "each kind of shape has its eraser" {
  (shape, erased) = each(
    ("box dark 1 2 3 4", "box light 1 2 3 4"),
    ("line light 4 3 2 1", "line dark 4 3 2 1"),
    ("sprite flip a 1 2", "sprite flip a 1 2"),
    ("sprite dark a 1 2", "sprite light a 1 2"),
    ("stamp a 1 2", "box light 1 2 2 1"),
  )
  expect_shapes(shape, Repeat { interval: 1, times: 2, erases: true }, [erased, shape])
}

test "a line bounces by its rectangle, and isn't mirrored" {
  walls = Area { left: 10, top: 5, right: 17, bottom: 6 }
  expect_shapes(
    "line dark 16 5 14 6",
    Repeat { interval: 1, times: 4, dx: 3, dy: -1, bounce: walls },
    ["line dark 15 5 13 6", "line dark 12 5 10 6", "line dark 15 5 13 6"],
  )
}

test "the bitmaps take turns, and an eraser has its own round's bitmap and place" {
  more_bitmaps: List<Frozen<Bitmap>> = [Frozen.of([[false, true]]), Frozen.of([[true, true]])]
  expect_shapes(
    "sprite dark a 0 0",
    Repeat { interval: 1, times: 4, dy: 2, erases: true, more_bitmaps },
    [
      "sprite light a 0 0",
      "sprite dark b 0 2",
      "sprite light b 0 2",
      "sprite dark c 0 4",
      "sprite light c 0 4",
      "sprite dark a 0 6",
    ],
  )
}

test "a round may touch each edge of the screen, and be due in the last frame" {
  job = job_for("box dark 10 6 108 52")
  (repeat, misfit) = each(
    (Repeat { interval: 1, times: 3, dx: -5 }, Misfit.off_screen(3)),
    (Repeat { interval: 1, times: 3, dx: 5 }, Misfit.off_screen(3)),
    (Repeat { interval: 1, times: 3, dy: -3 }, Misfit.off_screen(3)),
    (Repeat { interval: 1, times: 3, dy: 3 }, Misfit.off_screen(3)),
    (Repeat { interval: 32_765, times: 3, dx: 1 }, Misfit.overdue(3)),
  )
  expect repeat.first_misfit(job) is none
  expect Repeat { ..repeat, times: each(4, 65_535) }.first_misfit(job) == misfit
}

test "a list stands for the jobs that would be written by hand" (seed: u32) {
  lists = parade.generate(seed)
  expect jobs_in(lists.repeating).map(job => Job { ..job, line: 0, is_repeated: false })
    == jobs_in(lists.by_hand).map(job => Job { ..job, line: 0 })
}
