// With a gap of 39, a frame has 1,500 gaps.
fn task(from: u16, deadline: u16, left: jobs.X, right: jobs.X, gaps: Int = 100) -> Task {
  Task { from, deadline, area: Area { left, top: 0, right, bottom: 0 }, gaps }
}

expect plan([], 39) == Schedule { order: [], times: [], gaps: 0 }

test "the most urgent goes first, and a tie goes to the first that's listed" {
  expect plan([task(0, 9, 0, 0), task(0, 2, 1, 1), task(0, 9, 2, 2), task(0, 2, 3, 3)], 39)
    == Schedule {
      order: [1, 3, 0, 2],
      times: [(0, 99), (100, 199), (200, 299), (300, 399)],
      gaps: 400,
    }
}

test "a task that can't begin yet holds nothing up" {
  expect plan([task(4, 5, 0, 0), task(0, 9, 1, 1)], 39)
    == Schedule { order: [1, 0], times: [(0, 99), (6000, 6099)], gaps: 6100 }
}

test "a task that's ready just in time is taken" {
  gaps = each(1499, 1500)
  order = plan([task(0, 1, 0, 0, gaps), task(0, 9, 1, 1), task(1, 2, 2, 2)], 39).order
  expect order[1] == if gaps == 1500 { 2 } else { 1 }
}

test "what lies under an urgent task is hurried along with it" {
  tasks = [task(0, 5, 9, 9), task(0, 9, 0, 1), task(0, 9, 1, 2), task(0, 1, 2, 3)]
  expect plan(tasks, 39).order == [1, 2, 3, 0]
}

type Few = u8 where it < 5

test "each task is done once, and none is painted before one that it covers" (
  drawn: List<(Few, Few, Few, Few, u16)>,
  gap: Gap,
) {
  tasks = drawn.map(
    ((from, time, left, more, gaps)) => task(
      from,
      from + time + 1,
      left,
      left + more / 3,
      1 + Int(gaps),
    )
  )
  order = plan(tasks, gap).order
  expect order.sorted() == List.filled_by(tasks.size, at => at)
  for rank, first in order {
    for second in order[rank + 1..] {
      if tasks[first].area.left <= tasks[second].area.right
          and tasks[second].area.left <= tasks[first].area.right {
        expect (tasks[first].from, first) < (tasks[second].from, second)
      }
    }
  }
}
