// With a gap of 39, a frame has 1,500 gaps.
fn task(from: u16, deadline: u16, left: geometry.X, right: geometry.X, gaps: Int = 100) -> Task {
  effort = Effort { rows: 1, setup: 0, per_row: gaps, ending: 0 }
  Task {
    from: Start { frame: from },
    deadline,
    area: Area { left, top: 0, right, bottom: 0 },
    effort,
  }
}

// It has one gap of setup, and then its rows, in the column `x`.
fn tall_task(from: u16, deadline: u16, x: geometry.X, rows: Size, per_row: Size) -> Task {
  Task { ..task(from, deadline, x, x), effort: Effort { rows, setup: 1, per_row, ending: 0 } }
}

fn Schedule.order(self) -> List<Size> { @stints.map(stint => stint.task) }

fn Schedule.in_words(self) -> List<Text> {
  @stints.map(
    stint => "{stint.task}: rows {stint.rows.first}..{stint.rows.end} in {stint.start}..{stint.end}"
  )
}

expect plan([], 39) == Schedule { stints: [], gaps: 0 }

test "the most urgent goes first, and a tie goes to the first that's listed" {
  planned = plan([task(0, 9, 0, 0), task(0, 2, 1, 1), task(0, 9, 2, 2), task(0, 2, 3, 3)], 39)
  expect planned.gaps == 400
  expect planned.in_words() == [
    "1: rows 0..1 in 0..100",
    "3: rows 0..1 in 100..200",
    "0: rows 0..1 in 200..300",
    "2: rows 0..1 in 300..400",
  ]
}

test "a task that can't begin yet holds nothing up" {
  planned = plan([task(4, 5, 0, 0), task(0, 9, 1, 1)], 39)
  expect planned.gaps == 6100
  expect planned.in_words() == ["1: rows 0..1 in 0..100", "0: rows 0..1 in 6000..6100"]
}

test "a task that's ready just in time is taken" {
  gaps = each(1499, 1500)
  order = plan([task(0, 1, 0, 0, gaps), task(0, 9, 1, 1), task(1, 2, 2, 2)], 39).order()
  expect order[1] == if gaps == 1500 { 2 } else { 1 }
}

test "what lies under an urgent task is hurried along with it" {
  tasks = [task(0, 5, 9, 9), task(0, 9, 0, 1), task(0, 9, 1, 2), task(0, 1, 2, 3)]
  expect plan(tasks, 39).order() == [1, 2, 3, 0]
}

test "a task pauses at the end of the row that it's on when a more urgent one may begin" {
  urgent = task(1, 2, 1, 1)
  expect plan([tall_task(0, 9, 0, 3, 1499), urgent], 39).in_words()
    == ["0: rows 0..1 in 0..1500", "1: rows 0..1 in 1500..1600", "0: rows 1..3 in 1600..4599"]
  expect plan([tall_task(0, 9, 0, 3, 1498), urgent], 39).in_words()
    == ["0: rows 0..2 in 0..2997", "1: rows 0..1 in 2997..3097", "0: rows 2..3 in 3097..4596"]
}

test "a task that has only been set up draws one row before it pauses" {
  expect plan([task(0, 1, 2, 2, 1499), tall_task(0, 9, 0, 3, 10), task(1, 2, 1, 1)], 39)
      .in_words()[1]
    == "1: rows 0..1 in 1499..1510"
}

test "a task doesn't pause in its last row" {
  expect plan([tall_task(0, 9, 0, 2, 1498), task(1, 2, 1, 1)], 39).order() == [0, 1]
}

test "a task doesn't pause for one that's only as urgent, or that's to be painted over it" {
  other = each(task(1, 9, 1, 1), task(1, 2, 0, 0))
  expect plan([tall_task(0, 9, 0, 64, 100), other], 39).order() == [0, 1]
}

test "a task pauses for what lies under an urgent one, before that one may begin" {
  tasks = [tall_task(0, 9, 0, 64, 100), task(1, 20, 1, 1), task(2, 3, 1, 1)]
  expect plan(tasks, 39).order() == [0, 1, 0, 2, 0]
}

test "a paused task keeps its place among those that are as urgent" {
  tasks = [task(1, 9, 2, 2), tall_task(0, 9, 0, 64, 100), task(1, 2, 1, 1), task(1, 8, 3, 3)]
  expect plan(tasks, 39).order() == [1, 2, 3, 1, 0]
}

test "a task's lead comes before its frame, if the drawing is free by then" {
  led = Task {
    ..task(1, 2, 1, 1),
    effort: Effort { rows: 1, setup: 1, per_row: 9, ending: 0, lead: 1 },
  }

  (busy, start) = each((100, 1499), (1499, 1499), (1500, 1500), (1501, 1501))
  expect plan([task(0, 1, 0, 0, busy), led], 39).in_words()[1]
    == "1: rows 0..1 in {start}..{start + 10}"
}

type Few = u8 where it < 5

test "each task is done once, and none is painted before one that it covers" (
  drawn: List<(Few, Few, Few, Few, u16)>,
  gap: Gap,
) {
  tasks = drawn.map(
    ((from, time, left, more, gaps)) => task(
      from,
      from + time + 1,
      left,
      left + more / 3,
      1 + Int(gaps),
    )
  )
  order = plan(tasks, gap).order()
  expect order.sorted() == List.filled_by(tasks.size, at => at)
  for rank, first in order {
    for second in order[rank + 1..] {
      if tasks[first].area.left <= tasks[second].area.right
          and tasks[second].area.left <= tasks[first].area.right {
        expect (tasks[first].from.frame, first) < (tasks[second].from.frame, second)
      }
    }
  }
}

test "tasks that were rounded down to one frame keep their order, however urgent the later is" {
  over = Task { ..task(0, each(1, 9), 0, 5), from: Start { frame: 0, rounded_off: 1 } }
  expect plan([over, task(0, 9, 5, 9)], 39).order() == [1, 0]
}
