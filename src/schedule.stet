// Chooses the order of the jobs, and where they pause. Padding makes each row's length exact, so
// this is settled before the program runs.
import ./drawing { Effort, Rows }
import ./geometry { Area }
import ./isa { Op, cycles_per_frame }
import ./jobs { Start }
import ./sound_loop { Gap, slot_cycles, update_cycles }

pub data Task { from: Start, deadline: u16, area: Area, effort: Effort }

// Rows of the task at this position that are drawn without a pause, in the gaps from `start` up to
// `end`.
pub data Stint { task: Size, rows: Rows, start: Int, end: Int }

// The last of the stints ends within `gaps` gaps of the start.
pub data Schedule { stints: List<Stint>, gaps: Int }

// The first gap whose first instruction finds that the frame has been shown.
fn first_gap(frame: u16, gap: Gap) -> Int {
  (Int(frame) * cycles_per_frame - update_cycles - Op.reached(0, 0).cycles()).ceil_div(
    slot_cycles(gap)
  )
}

// The order in which the tasks would be painted if none were hurried.
spec fn comes_before(tasks: [Task], a: Int, b: Int) -> Bool {
  0 <= a < tasks.size and 0 <= b < tasks.size and (tasks[a].from, a) < (tasks[b].from, b)
}

spec fn is_in_painting_order(tasks: [Task], order: [Size]) -> Bool {
  every at in order { at < tasks.size } and every j in 0..order.size {
    every i in 0..j { comes_before(tasks, order[i], order[j]) }
  }
}

// There's a pixel that's in both of their areas.
spec fn share_a_pixel(tasks: [Task], a: Int, b: Int) -> Bool {
  if not (0 <= a < tasks.size and 0 <= b < tasks.size) { return false }
  (first, second) = (tasks[a].area, tasks[b].area)
  max(first.left, second.left) <= min(first.right, second.right)
    and max(first.top, second.top) <= min(first.bottom, second.bottom)
}

spec fn is_urgent_enough(tasks: [Task], urgency: [u16], under: Int, over: Int) -> Bool {
  urgency.size == tasks.size
    and (not share_a_pixel(tasks, under, over) or urgency[under] <= urgency[over])
}

// Painting `at` and then `later` leaves the same picture as if neither were hurried.
spec fn may_precede(tasks: [Task], at: Int, later: Int) -> Bool {
  not share_a_pixel(tasks, at, later) or comes_before(tasks, at, later)
}

// A task's own rows go from top to bottom.
spec fn may_follow(tasks: [Task], stint: Stint, later: Stint) -> Bool {
  if stint.task == later.task { return stint.rows.end <= later.rows.first }
  may_precede(tasks, stint.task, later.task)
}

spec fn times_drawn(stints: [Stint], at: Int, row: Int) -> Int {
  stints.count(stint => stint.task == at and stint.rows.first <= row < stint.rows.end)
}

// A task that may begin in the gap `ready` waits for one of the stint's rows at most: the stint
// began before then, and so did its last row, unless that's its only one.
spec fn gives_way(stint: Stint, effort: Effort, ready: Int) -> Bool {
  earlier_rows = stint.rows.end - stint.rows.first - 1
  stint.start < ready
    and (earlier_rows == 0 or stint.start + effort.setup + earlier_rows * effort.per_row < ready)
}

// The stint didn't hold up a more urgent task that's drawn after it.
spec fn is_fair_to(tasks: [Task], urgency: [u16], gap: Gap, stint: Stint, later: Size) -> Bool {
  if not (urgency.size == tasks.size and stint.task < tasks.size and later < tasks.size) {
    return false
  }

  urgency[stint.task] <= urgency[later]
    or gives_way(stint, tasks[stint.task].effort, first_gap(tasks[later].from.frame, gap))
}

fn in_painting_order(tasks: [Task]) -> List<Size> {
  var order: List<Size> = List.filled_by(tasks.size, at => at)
  order.sort_by(at => tasks[at].from)
  order
}

// A task is as urgent as any that's to be painted over it. That's also what keeps it ahead of them.
fn urgencies(tasks: [Task], painting_order: [Size]) -> List<u16> {
  proved require is_in_painting_order(tasks, painting_order)
  claim result.size == tasks.size
  claim every j in 0..painting_order.size {
    every i in 0..j {
      is_urgent_enough(tasks, result, painting_order[i], painting_order[j])
    }
  }

  var urgency = tasks.map(task => task.deadline)
  for rank, under in reverse painting_order {
    invariant every j in rank..painting_order.size {
      every i in rank..j {
        is_urgent_enough(tasks, urgency, painting_order[i], painting_order[j])
      }
    }

    for seen, over in painting_order[rank + 1..] {
      invariant every j in rank + 1..rank + 1 + seen {
        is_urgent_enough(tasks, urgency, under, painting_order[j])
      }

      if tasks[under].area.overlaps(tasks[over].area) {
        urgency[under] = min(urgency[under], urgency[over])
      }
    }
  }

  urgency
}

// The row before which a stint stops, if it begins at `first` and has `gaps` until it should give
// way. It finishes the row that it's on by then, and always draws at least one.
fn pausing_row(effort: Effort, first: Size, gaps: Int) -> Int {
  claim result <= first + 1 or effort.setup + (result - first - 1) * effort.per_row < gaps

  min(first + max((gaps - effort.setup).ceil_div(effort.per_row), 1), effort.rows)
}

// Whenever the drawing is free, it takes the most urgent task that may begin, and draws its rows
// until a more urgent one may. Tasks that overlap are painted in the order of their starts, and
// then as they were listed.
pub fn plan(tasks: [Task], gap: Gap) -> Schedule {
  claim terminates

  // Each row of each task is planned exactly once.
  claim every at, task in tasks {
    every row in 0..task.effort.rows { times_drawn(result.stints, at, row) == 1 }
  }

  claim every stint in result.stints {
    stint.task < tasks.size and stint.rows.end <= tasks[stint.task].effort.rows
  }

  // Hurrying a task never puts any of it ahead of one that it should be painted over.
  claim every j in 0..result.stints.size {
    every i in 0..j { may_follow(tasks, result.stints[i], result.stints[j]) }
  }

  // The stints follow one another, and each lasts as long as its rows need.
  claim every stint in result.stints {
    stint.end == stint.start + tasks[stint.task].effort.gaps(stint.rows)
  }

  claim every j in 0..result.stints.size {
    every i in 0..j { result.stints[i].end <= result.stints[j].start }
  }

  // A task that may begin never waits for more than one row of less urgent ones.
  spec urgency_of = urgencies(tasks, in_painting_order(tasks))
  claim every j in 0..result.stints.size {
    every i in 0..j {
      is_fair_to(tasks, urgency_of, gap, result.stints[i], result.stints[j].task)
    }
  }

  var waiting = in_painting_order(tasks)
  urgency = urgencies(tasks, waiting)

  var stints = List<Stint>(), rows_drawn: List<Size> = List.filled(tasks.size, 0), free = 0
  while waiting.first() is some(earliest) {
    invariant rows_drawn.size == tasks.size
    invariant is_in_painting_order(tasks, waiting)
    invariant every j in 0..waiting.size {
      every i in 0..j { is_urgent_enough(tasks, urgency, waiting[i], waiting[j]) }
    }

    invariant every at in waiting { rows_drawn[at] < tasks[at].effort.rows }
    invariant every at, task in tasks { waiting.has(at) or rows_drawn[at] == task.effort.rows }
    invariant every at, task in tasks {
      every row in 0..task.effort.rows {
        times_drawn(stints, at, row) == if row < rows_drawn[at] { 1 } else { 0 }
      }
    }

    invariant every stint in stints {
      stint.task < tasks.size
        and stint.rows.end <= rows_drawn[stint.task] <= tasks[stint.task].effort.rows
    }

    invariant every stint in stints {
      every later in waiting { stint.task == later or may_precede(tasks, stint.task, later) }
    }

    invariant every j in 0..stints.size {
      every i in 0..j { may_follow(tasks, stints[i], stints[j]) }
    }

    invariant every stint in stints {
      stint.end <= free and stint.end == stint.start + tasks[stint.task].effort.gaps(stint.rows)
    }

    invariant every j in 0..stints.size {
      every i in 0..j { stints[i].end <= stints[j].start }
    }

    invariant every stint in stints {
      every later in waiting { is_fair_to(tasks, urgency, gap, stint, later) }
    }

    invariant every j in 0..stints.size {
      every i in 0..j { is_fair_to(tasks, urgency, gap, stints[i], stints[j].task) }
    }

    decreases tasks.sum(task => task.effort.rows) - rows_drawn.sum()

    now = max(free, first_gap(tasks[earliest].from.frame, gap))
    ready = waiting.partition_point(at => first_gap(tasks[at].from.frame, gap) <= now)
    choice = waiting[..ready].find_min_by(at => urgency[at]) else panic("the earliest is ready")
    next = waiting[choice]
    effort = tasks[next].effort

    // If the drawing has gaps to spare, it gets a task's lead out of the way in them.
    start = max(free, now - effort.lead)
    end = if waiting[ready..].first_where(at => urgency[at] < urgency[next]) is some(rival) {
      pausing_row(effort, rows_drawn[next], first_gap(tasks[rival].from.frame, gap) - start)
    } else {
      effort.rows
    }

    rows = Rows { first: rows_drawn[next], end }
    free = start + effort.gaps(rows)
    stints.push(Stint { task: next, rows, start, end: free })
    rows_drawn[next] = end
    if end == effort.rows { _ = waiting.remove(choice) }
  }

  Schedule { stints, gaps: free }
}
