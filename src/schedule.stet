// Chooses the order of the jobs. Padding makes each one's length exact, so this is settled before
// the program runs.
import ./isa { Op, cycles_per_frame }
import ./jobs { Area }
import ./sound_loop { Gap, slot_cycles, update_cycles }

pub data Task { from: u16, deadline: u16, area: Area, gaps: Int }

// `order` has each task's position, and `times` has the first and last gap of each, in that order.
// The last of them ends within `gaps` gaps of the start.
pub data Schedule { order: List<Size>, times: List<(Int, Int)>, gaps: Int }

// The first gap whose first instruction finds that the frame has been shown.
fn first_gap(frame: u16, gap: Gap) -> Int {
  (Int(frame) * cycles_per_frame - update_cycles - Op.reached(0, 0).cycles()).ceil_div(
    slot_cycles(gap)
  )
}

// The order in which the tasks would be painted if none were hurried.
spec fn comes_before(tasks: [Task], a: Int, b: Int) -> Bool {
  0 <= a < tasks.size
    and 0 <= b < tasks.size
    and (tasks[a].from < tasks[b].from or (tasks[a].from == tasks[b].from and a < b))
}

spec fn is_in_painting_order(tasks: [Task], order: [Size]) -> Bool {
  every at in order { at < tasks.size } and every j in 0..order.size {
    every i in 0..j { comes_before(tasks, order[i], order[j]) }
  }
}

// There's a pixel that's in both of their areas.
spec fn share_a_pixel(tasks: [Task], a: Int, b: Int) -> Bool {
  if not (0 <= a < tasks.size and 0 <= b < tasks.size) { return false }
  (first, second) = (tasks[a].area, tasks[b].area)
  max(first.left, second.left) <= min(first.right, second.right)
    and max(first.top, second.top) <= min(first.bottom, second.bottom)
}

spec fn is_urgent_enough(tasks: [Task], urgency: [u16], under: Int, over: Int) -> Bool {
  urgency.size == tasks.size
    and (not share_a_pixel(tasks, under, over) or urgency[under] <= urgency[over])
}

// Painting `at` and then `later` leaves the same picture as if neither were hurried.
spec fn may_precede(tasks: [Task], at: Int, later: Int) -> Bool {
  not share_a_pixel(tasks, at, later) or comes_before(tasks, at, later)
}

// A task is as urgent as any that's to be painted over it. That's also what keeps it ahead of them.
fn urgencies(tasks: [Task], painting_order: [Size]) -> List<u16> {
  proved require is_in_painting_order(tasks, painting_order)
  claim result.size == tasks.size
  claim every j in 0..painting_order.size {
    every i in 0..j {
      is_urgent_enough(tasks, result, painting_order[i], painting_order[j])
    }
  }

  var urgency = tasks.map(task => task.deadline)
  for rank, under in reverse painting_order {
    invariant every j in rank..painting_order.size {
      every i in rank..j {
        is_urgent_enough(tasks, urgency, painting_order[i], painting_order[j])
      }
    }

    for seen, over in painting_order[rank + 1..] {
      invariant every j in rank + 1..rank + 1 + seen {
        is_urgent_enough(tasks, urgency, under, painting_order[j])
      }

      if tasks[under].area.overlaps(tasks[over].area) {
        urgency[under] = min(urgency[under], urgency[over])
      }
    }
  }

  urgency
}

// Whenever the drawing is free, it takes the most urgent task that may begin. Tasks that overlap
// are painted in the order of their first frames, and then as they were listed.
pub fn plan(tasks: [Task], gap: Gap) -> Schedule {
  claim terminates

  // Each task is planned exactly once.
  claim result.order.size == tasks.size
  claim every at in 0..tasks.size { result.order.has(at) }

  // Hurrying a task never puts it ahead of one that it should be painted over.
  claim every j in 0..result.order.size {
    every i in 0..j { may_precede(tasks, result.order[i], result.order[j]) }
  }

  var waiting: List<Size> = List.filled_by(tasks.size, at => at)
  spec all = waiting
  waiting.sort_by(at => tasks[at].from)
  urgency = urgencies(tasks, waiting)

  var order = List<Size>(), times = List<(Int, Int)>(), now = 0
  while waiting.first() is some(earliest) {
    invariant is_permutation(order + waiting, all)
    invariant is_in_painting_order(tasks, waiting)
    invariant every j in 0..waiting.size {
      every i in 0..j { is_urgent_enough(tasks, urgency, waiting[i], waiting[j]) }
    }

    invariant every done in order {
      every later in waiting { may_precede(tasks, done, later) }
    }

    invariant every j in 0..order.size {
      every i in 0..j { may_precede(tasks, order[i], order[j]) }
    }

    decreases waiting.size

    now = max(now, first_gap(tasks[earliest].from, gap))
    ready = waiting.partition_point(at => first_gap(tasks[at].from, gap) <= now)
    choice = waiting[..ready].find_min_by(at => urgency[at]) else panic("the earliest is ready")
    next = waiting.remove(choice)
    order.push(next)
    times.push((now, now + tasks[next].gaps - 1))
    now += tasks[next].gaps
  }

  Schedule { order, times, gaps: now }
}
