// Chooses the order of the jobs. Padding makes each one's length exact, so this is settled before
// the program runs.
import ./isa { Op, cycles_per_frame }
import ./jobs { Area }
import ./sound_loop { Gap, slot_cycles, update_cycles }

pub data Task { from: u16, deadline: u16, area: Area, gaps: Int }

// `order` has each task's position, and `times` has the first and last gap of each, in that order.
// The last of them ends within `gaps` gaps of the start.
pub data Schedule { order: List<Size>, times: List<(Int, Int)>, gaps: Int }

// The first gap whose first instruction finds that the frame has been shown.
fn first_gap(frame: u16, gap: Gap) -> Int {
  (Int(frame) * cycles_per_frame - update_cycles - Op.reached(0, 0).cycles()).ceil_div(
    slot_cycles(gap)
  )
}

// A task is as urgent as any that's to be painted over it. That's also what keeps it ahead of them.
fn urgencies(tasks: [Task], painting_order: [Size]) -> List<u16> {
  var urgency = tasks.map(task => task.deadline)
  for rank, under in reverse painting_order {
    for over in painting_order[rank + 1..] {
      if tasks[under].area.overlaps(tasks[over].area) {
        urgency[under] = min(urgency[under], urgency[over])
      }
    }
  }

  urgency
}

// Whenever the drawing is free, it takes the most urgent task that may begin. Tasks that overlap
// are painted in the order of their first frames, and then as they were listed.
pub fn plan(tasks: [Task], gap: Gap) -> Schedule {
  var waiting: List<Size> = List.filled_by(tasks.size, at => at)
  waiting.sort_by(at => tasks[at].from)
  urgency = urgencies(tasks, waiting)

  var order = List<Size>(), times = List<(Int, Int)>(), now = 0
  while waiting.first() is some(earliest) {
    now = max(now, first_gap(tasks[earliest].from, gap))
    ready = waiting.partition_point(at => first_gap(tasks[at].from, gap) <= now)
    choice = waiting[..ready].find_min_by(at => urgency[at]) else panic("the earliest is ready")
    next = waiting.remove(choice)
    order.push(next)
    times.push((now, now + tasks[next].gaps - 1))
    now += tasks[next].gaps
  }

  Schedule { order, times, gaps: now }
}
