// Moves jobs to other frames, so that they keep their places in a tune that's played at another
// tempo.
import ./isa { last_frame }
import ./jobs { Job }
import ./repeats { Entry }
import ./source { Mistake }
import ./tune { Tempo }

// The jobs were written for the tune's `own` tempo.
pub data Retiming { own: Tempo, played: Tempo }

// A job in the list would be due after the last frame.
pub data Overdue { mistake: Mistake }

pub fn Retiming.job(self, written: Job) -> Job {
  scaled = Int(written.from) * @own
  Job {
    ..written,
    from: u16(scaled / @played),
    rounded_off: scaled % @played,
    deadline: u16((Int(written.deadline) * @own).ceil_div(@played)),
  }
}

// The first round that would be due after the last frame. A job that doesn't repeat has only round
// 0. It isn't found by trying each, since a short list can ask for billions.
fn Retiming.first_overdue(self, entry: Entry) -> Int? {
  frames_to_spare = last_frame * @played / @own - Int(entry.job.deadline)
  if frames_to_spare < 0 { return 0 }
  repeat = try entry.repeat
  in_time = frames_to_spare / repeat.interval + 1
  if in_time < repeat.times { in_time } else { none }
}

pub fn Retiming.ensure_in_time(self, entries: [Entry]) {
  for entry in entries {
    round = @first_overdue(entry) else continue
    name = if entry.repeat is none { entry.job.name } else { repeats.round_name(entry.job, round) }
    fail Overdue {
      mistake: Mistake {
        line: entry.job.line,
        message: "at tempo {@played}, {name} is due after frame {last_frame}",
      },
    }
  }
}
