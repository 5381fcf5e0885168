// Moves jobs to other frames, so that they keep their places in a tune that's played at another
// tempo.
import ./isa { last_frame }
import ./jobs { Job, Start }
import ./repeats { Entry, Repeat }
import ./source { Mistake }
import ./tune { Tempo, Tune }

// The jobs were written for the tune's `own` tempo.
pub data Retiming { own: Tempo, played: Tempo }

pub fn Retiming.new(song: Tune) -> Retiming { Retiming { own: song.own_tempo, played: song.tempo } }

// `job` may begin less than a frame before its place in the music, and is due less than a frame
// after its deadline's. A frame times its tempo is a place in the music.
pub spec fn Retiming.keeps_place(self, written: Job, job: Job) -> Bool {
  0 <= written.from.frame * @own - job.from.frame * @played < @played
    and 0 <= job.deadline * @played - written.deadline * @own < @played
}

spec fn Retiming.is_in_time(self, entry: Entry, round: Int) -> Bool {
  (entry.job.deadline + round * (entry.repeat?.interval else 0)) * @own <= 65_535 * @played
}

spec fn Retiming.fits_until(self, entry: Entry, end: Int) -> Bool {
  every round in 0..end { @is_in_time(entry, round) }
}

spec fn rounds(entry: Entry) -> Int { entry.repeat?.times else 1 }

pub spec fn Retiming.fits(self, entries: [Entry]) -> Bool {
  every entry in entries { @fits_until(entry, rounds(entry)) }
}

pub fn Retiming.job(self, written: Job) -> Job {
  claim @keeps_place(written, result)
  claim if @own == @played and written.from.rounded_off == 0 { result == written }

  scaled = Int(written.from.frame) * @own
  Job {
    ..written,
    from: Start { frame: u16(scaled / @played), rounded_off: scaled % @played },
    deadline: u16((Int(written.deadline) * @own).ceil_div(@played)),
  }
}

// Rounding never changes which of two jobs comes first, and so which is painted over the other.
pub proof fn keeps_order(retiming: Retiming, a: Job, b: Job) {
  require max(a.deadline, b.deadline) * retiming.own <= 65_535 * retiming.played

  claim (retiming.job(a).from < retiming.job(b).from) == (a.from.frame < b.from.frame)
}

// A job that doesn't repeat has only round 0.
const once = Repeat { interval: 1, times: 1 }

// The first round that would be due after the last frame.
fn Retiming.first_overdue(self, entry: Entry) -> Int? {
  claim match result {
    none => @fits_until(entry, rounds(entry))
    some(round) =>
      0 <= round < rounds(entry) and @fits_until(entry, round) and not @is_in_time(entry, round)
  }

  (entry.repeat else once).first_due_after(entry.job, last_frame * @played / @own)
}

pub fn Retiming.ensure_in_time(self, entries: [Entry]) {
  claim succeeds == @fits(entries)

  for entry in entries {
    round = @first_overdue(entry) else continue
    name = if entry.repeat is none { entry.job.name } else { repeats.round_name(entry.job, round) }
    fail Mistake {
      line: entry.job.line,
      message: "at tempo {@played}, {name} is due after frame {last_frame}",
    }
  }
}
