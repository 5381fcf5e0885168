// Puts what happened into words.
import printf
import unicode
import ./isa { clock_hz, cycles_per_frame, frames_per_second }
import ./jobs { Job }
import ./lateness
import ./machine
import ./meter
import ./performance { Outcome }
import ./program { Program }
import ./tune { Note }

// `hz` is none if the note was too short to measure.
data Heard { voice: Text, note: Note, hz: F64? }

fn Heard.cents(self) -> F64? { meter.cents(try @hz, @note.hz()) }

fn notes_heard(built: Program, outcome: Outcome) -> List<Heard> {
  var heard = List<Heard>()
  for voice, own in built.notes {
    name = printf.replace_control_chars(built.song.voices[voice].name)
    for index, played in own {
      heard.push(Heard {
        voice: name,
        note: played.cue.note,
        hz: outcome.readings[voice][index].hz(),
      })
    }
  }

  heard
}

fn signed(cents: F64) -> Text {
  "{if cents < 0.0 { "-" } else { "+" }}{cents.abs().to_fixed(1)}"
}

fn loop_summary(built: Program) -> Text {
  seconds = (F64(built.frames) / F64(frames_per_second)).to_fixed(2)
  rate = (clock_hz / Int(built.pace.period)).with_commas()
  "Program  {built.rom.size.with_commas()} bytes, run for {built.frames.with_noun("frame", "frames")} ({seconds} s)\n"
    + "Loop     {built.pace.period} cycles on every path ({rate} Hz), with {built.notes.size} x {built.pace.gap} for drawing\n"
}

fn pitch_summary(heard: [Heard]) -> Text {
  measured = heard.filter_map(each => each.cents().map(cents => (each, cents)))
  var text = "Pitch    {measured.size.with_noun("note", "notes")} measured"
  if measured.size < heard.size {
    text.add(", {heard.size - measured.size} too short to measure")
  }

  if measured.max_by(((_, cents)) => cents.abs()) is some((worst, cents)) {
    text.add(", the worst {signed(cents)} cents ({worst.note.name} in {worst.voice})")
  }

  text + "\n"
}

fn pitch_table(heard: [Heard]) -> Text {
  var rows: List<List<Text>> = [["voice", "step", "note", "wanted Hz", "measured Hz", "cents"]]
  for each in heard {
    note = each.note
    rows.push([
      each.voice,
      "{note.start}",
      note.name,
      note.hz().to_fixed(2),
      each.hz.map(hz => hz.to_fixed(2)) else "too short",
      each.cents().map(cents => signed(cents)) else "-",
    ])
  }

  unicode.format_table(rows, [:left, :right, :left, :right, :right, :right])
}

// `frame` is the first that was shown after the job was done. `lacked` is none if it was on time.
data Drawn { job: Job, frame: Int, lacked: Int? }

fn job_drawn(built: Program, outcome: Outcome, at: Size) -> Drawn {
  proved require outcome.is_of(built) and at < built.job_list.size
  spec finish = outcome.finishes[at]
  spec due = built.job_list[at].deadline * cycles_per_frame
  claim result.job == built.job_list[at] and machine.is_done_at(built.rom, at, finish)
  claim (result.frame - 1) * cycles_per_frame < finish <= result.frame * cycles_per_frame

  // A late job lacked the cycles that the processor spent drawing from its deadline to its finish.
  claim (result.lacked is none) == (finish <= due)
  claim if result.lacked is some(cycles) {
    cycles == machine.cycles_drawing(built.rom, due, finish)
  }

  // A late job is never said to be done in the frame that it was due in, or to have lacked nothing.
  claim (result.lacked is none) == (result.frame <= result.job.deadline)
  claim if result.lacked is some(cycles) { 1 <= cycles <= finish - due }

  // This is what ties the formula for the gaps to the processor.
  proof lateness.counts_real_cycles(built.rom, due, finish, built.gap)
  Drawn {
    job: built.job_list[at],
    frame: outcome.finishes[at].ceil_div(cycles_per_frame),
    lacked: lateness.cycles_lacked(built.job_list[at].deadline, outcome.finishes[at], built.gap),
  }
}

fn jobs_drawn(built: Program, outcome: Outcome) -> List<Drawn> {
  proved require outcome.is_of(built)
  claim result.size == built.job_list.size
  claim every at, drawn in result { drawn == job_drawn(built, outcome, at) }

  List.filled_by(built.job_list.size, at => job_drawn(built, outcome, at))
}

data Late { job: Job, frame: Int, lacked: Int }

fn late_jobs(drawn: [Drawn]) -> List<Late> {
  drawn.filter_map(each => Late { job: each.job, frame: each.frame, lacked: try each.lacked })
}

// One line of the summary, for all the late jobs from one line of the list.
fn late_line(late: [Late]) -> Text {
  Late { job, frame, lacked } = late.max_by(each => each.lacked) else panic("one of them was late")
  "Late     {printf.replace_control_chars(job.name)} (line {job.line})"
    + " lacked {lacked.with_commas()} {if lacked == 1 { "cycle" } else { "cycles" }}:"
    + " due in frame {job.deadline}, done in frame {frame}"
    + if late.size > 1 { ", the worst of {late.size} late\n" } else { "\n" }
}

fn drawing_summary(drawn: [Drawn]) -> Text {
  late = late_jobs(drawn)
  "Drawing  {drawn.size.with_noun("job", "jobs")}, {late.size} late\n"
    + late.chunks_by(each => each.job.line).map(late_line).join("")
}

fn job_table(drawn: [Drawn]) -> Text {
  var rows: List<List<Text>> = [["job", "line", "from", "by", "done", "cycles lacked"]]
  for each in drawn {
    job = each.job
    lacked = each.lacked.map(cycles => "{cycles}") else "-"
    rows.push([
      job.name,
      "{job.line}",
      "{job.from.frame}",
      "{job.deadline}",
      "{each.frame}",
      lacked,
    ])
  }

  unicode.format_table(rows, [:left, :right, :right, :right, :right, :right])
}

pub fn summary(built: Program, outcome: Outcome) -> Text {
  proved require outcome.is_of(built)

  loop_summary(built)
    + pitch_summary(notes_heard(built, outcome))
    + drawing_summary(jobs_drawn(built, outcome))
}

pub fn full(built: Program, outcome: Outcome) -> Text {
  proved require outcome.is_of(built)

  tables = [pitch_table(notes_heard(built, outcome)), job_table(jobs_drawn(built, outcome))]
  "{summary(built, outcome)}\n{tables.join("\n")}"
}
