// Runs a program from start to end, with the speaker, the pitch meter and the screen attached.
import ./cpu { Signal }
import ./isa { cycles_per_frame }
import ./machine
import ./meter { Meter, Reading }
import ./program { Program }
import ./screen { Screen }
import ./slots
import ./sound_loop
import ./speaker { Speaker }

pub data Outcome {
  readings: List<List<Reading>> = [],  // For each of the program's notes
  finishes: List<Size> = [],           // The cycle at which each job was done
}

// Each job's finish is a cycle at which the cartridge signals that the job is done, and the gaps
// lie where the count of cycles lacked takes them to.
pub spec fn Outcome.is_of(self, built: Program) -> Bool {
  @finishes.size == built.job_list.size
    and every job, finish in @finishes { machine.is_done_at(built.rom, job, finish) }
    and slots.draws_only_in_gaps(built.rom, sound_loop.update_cycles, built.gap)
}

spec fn are_real(rom: [u8], signals: [Signal], finishes: [Size?]) -> Bool {
  every signal in signals { machine.effect_at(rom, signal.cycle) == signal.effect }
    and every job, finish in finishes {
      if finish is some(cycle) { machine.is_done_at(rom, job, cycle) }
    }
}

// Passes on each frame, with the samples that are heard while it's shown.
pub fn play<E>(built: Program, present: fn(Screen, [i16]) fails E) -> Outcome {
  claim if succeeds { result.is_of(built) }

  var computer = built.power_on(), signals = List<Signal>()
  var cone = Speaker(), pitch_meter = Meter(built.notes, built.pace.period), canvas = Screen {}
  var finishes: List<Size?> = List.filled(built.job_list.size, none)
  for frame in 0..built.frames {
    invariant computer.rom == built.rom and are_real(built.rom, signals, finishes)

    shown = canvas
    start = frame * cycles_per_frame
    end = start + cycles_per_frame
    while computer.cpu.cycles < end { computer.run_pass(edit signals) }

    // The last pass may have run on into the next frame, which gets the rest of its signals.
    due = signals.partition_point(signal => signal.cycle <= end)
    for signal in signals[..due] {
      match signal.effect {
        :speaker(is_on) => {
          cone.set(signal.cycle - start, is_on)
          pitch_meter.hear(signal.cycle, is_on)
        }
        :paint(ink, pixel) => canvas.paint(ink, pixel)
        :done(job) => finishes[job] = signal.cycle
      }
    }

    signals.remove_range(0, due)
    present(shown, cone.end_frame())
  }

  Outcome {
    readings: pitch_meter.readings(),
    finishes: finishes.map(finish => finish else panic("the run is long enough for every job")),
  }
}
