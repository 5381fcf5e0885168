// Runs a program from start to end, with the speaker and the pitch meter attached.
import ./cpu { Signal }
import ./isa { cycles_per_frame }
import ./meter { Meter, Reading }
import ./program { Program }
import ./speaker { Speaker }

// `readings` has an item for each of the program's cues.
pub data Outcome { readings: List<List<Reading>> = [] }

// Passes each frame's samples to `listen`.
pub fn play<E>(built: Program, listen: fn([i16]) fails E) -> Outcome {
  var computer = built.power_on(), signals = List<Signal>(), cone = Speaker()
  var pitch_meter = Meter(built.cues, built.pace.period)
  for frame in 0..built.frames {
    start = frame * cycles_per_frame
    end = start + cycles_per_frame
    while computer.cpu.cycles < end { computer.run_pass(edit signals) }

    // The last pass may have run on into the next frame, which gets the rest of its signals.
    due = signals.partition_point(signal => signal.cycle <= end)
    for signal in signals[..due] {
      if signal.effect is :speaker(is_on) {
        cone.set(signal.cycle - start, is_on)
        pitch_meter.hear(signal.cycle, is_on)
      }
    }

    signals.remove_range(0, due)
    listen(cone.end_frame())
  }

  Outcome { readings: pitch_meter.readings() }
}
