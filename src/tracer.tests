// Runs a cartridge straight from its bytes, with no chart, and notes what happens when.
import ./cpu { Signal }
import ./isa

// The cycles from `start` up to `end`.
pub data Span { start: Int, end: Int }

pub data Trace {
  signals: List<Signal> = [],
  gaps: List<Span> = [],    // From each swap that enters the drawing to the one that leaves it
  starts: List<Int> = [],   // The gaps in which the drawing found that a frame had come
  loads: Set<Int> = Set(),  // The addresses that the sound loop loaded words from
}

// Stops at the end of the first gap that reaches this cycle.
pub fn run(rom: [u8], cycles: Int) -> Trace {
  var processor = cpu.power_on(rom), seen = Trace {}, gap_start: Int? = none
  loop {
    op = isa.decode(rom[processor.pc..]) else panic("there's no instruction at {processor.pc}")
    if gap_start is none and op is :load(_, base, offset) {
      seen.loads.add(Int(processor.registers[base]) + offset)
    }

    next = processor.pc + op.size()
    processor.execute(op, rom, edit seen.signals)
    if op is :reached(_, _) | :shown(_, _) and processor.pc != next {
      seen.starts.push(seen.gaps.size)
    }

    if not op.swaps() { continue }
    if gap_start.take() is some(start) {
      seen.gaps.push(Span { start, end: processor.cycles })
      if processor.cycles >= cycles { return seen }
    } else {
      gap_start = processor.cycles
    }
  }
}

// The gap in which an instruction ended, if it did so at this cycle.
pub fn Trace.gap_at(self, cycle: Int) -> Int { @gaps.partition_point(gap => gap.end < cycle) }

// What was signaled in the gaps from `first` up to `end`, and between them.
pub fn Trace.effects_in(self, first: Int, end: Int) -> List<cpu.Effect> {
  from = @signals.partition_point(signal => signal.cycle <= @gaps[first].start)
  to = @signals.partition_point(signal => signal.cycle <= @gaps[end - 1].end)
  @signals[from..to].map(signal => signal.effect)
}
