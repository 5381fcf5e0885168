// Runs a cartridge that has passed the timing check, a pass of its sound loop at a time.
import ./cpu { Cpu, Signal }
import ./machine
import ./same_sound { Cartridge, speaker_signals }
import ./slots
import ./timing { Chart, Pace, first_drawing_register }

pub type Computer { pub readonly rom: List<u8>, pub readonly chart: Chart, pub readonly cpu: Cpu }
  // It takes its instructions from the chart, which has just what the cartridge's bytes decode to.
  claim @chart.clears(@rom)
  // Between passes, the sound loop is at its start, and the drawing is between two pieces.
  claim @cpu.pc == @chart.loop_start and @chart.place_at(@cpu.link) == :drawing(0)
  // So is the place that a subroutine would leave to.
  claim @chart.place_at(@cpu.caller) == :drawing(0)
  // It's just where the plain machine would be by now, if that were given the same bytes.
  claim is_faithful(@cpu, @rom)

spec fn is_faithful(processor: Cpu, rom: [u8]) -> Bool {
  machine.after(rom, processor.cycles).matches(processor)
}

pub fn Computer.new(take rom: List<u8>, pace: Pace) -> Computer {
  claim if succeeds {
    result.rom == rom and result.chart.pace == pace and result.cpu.cycles == 0
  }

  claim if succeeds { slots.draws_only_in_gaps(rom, pace.update, pace.gap) }

  chart = timing.check(rom, pace)
  proof slots.gaps_are_in_place(chart, rom)
  Computer { chart, cpu: cpu.power_on(rom), rom }
}

spec fn same_voices(a: Cpu, b: Cpu) -> Bool {
  every i in 0..first_drawing_register { a.registers[i] == b.registers[i] }
}

// Runs the instruction at the pc, and returns whether it was a swap.
inline fn step(edit processor: Cpu, chart: Chart, rom: [u8], edit signals: List<Signal>) -> Bool {
  proved require chart.is_right() and chart.is_of(rom) and is_faithful(processor, rom)
  claim is_faithful(processor, rom)
  claim signals == old signals + machine.signals(rom, old processor.cycles, processor.cycles)

  spec begun = processor.cycles
  cell =
    chart.cells[processor.pc] else panic("the timing check charts every instruction that can run")
  prove chart.is_right_at(processor.pc)
  processor.execute(cell.op, rom, edit signals)
  proof machine.during_step(rom, begun, processor.cycles)
  proof machine.signals_during_step(rom, begun, begun, processor.cycles - 1)
  cell.op.swaps()
}

// Runs one piece of drawing.
fn run_gap(edit processor: Cpu, chart: Chart, rom: [u8], edit signals: List<Signal>) {
  proved require chart.is_right() and chart.place_at(processor.pc) == :drawing(0)
  proved require chart.place_at(processor.caller) == :drawing(0)
  proved require chart.is_of(rom) and is_faithful(processor, rom)

  claim terminates
  claim is_faithful(processor, rom)
  claim signals == old signals + machine.signals(rom, old processor.cycles, processor.cycles)
  claim processor.cycles == old processor.cycles + chart.pace.gap
  claim processor.pc == old processor.link and chart.place_at(processor.link) == :drawing(0)
  claim chart.place_at(processor.caller) == :drawing(0)

  // Whatever is drawn, the voices and the speaker are left alone.
  claim same_voices(processor, old processor)
  claim speaker_signals(signals) == speaker_signals(old signals)

  spec end = processor.cycles + chart.pace.gap
  loop {
    invariant chart.place_at(processor.pc) == :drawing(processor.cycles - old processor.cycles)
    invariant speaker_signals(signals) == speaker_signals(old signals)
    invariant signals == old signals + machine.signals(rom, old processor.cycles, processor.cycles)
    decreases end - processor.cycles

    if step(edit processor, chart, rom, edit signals) { return }
  }
}

// Runs until the sound loop is next at its start. It doesn't look at the clock to decide that.
pub fn Computer.run_pass(edit self, edit signals: List<Signal>) {
  // Every path through the sound loop takes exactly the same number of cycles.
  claim @cpu.cycles == old @cpu.cycles + @chart.pace.period
  claim @chart == old @chart and @rom == old @rom
  claim terminates

  // It signals what the cartridge's bytes say, at the cycles that they say, and nothing else.
  claim signals == old signals + machine.signals(@rom, old @cpu.cycles, @cpu.cycles)

  spec end = @cpu.cycles + @chart.pace.period
  loop {
    invariant @chart.place_at(@cpu.pc) == :sound(@cpu.cycles - old @cpu.cycles)
    invariant signals == old signals + machine.signals(@rom, old @cpu.cycles, @cpu.cycles)
    decreases end - @cpu.cycles

    if step(edit @cpu, @chart, @rom, edit signals) {
      run_gap(edit @cpu, @chart, @rom, edit signals)
    }

    if @cpu.pc == @chart.loop_start { return }
  }
}

spec fn Computer.cartridge(self) -> Cartridge { Cartridge { rom: @rom, chart: @chart } }

// Drawing never changes a note's pitch. Each pass, of any two computers with the same music, sets
// the speaker the same way at the same cycles, and they end it together.
pub fn passes_sound_alike(a: Computer, b: Computer) -> ProofOnly<Bool> {
  proved require same_sound.have_same_music(a.cartridge(), b.cartridge())
  proved require a.cpu.cycles == b.cpu.cycles and 0 <= a.cpu.cycles <= 1 << 55
  claim result

  var first = copy a, second = copy b
  var first_signals = List<Signal>(), second_signals = List<Signal>()
  first.run_pass(edit first_signals)
  second.run_pass(edit second_signals)
  proof same_sound.drawing_is_never_heard(
    a.cartridge(),
    b.cartridge(),
    a.cpu.cycles,
    first.cpu.cycles,
  )
  proof_only(
    speaker_signals(first_signals) == speaker_signals(second_signals)
      and first.cpu.cycles == second.cpu.cycles
  )
}
