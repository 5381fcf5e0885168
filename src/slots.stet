// Proves where the gaps lie, on a plain machine whose cartridge passes the timing check.
import ./machine { State, after }
import ./timing { Chart, Place }

// The cycles that the processor spends drawing are the last `gap` of each slot, and no others. It
// paints and finishes jobs only in those.
pub spec fn draws_only_in_gaps(rom: [u8], update: Int, gap: Int) -> Bool {
  update + gap > 0 and every cycle: Size {
    machine.is_drawing_during(rom, cycle) == (cycle % (update + gap) >= update)
      and is_signal_in_turn(rom, cycle)
  }
}

spec fn is_signal_in_turn(rom: [u8], cycle: Int) -> Bool {
  effect = machine.effect_at(rom, cycle + 1) else return true
  machine.is_drawing_during(rom, cycle) == (effect is not :speaker(_))
}

pub proof fn gaps_are_in_place(chart: Chart, rom: [u8]) {
  require chart.clears(rom)
  claim draws_only_in_gaps(rom, chart.pace.update, chart.pace.gap)

  prove every cycle: Size {
    machine.is_drawing_during(rom, cycle) == (cycle % chart.pace.slot() >= chart.pace.update)
      and is_signal_in_turn(rom, cycle)
  } by {
    turn_at(chart, rom, cycle)
  }
}

// `Chart.place_at`, for a proof's numbers, which have no limit.
pub spec fn place_of(chart: Chart, address: Int) -> Place? {
  if 0 <= address < chart.cells.size { chart.place_at(address) } else { none }
}

// The address and the cycle at which the sound loop's next instruction begins.
pub spec fn sound_pc(state: State) -> Int {
  if state.is_drawing { state.link } else { state.pc }
}

pub spec fn sound_due(chart: Chart, state: State) -> Int {
  if state.is_drawing and place_of(chart, state.pc) is some(:drawing(used)) {
    state.cycles + chart.pace.gap - used
  } else {
    state.cycles
  }
}

// The sound loop and the drawing are both where the chart says that they should be by now.
pub spec fn is_on_time(chart: Chart, state: State) -> Bool {
  pace = chart.pace
  if pace.period == 0 or state.cycles < 0 { return false }
  due = sound_due(chart, state)
  place_of(chart, sound_pc(state)) is some(:sound(cycle))
    and cycle == due % pace.period
    and place_of(chart, state.caller) == :drawing(0)
    and if state.is_drawing {
      place_of(chart, state.pc) is some(:drawing(_)) and due % pace.slot() == 0
    } else {
      place_of(chart, state.link) == :drawing(0)
    }
}

proof fn offset_moves(cycle: Int, more: Int, size: Int) {
  require cycle >= 0 and more >= 0 and size > 0 and cycle % size + more <= size
  claim (cycle + more) % size == if cycle % size + more == size { 0 } else { cycle % size + more }
}

proof fn offset_before(end: Int, less: Int, size: Int) {
  require 0 < less <= size and less <= end and end % size == 0
  claim (end - less) % size == size - less
}

proof fn offset_in_slot(cycle: Int, period: Int, slot: Int) {
  require cycle >= 0 and period > 0 and slot > 0 and period % slot == 0
  claim cycle % period % slot == cycle % slot
}

proof fn sound_step(chart: Chart, rom: [u8], state: State) {
  require chart.clears(rom) and is_on_time(chart, state) and not state.is_drawing

  spec next = state.step(rom)
  claim is_on_time(chart, next)
  claim not next.was_drawing and next.effect is none | some(:speaker(_))
  claim state.cycles % chart.pace.slot() + next.cycles - state.cycles <= chart.pace.update

  prove chart.is_right_at(state.pc)
  offset_in_slot(state.cycles, chart.pace.period, chart.pace.slot())
  taken = sound_due(chart, next) - state.cycles
  offset_moves(state.cycles, taken, chart.pace.period)
  offset_moves(state.cycles, taken, chart.pace.slot())
}

pub proof fn drawing_step(chart: Chart, rom: [u8], state: State) {
  require chart.clears(rom) and is_on_time(chart, state) and state.is_drawing

  spec next = state.step(rom)
  claim is_on_time(chart, next)
  claim next.was_drawing and next.effect is not some(:speaker(_))
  claim sound_pc(next) == sound_pc(state) and sound_due(chart, next) == sound_due(chart, state)
  claim next.cycles <= sound_due(chart, state) <= state.cycles + chart.pace.gap

  prove chart.is_right_at(state.pc)
}

pub proof fn stays_on_time(chart: Chart, rom: [u8], cycle: Int) {
  require chart.clears(rom) and cycle >= 0
  claim is_on_time(chart, after(rom, cycle))
  decreases cycle

  if cycle > 0 {
    stays_on_time(chart, rom, cycle - 1)
    before = after(rom, cycle - 1)
    if before.is_drawing {
      drawing_step(chart, rom, before)
    } else {
      sound_step(chart, rom, before)
    }
  }
}

// The cycle at which the instruction that's under way during this one began.
spec fn begun(rom: [u8], cycle: Int) -> Int {
  require cycle >= 0
  claim 0 <= result <= cycle and after(rom, result).cycles == result
  claim after(rom, cycle + 1) == after(rom, result).step(rom)
  decreases cycle

  if after(rom, cycle).cycles == cycle { cycle } else { begun(rom, cycle - 1) }
}

proof fn turn_at(chart: Chart, rom: [u8], cycle: Size) {
  require chart.clears(rom)
  claim machine.is_drawing_during(rom, cycle) == (cycle % chart.pace.slot() >= chart.pace.update)
  claim is_signal_in_turn(rom, cycle)

  start = begun(rom, cycle)
  stays_on_time(chart, rom, start)
  state = after(rom, start)
  if state.is_drawing {
    drawing_step(chart, rom, state)
    offset_before(sound_due(chart, state), sound_due(chart, state) - cycle, chart.pace.slot())
  } else {
    sound_step(chart, rom, state)

    // An instruction of the sound loop ends by the start of its slot's gap.
    offset_moves(start, cycle - start, chart.pace.slot())
  }
}
