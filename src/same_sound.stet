// Proves that drawing never changes the sound: two cartridges with the same music set the speaker
// the same way, at the same cycles, whatever else they hold.
import ./cpu { Signal }
import ./machine { State, after, op_at, word_at }
import ./slots { is_on_time, place_of, sound_due, sound_pc }
import ./timing { Chart, first_drawing_register }

// A cartridge, and the chart with which it passed the timing check.
pub spec data Cartridge { rom: List<u8>, chart: Chart }

// They have the same sound loop, though it may be at another address, and their voices start alike
// and load the same notes. Their drawing, and its data and registers, can be anything.
pub spec fn have_same_music(a: Cartridge, b: Cartridge) -> Bool {
  a.chart.clears(a.rom)
    and b.chart.clears(b.rom)
    and a.chart.pace == b.chart.pace
    and every address in 0..a.rom.size {
      if place_of(a.chart, address) is some(:sound(_)) {
        op_at(b.rom, address + shift(a, b)) == op_at(a.rom, address)
      }
    }
    and same_voices(machine.start(a.rom), machine.start(b.rom))
    and every cycle: Size { loads_alike(after(a.rom, cycle), a.rom, b.rom) }
}

pub spec fn speaker_signals(signals: [Signal]) -> [Signal] {
  signals.filter(signal => signal.effect is :speaker(_))
}

pub proof fn drawing_is_never_heard(a: Cartridge, b: Cartridge, from: Int, to: Int) {
  require have_same_music(a, b) and 0 <= from and to <= 1 << 56
  claim speaker_signals(machine.signals(a.rom, from, to))
    == speaker_signals(machine.signals(b.rom, from, to))
  decreases max(to - from, 0)

  if from < to {
    drawing_is_never_heard(a, b, from, to - 1)
    keep_in_step(a, b, to)
  }
}

// That condition can be met.
pub proof fn has_its_own_music(a: Cartridge) {
  require a.chart.clears(a.rom)
  claim have_same_music(a, a)
}

spec fn shift(a: Cartridge, b: Cartridge) -> Int { b.chart.loop_start - a.chart.loop_start }

spec fn same_voices(a: State, b: State) -> Bool {
  every i in 0..first_drawing_register { a.registers[i] == b.registers[i] }
}

// If the sound loop is about to load a word, both cartridges have the same one there.
spec fn loads_alike(state: State, a: [u8], b: [u8]) -> Bool {
  some(:load(_, base, offset)) = op_at(a, state.pc) else return true
  address = state.registers[base] + offset
  state.is_drawing or word_at(a, address) == word_at(b, address)
}

// Their sound loops will run the same instruction next, at the same cycle, on the same values.
spec fn are_in_step(a: Cartridge, b: Cartridge, first: State, second: State) -> Bool {
  sound_pc(second) == sound_pc(first) + shift(a, b)
    and sound_due(a.chart, first) == sound_due(b.chart, second)
    and same_voices(first, second)
}

// What the last instruction set the speaker to, if it did.
spec fn level(state: State) -> Bool? {
  if state.effect is some(:speaker(is_on)) { is_on } else { none }
}

proof fn sound_steps_alike(a: Cartridge, b: Cartridge, first: State, second: State) {
  require have_same_music(a, b) and are_in_step(a, b, first, second)
  require is_on_time(a.chart, first) and is_on_time(b.chart, second)
  require not first.is_drawing and not second.is_drawing and loads_alike(first, a.rom, b.rom)

  spec first_next = first.step(a.rom)
  spec second_next = second.step(b.rom)
  claim are_in_step(a, b, first_next, second_next)
  claim first_next.cycles == second_next.cycles and first_next.effect == second_next.effect

  prove a.chart.is_right_at(first.pc)
  prove op_at(b.rom, second.pc) == op_at(a.rom, first.pc)
}

proof fn drawing_leaves_voices(cartridge: Cartridge, state: State) {
  require cartridge.chart.clears(cartridge.rom)
  require is_on_time(cartridge.chart, state) and state.is_drawing

  spec next = state.step(cartridge.rom)
  claim same_voices(next, state) and level(next) is none
  claim sound_pc(next) == sound_pc(state)
  claim sound_due(cartridge.chart, next) == sound_due(cartridge.chart, state) > state.cycles

  slots.drawing_step(cartridge.chart, cartridge.rom, state)
  prove cartridge.chart.is_right_at(state.pc)
}

proof fn keep_in_step(a: Cartridge, b: Cartridge, cycle: Size) {
  require have_same_music(a, b)

  spec first = after(a.rom, cycle)
  spec second = after(b.rom, cycle)
  claim are_in_step(a, b, first, second)
  claim level(first) == level(second) and (level(first) is none or first.cycles == second.cycles)

  decreases cycle

  if cycle == 0 { return }
  keep_in_step(a, b, cycle - 1)

  // Each is on its own chart, so either both run the same instruction of sound next, or neither
  // does.
  slots.stays_on_time(a.chart, a.rom, cycle - 1)
  slots.stays_on_time(b.chart, b.rom, cycle - 1)
  first_before = after(a.rom, cycle - 1)
  second_before = after(b.rom, cycle - 1)
  if first_before.is_drawing { drawing_leaves_voices(a, first_before) }
  if second_before.is_drawing { drawing_leaves_voices(b, second_before) }
  if not first_before.is_drawing and not second_before.is_drawing {
    sound_steps_alike(a, b, first_before, second_before)
  }
}
