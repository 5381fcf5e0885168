// The computer, put as plainly as it can be, for claims to refer to. It's never built or run.
//
// It knows nothing of charts, passes or gaps. It decodes each instruction from the cartridge as it
// gets there, so all that it does depends on those bytes alone. It repeats `Cpu.execute` on
// purpose, since src/computer.stet is proved against it.
import ./cpu { Cpu, Effect, Signal }
import ./isa { Op, cycles_per_frame, register_count, taken_penalty }

// The machine between two instructions. `effect` is what the last one signaled.
pub spec data State {
  pc: Int,
  link: Int,
  caller: Int,
  registers: [u16; register_count],
  cycles: Int,
  effect: Effect?,
  is_drawing: Bool = false,   // Whether the next one is the drawing's. Each swap changes that.
  was_drawing: Bool = false,  // Whether the last one was
}

pub spec fn byte_at(rom: [u8], address: Int) -> u8 {
  if 0 <= address < rom.size { rom[address] } else { 0 }
}

pub spec fn word_at(rom: [u8], address: Int) -> u16 {
  u16(byte_at(rom, address) + 256 * byte_at(rom, address + 1))
}

pub spec fn op_at(rom: [u8], address: Int) -> Op? {
  if 0 <= address < rom.size <= 1 << 48 { isa.decode(rom[address..]) } else { none }
}

pub spec fn start(rom: [u8]) -> State {
  claim every i in 0..register_count { result.registers[i] == word_at(rom, 4 + 2 * i) }

  var registers = [u16(0); register_count]
  for i in 0..register_count { registers[i] = word_at(rom, 4 + 2 * i) }
  State {
    pc: word_at(rom, 0),
    link: word_at(rom, 2),
    caller: word_at(rom, 2),
    registers,
    cycles: 0,
    effect: none,
  }
}

spec fn State.branch(self, is_taken: Bool, distance: Int) -> State {
  if is_taken {
    State { ..self, pc: @pc + distance, cycles: @cycles + taken_penalty }
  } else {
    self
  }
}

spec fn State.set(self, register: isa.Register, value: Int) -> State {
  var registers = @registers
  registers[register] = u16(value.floor_mod(65_536))
  State { ..self, registers }
}

pub spec fn State.execute(self, op: Op, rom: [u8]) -> State {
  claim result.cycles > @cycles

  next = State {
    ..self,
    pc: @pc + op.size(),
    cycles: @cycles + op.cycles(),
    effect: none,
    was_drawing: @is_drawing,
  }

  match op {
    :wait(_) => next
    :set(to, n) => next.set(to, n)
    :add(to, from) => next.set(to, @registers[to] + @registers[from])
    :bump(to, n) => next.set(to, @registers[to] + n)
    :load(to, base, offset) => next.set(to, word_at(rom, @registers[base] + offset))
    :jump(distance) => State { ..next, pc: next.pc + distance }
    :below(a, b, distance) => next.branch(@registers[a] < @registers[b], distance)
    :count(counter, distance) =>
      next.set(counter, @registers[counter] - 1).branch(@registers[counter] == 1, distance)
    :reached(frame, distance) => next.branch(next.cycles >= frame * cycles_per_frame, distance)
    :swap(distance) => State {
      ..next,
      pc: @link,
      link: next.pc + distance,
      is_drawing: not @is_drawing,
    }
    :speaker(is_on) => State { ..next, effect: :speaker(is_on) }
    :paint(ink, pixel) => State { ..next, effect: :paint(ink, @registers[pixel]) }
    :done(job) => State { ..next, effect: :done(job) }
    :load_byte(to, base, offset) => next.set(to, byte_at(rom, @registers[base] + offset))
    :shown(frame, distance) =>
      next.branch(next.cycles >= @registers[frame] * cycles_per_frame, distance)
    :finish(job) => State { ..next, effect: :done(@registers[job]) }
    :call(address) => State { ..next, pc: address, caller: next.pc }
    :leave => State { ..next, pc: @link, link: @caller, is_drawing: not @is_drawing }
  }
}

// At bytes that aren't an instruction, it hangs.
pub spec fn State.step(self, rom: [u8]) -> State {
  claim result.cycles > @cycles

  op = op_at(rom, @pc) else return State { ..self, cycles: @cycles + 1, effect: none }
  @execute(op, rom)
}

// The state once this many cycles have passed, and the instruction that was under way has ended.
pub spec fn after(rom: [u8], cycles: Int) -> State {
  claim result.cycles >= cycles and result.cycles >= 0
  decreases max(cycles, 0)

  if cycles <= 0 { return start(rom) }
  before = after(rom, cycles - 1)
  if before.cycles >= cycles { before } else { before.step(rom) }
}

// What's signaled by the instruction that ends at this cycle, if there is one.
pub spec fn effect_at(rom: [u8], cycle: Int) -> Effect? {
  if after(rom, cycle).cycles == cycle { after(rom, cycle).effect } else { none }
}

// Whether the processor spends the cycle from `cycle` to the next on an instruction of the drawing.
pub spec fn is_drawing_during(rom: [u8], cycle: Int) -> Bool { after(rom, cycle + 1).was_drawing }

// How many of the cycles from `from` up to `to` the processor spends drawing, counted one by one.
pub spec fn cycles_drawing(rom: [u8], from: Int, to: Int) -> Int {
  claim 0 <= result <= max(to - from, 0)
  decreases max(to - from, 0)

  if to <= from { return 0 }
  cycles_drawing(rom, from, to - 1) + if is_drawing_during(rom, to - 1) { 1 } else { 0 }
}

// Whether the job with this number signals at this cycle that it's done.
pub spec fn is_done_at(rom: [u8], job: Int, cycle: Int) -> Bool {
  effect_at(rom, cycle) is some(:done(number)) and number == job
}

// Everything that's signaled after the cycle `from`, up to and including `to`.
pub spec fn signals(rom: [u8], from: Int, to: Int) -> [Signal] {
  require 0 <= from and to <= Int.max_value()
  claim every signal in result {
    from < signal.cycle <= to and effect_at(rom, signal.cycle) == signal.effect
  }

  decreases max(to - from, 0)

  if to <= from { return [] }
  effect = effect_at(rom, to) else return signals(rom, from, to - 1)
  signals(rom, from, to - 1) + [Signal { cycle: to, effect }]
}

pub spec fn State.matches(self, processor: Cpu) -> Bool {
  @pc == processor.pc
    and @link == processor.link
    and @caller == processor.caller
    and @registers == processor.registers
    and @cycles == processor.cycles
}

// Nothing happens in the middle of an instruction.
pub proof fn during_step(rom: [u8], begun: Int, cycle: Int) {
  require after(rom, begun).cycles == begun and begun < cycle <= after(rom, begun).step(rom).cycles
  claim after(rom, cycle) == after(rom, begun).step(rom)
  decreases cycle - begun

  if begun + 1 < cycle { during_step(rom, begun, cycle - 1) }
}

pub proof fn signals_during_step(rom: [u8], from: Int, begun: Int, cycle: Int) {
  require 0 <= from <= begun <= cycle <= Int.max_value()
  require after(rom, begun).cycles == begun and cycle < after(rom, begun).step(rom).cycles
  claim signals(rom, from, cycle) == signals(rom, from, begun)
  decreases cycle - begun

  if begun < cycle {
    during_step(rom, begun, cycle)
    signals_during_step(rom, from, begun, cycle - 1)
  }
}

pub proof fn signals_join(rom: [u8], from: Int, middle: Int, to: Int) {
  about signals(rom, from, middle), signals(rom, middle, to)

  require 0 <= from <= middle <= to <= Int.max_value()

  claim signals(rom, from, middle) + signals(rom, middle, to) == signals(rom, from, to)

  decreases to - middle

  if middle < to { signals_join(rom, from, middle, to - 1) }
}
