// The processor. It reads only its cartridge and its clock, and what it writes leaves as signals.
import ./isa { Ink, Op, cycles_per_frame, register_count, taken_penalty }
import ./machine

pub type Effect = speaker(Bool) | paint(Ink, u16) | done(u16)

// `cycle` is when the instruction that caused it ended.
pub data Signal { cycle: Int, effect: Effect }

// `caller` is the address after the last `call`. Until there is one, it's the drawing's start.
pub data Cpu { pc: Int, link: Int, caller: Int, registers: [u16; register_count], cycles: Int = 0 }

// A cartridge begins with a word each for the pc, the link and the registers.
pub const header_size = 2 * (2 + register_count)

pub fn header(pc: u16, link: u16, registers: [u16; register_count]) -> List<u8> {
  var bytes = List<u8>()
  bytes.put_le16(pc)
  bytes.put_le16(link)
  for value in registers { bytes.put_le16(value) }
  bytes
}

// Memory past the end of a cartridge reads as zeros.
fn word_at(rom: [u8], address: Int) -> u16 {
  claim result == machine.word_at(rom, address)

  u16(rom.get(address + 1) else 0) * 256 + (rom.get(address) else 0)
}

pub fn power_on(rom: [u8]) -> Cpu {
  claim machine.start(rom).matches(result)

  var registers = [u16(0); register_count]
  for i in 0..register_count { registers[i] = word_at(rom, 4 + 2 * i) }
  Cpu { pc: word_at(rom, 0), link: word_at(rom, 2), caller: word_at(rom, 2), registers }
}

inline fn Cpu.branch(edit self, is_taken: Bool, distance: isa.Distance) {
  if is_taken {
    @pc += distance
    @cycles += taken_penalty
  }
}

inline fn Cpu.advance(edit self, op: Op) {
  @pc += op.size()
  @cycles += op.cycles()
}

// Runs `op`, which is the instruction at the pc. Each arm advances for itself, since there the size
// and the cost are constants. Doing that once, before the match, makes a run twice as slow.
pub inline fn Cpu.execute(edit self, op: Op, rom: [u8], edit signals: List<Signal>) {
  match op {
    :wait(_) => @advance(op)
    :set(to, n) => {
      @advance(op)
      @registers[to] = n
    }
    :add(to, from) => {
      @advance(op)
      @registers[to] = @registers[to] +% @registers[from]
    }
    :bump(to, n) => {
      @advance(op)
      @registers[to] = @registers[to] +% n
    }
    :load(to, base, offset) => {
      @advance(op)
      @registers[to] = word_at(rom, Int(@registers[base]) + offset)
    }
    :jump(distance) => {
      @advance(op)
      @pc += distance
    }
    :below(a, b, distance) => {
      @advance(op)
      @branch(@registers[a] < @registers[b], distance)
    }
    :count(counter, distance) => {
      @advance(op)
      @registers[counter] = @registers[counter] -% 1
      @branch(@registers[counter] == 0, distance)
    }
    :reached(frame, distance) => {
      @advance(op)
      @branch(@cycles >= Int(frame) * cycles_per_frame, distance)
    }
    :swap(distance) => {
      @advance(op)
      (@pc, @link) = (@link, @pc + distance)
    }
    :speaker(is_on) => {
      @advance(op)
      signals.push(Signal { cycle: @cycles, effect: :speaker(is_on) })
    }
    :paint(ink, pixel) => {
      @advance(op)
      signals.push(Signal { cycle: @cycles, effect: :paint(ink, @registers[pixel]) })
    }
    :done(job) => {
      @advance(op)
      signals.push(Signal { cycle: @cycles, effect: :done(job) })
    }
    :load_byte(to, base, offset) => {
      @advance(op)
      @registers[to] = word_at(rom, Int(@registers[base]) + offset) % 256
    }
    :shown(frame, distance) => {
      @advance(op)
      @branch(@cycles >= Int(@registers[frame]) * cycles_per_frame, distance)
    }
    :finish(job) => {
      @advance(op)
      signals.push(Signal { cycle: @cycles, effect: :done(@registers[job]) })
    }
    :call(address) => {
      @advance(op)
      (@pc, @caller) = (Int(address), @pc)
    }
    :leave => {
      @advance(op)
      (@pc, @link) = (@link, @caller)
    }
  }
}
