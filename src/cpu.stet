// The processor. It reads only its cartridge and its clock, and what it writes leaves as signals.
import ./isa { Ink, Op, cycles_per_frame, register_count, taken_penalty }
import ./machine

pub type Effect = speaker(Bool) | paint(Ink, u16) | done(u16)

// `cycle` is when the instruction that caused it ended.
pub data Signal { cycle: Int, effect: Effect }

// `caller` is the address after the last `call`. Until there is one, it's the drawing's start.
pub data Cpu { pc: Int, link: Int, caller: Int, registers: [u16; register_count], cycles: Int = 0 }

// A cartridge begins with a word each for the pc, the link and the registers.
pub const header_size = 2 * (2 + register_count)

pub fn header(pc: u16, link: u16, registers: [u16; register_count]) -> List<u8> {
  var bytes = List<u8>()
  bytes.put_le16(pc)
  bytes.put_le16(link)
  for value in registers { bytes.put_le16(value) }
  bytes
}

// Memory past the end of a cartridge reads as zeros.
fn word_at(rom: [u8], address: Int) -> u16 {
  claim result == machine.word_at(rom, address)

  u16(rom.get(address + 1) else 0) * 256 + (rom.get(address) else 0)
}

pub fn power_on(rom: [u8]) -> Cpu {
  claim machine.start(rom).matches(result)

  var registers = [u16(0); register_count]
  for i in 0..register_count { registers[i] = word_at(rom, 4 + 2 * i) }
  Cpu { pc: word_at(rom, 0), link: word_at(rom, 2), caller: word_at(rom, 2), registers }
}

inline fn Cpu.branch(edit self, is_taken: Bool, distance: isa.Distance) {
  if is_taken {
    @pc += distance
    @cycles += taken_penalty
  }
}

// Runs `op`, which is the instruction at the pc.
pub inline fn Cpu.execute(edit self, op: Op, rom: [u8], edit signals: List<Signal>) {
  @pc += op.size()
  @cycles += op.cycles()
  match op {
    :wait(_) => {}
    :set(to, n) => @registers[to] = n
    :add(to, from) => @registers[to] = @registers[to] +% @registers[from]
    :bump(to, n) => @registers[to] = @registers[to] +% n
    :load(to, base, offset) => @registers[to] = word_at(rom, Int(@registers[base]) + offset)
    :jump(distance) => @pc += distance
    :below(a, b, distance) => @branch(@registers[a] < @registers[b], distance)
    :count(counter, distance) => {
      @registers[counter] = @registers[counter] -% 1
      @branch(@registers[counter] == 0, distance)
    }
    :reached(frame, distance) => @branch(@cycles >= Int(frame) * cycles_per_frame, distance)
    :swap(distance) => (@pc, @link) = (@link, @pc + distance)
    :speaker(is_on) => signals.push(Signal { cycle: @cycles, effect: :speaker(is_on) })
    :paint(ink, pixel) =>
      signals.push(Signal { cycle: @cycles, effect: :paint(ink, @registers[pixel]) })
    :done(job) => signals.push(Signal { cycle: @cycles, effect: :done(job) })
    :load_byte(to, base, offset) =>
      @registers[to] = word_at(rom, Int(@registers[base]) + offset) % 256
    :shown(frame, distance) =>
      @branch(@cycles >= Int(@registers[frame]) * cycles_per_frame, distance)
    :finish(job) => signals.push(Signal { cycle: @cycles, effect: :done(@registers[job]) })
    :call(address) => (@pc, @caller) = (Int(address), @pc)
    :leave => (@pc, @link) = (@link, @caller)
  }
}
