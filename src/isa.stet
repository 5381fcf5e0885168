// The processor's instructions: what they cost, and how they're written as bytes.
//
// An instruction is a byte that names it, and then its operands, with the low byte of a word first.

pub const clock_hz = 4_800_000
pub const frames_per_second = 50
pub const cycles_per_frame = clock_hz / frames_per_second
pub const register_count = 32

// The computer counts frames in 16 bits.
pub const last_frame = 65_535

pub type Register = u8 where it < register_count

// How far to jump, counted from the end of the instruction, so that code can go at any address.
pub type Distance = i16

pub type Ink = light | dark | flip

pub type Op =
  | wait(u8)  // does nothing, for one cycle more than it says
  | set(Register, u16)
  | add(Register, Register)       // adds the second to the first
  | bump(Register, u16)           // adds a number
  | load(Register, Register, u8)  // reads the cartridge's word at the second, plus an offset
  | jump(Distance)
  | below(Register, Register, Distance)  // jumps if the first is less than the second
  | count(Register, Distance)            // subtracts 1, and jumps if that leaves 0
  | reached(u16, Distance)               // jumps if that frame has been shown
  | swap(Distance)                       // goes to the link, and leaves there where to come back to
  | speaker(Bool)
  | paint(Ink, Register)               // paints the pixel whose number is in the register
  | done(u16)                          // tells the outside that a job is finished
  | load_byte(Register, Register, u8)  // like `load`, for one byte
  | shown(Register, Distance)          // like `reached`, for the frame in the register
  | finish(Register)                   // like `done`, for the job in the register
  | call(u16)                          // jumps to that address. Calls don't nest.
  | leave                              // a `swap` that comes back to just after the last `call`

// A branch takes this much longer when it jumps, which is one reason that its arms need padding.
pub const taken_penalty = 1

// What an instruction costs if it isn't a branch that's taken.
pub fn Op.cycles(self) -> Int {
  claim 1 <= result <= 256

  match self {
    :wait(more) => 1 + Int(more)
    :speaker(_) | :done(_) | :finish(_) => 1
    :set(_, _) | :add(_, _) | :bump(_, _) | :jump(_) | :swap(_) | :call(_) | :leave => 2
    :below(_, _, _) | :count(_, _) | :reached(_, _) | :shown(_, _) => 2
    :load(_, _, _) | :load_byte(_, _, _) => 3
    :paint(_, _) => 8
  }
}

pub fn Op.size(self) -> Int {
  match self {
    :leave => 1
    :wait(_) | :speaker(_) | :finish(_) => 2
    :add(_, _) | :jump(_) | :swap(_) | :paint(_, _) | :done(_) | :call(_) => 3
    :set(_, _) | :bump(_, _) | :load(_, _, _) | :count(_, _) => 4
    :load_byte(_, _, _) | :shown(_, _) => 4
    :below(_, _, _) | :reached(_, _) => 5
  }
}

// Whether it passes the turn from the sound loop to the drawing, or back.
pub fn Op.swaps(self) -> Bool { self is :swap(_) | :leave }

fn low(word: u16) -> u8 { u8(word % 256) }
fn high(word: u16) -> u8 { u8(word / 256) }
fn word(low_byte: u8, high_byte: u8) -> u16 { u16(high_byte) * 256 + low_byte }

pub fn Op.bytes(self) -> List<u8> {
  claim result.size == @size()

  match self {
    :wait(more) => [1, more]
    :set(to, n) => [2, to, low(n), high(n)]
    :add(to, from) => [3, to, from]
    :bump(to, n) => [4, to, low(n), high(n)]
    :load(to, base, offset) => [5, to, base, offset]
    :jump(d) => [6, low(u16.wrap(d)), high(u16.wrap(d))]
    :below(a, b, d) => [7, a, b, low(u16.wrap(d)), high(u16.wrap(d))]
    :count(counter, d) => [8, counter, low(u16.wrap(d)), high(u16.wrap(d))]
    :reached(frame, d) => [9, low(frame), high(frame), low(u16.wrap(d)), high(u16.wrap(d))]
    :swap(d) => [10, low(u16.wrap(d)), high(u16.wrap(d))]
    :speaker(is_on) => [11, if is_on { 1 } else { 0 }]
    :paint(ink, pixel) => [12, u8(Int(ink)), pixel]
    :done(job) => [13, low(job), high(job)]
    :load_byte(to, base, offset) => [14, to, base, offset]
    :shown(frame, d) => [15, frame, low(u16.wrap(d)), high(u16.wrap(d))]
    :finish(job) => [16, job]
    :call(address) => [17, low(address), high(address)]
    :leave => [18]
  }
}

// Returns the instruction that the bytes begin with, or none if they don't begin with one.
pub fn decode(bytes: [u8]) -> Op? {
  // An instruction has only one spelling, so a listing's bytes are the cartridge's.
  claim if result is some(op) { op.bytes().is_prefix_of(bytes) }

  match bytes {
    [1, more, ..] => :wait(more)
    [2, to, l, h, ..] => :set(try Register.of(to), word(l, h))
    [3, to, from, ..] => :add(try Register.of(to), try Register.of(from))
    [4, to, l, h, ..] => :bump(try Register.of(to), word(l, h))
    [5, to, base, offset, ..] => :load(try Register.of(to), try Register.of(base), offset)
    [6, l, h, ..] => :jump(i16.wrap(word(l, h)))
    [7, a, b, l, h, ..] => :below(try Register.of(a), try Register.of(b), i16.wrap(word(l, h)))
    [8, counter, l, h, ..] => :count(try Register.of(counter), i16.wrap(word(l, h)))
    [9, frame_l, frame_h, l, h, ..] => :reached(word(frame_l, frame_h), i16.wrap(word(l, h)))
    [10, l, h, ..] => :swap(i16.wrap(word(l, h)))
    [11, 0, ..] => :speaker(false)
    [11, 1, ..] => :speaker(true)
    [12, ink, pixel, ..] => :paint(try Ink.all.get(ink), try Register.of(pixel))
    [13, l, h, ..] => :done(word(l, h))
    [14, to, base, offset, ..] => :load_byte(try Register.of(to), try Register.of(base), offset)
    [15, frame, l, h, ..] => :shown(try Register.of(frame), i16.wrap(word(l, h)))
    [16, job, ..] => :finish(try Register.of(job))
    [17, l, h, ..] => :call(word(l, h))
    [18, ..] => :leave
    else => none
  }
}

pub proof fn reads_back(op: Op) { claim decode(op.bytes()) == op }
