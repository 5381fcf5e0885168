import ./cpu

// Runs a block to its end, with this value in register 1.
fn run(block: Block, value: u16) -> cpu.Cpu {
  var processor = cpu.power_on([]), signals = List<cpu.Signal>()
  processor.registers[1] = value
  while processor.pc < block.bytes.size {
    op = isa.decode(block.bytes[processor.pc..]) else panic("a block has only instructions")
    processor.execute(op, [], edit signals)
  }

  expect processor.pc == block.bytes.size
  processor
}

type Delay = Int where 0 <= it <= 100

fn arm(mark: u16, delay: Delay) -> Block { join([straight([:set(2, mark)]), padding(delay)]) }

test "a fork runs the right arm, and takes as long either way" (a: Delay, b: Delay, c: Delay) {
  inner = fork(distance => :count(1, distance), arm(11, a), arm(12, b))
  outer = fork(distance => :below(0, 1, distance), inner, arm(10, c))
  value = each(u16(0), u16(1), u16(2))
  end = run(outer, value)
  expect end.registers[2] == 10 + value
  expect end.cycles == outer.cycles
}

test "the slower arm gets no padding" {
  expect fork(distance => :count(1, distance), padding(12), empty()).cycles == 15
  expect fork(distance => :count(1, distance), empty(), padding(12)).cycles == 16
}

test "padding takes exactly as long as it's asked to" {
  for cycles in 0..=256 { expect run(padding(cycles), 0).cycles == cycles }
}
