fn blank() -> Cpu {
  Cpu { pc: 100, link: 200, caller: 300, registers: [0; register_count] }
}

fn run(take cpu: Cpu, ops: [Op], rom: [u8] = []) -> (Cpu, List<Signal>) {
  var running = cpu, signals = List<Signal>()
  for op in ops { running.execute(op, rom, edit signals) }
  (running, signals)
}

test "the header sets every register" (pc: u16, link: u16, registers: [u16; register_count]) {
  expect header(pc, link, registers).size == header_size
  expect power_on(header(pc, link, registers)) == Cpu { pc, link, caller: link, registers }
}

test "sums wrap at 16 bits" {
  (cpu, _) = run(blank(), [:set(1, 65_000), :set(2, 600), :add(1, 2), :bump(2, 65_535)])
  expect cpu.registers[1] == 64 and cpu.registers[2] == 599
  expect cpu.pc == 115 and cpu.cycles == 8
}

test "a load reads the cartridge, and zeros past its end" {
  (cpu, _) =
    run(blank(), [:set(0, 1), :load(1, 0, 0), :load(2, 0, 2), :load(3, 0, 9)], [9, 1, 2, 3])
  expect cpu.registers[1..4] == [0x0201, 3, 0]
}

test "a byte is loaded without its neighbor" {
  (cpu, _) = run(blank(), [:set(0, 1), :load_byte(1, 0, 1), :load_byte(2, 0, 9)], [9, 1, 200, 3])
  expect cpu.registers[1..3] == [200, 0]
}

test "a branch costs a cycle more when it's taken" {
  (start, _) = run(blank(), [:set(1, 1)])
  cases: List<(Op, Bool)> = [
    (:below(0, 1, 7), true),
    (:below(1, 1, 7), false),
    (:count(1, 7), true),
    (:count(0, 7), false),
    (:reached(0, 7), true),
    (:reached(1, 7), false),
    (:shown(0, 7), true),
    (:shown(1, 7), false),
  ]

  for (op, is_taken) in cases {
    (cpu, _) = run(start, [op])
    expect cpu.pc - start.pc - op.size() == if is_taken { 7 } else { 0 }
    expect cpu.cycles - start.cycles == if is_taken { 3 } else { 2 }
  }
}

test "a swap goes to the link, and the next one comes back" {
  expect run(blank(), [:swap(10)]).0.pc == 200
  expect run(blank(), [:swap(10), :swap(0)]).0 == Cpu { ..blank(), pc: 113, link: 203, cycles: 4 }
}

test "a call reaches any address, and leaving is a swap that comes back after it" {
  expect run(blank(), [:call(65_000)]).0 == Cpu { ..blank(), pc: 65_000, caller: 103, cycles: 2 }
  expect run(blank(), [:call(65_000), :leave]).0
    == Cpu { ..blank(), pc: 200, link: 103, caller: 103, cycles: 4 }
}

test "signals carry the cycle at which their instruction ended" {
  (_, signals) = run(blank(), [:wait(4), :speaker(true), :set(24, 7), :paint(:dark, 24), :done(3)])
  expect signals == [
    Signal { cycle: 6, effect: :speaker(true) },
    Signal { cycle: 16, effect: :paint(:dark, 7) },
    Signal { cycle: 17, effect: :done(3) },
  ]
}

test "a frame or a job in a register acts as it does in an instruction" (number: u16) {
  start = Cpu {
    ..blank(),
    registers: [number; register_count],
    cycles: Int(number) * 96_000 - each(2, 3),
  }

  (direct, direct_signals) = run(start, [:reached(number, 7), :done(number)])
  (indirect, indirect_signals) = run(start, [:shown(24, 7), :finish(24)])
  expect indirect.cycles == direct.cycles and indirect_signals == direct_signals
}
