import ./assembler { branch, cartridge }
import ./isa

test "passes take equally long, whichever way their branches go" {
  // Register 1 goes between 32,768 and 0, so the sound's branch is taken on every other pass.
  sound: List<isa.Op> = [
    :bump(1, 0x8000),
    :below(0, 1, 7),
    :speaker(false),
    :wait(0),
    :jump(4),
    :speaker(true),
    :wait(1),
  ]

  drawing = branch(24, 1) + [isa.Op.done(9)]
  var computer = Computer(cartridge(sound, drawing), Pace { period: 18, update: 10, gap: 8 })
  var signals = List<Signal>()
  for pass in 1..=3 {
    computer.run_pass(edit signals)
    expect computer.cpu.cycles == 18 * pass
  }

  expect signals.map(signal => signal.cycle) == [6, 16, 23, 34, 42, 52]
}

test "a cartridge that wouldn't keep time isn't run" {
  expect Computer(cartridge(branch(0, 2), [:wait(4)]), Pace {
    period: 14,
    update: 7,
    gap: 7,
  }) fails timing.Fault { .. }
}

test "a subroutine comes back to each of its callers, in the next gap" {
  // The drawing begins at 73, and the subroutine at 87.
  drawing: List<isa.Op> = [
    :call(87),
    :call(87),
    :done(2),
    :wait(3),
    :swap(-14),
    :done(1),
    :wait(1),
    :leave,
  ]
  var computer = Computer(cartridge([:wait(4)], drawing), Pace { period: 14, update: 7, gap: 7 })
  var signals = List<Signal>()
  for _ in 0..4 { computer.run_pass(edit signals) }
  expect signals.map(signal => (signal.cycle, signal.effect))
    == [(10, :done(1)), (24, :done(1)), (36, :done(2)), (52, :done(1))]
}
