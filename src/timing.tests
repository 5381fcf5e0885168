import ./assembler { branch, cartridge }

const pace = Pace { period: 14, update: 7, gap: 7 }

fn is_accepted(sound: [Op], drawing: [Op]) -> Bool {
  _ = check(cartridge(sound, drawing), pace) catch _ { return false }
  true
}

test "branches are accepted only if their arms are equally long" {
  padding = each(u8(0), u8(1), u8(2))
  expect is_accepted(branch(0, padding), [:wait(4)]) == (padding == 1)
  expect is_accepted([:wait(4)], branch(24, padding)) == (padding == 1)
}

test "a loop or a gap that's a cycle out is refused" {
  more = each(u8(3), u8(5))
  expect not is_accepted([:wait(more)], [:wait(4)])
  expect not is_accepted([:wait(4)], [:wait(more)])
}

test "the gaps have to be evenly spaced, even if the pass is the right length" {
  first = each(u8(3), u8(4), u8(5))
  rom = cartridge([:wait(first), :swap(0), :wait(8 - first)], [:wait(4)])
  two_slots = Pace { ..pace, period: 28 }
  if first == 4 {
    expect check(rom, two_slots) succeeds
  } else {
    expect check(rom, two_slots) fails Fault { .. }
  }

  // This one waits through the first gap, and never gives it to the drawing.
  expect check(cartridge([:wait(18)], [:wait(4)]), two_slots) fails Fault { .. }
}

test "the drawing can't touch a voice or the speaker" {
  expect is_accepted([:wait(4)], [:set(24, 1), :wait(2)])
  op: Op = each(
    :set(23, 1),
    :bump(0, 1),
    :add(0, 24),
    :count(0, 0),
    :load(0, 24, 0),
    :load_byte(0, 24, 0),
    :speaker(true),
  )
  expect not is_accepted([:wait(4)], [op, :wait(u8(4 - op.cycles()))])
}

test "the sound loop can't read what the drawing writes" {
  expect is_accepted([:add(0, 23), :wait(2)], [:wait(4)])
  expect not is_accepted([:add(0, 24), :wait(2)], [:wait(4)])
  expect not is_accepted([:load_byte(0, 24, 0), :wait(1)], [:wait(4)])
  expect not is_accepted([:shown(24, 5), :wait(0), :jump(2), :wait(1)], [:wait(4)])
}

test "the sound loop can't paint, or finish a job" {
  longer = Pace { period: 19, update: 12, gap: 7 }
  expect check(cartridge([:wait(9)], [:wait(4)]), longer) succeeds
  op: Op = each(:paint(:dark, 0), :done(0), :finish(0))
  expect check(cartridge([op, :wait(u8(9 - op.cycles()))], [:wait(4)]), longer) fails Fault {
    address: 68,
  }
}

test "the drawing can't start inside the sound loop" {
  var rom = cartridge([:wait(4)], [:wait(4)])
  rom.store_le16(2, 70)
  expect check(rom, pace) fails Fault { address: 70 }
}

test "code that never swaps, or leaves the cartridge, is refused" {
  distance = each(i16(-3), i16(-500), i16(500))
  expect not is_accepted([:wait(4)], [:jump(distance), :wait(2)])
  expect not is_accepted([:jump(distance), :wait(2)], [:wait(4)])
  expect check([], pace) fails Fault { address: 0 }
}

test "a fault has the address of the instruction that arrives at the wrong time" {
  expect check(cartridge([:wait(3)], [:wait(4)]), pace) fails Fault { address: 70 }
}

// With this sound loop, the drawing begins at 73.
test "a subroutine has to fill the rest of its caller's gap" {
  more = each(u8(1), u8(2), u8(3))
  expect is_accepted([:wait(4)], [:call(81), :wait(4), :swap(-8), :wait(more), :leave])
    == (more == 2)
}

test "the code after a call has to fill a gap of its own" {
  more = each(u8(2), u8(3), u8(5))
  expect not is_accepted([:wait(4)], [:call(81), :wait(more), :swap(-8), :wait(2), :leave])
}

test "a call can't go into the sound loop, to itself or out of the cartridge" {
  target = u16(each(68, 70, 73, 500))
  expect not is_accepted([:wait(4)], [:call(target), :wait(4)])
}

test "the sound loop can't call or leave" {
  expect not is_accepted([:call(76), :wait(4), :swap(-5), :wait(2)], [:wait(4)])
  expect not is_accepted([:wait(4), :leave], [:wait(4)])
}
