test "a few instructions, encoded by hand" {
  expect Op.set(3, 0x1234).bytes() == [2, 3, 0x34, 0x12]
  expect Op.swap(-3).bytes() == [10, 0xfd, 0xff]
  expect Op.paint(:flip, 24).bytes() == [12, 2, 24]
}

test "an instruction reads back, whatever follows it" (op: Op, rest: List<u8>) {
  expect decode(op.bytes() + rest) == op
}

test "an instruction that's cut short isn't one" (op: Op) {
  for size in 0..op.size() { expect decode(op.bytes()[..size]) is none }
}

test "unknown instructions, registers, levels and inks are refused" {
  expect decode([each(u8(0), u8(19)), 0, 0, 0, 0]) is none
  expect decode([3, 0, 32]) is none
  expect decode([11, 2]) is none
  expect decode([12, 3, 24]) is none
}
