// Code that takes a fixed number of cycles, whichever way its branches go.
import ./isa { Distance, Op, taken_penalty }

pub type Block { pub readonly bytes: List<u8> = [], pub readonly cycles: Int = 0 }

pub fn empty() -> Block { Block {} }

// None of the instructions may be a branch, which needs a `fork`.
pub fn straight(ops: [Op]) -> Block {
  Block { bytes: ops.flat_map(op => op.bytes()), cycles: ops.sum(op => op.cycles()) }
}

pub fn join(blocks: [Block]) -> Block {
  Block { bytes: blocks.flat_map(block => block.bytes), cycles: blocks.sum(block => block.cycles) }
}

// Code that does nothing for exactly this long.
pub fn padding(cycles: Int) -> Block {
  require 0 <= cycles <= 256

  if cycles == 0 { empty() } else { straight([:wait(u8(cycles - 1))]) }
}

// A branch with two arms, of which the quicker is padded. `test` makes the branch instruction.
//
//          test -> jumped
//          otherwise, padding, jump -> end
//   jumped taken, padding
//   end
pub fn fork(test: fn(Distance) -> Op, taken: Block, otherwise: Block) -> Block {
  test_cycles = test(0).cycles()
  taken_cycles = test_cycles + taken_penalty + taken.cycles
  otherwise_cycles = test_cycles + otherwise.cycles + Op.jump(0).cycles()
  cycles = max(taken_cycles, otherwise_cycles)

  second = taken.bytes + padding(cycles - taken_cycles).bytes
  first =
    otherwise.bytes + padding(cycles - otherwise_cycles).bytes + Op.jump(i16(second.size)).bytes()
  Block { bytes: test(i16(first.size)).bytes() + first + second, cycles }
}
