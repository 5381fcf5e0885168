// Builds cartridges from plain lists of instructions, with no padding added.
import ./cpu
import ./isa { Op }

fn assemble(ops: [Op]) -> List<u8> { ops.flat_map(op => op.bytes()) }

// Ends the code with a swap that resumes at its start.
fn looped(ops: [Op]) -> List<u8> {
  bytes = assemble(ops)
  bytes + Op.swap(i16(-bytes.size - 3)).bytes()
}

pub fn cartridge(sound: [Op], drawing: [Op]) -> List<u8> {
  sound_bytes = looped(sound)
  cpu.header(cpu.header_size, u16(cpu.header_size + sound_bytes.size), [0; isa.register_count])
    + sound_bytes
    + looped(drawing)
}

// A branch that takes 5 cycles if it isn't taken, and 4 + `padding` if it is.
pub fn branch(counter: isa.Register, padding: u8) -> List<Op> {
  [:count(counter, 5), :wait(0), :jump(2), :wait(padding)]
}
