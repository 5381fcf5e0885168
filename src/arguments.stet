// What differs between the rounds of a repeating job. They share their code, which takes these from
// a table in the cartridge. The table has an item for each call, in the order that they're made.
import ./isa { Op, Register }

// It holds the address of the item for the call that's under way, or else for the next.
pub const cursor: Register = isa.register_count - 1

// In place of a job's number, this says that the job isn't finished. No cartridge has so many jobs.
pub const pausing: u16 = 65_535

pub data Arguments {
  from: u16,    // The frame to wait for
  number: u16,  // The job to signal at the end
  pixel: u16,   // The first to paint
  source: u16,  // The address of the first row's bits, for a sprite
  rows: u8,     // How many to draw. It's one byte, so that a call and its item take 12.
}

pub const size = 9

pub table Field | offset: u8 {
  from          | 0
  number        | 2
  pixel         | 4
  source        | 6
  rows          | 8
}

pub fn Arguments.bytes(self) -> List<u8> {
  claim result.size == size

  var bytes = List<u8>()
  for word in [@from, @number, @pixel, @source] { bytes.put_le16(word) }
  bytes.push(@rows)
  bytes
}

pub fn load(to: Register, field: Field) -> Op {
  if field == :rows {
    :load_byte(to, cursor, field.offset)
  } else {
    :load(to, cursor, field.offset)
  }
}
