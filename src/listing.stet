// Lists a cartridge's code, with the cycle at which the timing check found each instruction begins.
import ./isa { Op }
import ./timing { Chart }

// `next` is the address that a jump's distance counts from.
fn assembly(op: Op, next: Int) -> Text {
  match op {
    :wait(_) => "wait     {op.cycles()}"
    :set(to, n) => "set      r{to}, {n}"
    :add(to, from) => "add      r{to}, r{from}"
    :bump(to, n) => "bump     r{to}, {i16.wrap(n)}"
    :load(to, base, offset) => "load     r{to}, [r{base} + {offset}]"
    :jump(distance) => "jump     {(next + distance).hex(4)}"
    :below(a, b, distance) => "below    r{a}, r{b}, {(next + distance).hex(4)}"
    :count(counter, distance) => "count    r{counter}, {(next + distance).hex(4)}"
    :reached(frame, distance) => "reached  {frame}, {(next + distance).hex(4)}"
    :swap(distance) => "swap     {(next + distance).hex(4)}"
    :speaker(is_on) => "speaker  {if is_on { "on" } else { "off" }}"
    :paint(ink, pixel) => "paint    {ink.name}, r{pixel}"
    :done(job) => "done     {job}"
    :load_byte(to, base, offset) => "loadbyte r{to}, [r{base} + {offset}]"
    :shown(frame, distance) => "shown    r{frame}, {(next + distance).hex(4)}"
    :finish(job) => "finish   r{job}"
    :call(address) => "call     {Int(address).hex(4)}"
    :leave => "leave"
  }
}

pub fn text(chart: Chart) -> Text {
  var listed = "addr  bytes           at cycle  instruction\n"
  for address, charted in chart.cells {
    cell = charted else continue
    bytes = cell.op.bytes().map(byte => Int(byte).hex(2)).join(" ")
    place = match cell.place {
      :sound(cycle) => "loop {cycle}"
      :drawing(cycle) => "gap {cycle}"
    }

    listed.add("{address.hex(4)}  {bytes.pad_end(16)}{place.pad_end(10)}")
    listed.add("{assembly(cell.op, address + cell.op.size())}\n")
    if cell.op.swaps() { listed.add("\n") }
  }

  listed
}
