// Checks a cartridge's bytes before they run. Each instruction that can be reached gets a place:
// the one cycle, of the sound loop or of a gap, at which it may begin. If every way out of every
// instruction arrives at the right place, then all paths take the same time, whatever the data.
import ./cpu
import ./isa { Op, Register, taken_penalty }
import ./machine

// The registers below this one belong to the voices, and the rest to the drawing.
pub const first_drawing_register = 24

// A pass of the sound loop takes `period` cycles, and is made of equal slots. Each has `update`
// cycles of sound, and then `gap` cycles of drawing.
pub data Pace { period: u16, update: u16, gap: u16 }
  where gap > 0 and period % (Int(update) + gap) == 0

pub fn Pace.slot(self) -> Int { Int(@update) + @gap }

pub type Place = sound(Int) | drawing(Int)
pub data Cell { op: Op, place: Place }

// `cells` has an item for each address, which is none if no instruction that can run begins there.
pub data Chart { pace: Pace, loop_start: Int, cells: List<Cell?> }

pub data Fault { address: Int }

pub data Exit { address: Int, place: Place }

pub fn Chart.place_at(self, address: Int) -> Place? {
  if 0 <= address < @cells.size and @cells[address] is some(cell) { cell.place } else { none }
}

// The end of a pass is the start of the next one.
pub fn Chart.expects(self, exit: Exit) -> Bool {
  if exit.place == :sound(@pace.period) { return exit.address == @loop_start }
  @place_at(exit.address) == exit.place
}

fn Place.after(self, cycles: Int) -> Place {
  match self {
    :sound(cycle) => :sound(cycle + cycles)
    :drawing(cycle) => :drawing(cycle + cycles)
  }
}

// Where the code that an instruction belongs to goes on. The two differ only for a branch or a
// call.
fn exits(address: Int, cell: Cell, pace: Pace) -> (Exit, Exit) {
  next = Exit { address: address + cell.op.size(), place: cell.place.after(cell.op.cycles()) }
  match cell.op {
    :below(_, _, distance) | :count(_, distance) | :reached(_, distance) | :shown(_, distance) =>
      (next, Exit { address: next.address + distance, place: next.place.after(taken_penalty) })
    :jump(distance) => {
      target = Exit { ..next, address: next.address + distance }
      (target, target)
    }
    :swap(distance) => {
      place: Place = if next.place is :sound(_) { next.place.after(pace.gap) } else { :drawing(0) }
      resumed = Exit { address: next.address + distance, place }
      (resumed, resumed)
    }
    // Any `leave` may come back to any call, so it's the call that answers for that way out.
    :call(target) => (Exit { ..next, address: target }, Exit { ..next, place: :drawing(0) })
    :leave => {
      itself = Exit { address, place: cell.place }
      (itself, itself)
    }
    else => (next, next)
  }
}

fn is_for_voices(register: Register) -> Bool { register < first_drawing_register }

// The sound loop uses nothing that the drawing can change.
pub table may_sound(op: Op) -> Bool {
  :set(a, _) or :bump(a, _) or :count(a, _)         => is_for_voices(a)
  :add(a, b) or :load(a, b, _) or :below(a, b, _)   => is_for_voices(a) and is_for_voices(b)
  :wait(_) or :jump(_) or :reached(_, _) or :swap(_) or :speaker(_) => true
  :paint(_, _) or :done(_)                          => false
  :load_byte(_, _, _) or :shown(_, _) or :finish(_) => false
  :call(_) or :leave                                => false
}

// The drawing changes nothing that the sound loop uses.
table may_draw(op: Op) -> Bool {
  :set(to, _) or :bump(to, _) or :count(to, _) or :add(to, _) or :load(to, _, _) => not is_for_voices(to)
  :wait(_) or :jump(_) or :below(_, _, _) or :reached(_, _) or :swap(_) => true
  :load_byte(to, _, _) => not is_for_voices(to)
  :paint(_, _) or :done(_) or :shown(_, _) or :finish(_) or :call(_) or :leave => true
  :speaker(_)          => false
}

fn Cell.suits_its_place(self, pace: Pace) -> Bool {
  match @place {
    :sound(cycle) => {
      if not (0 <= cycle < pace.period and may_sound(@op)) { return false }
      end = cycle % pace.slot() + @op.cycles()
      if @op is :swap(_) { end == pace.update } else { end < pace.update }
    }
    :drawing(cycle) => 0 <= cycle < pace.gap
      and may_draw(@op)
      and (not @op.swaps() or cycle + @op.cycles() == pace.gap)
  }
}

pub fn Chart.is_right_at(self, address: Size) -> Bool {
  require address < @cells.size

  cell = @cells[address] else return true
  if not cell.suits_its_place(@pace) { return false }
  (first, second) = exits(address, cell, @pace)
  @expects(first) and @expects(second)
}

pub spec fn Chart.is_right(self) -> Bool {
  @place_at(@loop_start) == :sound(0) and every address in 0..@cells.size { @is_right_at(address) }
}

// Each instruction on the chart is the one that the cartridge's bytes spell at its address.
pub spec fn Chart.is_of(self, rom: [u8]) -> Bool {
  @cells.size == rom.size and every address, charted in @cells {
    if charted is some(cell) { isa.decode(rom[address..]) == cell.op }
  }
}

// The cartridge passes the timing check, with this chart.
pub spec fn Chart.clears(self, rom: [u8]) -> Bool {
  @is_right()
    and @is_of(rom)
    and @loop_start == machine.start(rom).pc
    and @place_at(machine.start(rom).link) == :drawing(0)
}

// Gives each instruction the place of the first path that's found to it.
fn explore(rom: [u8], start: cpu.Cpu, pace: Pace) -> Chart {
  claim result.is_of(rom) and result.pace == pace and result.loop_start == start.pc

  var cells: List<Cell?> = List.filled(rom.size, none)
  var waiting: List<Exit> = [
    Exit { address: start.link, place: :drawing(0) },
    Exit { address: start.pc, place: :sound(0) },
  ]

  while waiting.pop() is some(exit) {
    op = isa.decode(rom.slice(exit.address, rom.size) else continue) else continue
    if cells[exit.address] is not none { continue }

    cell = Cell { op, place: exit.place }
    cells[exit.address] = cell
    (first, second) = exits(exit.address, cell, pace)
    waiting.extend([first, second])
  }

  Chart { pace, loop_start: start.pc, cells }
}

pub fn check(rom: [u8], pace: Pace) -> Chart {
  claim if succeeds { result.clears(rom) and result.pace == pace }

  start = cpu.power_on(rom)
  chart = explore(rom, start, pace)
  if chart.place_at(start.pc) != :sound(0) { fail Fault { address: start.pc } }
  if chart.place_at(start.link) != :drawing(0) { fail Fault { address: start.link } }
  for address in 0..chart.cells.size {
    invariant every earlier in 0..address { chart.is_right_at(earlier) }

    if not chart.is_right_at(address) { fail Fault { address } }
  }

  chart
}
