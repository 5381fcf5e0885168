// Decides whether a job was late, and by how much.
import ./isa { cycles_per_frame }
import ./machine
import ./slots
import ./sound_loop { Gap, slot_cycles, update_cycles }

// How many of the cycles from `start` up to `end` belong to the drawing, counted one by one.
spec fn count_drawing_cycles(start: Int, end: Int, gap: Gap) -> Int {
  decreases max(end - start, 0)

  if end <= start { return 0 }
  is_in_gap = (end - 1) % (update_cycles + gap) >= update_cycles
  count_drawing_cycles(start, end - 1, gap) + if is_in_gap { 1 } else { 0 }
}

fn drawing_cycles_before(cycle: Size, gap: Gap) -> Int {
  cycle / slot_cycles(gap) * gap + max(cycle % slot_cycles(gap) - update_cycles, 0)
}

proof fn counted_by_slots(start: Size, end: Size, gap: Gap) {
  require start <= end
  claim count_drawing_cycles(start, end, gap)
    == drawing_cycles_before(end, gap) - drawing_cycles_before(start, gap)

  if start < end { counted_by_slots(start, end - 1, gap) }
}

// The cycles that are counted are just those that the processor spends drawing.
pub proof fn counts_real_cycles(rom: [u8], start: Size, end: Size, gap: Gap) {
  require slots.draws_only_in_gaps(rom, update_cycles, gap)
  claim count_drawing_cycles(start, end, gap) == machine.cycles_drawing(rom, start, end)

  if start < end { counts_real_cycles(rom, start, end - 1, gap) }
}

// The drawing cycles that a job still needed at its deadline, or none if it was on time.
pub fn cycles_lacked(deadline: u16, finished: Size, gap: Gap) -> Int? {
  spec shown = Int(deadline) * cycles_per_frame
  claim (result is none) == (finished <= shown)
  claim if result is some(cycles) { cycles == count_drawing_cycles(shown, finished, gap) }

  due = Int(deadline) * cycles_per_frame
  if finished <= due { return none }
  proof counted_by_slots(due, finished, gap)
  drawing_cycles_before(finished, gap) - drawing_cycles_before(due, gap)
}

test "only the cycles in gaps are lacked" {
  expect cycles_lacked(1, 96_000, 39) is none
  expect cycles_lacked(1, 96_026, 39) == 1
  expect cycles_lacked(1, 2 * 96_000, 39) == 1500 * 39

  // In slots of 65, the frame is shown 5 cycles before the end of a gap.
  expect cycles_lacked(1, 96_001, 40) == 1
  expect cycles_lacked(1, 96_031, 40) == 6
}
