// Cuts drawing code into pieces that each fill one gap exactly, and end by swapping back to the
// sound loop.
import ./block { Block, straight }
import ./isa { Distance, Op, Register, taken_penalty }
import ./sound_loop { Gap }

// Code that begins at the start of a gap, and runs for `gaps` of them if its frame has come. The
// first `lead` of those come before it looks at the clock.
pub data Routine { bytes: List<u8>, gaps: Int, lead: Size }

// `used` is how many cycles of the open gap are filled, and `gaps` how many come before it.
pub type Weaver { gap: Gap, bytes: List<u8> = [], used: Int = 0, gaps: Int = 0, lead: Size = 0 }

const swap_cycles = Op.swap(0).cycles()
const exit_cycles = Op.count(0, 0).cycles() + taken_penalty

pub fn Weaver.new(gap: Gap) -> Weaver { Weaver { gap } }

// Begins code that's reached by a call at the start of a gap.
pub fn Weaver.subroutine(gap: Gap) -> Weaver { Weaver { gap, used: Op.call(0).cycles() } }

// Fills the rest of a gap, and resumes `back` bytes before this code in the next, or after it.
fn ending(cycles_left: Int, back: Int?) -> List<u8> {
  padding = block.padding(cycles_left - swap_cycles).bytes
  distance = if back is some(bytes) { -(bytes + padding.size + Op.swap(0).size()) } else { 0 }
  padding + Op.swap(i16(distance)).bytes()
}

// Code that passes every gap from now on.
pub fn idle(gap: Gap) -> List<u8> { ending(gap, 0) }

fn Weaver.end_gap(edit self) {
  @bytes.extend(ending(@gap - @used, none))
  @used = 0
  @gaps += 1
}

fn Weaver.make_room(edit self, cycles: Int) {
  require cycles + swap_cycles <= @gap

  if @used + cycles + swap_cycles > @gap { @end_gap() }
}

// A block is never cut, since only its ends come at the same time on every path.
pub fn Weaver.put(edit self, code: Block) {
  @make_room(code.cycles)
  @bytes.extend(code.bytes)
  @used += code.cycles
}

// Ends a loop. If `test` jumps, the code goes on in this gap. If not, it's at `top` in the next.
fn Weaver.go_back_unless(edit self, top: Int, test: fn(Distance) -> Op) {
  sample = test(0)
  @make_room(sample.cycles() + taken_penalty)
  again = ending(@gap - @used - sample.cycles(), @bytes.size + sample.size() - top)
  @bytes.extend(test(i16(again.size)).bytes() + again)
  @used += sample.cycles() + taken_penalty
}

// Passes gaps until a frame has been shown. This has to come first.
pub fn Weaver.wait_for(edit self, frame: u16) {
  require @bytes.is_empty()

  @go_back_unless(0, distance => :reached(frame, distance))
}

// Passes gaps until the frame in a register has been shown. Like `wait_for`, it looks at the clock
// as a gap begins.
pub fn Weaver.wait_for_frame_in(edit self, frame: Register) {
  @end_gap()
  @lead = @gaps
  @go_back_unless(@bytes.size, distance => :shown(frame, distance))
}

// A loop whose body may have loops of its own. Each round begins a gap, so that all are cut alike.
// The counter has to hold `rounds` already.
pub fn Weaver.put_loop(edit self, rounds: Int, counter: Register, body: fn(edit Weaver)) {
  require rounds >= 1

  @end_gap()
  top = @bytes.size
  gaps_before = @gaps
  body(edit self)
  @go_back_unless(top, distance => :count(counter, distance))
  @gaps += (rounds - 1) * (@gaps - gaps_before + 1)
}

// Leaves the loop out if there's only one round, or none.
pub fn Weaver.repeat(edit self, rounds: Int, counter: Register, body: fn(edit Weaver)) {
  if rounds == 1 { body(edit self) }
  if rounds > 1 {
    @put(straight([:set(counter, u16(rounds))]))
    @put_loop(rounds, counter, body)
  }
}

fn Weaver.put_copies(edit self, copies: Int, body: [Block]) {
  for _ in 0..copies {
    for code in body { @put(code) }
  }
}

// An innermost loop, which is unrolled so that a round does as much as a gap can hold.
pub fn Weaver.unroll(edit self, times: Int, counter: Register, body: [Block]) {
  per_round = max(1, (@gap - exit_cycles - swap_cycles) / body.sum(code => code.cycles))
  @put_copies(times % per_round, body)
  @repeat(times / per_round, counter, (edit inner) => inner.put_copies(per_round, body))
}

pub fn Weaver.finish(take self) -> Routine {
  @end_gap()
  Routine { bytes: @bytes, gaps: @gaps, lead: @lead }
}

// Ends a subroutine. The code after its call begins the next gap.
pub fn Weaver.leave(self) -> Routine {
  padding = block.padding(@gap - @used - Op.leave.cycles())
  Routine { bytes: @bytes + padding.bytes + Op.leave.bytes(), gaps: @gaps + 1, lead: @lead }
}
