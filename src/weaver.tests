import ./bench { run_drawing }
import ./cpu

type Rounds = Int where 0 <= it <= 9
type Times = Int where 0 <= it <= 40
type Delay = Int where 0 <= it <= 13

fn mark(number: u16, delay: Delay = 0) -> Block {
  block.join([block.padding(delay), straight([:done(number)])])
}

test "woven loops do what plain ones would, in the gaps that were counted" (
  gap: Gap,
  rounds: Rounds,
  times: Times,
  delays: [Delay; 4],
) {
  var code = Weaver(gap)
  code.put(mark(0, delays[0]))
  code.repeat(rounds, 24, (edit outer) => {
    outer.unroll(times, 25, [mark(1, delays[1]), mark(2, delays[2])])
    outer.put(mark(3, delays[3]))
  })

  code.put(mark(4))
  routine = code.finish()

  var expected: List<u16> = [0]
  for _ in 0..rounds {
    for _ in 0..times { expected.extend([1, 2]) }
    expected.push(3)
  }

  expected.push(4)
  signals = run_drawing(routine.bytes, gap, routine.gaps + 3)
  expect signals.map(signal => signal.effect) == expected.map(number => cpu.Effect.done(number))
  expect signals[signals.size - 1].cycle / sound_loop.slot_cycles(gap) == routine.gaps - 1
}

test "unrolling fills the gaps" {
  // Three rounds of 10 cycles fit in 39. One more gap sets the counter.
  var code = Weaver(39)
  code.unroll(300, 24, [mark(0, 9)])
  expect code.finish().gaps == 101
}

test "waiting ends in the first gap after the frame" {
  var code = Weaver(39)
  code.wait_for(1)
  code.put(mark(0))
  expect run_drawing(code.finish().bytes, 39, 1600).map(signal => signal.cycle) == [96_000 + 25 + 4]
}
