import ./bench { run_drawing }
import ./cpu { Effect }
import ./jobs { Shape }
import ./sketches { Sketch, strokes }
import ./sound_loop

fn expect_drawn(shape: Shape, gap: Gap) {
  var stored = List<u8>()
  routine = compile(Job { name: "j", line: 1, from: 0, deadline: 1, shape }, 7, gap, bytes => {
    stored.extend(bytes)
    cpu.header_size
  })

  signals = run_drawing(routine.bytes, gap, routine.gaps + 2, stored)
  expected = strokes(shape).map(((ink, at)) => Effect.paint(ink, u16(at))) + [Effect.done(7)]
  expect signals.map(signal => signal.effect) == expected
  expect signals[signals.size - 1].cycle / sound_loop.slot_cycles(gap) == routine.gaps - 1
}

test "the processor paints a shape's pixels once each, and no others" (sketch: Sketch, gap: Gap) {
  expect_drawn(sketch.shape(), gap)
}

test "the largest and smallest shapes, in the shortest and longest gaps" {
  row = "#..#.###".repeat(16)
  shape = each("box flip 0 0 128 64", "stamp big 0 0", "line dark 127 63 0 0", "line dark 5 5 5 5")
  found = jobs.parse("bitmap big\n{"{row}\n".repeat(64)}job j from 0 by 1 {shape}")
  expect_drawn(found[0].shape, each(16, 255))
}

expect bits([[true, false, true], [false, false, true]]) == [0, 0b1010_0000, 0, 0b0010_0000]
