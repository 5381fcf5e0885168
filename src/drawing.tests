import ./bench { run_drawing }
import ./cpu { Effect }
import ./job_parser
import ./jobs { Shape }
import ./sketches { Sketch, row_of, strokes }
import ./sound_loop

fn job_for(shape: Shape) -> Job {
  Job { name: "j", line: 1, from: jobs.Start { frame: 0 }, deadline: 1, shape }
}

// What job 7 should signal as it draws these rows.
fn effects_of(shape: Shape, rows: Rows) -> List<Effect> {
  var expected = strokes(shape)
    .filter(((_, at)) => rows.first <= row_of(shape, at) < rows.end)
    .map(((ink, at)) => Effect.paint(ink, u16(at)))
  if rows.end == shape.row_count() { expected.push(:done(7)) }
  expected
}

fn rows_between(shape: Shape, a: u8, b: u8) -> Rows {
  (one_end, other_end) = (Int(a) % shape.row_count(), Int(b) % shape.row_count())
  Rows { first: min(one_end, other_end), end: max(one_end, other_end) + 1 }
}

// The routine is followed by a signal of 8, to show when the next job would begin.
fn expect_rows_drawn(shape: Shape, rows: Rows, gap: Gap) {
  var stored = List<u8>()
  :own(routine) = compile(job_for(shape), rows, 7, gap, bytes => {
    stored.extend(bytes)
    cpu.header_size
  }) else panic("the job doesn't repeat")

  var next = Weaver(gap)
  next.put(one(:done(8)))
  signals = run_drawing(routine.bytes + next.finish().bytes, gap, routine.gaps + 2, stored)
  expect signals.map(signal => signal.effect) == effects_of(shape, rows) + [Effect.done(8)]

  cost = effort(job_for(shape), gap)
  expect signals[signals.size - 1].cycle / sound_loop.slot_cycles(gap) == cost.gaps(rows)
  expect cost.setup <= 1 and cost.ending <= 1

  // The job signals that it's done in its routine's last gap.
  if rows.end == shape.row_count() {
    expect signals[signals.size - 2].cycle / sound_loop.slot_cycles(gap) == routine.gaps - 1
  }
}

test "the processor paints a shape's pixels once each, and no others" (sketch: Sketch, gap: Gap) {
  expect_rows_drawn(sketch.shape(), all_rows(job_for(sketch.shape())), gap)
}

test "the largest and smallest shapes, in the shortest and longest gaps" {
  row = "#..#.###".repeat(16)
  shape = each("box flip 0 0 128 64", "stamp big 0 0", "line dark 127 63 0 0", "line dark 5 5 5 5")
  found = job_parser.parse("bitmap big\n{"{row}\n".repeat(64)}job j from 0 by 1 {shape}")
  expect_rows_drawn(found[0].job.shape, all_rows(found[0].job), each(16, 255))
}

test "any run of a shape's rows is painted alone, in the gaps that its effort says" (
  sketch: Sketch,
  a: u8,
  b: u8,
  gap: Gap,
) {
  expect_rows_drawn(sketch.shape(), rows_between(sketch.shape(), a, b), gap)
}

test "the first, middle and last rows, alone and together, in every gap" {
  shape = each("box flip 3 61 125 3", "box flip 9 9 1 3", "stamp b 5 7", "sprite flip b 111 0")
  found = job_parser.parse(
    "bitmap b\n#..#.###.#..#.##.\n.................\n.##.#...#.##.#..#\njob j from 0 by 1 {shape}"
  )
  for gap in 16..=255 {
    for first in 0..3 {
      for end in first + 1..=3 {
        expect_rows_drawn(found[0].job.shape, Rows { first, end }, gap)
      }
    }
  }
}

expect bits([[true, false, true], [false, false, true]]) == [0, 0b1010_0000, 0, 0b0010_0000]

// Calls a subroutine that was compiled for the whole shape, and then signals 8.
fn expect_rows_called(shape: Shape, rows: Rows, gap: Gap) {
  job = Job { ..job_for(shape), is_repeated: true }
  whole = compile(job, all_rows(job), 0, gap, _ => 0)
  var stored = whole.routine().bytes
  :shared(for_rows, given) = compile(job, rows, 7, gap, bytes => {
    stored.extend(bytes)
    u16(cpu.header_size + stored.size - bytes.size)
  }) else panic("the job repeats")

  expect for_rows.bytes == whole.routine().bytes

  var before = Weaver(gap), after = Weaver(gap)
  before.put(one(:set(arguments.cursor, u16(cpu.header_size + stored.size))))
  after.put(one(:done(8)))
  code = before.finish().bytes + Op.call(cpu.header_size).bytes() + after.finish().bytes
  gaps = effort(job, gap).gaps(rows)
  signals = run_drawing(code, gap, gaps + 3, stored + given.bytes())
  expect signals.map(signal => signal.effect) == effects_of(shape, rows) + [Effect.done(8)]
  expect signals[signals.size - 1].cycle / sound_loop.slot_cycles(gap) == 1 + gaps

  // That's only a few more gaps than by hand, however large the shape.
  expect gaps <= effort(job_for(shape), gap).gaps(rows) + 3
}

test "a subroutine paints any run of a shape's rows, in the gaps that its effort says" (
  sketch: Sketch,
  a: u8,
  b: u8,
  gap: Gap,
) {
  expect_rows_called(sketch.shape(), rows_between(sketch.shape(), a, b), gap)
}

test "a subroutine draws each kind of shape, in every gap" {
  shape = each(
    "box flip 3 61 125 3",
    "box dark 9 9 1 1",
    "stamp b 5 7",
    "sprite flip b 111 0",
    "stamp row 0 0",
    "line dark 9 9 7 2",
  )
  found = job_parser.parse(
    "bitmap b\n#..#.###.#..#.##.\n.##.#...#.##.#..#\nbitmap row\n#.#\njob j from 0 by 1 {shape}"
  )[0].job.shape
  for gap in 16..=255 {
    for first in 0..found.row_count() {
      for end in first + 1..=found.row_count() {
        expect_rows_called(found, Rows { first, end }, gap)
      }
    }
  }
}

test "a subroutine takes at most three more gaps, and none for each row, at any width and gap" {
  (width, height) = (each(1..=128), each(1, 2))
  corner = Point { x: 0, y: 0 }
  sketch: Sketch = each(
    :box(:dark, corner, width, height),
    :line(:dark, corner, Point { x: width - 1, y: height - 1 }),
    :sprite(:dark, none, corner, width, height, 0),
    :sprite(:dark, :light, corner, width, height, 0),
  )
  job = job_for(sketch.shape())
  for gap in 16..=255 {
    (by_hand, called) = (effort(job, gap), effort(Job { ..job, is_repeated: true }, gap))
    for end in 1..=by_hand.rows {
      expect called.gaps(Rows { first: 0, end }) <= by_hand.gaps(Rows { first: 0, end }) + 3
    }

    expect by_hand.rows == 1 or called.per_row == by_hand.per_row
  }
}
