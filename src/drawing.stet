// Compiles a job, or some of its rows, into the code that draws it.
import ./block { Block, fork, straight }
import ./isa { Ink, Op, Register }
import ./jobs { Area, Bitmap, Job, Point }
import ./screen
import ./sound_loop { Gap }
import ./timing { first_drawing_register }
import ./weaver { Routine, Weaver }

const pixel: Register = first_drawing_register
const source: Register = first_drawing_register + 1  // The address of a sprite's next word

// A line's error or a sprite's bits, and what that's compared with.
const value: Register = first_drawing_register + 2
const limit: Register = first_drawing_register + 3

const rows_left: Register = first_drawing_register + 4
const words_left: Register = first_drawing_register + 5
const pixels_left: Register = first_drawing_register + 6

const word_bits = 16
const top_bit = 0x8000

// The rows from `first` up to `end`, counted from the top of a shape.
pub data Rows { first: Size, end: Size } where first < end

pub fn all_rows(job: Job) -> Rows { Rows { first: 0, end: job.shape.row_count() } }

fn one(op: Op) -> Block { straight([op]) }

// Adding a negative number's low 16 bits subtracts it.
fn bump(register: Register, amount: Int) -> Block { one(:bump(register, u16.wrap(amount))) }

fn put_row(edit code: Weaver, area: Area, draw_row: fn(edit Weaver)) {
  draw_row(edit code)
  code.put(bump(pixel, screen.width - area.width()))
}

// Even one row of a taller shape gets a loop, so that it takes just as long as it would among
// others.
fn each_row(edit code: Weaver, area: Area, rows: Rows, draw_row: fn(edit Weaver)) {
  code.put(one(:set(pixel, u16(screen.pixel_at(area.left, area.top + rows.first)))))
  if area.height() == 1 {
    put_row(edit code, area, draw_row)
  } else {
    code.put_loop(rows.end - rows.first, rows_left, (edit row) => put_row(edit row, area, draw_row))
  }
}

fn draw_box(edit code: Weaver, ink: Ink, area: Area, rows: Rows) {
  each_row(edit code, area, rows, (edit row) => {
    row.unroll(area.width(), pixels_left, [one(:paint(ink, pixel)), bump(pixel, 1)])
  })
}

// Bresenham's line. It always steps along its longer side, and sometimes along its shorter one.
fn draw_line(edit code: Weaver, ink: Ink, from: Point, to: Point) {
  across = ((to.x - from.x).abs(), (to.x - from.x).sign())
  down = ((to.y - from.y).abs(), (to.y - from.y).sign() * screen.width)
  ((long, long_step), (short, short_step)) = if across.0 >= down.0 {
    (across, down)
  } else {
    (down, across)
  }

  code.put(one(:set(pixel, u16(screen.pixel_at(from.x, from.y)))))
  code.put(one(:set(value, u16(long))))
  code.put(one(:set(limit, u16(2 * long))))
  sidestep = block.join([bump(pixel, short_step), bump(value, -2 * long)])
  code.unroll(long + 1, pixels_left, [
    one(:paint(ink, pixel)),
    bump(pixel, long_step),
    bump(value, 2 * short),
    fork(distance => :below(value, limit, distance), block.empty(), sidestep),
  ])
}

// A bitmap as the cartridge holds it: each row in whole words, with the leftmost pixel at the top.
pub fn bits(rows: Bitmap) -> List<u8> {
  var bytes = List<u8>()
  for row in rows {
    for pixels in row.chunks(word_bits) {
      var word = u16(0)
      for at, is_set in pixels {
        if is_set { word |= u16(top_bit >> at) }
      }

      bytes.put_le16(word)
    }
  }

  bytes
}

fn draw_sprite(edit code: Weaver, ink: Ink, paper: Ink?, area: Area, rows: Rows, address: u16) {
  for_dot = if paper is some(paper_ink) { one(:paint(paper_ink, pixel)) } else { block.empty() }
  draw_pixel = [
    fork(distance => :below(value, limit, distance), for_dot, one(:paint(ink, pixel))),
    one(:add(value, value)),
    bump(pixel, 1),
  ]

  bytes_per_row = 2 * area.width().ceil_div(word_bits)
  code.put(one(:set(source, u16(address + rows.first * bytes_per_row))))
  code.put(one(:set(limit, top_bit)))
  each_row(edit code, area, rows, (edit row) => {
    row.repeat(
      area.width() / word_bits,
      words_left,
      (edit word) => draw_word(edit word, word_bits, draw_pixel),
    )
    rest = area.width() % word_bits
    if rest > 0 { draw_word(edit row, rest, draw_pixel) }
  })
}

fn draw_word(edit code: Weaver, pixels: Int, draw_pixel: [Block]) {
  code.put(one(:load(value, source, 0)))
  code.put(bump(source, 2))
  code.unroll(pixels, pixels_left, draw_pixel)
}

// The routine waits for the job's first frame, draws these rows, and signals `number` if it has
// drawn the last. It sets every register that it reads, so other jobs may run between two of a
// job's routines. `store` returns the address of a sprite's bits in the cartridge.
pub fn compile<E>(
  job: Job,
  rows: Rows,
  number: u16,
  gap: Gap,
  store: fn([u8]) -> u16 fails E,
) -> Routine {
  require rows.end <= job.shape.row_count()

  var code = Weaver(gap)
  code.wait_for(job.from)
  match job.shape {
    :box(ink, area) => draw_box(edit code, ink, area, rows)
    :line(ink, from, to) => draw_line(edit code, ink, from, to)
    :sprite(ink, paper, area, bitmap) =>
      draw_sprite(edit code, ink, paper, area, rows, store(bits(bitmap)))
  }

  if rows.end == job.shape.row_count() { code.put(one(:done(number))) }
  code.finish()
}

// How many gaps a job's routines take: `setup` before their first row, `per_row` for each, and
// `ending` more after the job's last.
pub data Effort { rows: Size, setup: Size, per_row: Size, ending: Size }
  where rows > 0 and per_row > 0

pub fn Effort.gaps(self, rows: Rows) -> Int {
  @setup + (rows.end - rows.first) * @per_row + if rows.end == @rows { @ending } else { 0 }
}

// Neither a job's number nor its bitmap's address changes how long it takes.
fn gaps_for(job: Job, first: Size, end: Size, gap: Gap) -> Int {
  compile(job, Rows { first, end }, 0, gap, _ => 0).gaps
}

// A job's rows all take equally long, so measuring three of its routines is enough.
pub fn effort(job: Job, gap: Gap) -> Effort {
  rows = job.shape.row_count()
  whole = gaps_for(job, 0, rows, gap)
  if rows == 1 { return Effort { rows, setup: 0, per_row: whole, ending: 0 } }

  per_row = whole - gaps_for(job, 1, rows, gap)
  setup = gaps_for(job, 0, 1, gap) - per_row
  Effort { rows, setup, per_row, ending: whole - setup - rows * per_row }
}
