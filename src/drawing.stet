// Compiles a job, or some of its rows, into the code that draws it.
import ./arguments { Arguments }
import ./block { Block, fork, straight }
import ./geometry { Area, Point }
import ./isa { Ink, Op, Register }
import ./jobs { Bitmap, Job, Shape }
import ./screen
import ./sound_loop { Gap }
import ./timing { first_drawing_register }
import ./weaver { Routine, Weaver }

const pixel: Register = first_drawing_register
const source: Register = first_drawing_register + 1  // The address of a sprite's next word

// A line's error or a sprite's bits, and what that's compared with.
const value: Register = first_drawing_register + 2
const limit: Register = first_drawing_register + 3

const rows_left: Register = first_drawing_register + 4
const words_left: Register = first_drawing_register + 5
const pixels_left: Register = first_drawing_register + 6

const word_bits = 16
const top_bit = 0x8000

// The rows from `first` up to `end`, counted from the top of a shape.
pub data Rows { first: Size, end: Size } where first < end

pub fn all_rows(job: Job) -> Rows { Rows { first: 0, end: job.shape.row_count() } }

// The instructions that put a routine's arguments in their registers, and how many rows it draws.
data Setup { set_pixel: Op, set_source: Op, set_rows: Op, rows: Int }

fn one(op: Op) -> Block { straight([op]) }

// Adding a negative number's low 16 bits subtracts it.
fn bump(register: Register, amount: Int) -> Block { one(:bump(register, u16.wrap(amount))) }

fn put_row(edit code: Weaver, area: Area, draw_row: fn(edit Weaver)) {
  draw_row(edit code)
  code.put(bump(pixel, screen.width - area.width()))
}

// Even one row of a taller shape gets a loop, so that it takes just as long as it would among
// others.
fn each_row(edit code: Weaver, area: Area, setup: Setup, draw_row: fn(edit Weaver)) {
  code.put(one(setup.set_pixel))
  if area.height() == 1 {
    put_row(edit code, area, draw_row)
  } else {
    code.put(one(setup.set_rows))
    code.put_loop(setup.rows, rows_left, (edit row) => put_row(edit row, area, draw_row))
  }
}

fn draw_box(edit code: Weaver, ink: Ink, area: Area, setup: Setup) {
  each_row(edit code, area, setup, (edit row) => {
    row.unroll(area.width(), pixels_left, [one(:paint(ink, pixel)), bump(pixel, 1)])
  })
}

// Bresenham's line. It always steps along its longer side, and sometimes along its shorter one.
fn draw_line(edit code: Weaver, ink: Ink, from: Point, to: Point, setup: Setup) {
  across = ((to.x - from.x).abs(), (to.x - from.x).sign())
  down = ((to.y - from.y).abs(), (to.y - from.y).sign() * screen.width)
  ((long, long_step), (short, short_step)) = if across.0 >= down.0 {
    (across, down)
  } else {
    (down, across)
  }

  code.put(one(setup.set_pixel))
  code.put(one(:set(value, u16(long))))
  code.put(one(:set(limit, u16(2 * long))))
  sidestep = block.join([bump(pixel, short_step), bump(value, -2 * long)])
  code.unroll(long + 1, pixels_left, [
    one(:paint(ink, pixel)),
    bump(pixel, long_step),
    bump(value, 2 * short),
    fork(distance => :below(value, limit, distance), block.empty(), sidestep),
  ])
}

// A bitmap as the cartridge holds it: each row in whole words, with the leftmost pixel at the top.
pub fn bits(rows: Bitmap) -> List<u8> {
  var bytes = List<u8>()
  for row in rows {
    for pixels in row.chunks(word_bits) {
      var word = u16(0)
      for at, is_set in pixels {
        if is_set { word |= u16(top_bit >> at) }
      }

      bytes.put_le16(word)
    }
  }

  bytes
}

fn draw_sprite(edit code: Weaver, ink: Ink, paper: Ink?, area: Area, setup: Setup) {
  for_dot = if paper is some(paper_ink) { one(:paint(paper_ink, pixel)) } else { block.empty() }
  draw_pixel = [
    fork(distance => :below(value, limit, distance), for_dot, one(:paint(ink, pixel))),
    one(:add(value, value)),
    bump(pixel, 1),
  ]

  code.put(one(setup.set_source))
  code.put(one(:set(limit, top_bit)))
  each_row(edit code, area, setup, (edit row) => {
    row.repeat(
      area.width() / word_bits,
      words_left,
      (edit word) => draw_word(edit word, word_bits, draw_pixel),
    )
    rest = area.width() % word_bits
    if rest > 0 { draw_word(edit row, rest, draw_pixel) }
  })
}

fn draw_word(edit code: Weaver, pixels: Int, draw_pixel: [Block]) {
  code.put(one(:load(value, source, 0)))
  code.put(bump(source, 2))
  code.unroll(pixels, pixels_left, draw_pixel)
}

fn draw(edit code: Weaver, shape: Shape, setup: Setup) {
  match shape {
    :box(ink, area) => draw_box(edit code, ink, area, setup)
    :line(ink, from, to) => draw_line(edit code, ink, from, to, setup)
    :sprite(ink, paper, area, _) => draw_sprite(edit code, ink, paper, area, setup)
  }
}

// What a routine needs to draw these rows, and to signal `number` if they end the job.
// `address_of` says where a sprite's bits are in the cartridge.
fn arguments_for<E>(
  job: Job,
  rows: Rows,
  number: u16,
  address_of: fn([u8]) -> u16 fails E,
) -> Arguments {
  require rows.end <= job.shape.row_count() and number != arguments.pausing

  first_pixel = match job.shape {
    :box(_, area) | :sprite(_, _, area, _) => screen.pixel_at(area.left, area.top + rows.first)
    :line(_, from, _) => screen.pixel_at(from.x, from.y)
  }

  first_bits = match job.shape {
    :sprite(_, _, area, bitmap) =>
      address_of(bits(bitmap)) + rows.first * 2 * area.width().ceil_div(word_bits)
    :box(_, _) | :line(_, _, _) => 0
  }

  Arguments {
    from: job.from.frame,
    number: if rows.end == job.shape.row_count() { number } else { arguments.pausing },
    pixel: u16(first_pixel),
    source: u16(first_bits),
    rows: u8(rows.end - rows.first),
  }
}

// A routine that has its arguments in its instructions.
fn own_routine(shape: Shape, given: Arguments, gap: Gap) -> Routine {
  var code = Weaver(gap)
  code.wait_for(given.from)
  draw(edit code, shape, Setup {
    set_pixel: :set(pixel, given.pixel),
    set_source: :set(source, given.source),
    set_rows: :set(rows_left, given.rows),
    rows: given.rows,
  })

  if given.number != arguments.pausing { code.put(one(:done(given.number))) }
  code.finish()
}

// A routine that loads its arguments. So its bytes are the same wherever the shape is, and
// whichever bitmap and rows it's given.
fn subroutine(shape: Shape, rows: Int, gap: Gap) -> Routine {
  var code = Weaver.subroutine(gap)
  code.put(one(arguments.load(value, :from)))
  code.wait_for_frame_in(value)
  draw(edit code, shape, Setup {
    set_pixel: arguments.load(pixel, :pixel),
    set_source: arguments.load(source, :source),
    set_rows: arguments.load(rows_left, :rows),
    rows,
  })

  code.put(one(arguments.load(value, :number)))
  code.put(bump(arguments.cursor, arguments.size))
  code.put(one(:set(limit, arguments.pausing)))
  code.put(fork(distance => :below(value, limit, distance), one(:finish(value)), block.empty()))
  code.leave()
}

// A job has a routine of its own, unless it's a round or an eraser. Those share a subroutine, which
// has to be called with these arguments.
pub type Code = own(Routine) | shared(Routine, Arguments)

fn Code.routine(self) -> read Routine {
  match self {
    :own(routine) | :shared(routine, _) => routine
  }
}

// The code waits for the job's first frame, draws these rows, and signals `number` if it has drawn
// the last. Other jobs may run between two of a job's routines, since neither leaves anything in a
// register for the other.
pub fn compile<E>(
  job: Job,
  rows: Rows,
  number: u16,
  gap: Gap,
  address_of: fn([u8]) -> u16 fails E,
) -> Code {
  given = arguments_for(job, rows, number, address_of)
  if job.is_repeated {
    :shared(subroutine(job.shape, given.rows, gap), given)
  } else {
    :own(own_routine(job.shape, given, gap))
  }
}

// How many gaps a job's routines take: `setup` whatever their rows, `per_row` for each, and
// `ending` more after the job's last. The first `lead` of the setup needn't wait for the job's
// frame.
pub data Effort { rows: Size, setup: Size, per_row: Size, ending: Size, lead: Size = 0 }
  where rows > 0 and per_row > 0

pub fn Effort.gaps(self, rows: Rows) -> Int {
  @setup + (rows.end - rows.first) * @per_row + if rows.end == @rows { @ending } else { 0 }
}

// Neither a job's number nor its bitmap's address changes how long it takes.
fn sample_code(job: Job, first: Size, end: Size, gap: Gap) -> Code {
  compile(job, Rows { first, end }, 0, gap, _ => 0)
}

// A job's rows all take equally long, so measuring three of its routines is enough.
pub fn effort(job: Job, gap: Gap) -> Effort {
  rows = job.shape.row_count()
  whole = sample_code(job, 0, rows, gap)
  (gaps, lead) = (whole.routine().gaps, whole.routine().lead)
  if rows == 1 {
    return Effort { rows, setup: lead, per_row: gaps - lead, ending: 0, lead }
  }

  per_row = gaps - sample_code(job, 1, rows, gap).routine().gaps
  setup = sample_code(job, 0, 1, gap).routine().gaps - per_row
  Effort { rows, setup, per_row, ending: gaps - setup - rows * per_row, lead }
}
