// Compiles a job into the code that draws it.
import ./block { Block, fork, straight }
import ./isa { Ink, Op, Register }
import ./jobs { Area, Bitmap, Job, Point }
import ./screen
import ./sound_loop { Gap }
import ./timing { first_drawing_register }
import ./weaver { Routine, Weaver }

const pixel: Register = first_drawing_register
const source: Register = first_drawing_register + 1  // The address of a sprite's next word

// A line's error or a sprite's bits, and what that's compared with.
const value: Register = first_drawing_register + 2
const limit: Register = first_drawing_register + 3

const rows_left: Register = first_drawing_register + 4
const words_left: Register = first_drawing_register + 5
const pixels_left: Register = first_drawing_register + 6

const word_bits = 16
const top_bit = 0x8000

fn one(op: Op) -> Block { straight([op]) }

// Adding a negative number's low 16 bits subtracts it.
fn bump(register: Register, amount: Int) -> Block { one(:bump(register, u16.wrap(amount))) }

fn each_row(edit code: Weaver, area: Area, draw_row: fn(edit Weaver)) {
  code.put(one(:set(pixel, u16(screen.pixel_at(area.left, area.top)))))
  code.repeat(area.height(), rows_left, (edit row) => {
    draw_row(edit row)
    row.put(bump(pixel, screen.width - area.width()))
  })
}

fn draw_box(edit code: Weaver, ink: Ink, area: Area) {
  each_row(edit code, area, (edit row) => {
    row.unroll(area.width(), pixels_left, [one(:paint(ink, pixel)), bump(pixel, 1)])
  })
}

// Bresenham's line. It always steps along its longer side, and sometimes along its shorter one.
fn draw_line(edit code: Weaver, ink: Ink, from: Point, to: Point) {
  across = ((to.x - from.x).abs(), (to.x - from.x).sign())
  down = ((to.y - from.y).abs(), (to.y - from.y).sign() * screen.width)
  ((long, long_step), (short, short_step)) = if across.0 >= down.0 {
    (across, down)
  } else {
    (down, across)
  }

  code.put(one(:set(pixel, u16(screen.pixel_at(from.x, from.y)))))
  code.put(one(:set(value, u16(long))))
  code.put(one(:set(limit, u16(2 * long))))
  sidestep = block.join([bump(pixel, short_step), bump(value, -2 * long)])
  code.unroll(long + 1, pixels_left, [
    one(:paint(ink, pixel)),
    bump(pixel, long_step),
    bump(value, 2 * short),
    fork(distance => :below(value, limit, distance), block.empty(), sidestep),
  ])
}

// A bitmap as the cartridge holds it: each row in whole words, with the leftmost pixel at the top.
pub fn bits(rows: Bitmap) -> List<u8> {
  var bytes = List<u8>()
  for row in rows {
    for pixels in row.chunks(word_bits) {
      var word = u16(0)
      for at, is_set in pixels {
        if is_set { word |= u16(top_bit >> at) }
      }

      bytes.put_le16(word)
    }
  }

  bytes
}

fn draw_sprite(edit code: Weaver, ink: Ink, paper: Ink?, area: Area, address: u16) {
  for_dot = if paper is some(paper_ink) { one(:paint(paper_ink, pixel)) } else { block.empty() }
  draw_pixel = [
    fork(distance => :below(value, limit, distance), for_dot, one(:paint(ink, pixel))),
    one(:add(value, value)),
    bump(pixel, 1),
  ]

  code.put(one(:set(source, address)))
  code.put(one(:set(limit, top_bit)))
  each_row(edit code, area, (edit row) => {
    row.repeat(
      area.width() / word_bits,
      words_left,
      (edit word) => draw_word(edit word, word_bits, draw_pixel),
    )
    rest = area.width() % word_bits
    if rest > 0 { draw_word(edit row, rest, draw_pixel) }
  })
}

fn draw_word(edit code: Weaver, pixels: Int, draw_pixel: [Block]) {
  code.put(one(:load(value, source, 0)))
  code.put(bump(source, 2))
  code.unroll(pixels, pixels_left, draw_pixel)
}

// The routine waits for the job's first frame, draws it, and signals `number`. `store` returns the
// address of a sprite's bits in the cartridge.
pub fn compile<E>(job: Job, number: u16, gap: Gap, store: fn([u8]) -> u16 fails E) -> Routine {
  var code = Weaver(gap)
  code.wait_for(job.from)
  match job.shape {
    :box(ink, area) => draw_box(edit code, ink, area)
    :line(ink, from, to) => draw_line(edit code, ink, from, to)
    :sprite(ink, paper, area, rows) => draw_sprite(edit code, ink, paper, area, store(bits(rows)))
  }

  code.put(one(:done(number)))
  code.finish()
}
