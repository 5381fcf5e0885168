// Shapes for generated tests, and a plain way to paint them that shares nothing with the compiler.
import random
import ./geometry { Area, Point }
import ./isa { Ink }
import ./jobs { Shape }

pub type Across = Int where 1 <= it <= 128
pub type Down = Int where 1 <= it <= 64

pub type Sketch =
  | box(Ink, Point, Across, Down)
  | line(Ink, Point, Point)
  | sprite(Ink, Ink?, Point, Across, Down, seed: u32)

// The part of it that's on the screen.
fn area(corner: Point, width: Int, height: Int) -> Area {
  Area {
    left: corner.x,
    top: corner.y,
    right: min(corner.x + width - 1, 127),
    bottom: min(corner.y + height - 1, 63),
  }
}

pub fn Sketch.shape(self) -> Shape {
  match self {
    :box(ink, corner, width, height) => :box(ink, area(corner, width, height))
    :line(ink, from, to) => :line(ink, from, to)
    :sprite(ink, paper, corner, width, height, seed) => {
      place = area(corner, width, height)
      var rng = random.new(seed)
      rows =
        List.filled_by(place.height(), _ => List.filled_by(place.width(), _ => rng.below(2) == 1))
      :sprite(ink, paper, place, Frozen.of(rows))
    }
  }
}

// The whole number that's nearest to `part` of the way from a to b. A tie goes towards b.
fn between(a: Int, b: Int, part: Int, whole: Int) -> Int {
  if whole == 0 { return a }
  a + ((F64((b - a) * part) / F64(whole)).round().to_int() else panic("it's on the screen"))
}

// Each pixel that a shape paints, with its ink.
pub fn strokes(shape: Shape) -> List<(Ink, Int)> {
  var all = List<(Ink, Int)>()
  match shape {
    :box(ink, place) => for y in place.top..=place.bottom {
      for x in place.left..=place.right { all.push((ink, 128 * y + x)) }
    }
    :line(ink, from, to) => {
      length = max((to.x - from.x).abs(), (to.y - from.y).abs())
      for i in 0..=length {
        all.push((ink, 128 * between(from.y, to.y, i, length) + between(from.x, to.x, i, length)))
      }
    }
    :sprite(ink, paper, place, rows) => for y, row in rows {
      for x, is_set in row {
        chosen: Ink? = if is_set { ink } else { paper }
        if chosen is some(used) { all.push((used, 128 * (place.top + y) + place.left + x)) }
      }
    }
  }

  all
}

// Which of a shape's rows a pixel is in. All of a line counts as one.
pub fn row_of(shape: Shape, pixel: Int) -> Int {
  match shape {
    :box(_, place) | :sprite(_, _, place, _) => pixel / 128 - place.top
    :line(_, _, _) => 0
  }
}
