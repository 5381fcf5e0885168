// A drawing job: what it paints, and when.
import ./geometry { Area, Point }
import ./isa { Ink }

// A sprite's rows are the size of its area. `paper` is for its dots, which it skips if that's none.
pub type Shape =
  | box(Ink, Area)
  | line(Ink, Point, Point)
  | sprite(ink: Ink, paper: Ink?, area: Area, rows: Frozen<Bitmap>)

pub type Bitmap = List<List<Bool>>

// A job may begin once this frame has been shown. Jobs are painted in the order of their starts. At
// another tempo several may be rounded down to one frame, and what each lost keeps them in order.
pub data Start { frame: u16, rounded_off: Int = 0 }

Start is Ordered

// It should be finished in the frame `deadline`. `is_repeated` is true for the rounds and erasers
// of a repeating job.
pub data Job {
  name: Text,
  line: Int,
  from: Start,
  deadline: u16,
  shape: Shape,
  is_repeated: Bool = false,
} where from.frame < deadline

// The smallest area that holds the shape.
pub fn Shape.area(self) -> Area {
  match self {
    :box(_, area) | :sprite(_, _, area, _) => area
    :line(_, a, b) => Area {
      left: min(a.x, b.x),
      top: min(a.y, b.y),
      right: max(a.x, b.x),
      bottom: max(a.y, b.y),
    }
  }
}

// A line is drawn in one go, so it counts as one row.
pub fn Shape.row_count(self) -> Int {
  if self is :line(_, _, _) { 1 } else { @area().height() }
}
