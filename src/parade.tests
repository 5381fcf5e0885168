// Lists with repeating jobs, and the same lists written out by hand. That's done from the rules'
// words, a pixel at a time, and shares nothing with src/repeats.stet.
import random

pub data Parade { repeating: Text = "", by_hand: Text = "" }

// An edge of a shape, which can lie from `low` to `high`.
data Edge { at: Int, speed: Int, low: Int, high: Int }

fn Edge.move(edit self) {
  if @low == @high { return }
  for _ in 0..@speed.abs() {
    if not (@low <= @at + @speed.sign() <= @high) { @speed = -@speed }
    @at += @speed.sign()
  }
}

// If it doesn't bounce, it's slow enough that it never has to.
fn any_edge(
  edit rng: random.Rng,
  low: Int,
  high: Int,
  fastest: Int,
  times: Int,
  bounces: Bool,
) -> Edge {
  at = low + rng.below(high - low + 1)
  speed = if bounces {
    rng.below(2 * fastest + 1) - fastest
  } else {
    (low + rng.below(high - low + 1) - at) / max(times - 1, 1)
  }

  Edge { at, speed, low, high }
}

fn any_length(edit rng: random.Rng, side: Int) -> Int {
  [
    side,
    side - rng.below(9),
    side - rng.below(9),
    1 + rng.below(side),
    1 + rng.below(side),
    1,
  ][rng.below(6)]
}

// Returns its name.
fn Parade.add_bitmap(edit self, edit rng: random.Rng, width: Int, height: Int) -> Text {
  name = "b{@repeating.size}"
  var text = "bitmap {name}\n"
  for _ in 0..height {
    for _ in 0..width {
      text.push(if rng.below(2) == 1 { '#' } else { '.' })
    }

    text.add("\n")
  }

  @repeating.add(text)
  @by_hand.add(text)
  name
}

type Kind = box | falling_line | rising_line | sprite | stamp

data Figure { kind: Kind, width: Int, height: Int }

fn Figure.words(self, ink: Str, bitmap: Str, x: Int, y: Int) -> Text {
  (right, bottom) = (x + @width - 1, y + @height - 1)
  match @kind {
    :box => "box {ink} {x} {y} {@width} {@height}"
    :falling_line => "line {ink} {right} {y} {x} {bottom}"
    :rising_line => "line {ink} {x} {bottom} {right} {y}"
    :sprite => "sprite {ink} {bitmap} {x} {y}"
    :stamp => "stamp {bitmap} {x} {y}"
  }
}

// Adds a job that keeps to the `columns` that begin at `left`. One in four doesn't repeat.
fn Parade.add_job(edit self, edit rng: random.Rng, left: Int, columns: Int, from: Int, by: Int) {
  figure = Figure {
    kind: Kind.all[rng.below(5)],
    width: any_length(edit rng, columns),
    height: any_length(edit rng, 64),
  }

  erasing_figure = if figure.kind == :stamp { Figure { ..figure, kind: :box } } else { figure }
  (ink, erasing_ink) = [("dark", "light"), ("light", "dark"), ("flip", "flip")][
    if figure.kind == :stamp { 0 } else { rng.below(3) }
  ]
  var bitmaps: List<Text> = [""]
  if figure.kind is :sprite | :stamp {
    bitmaps =
      List.filled_by(1 + rng.below(3), _ => @add_bitmap(edit rng, figure.width, figure.height))
  }

  (interval, times) = (1 + rng.below(2), 1 + rng.below(5))
  (bounces, erases) = (rng.below(2) == 0, rng.below(2) == 0)
  var x = any_edge(edit rng, left, left + columns - figure.width, 127, times, bounces)
  var y = any_edge(edit rng, 0, 64 - figure.height, 63, times, bounces)
  first = "job j from {from} by {by} {figure.words(ink, bitmaps[0], x.at, y.at)}"
  if rng.below(4) == 0 {
    @repeating.add("{first}\n")
    @by_hand.add("{first}\n")
    return
  }

  @repeating.add("{first} every {interval} times {times} move {x.speed} {y.speed}")
  if bounces { @repeating.add(" bounce {left} 0 {columns} 64") }
  if erases { @repeating.add(" erase") }
  if bitmaps.size > 1 { @repeating.add(" then {bitmaps[1..].join(" ")}") }
  @repeating.add("\n")

  for i in 0..times {
    bitmap = bitmaps[i % bitmaps.size]
    @by_hand.add("job j#{i} from {from + i * interval} by {by + i * interval}")
    @by_hand.add(" {figure.words(ink, bitmap, x.at, y.at)}\n")
    if erases and i < times - 1 {
      @by_hand.add("job j#{i}:erase from {from + (i + 1) * interval} by {by + (i + 1) * interval}")
      @by_hand.add(" {erasing_figure.words(erasing_ink, bitmap, x.at, y.at)}\n")
    }

    x.move()
    y.move()
  }
}

// Nine lines in three lanes, each more urgent than the last, so that rounds pause and run late.
pub fn generate(seed: u32) -> Parade {
  var rng = random.new(seed), lists = Parade {}
  for _ in 0..3 {
    for (left, columns, time) in [(0, 52, 20), (52, 24, 6), (76, 52, 1)] {
      from = rng.below(3)
      lists.add_job(edit rng, left, columns, from, from + time)
    }
  }

  lists
}
