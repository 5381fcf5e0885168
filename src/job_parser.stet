// Reads a list of drawing jobs. README.md describes the format.
import ./geometry { Area, Point }
import ./isa { Ink }
import ./jobs { Bitmap, Job, Shape, Start }
import ./repeats { Entry, Repeat }
import ./screen
import ./source { Line }

fn read_ink(line: Line, word: Str) -> Ink {
  Ink.from_name(word) else fail line.mistake("the ink must be dark, light or flip, not '{word}'")
}

fn read_point(line: Line, x: Str, y: Str) -> Point {
  Point {
    x: line.read_number(x, "x", 0, screen.width - 1),
    y: line.read_number(y, "y", 0, screen.height - 1),
  }
}

fn off_screen(line: Line, what: Str) -> source.Mistake {
  line.mistake("{what} runs off the screen, which is {screen.width} by {screen.height}")
}

fn area_from(line: Line, what: Str, corner: Point, width: Int, height: Int) -> Area {
  if width > screen.width - corner.x or height > screen.height - corner.y {
    fail off_screen(line, what)
  }

  Area { left: corner.x, top: corner.y, right: corner.x + width - 1, bottom: corner.y + height - 1 }
}

fn read_size(line: Line, w: Str, h: Str) -> (Int, Int) {
  (
    line.read_number(w, "the width", 1, screen.width),
    line.read_number(h, "the height", 1, screen.height),
  )
}

type Bitmaps = Map<Text, Frozen<Bitmap>>

fn find_bitmap(line: Line, bitmaps: Bitmaps, name: Str) -> Frozen<Bitmap> {
  bitmaps.get(name) else fail line.mistake("there's no bitmap named '{name}' above this line")
}

fn place_sprite(
  line: Line,
  bitmaps: Bitmaps,
  name: Str,
  corner: Point,
  ink: Ink,
  paper: Ink?,
) -> Shape {
  rows = find_bitmap(line, bitmaps, name)
  :sprite(ink, paper, area_from(line, "the shape", corner, rows[0].size, rows.size), rows)
}

// Returns none unless the words have the form of a shape.
fn read_shape(line: Line, words: [Str], bitmaps: Bitmaps) -> Shape? {
  match words {
    ["box", ink, x, y, w, h] => {
      (width, height) = read_size(line, w, h)
      :box(read_ink(line, ink), area_from(line, "the shape", read_point(line, x, y), width, height))
    }
    ["line", ink, x, y, to_x, to_y] =>
      :line(read_ink(line, ink), read_point(line, x, y), read_point(line, to_x, to_y))
    ["sprite", ink, name, x, y] =>
      place_sprite(line, bitmaps, name, read_point(line, x, y), read_ink(line, ink), none)
    ["stamp", name, x, y] =>
      place_sprite(line, bitmaps, name, read_point(line, x, y), :dark, :light)
    else => none
  }
}

fn is_repeat_word(word: Str) -> Bool {
  word is "every" | "times" | "move" | "bounce" | "erase" | "then"
}

// Returns the shape that the words begin with, and the rest, which say how it repeats. A bitmap may
// be named `every`, so such a word ends the shape only if there's a whole one before it.
fn read_leading_shape(line: Line, words: [Str], bitmaps: Bitmaps) -> (Shape, [Str]) {
  for end in 0..=words.size {
    if end < words.size and not is_repeat_word(words[end]) { continue }
    if read_shape(line, words[..end], bitmaps) is some(shape) { return (shape, words[end..]) }
  }

  fail line.mistake(
    "expected 'box INK X Y W H', 'line INK X Y X Y', 'sprite INK BITMAP X Y' or 'stamp BITMAP X Y'"
  )
}

fn read_more_bitmaps(
  line: Line,
  names: [Str],
  shape: Shape,
  bitmaps: Bitmaps,
) -> List<Frozen<Bitmap>> {
  :sprite(_, _, area, _) = shape else fail line.mistake("only a sprite or a stamp can have 'then'")
  names.map(name => {
    rows = find_bitmap(line, bitmaps, name)
    if rows[0].size != area.width() or rows.size != area.height() {
      fail line.mistake(
        "the bitmap '{name}' must be {area.width()} by {area.height()}, like the job's own"
      )
    }

    rows
  })
}

fn read_repeat(line: Line, words: [Str], shape: Shape, bitmaps: Bitmaps) -> Repeat {
  expected = "expected 'every N times K [move DX DY [bounce X Y W H]] [erase] [then BITMAP...]'"
  ["every", interval, "times", times, ..] = words else fail line.mistake(expected)
  var rest = words[4..]
  var repeat = Repeat {
    interval: line.read_number(interval, "the frames between rounds", 1, repeats.max_count),
    times: line.read_number(times, "the number of rounds", 1, repeats.max_count),
  }

  if rest is ["move", dx, dy, ..] {
    repeat.dx = line.read_number(dx, "the move across", 1 - screen.width, screen.width - 1)
    repeat.dy = line.read_number(dy, "the move down", 1 - screen.height, screen.height - 1)
    rest = rest[3..]
    if rest is ["bounce", x, y, w, h, ..] {
      (width, height) = read_size(line, w, h)
      walls = area_from(line, "the bounce area", read_point(line, x, y), width, height)
      if not walls.holds(shape.area()) { fail line.mistake("the bounce area doesn't hold round 0") }
      repeat.bounce = walls
      rest = rest[5..]
    }
  }

  if rest is ["erase", ..] {
    repeat.erases = true
    rest = rest[1..]
  }

  match rest {
    [] => {}
    ["then", _, ..] => repeat.more_bitmaps = read_more_bitmaps(line, rest[1..], shape, bitmaps)
    else => fail line.mistake(expected)
  }

  repeat
}

fn read_entry(line: Line, bitmaps: Bitmaps) -> Entry {
  ["job", name, "from", first, "by", last, ..] = line.words
    else fail line.mistake("expected 'job NAME from FRAME by FRAME SHAPE' or 'bitmap NAME'")
  from = line.read_number(first, "the first frame", 0, isa.last_frame - 1)
  deadline = line.read_number(last, "the deadline", from + 1, isa.last_frame)
  (shape, repeat_words) = read_leading_shape(line, line.words[6..], bitmaps)
  job = Job {
    name,
    line: line.number,
    from: Start { frame: u16(from) },
    deadline: u16(deadline),
    shape,
  }

  if repeat_words.is_empty() { return Entry { job } }

  repeat = read_repeat(line, repeat_words, job.shape, bitmaps)
  match repeat.first_misfit(job) {
    none => Entry { job, repeat }
    some(:off_screen(round)) => fail off_screen(line, repeats.round_name(job, round))
    some(:overdue(round)) =>
      fail line.mistake("{repeats.round_name(job, round)} is due after frame {isa.last_frame}")
  }
}

fn is_row(line: Line) -> Bool { line.words is [word] and word.bytes.all(c => c is '#' | '.') }

fn read_bitmap(heading: Line, rows: [Line]) -> Bitmap {
  first = rows.first() else fail heading.mistake("expected rows of '#' and '.' below this line")
  if rows.first_where(row => row.words[0].size != first.words[0].size) is some(ragged) {
    fail ragged.mistake("a bitmap's rows must all be equally long")
  }

  rows.map(row => row.words[0].bytes.map(c => c == '#'))
}

pub fn parse(text: Str) -> List<Entry> {
  lines = source.lines(text)
  var found = List<Entry>(), bitmaps: Bitmaps = Map(), at = 0
  while lines.get(at) is some(line) {
    at += 1
    if line.words is ["bitmap", name] {
      if bitmaps.has(name) { fail line.mistake("there's already a bitmap named '{name}'") }
      height = lines[at..].find_where(row => not is_row(row)) else (lines.size - at)
      bitmaps[name] = Frozen.of(read_bitmap(line, lines[at..at + height]))
      at += height
    } else {
      found.push(read_entry(line, bitmaps))
    }
  }

  found
}
