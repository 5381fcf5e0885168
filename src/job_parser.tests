fn mistake_in(text: Str) -> Text {
  _ = parse(text) catch e { return "{e.line else 0}: {e.message}" }
  "none"
}

fn mistake_in_shape(shape: Str) -> Text { mistake_in("bitmap b\n##\njob j from 0 by 1 {shape}") }

test "each kind of shape" {
  found = parse("""
    bitmap arrow
      #..  ; a comment
      .##
    job a from 0 by 65535 box dark 0 0 128 64
    job b from 3 by 4 line flip 127 63 0 5
    job c from 3 by 4 sprite light arrow 125 62
    job d from 3 by 4 stamp arrow 125 62
    """)

  whole = Area { left: 0, top: 0, right: 127, bottom: 63 }
  corner = Area { ..whole, left: 125, top: 62 }
  arrow = Frozen<Bitmap>.of([[true, false, false], [false, true, true]])
  expect found[0].job == Job {
    name: "a",
    line: 4,
    from: Start { frame: 0 },
    deadline: 65_535,
    shape: :box(:dark, whole),
  }

  expect found[1].job.shape == :line(:flip, Point { x: 127, y: 63 }, Point { x: 0, y: 5 })
  expect found[2].job.shape == :sprite(:light, none, corner, arrow)
  expect found[3].job.shape == :sprite(:dark, :light, corner, arrow)
}

expect parse("; nothing to draw").is_empty()

test "a shape has to be on the screen" {
  expect mistake_in_shape(each("box dark 1 0 128 1", "box dark 0 60 1 5", "stamp b 127 0"))
    == "3: the shape runs off the screen, which is 128 by 64"
  expect mistake_in_shape("line dark 0 0 0 64")
    == "3: y must be a whole number from 0 to 63, not '64'"
  expect mistake_in_shape("box dark -1 0 1 1")
    == "3: x must be a whole number from 0 to 127, not '-1'"
  expect mistake_in_shape("box dark 0 0 0 1")
    == "3: the width must be a whole number from 1 to 128, not '0'"
}

test "other mistakes name their line" {
  expect mistake_in_shape("box red 0 0 1 1") == "3: the ink must be dark, light or flip, not 'red'"
  expect mistake_in_shape("stamp c 0 0") == "3: there's no bitmap named 'c' above this line"
  expect mistake_in_shape("circle").starts_with("3: expected 'box INK")
  expect mistake_in("job j from 5 by 5")
    == "1: the deadline must be a whole number from 6 to 65535, not '5'"
  expect mistake_in("##") == "1: expected 'job NAME from FRAME by FRAME SHAPE' or 'bitmap NAME'"
  expect mistake_in("bitmap b") == "1: expected rows of '#' and '.' below this line"
  expect mistake_in("bitmap b\n#\n##") == "3: a bitmap's rows must all be equally long"
  expect mistake_in("bitmap b\n#\nbitmap b\n#") == "3: there's already a bitmap named 'b'"
}

test "each part of a repeat, at the ends of its range" {
  found = parse("""
    bitmap a
      #.
    job all from 0 by 1 stamp a 4 20 every 1 times 65535 move -127 63 bounce 0 11 128 53 erase then a a
    job far from 0 by 1 line dark 0 63 0 63 every 65535 times 1 move 127 -63
    job once from 0 by 1 box dark 0 0 1 1
    """)

  a = Frozen<Bitmap>.of([[true, false]])
  walls = Area { left: 0, top: 11, right: 127, bottom: 63 }
  expect found[0].repeat == Repeat {
    interval: 1,
    times: 65_535,
    dx: -127,
    dy: 63,
    bounce: walls,
    erases: true,
    more_bitmaps: [a, a],
  }

  expect found[1].repeat == Repeat { interval: 65_535, times: 1, dx: 127, dy: -63 }
  expect found[2].repeat is none
}

test "a bitmap or a job may be named like a part of a repeat" {
  name = each("every", "times", "move", "bounce", "erase", "then")
  plain = "bitmap {name}\n#\njob {name} from 0 by 1 {each("stamp", "sprite dark")} {name} 0 0"
  expect parse(plain)[0].repeat is none
  expect parse("{plain} every 2 times 3 then {name}")[0].repeat
    == Repeat { interval: 2, times: 3, more_bitmaps: [Frozen.of([[true]])] }
}

test "a part that's incomplete or out of order is a mistake" {
  parts = each(
    "every",
    "every 1",
    "every 1 times",
    "times 2 every 1",
    "move 1 1",
    "erase",
    "then b",
    "every 1 times 2 3",
    "every 1 times 2 move 1",
    "every 1 times 2 bounce 0 0 9 9",
    "every 1 times 2 move 1 1 bounce 0 0 9",
    "every 1 times 2 erase move 1 1",
    "every 1 times 2 move 1 1 erase bounce 0 0 9 9",
    "every 1 times 2 erase erase",
    "every 1 times 2 then",
  )
  expect mistake_in_shape("stamp b 0 0 {parts}").starts_with("3: expected 'every N times K [move")
}

test "other mistakes in a repeat" {
  (parts, message) = each(
    ("0 times 1", "the frames between rounds must be a whole number from 1 to 65535, not '0'"),
    ("1 times 65536", "the number of rounds must be a whole number from 1 to 65535, not '65536'"),
    (
      "1 times 1 move -128 0",
      "the move across must be a whole number from -127 to 127, not '-128'",
    ),
    ("1 times 1 move 0 64", "the move down must be a whole number from -63 to 63, not '64'"),
    (
      "1 times 1 move 0 0 bounce 1 0 128 9",
      "the bounce area runs off the screen, which is 128 by 64",
    ),
    ("1 times 9 move -1 0", "j#6 runs off the screen, which is 128 by 64"),
    ("20000 times 9 move -1 0", "j#4 is due after frame 65535"),
    ("1 times 1 then b erase", "there's no bitmap named 'erase' above this line"),
  )
  expect mistake_in_shape("stamp b 5 5 every {parts}") == "3: {message}"
}

test "a bounce area has to hold round 0 on every side" {
  moving = "stamp b 5 5 every 1 times 9 move 1 1 bounce"
  expect mistake_in_shape("{moving} 5 5 2 1") == "none"
  expect mistake_in_shape("{moving} {each("6 0 9 9", "0 6 9 9", "0 0 6 9", "0 0 9 5")}")
    == "3: the bounce area doesn't hold round 0"
}

test "only bitmaps of the same size can take turns" {
  expect mistake_in_shape("{each("box", "line")} dark 0 0 2 1 every 1 times 2 then b")
    == "3: only a sprite or a stamp can have 'then'"
  other = each("###\n", "##\n##")
  expect mistake_in(
    "bitmap a\n##\nbitmap b\n{other}\njob j from 0 by 1 stamp a 0 0 every 1 times 1 then a b"
  ) == "6: the bitmap 'b' must be 2 by 1, like the job's own"
}

expect mistake_in_shape("box dark 0 0 1 1 1").starts_with("3: expected 'box INK")

test "a shape with a word too many or too few is named before a mistake in its words" {
  shape =
    each("box red 0 0 1 1 1", "box red 0 0 1 every 1 times 2", "stamp c 0 0 0 every 1 times 2")
  expect mistake_in_shape(shape).starts_with("3: expected 'box INK")
}
