fn mistake_in(text: Str) -> Text {
  _ = parse(text) catch e { return "{e.line else 0}: {e.message}" }
  "none"
}

fn mistake_in_shape(shape: Str) -> Text { mistake_in("bitmap b\n##\njob j from 0 by 1 {shape}") }

test "each kind of shape" {
  found = parse("""
    bitmap arrow
      #..  ; a comment
      .##
    job a from 0 by 65535 box dark 0 0 128 64
    job b from 3 by 4 line flip 127 63 0 5
    job c from 3 by 4 sprite light arrow 125 62
    job d from 3 by 4 stamp arrow 125 62
    """)

  whole = Area { left: 0, top: 0, right: 127, bottom: 63 }
  corner = Area { ..whole, left: 125, top: 62 }
  arrow = Frozen<Bitmap>.of([[true, false, false], [false, true, true]])
  expect found[0]
    == Job { name: "a", line: 4, from: 0, deadline: 65_535, shape: :box(:dark, whole) }
  expect found[1].shape == :line(:flip, Point { x: 127, y: 63 }, Point { x: 0, y: 5 })
  expect found[2].shape == :sprite(:light, none, corner, arrow)
  expect found[3].shape == :sprite(:dark, :light, corner, arrow)
}

expect parse("; nothing to draw").is_empty()

test "a shape has to be on the screen" {
  expect mistake_in_shape(each("box dark 1 0 128 1", "box dark 0 60 1 5", "stamp b 127 0"))
    == "3: the shape runs off the screen, which is 128 by 64"
  expect mistake_in_shape("line dark 0 0 0 64")
    == "3: y must be a whole number from 0 to 63, not '64'"
  expect mistake_in_shape("box dark -1 0 1 1")
    == "3: x must be a whole number from 0 to 127, not '-1'"
  expect mistake_in_shape("box dark 0 0 0 1")
    == "3: the width must be a whole number from 1 to 128, not '0'"
}

test "other mistakes name their line" {
  expect mistake_in_shape("box red 0 0 1 1") == "3: the ink must be dark, light or flip, not 'red'"
  expect mistake_in_shape("stamp c 0 0") == "3: there's no bitmap named 'c' above this line"
  expect mistake_in_shape("circle").starts_with("3: expected 'box INK")
  expect mistake_in("job j from 5 by 5")
    == "1: the deadline must be a whole number from 6 to 65535, not '5'"
  expect mistake_in("##") == "1: expected 'job NAME from FRAME by FRAME SHAPE' or 'bitmap NAME'"
  expect mistake_in("bitmap b") == "1: expected rows of '#' and '.' below this line"
  expect mistake_in("bitmap b\n#\n##") == "3: a bitmap's rows must all be equally long"
  expect mistake_in("bitmap b\n#\nbitmap b\n#") == "3: there's already a bitmap named 'b'"
}
