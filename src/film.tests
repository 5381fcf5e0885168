import cursor
import random
import ./sketches { Sketch, strokes }
import ./viewer

// Each picture's delay, and its left, top, width and height.
fn pictures(gif: [u8]) -> List<List<u16>> {
  var input = cursor.new(gif[38..]), found = List<List<u16>>()
  while input.u8() != 0x3b {
    _ = input.bytes(3)
    delay = input.le16()
    expect input.bytes(3) == [0, 0, 0x2c]
    found.push([delay, input.le16(), input.le16(), input.le16(), input.le16()])
    _ = input.bytes(2)
    while not input.bytes(input.u8()).is_empty() {}
  }

  expect input.is_at_end()
  found
}

test "only changes make new pictures" {
  var film = Film(), shown = Screen {}
  for _ in 0..3 { film.add(shown) }
  shown.paint(:dark, screen.pixel_at(9, 2))
  shown.paint(:flip, screen.pixel_at(5, 3))
  film.add(shown)
  expect pictures(film.finish()) == [[6, 0, 0, 512, 256], [2, 20, 8, 20, 8]]
}

test "a picture that stays for longer than a GIF can say is shown again" {
  var film = Film()
  for _ in 0..32_770 { film.add(Screen {}) }
  expect pictures(film.finish()).map(picture => picture[0]) == [65_534, 6]
}

fn expect_played_back(screens: [Screen]) {
  var film = Film()
  for shown in screens { film.add(shown) }
  seen = viewer.frames(film.finish())
  expect seen.size == screens.size
  for frame, shown in screens { expect seen[frame] == shown }
}

type Changes = List<Sketch?> where 1 <= it.size <= 8

test "a viewer shows every frame, pixel for pixel" (changes: Changes) {
  var shown = Screen {}, screens = List<Screen>()
  for change in changes {
    if change is some(sketch) {
      for (ink, at) in strokes(sketch.shape()) { shown.paint(ink, at) }
    }

    screens.push(shown)
  }

  expect_played_back(screens)
}

test "a viewer shows noise, a change in each corner, and a wipe" {
  var rng = random.new(1), shown = Screen {}
  for edit is_dark in shown.pixels { is_dark = rng.below(2) == 1 }
  var screens: List<Screen> = [shown]
  for corner in [0, 127, 63 * 128, 64 * 128 - 1] {
    shown.paint(:flip, corner)
    screens.push(shown)
  }

  expect_played_back(screens + [Screen {}])
}
