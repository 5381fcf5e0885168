// Plays a GIF back as the standard describes it, sharing no code with the writer.
import cursor
import cursor/low_bits
import ./screen { Screen }

// Undoes the compression, for codes that begin at 3 bits.
pub fn expand(bytes: [u8]) -> List<Bool> {
  var input = low_bits.reader(bytes), pixels = List<Bool>()
  var runs = List<List<Bool>>(), previous = List<Bool>(), width = 3
  loop {
    code = input.unsigned(width)
    if code == 5 { break }
    if code == 4 {
      runs = [[false], [true], [], [], [], []]
      previous = []
      width = 3
      continue
    }

    run: List<Bool> = if code == runs.size { previous + [previous[0]] } else { runs[code] }
    if not previous.is_empty() and runs.size < 4096 { runs.push(previous + [run[0]]) }
    if runs.size == 1 << width and width < 12 { width += 1 }
    pixels.extend(run)
    previous = run
  }

  expect input.remaining() < 8
  pixels
}

// Reads blocks that each begin with their size, up to an empty one.
fn read_blocks(edit input: cursor.Cursor) -> List<u8> {
  var bytes = List<u8>()
  loop {
    size = input.u8()
    if size == 0 { return bytes }
    bytes.extend(input.bytes(size))
  }
}

// Lays a picture over the screen. Each pixel of the screen has to be a square of 4 by 4 in it.
fn read_picture(edit input: cursor.Cursor, is_dark: [Bool; 2], edit shown: Screen) {
  place = [Int(input.le16()), Int(input.le16()), Int(input.le16()), Int(input.le16())]
  expect place.all(n => n % 4 == 0)
  [left, top, width, height] = place
  expect left + width <= 512 and top + height <= 256
  expect input.bytes(2) == [0, 2]  // It has no colors of its own, and isn't interlaced.

  pixels = expand(read_blocks(edit input))
  expect pixels.size == width * height
  for y in 0..height by 4 {
    row = pixels[y * width..(y + 1) * width]
    for below in y + 1..y + 4 { expect pixels[below * width..(below + 1) * width] == row }
    for x in 0..width by 4 {
      expect row[x..x + 4] == [row[x]; 4]
      shown.pixels[(top + y) / 4 * 128 + (left + x) / 4] = is_dark[Int(row[x])]
    }
  }
}

// What a viewer shows in each fiftieth of a second.
pub fn frames(gif: [u8]) -> List<Screen> {
  var input = cursor.new(gif), shown = Screen {}, seen = List<Screen>()
  expect input.bytes(6) == "GIF89a".bytes and input.le16() == 512 and input.le16() == 256
  expect input.bytes(3) == [0x80, 0, 0]
  is_dark = [input.bytes(3).all(level => level < 128), input.bytes(3).all(level => level < 128)]
  expect input.bytes(2) == [0x21, 0xff]
  expect read_blocks(edit input) == concat(["NETSCAPE2.0", [1, 0, 0]])

  while input.remaining() > 1 {
    expect input.bytes(4) == [0x21, 0xf9, 4, 0b100]  // The picture is opaque, and isn't wiped.
    hundredths = input.le16()
    expect hundredths > 0 and hundredths % 2 == 0
    expect input.bytes(3) == [0, 0, 0x2c]
    read_picture(edit input, is_dark, edit shown)
    seen.grow_by(hundredths / 2, shown)
  }

  expect input.u8() == 0x3b
  seen
}
