// Collects the frames as an animated GIF. A frame that repeats lengthens the picture before it,
// and a new picture holds only the rectangle that changed.
import ./geometry { Area }
import ./isa { frames_per_second }
import ./lzw
import ./screen { Screen }

const zoom = 4

// In hundredths of a second.
const frame_delay = 100 / frames_per_second
const max_delay = 65_535

const whole_screen = Area { left: 0, top: 0, right: screen.width - 1, bottom: screen.height - 1 }

// `delay_at` is where the last picture's delay is in `bytes`.
pub type Film { bytes: List<u8>, last: Screen? = none, delay_at: Size = 0 }

pub fn Film.new() -> Film {
  var bytes = concat(["GIF89a"])
  bytes.put_le16(screen.width * zoom)
  bytes.put_le16(screen.height * zoom)
  bytes.extend([0x80, 0, 0])  // A table of two colors follows.
  bytes.extend([0xc4, 0xd6, 0xa0, 0x22, 0x30, 0x24])
  bytes.extend(concat([[0x21, 0xff, 11], "NETSCAPE2.0", [3, 1, 0, 0, 0]]))  // It plays in a loop.
  Film { bytes }
}

fn changed_area(before: Screen, after: Screen) -> Area? {
  if before == after { return none }

  var left = screen.width, top = screen.height, right = 0, bottom = 0
  for at, is_dark in after.pixels {
    if is_dark == before.pixels[at] { continue }
    (x, y) = (at % screen.width, at / screen.width)
    (left, top, right, bottom) = (min(left, x), min(top, y), max(right, x), max(bottom, y))
  }

  Area { left, top, right, bottom }
}

fn zoomed(shown: Screen, area: Area) -> List<Bool> {
  var pixels = List<Bool>()
  for y in area.top * zoom..(area.bottom + 1) * zoom {
    for x in area.left..=area.right {
      pixels.grow_by(zoom, shown.pixels[screen.pixel_at(x, y / zoom)])
    }
  }

  pixels
}

fn Film.add_picture(edit self, shown: Screen, area: Area) {
  @bytes.extend([0x21, 0xf9, 4, 0b100])  // It stays, under the next picture.
  @delay_at = @bytes.size
  @bytes.put_le16(frame_delay)
  @bytes.extend([0, 0, 0x2c])
  for n in [area.left, area.top, area.width(), area.height()] { @bytes.put_le16(u16(n * zoom)) }
  @bytes.extend([0, lzw.pixel_bits])
  for chunk in lzw.compress(zoomed(shown, area)).chunks(255) {
    @bytes.push(u8(chunk.size))
    @bytes.extend(chunk)
  }

  @bytes.push(0)
  @last = shown
}

pub fn Film.add(edit self, shown: Screen) {
  changed: Area? = if @last is some(last) { changed_area(last, shown) } else { whole_screen }
  if changed is some(area) {
    @add_picture(shown, area)
  } else if @bytes.load_le16(@delay_at) <= max_delay - frame_delay {
    @bytes.store_le16(@delay_at, @bytes.load_le16(@delay_at) + frame_delay)
  } else {
    @add_picture(shown, whole_screen)
  }
}

pub fn Film.finish(take self) -> List<u8> {
  @bytes.push(0x3b)
  @bytes
}
