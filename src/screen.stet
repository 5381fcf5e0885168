// The screen. Its pixels are numbered from the top left, a row at a time.
import ./isa { Ink }

pub const width = 128
pub const height = 64

// A pixel is true if it's dark.
pub data Screen { pixels: [Bool; width * height] = [false; width * height] }

pub fn pixel_at(x: Int, y: Int) -> Int { y * width + x }

pub fn Screen.paint(edit self, ink: Ink, pixel: Int) {
  @pixels[pixel] = match ink {
    :light => false
    :dark => true
    :flip => not @pixels[pixel]
  }
}
