// The compression that GIF uses, for pictures of two colors.
import cursor/low_bits

// The fewest bits for a pixel that GIF allows.
pub const pixel_bits = 2

const clear_code = 4
const end_code = 5
const max_codes = 4096

pub fn compress(pixels: [Bool]) -> List<u8> {
  require not pixels.is_empty()

  // For each code and pixel, the code for the two together, or 0 if there's none yet.
  var longer = [[u16(0); 2]; max_codes]
  var next_code = end_code + 1, width = pixel_bits + 1, run = Int(pixels[0])
  var out = low_bits.Writer.new()
  out.put(clear_code, width)
  for pixel in pixels[1..] {
    if longer[run][Int(pixel)] != 0 {
      run = longer[run][Int(pixel)]
      continue
    }

    out.put(run, width)
    if next_code < max_codes {
      longer[run][Int(pixel)] = u16(next_code)
      if next_code == 1 << width { width += 1 }
      next_code += 1
    } else {
      out.put(clear_code, width)
      longer.fill([0; 2])
      (next_code, width) = (end_code + 1, pixel_bits + 1)
    }

    run = Int(pixel)
  }

  // A reader makes room for a new code after the last run too.
  out.put(run, width)
  if next_code == 1 << width and next_code < max_codes { width += 1 }
  out.put(end_code, width)
  out.finish()
}
