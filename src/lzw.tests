import random

// A plain reader, as the GIF standard describes it.
fn expand(bytes: [u8]) -> List<Bool> {
  var input = low_bits.reader(bytes), pixels = List<Bool>()
  var runs = List<List<Bool>>(), previous = List<Bool>(), width = 3
  loop {
    code = input.unsigned(width)
    if code == 5 { break }
    if code == 4 {
      runs = [[false], [true], [], [], [], []]
      previous = []
      width = 3
      continue
    }

    run: List<Bool> = if code == runs.size { previous + [previous[0]] } else { runs[code] }
    if not previous.is_empty() and runs.size < 4096 { runs.push(previous + [run[0]]) }
    if runs.size == 1 << width and width < 12 { width += 1 }
    pixels.extend(run)
    previous = run
  }

  expect input.remaining() < 8
  pixels
}

test "pixels read back" (first: Bool, rest: List<Bool>) {
  pixels = [first] + rest
  expect expand(compress(pixels)) == pixels
}

test "noise reads back at every small size, and after the table has filled" {
  var rng = random.new(1)
  noise = List.filled_by(120_000, _ => rng.below(2) == 1)
  for size in 1..500 { expect expand(compress(noise[..size])) == noise[..size] }
  expect expand(compress(noise)) == noise
}
