import random
import ./viewer { expand }

test "pixels read back" (first: Bool, rest: List<Bool>) {
  pixels = [first] + rest
  expect expand(compress(pixels)) == pixels
}

test "noise reads back at every small size, and after the table has filled" {
  var rng = random.new(1)
  noise = List.filled_by(120_000, _ => rng.below(2) == 1)
  for size in 1..500 { expect expand(compress(noise[..size])) == noise[..size] }
  expect expand(compress(noise)) == noise
}
