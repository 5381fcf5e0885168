// The tenth frame of a square wave, by which the cone has settled.
fn square_wave(hz: Int) -> [i16; samples_per_frame] {
  var speaker = Speaker(), samples = [i16(0); samples_per_frame]
  half = clock_hz / hz / 2
  for _ in 0..10 {
    for cycle in 0..cycles_per_frame by half { speaker.set(cycle, cycle / half % 2 == 0) }
    samples = speaker.end_frame()
  }

  samples
}

fn peak(samples: [i16]) -> Int { samples.map(sample => Int(sample).abs()).max() else 0 }

test "a note is heard at its pitch" {
  samples = square_wave(500)
  expect 11_000 < peak(samples) < 15_000

  // A wave is 96 samples long.
  for at in 96..samples_per_frame { expect (Int(samples[at]) - samples[at - 96]).abs() <= 1 }
  expect samples[36] > 10_000 and samples[84] < -10_000
}

test "the voices' turns are too quick to be heard" {
  expect peak(square_wave(each(16_000, 20_000, 40_000))) < 10
}

test "a speaker that's left on falls silent" {
  var speaker = Speaker()
  speaker.set(0, true)
  expect peak(speaker.end_frame()) > 20_000
  for _ in 0..6 { _ = speaker.end_frame() }
  expect peak(speaker.end_frame()) == 0
}

test "an edge at the end of a frame is the same as one at the start of the next" {
  var early = Speaker(), late = Speaker()
  early.set(cycles_per_frame, true)
  expect early.end_frame() == late.end_frame()
  late.set(0, true)
  expect early.end_frame() == late.end_frame()
}
