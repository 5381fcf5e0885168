// Finds the tones in a sound from its samples alone.
import math { tau }

// How many samples it listens to, which is about a third of a second.
pub const span = 16_384

// The spectrum's lines are half as far apart as the span alone would make them, so that a tone
// between two of them loses little.
const lines = 2 * span
pub const hz_per_line = 48_000.0 / F64(lines)

// The fast Fourier transform, of a list whose size is a power of two.
fn spectrum(values: [F64]) -> List<(F64, F64)> {
  if values is [only] { return [(only, 0.0)] }

  half = values.size / 2
  even = spectrum(List.filled_by(half, at => values[2 * at]))
  odd = spectrum(List.filled_by(half, at => values[2 * at + 1]))
  List.filled_by(values.size, at => {
    angle = -tau * F64(at) / F64(values.size)
    (cos, sin) = (angle.cos(), angle.sin())
    ((a, b), (c, d)) = (even[at % half], odd[at % half])
    (a + c * cos - d * sin, b + c * sin + d * cos)
  })
}

// The pitch of the loudest tone that's no higher than `top_hz`.
pub fn loudest_hz(samples: [i16], top_hz: F64) -> F64 {
  var faded =
    List.filled_by(span, at => F64(samples[at]) * (1.0 - (tau * F64(at) / F64(span)).cos()))
  faded.grow_to(lines, 0.0)
  heard = spectrum(faded)[..(top_hz / hz_per_line).to_int_clamped(1, lines / 2)]
  loudest = heard.find_max_by(((a, b)) => a * a + b * b) else panic("there's a line")
  F64(loudest) * hz_per_line
}

test "it picks the louder of two tones, unless that's too high" {
  samples = List.filled_by(span, at => {
    turn = tau * F64(at) / 48_000.0
    i16((900.0 * (440.0 * turn).sin() + 1000.0 * (7000.0 * turn).sin()).to_int_clamped(-1900, 1900))
  })

  expect (loudest_hz(samples, 8000.0) - 7000.0).abs() < hz_per_line
  expect (loudest_hz(samples, 6000.0) - 440.0).abs() < hz_per_line
}

// The amplitude of the sound at one pitch.
pub fn strength(samples: [i16], hz: F64) -> F64 {
  var across = 0.0, up = 0.0
  for at, sample in samples {
    angle = tau * hz * F64(at) / 48_000.0
    across += F64(sample) * angle.cos()
    up += F64(sample) * angle.sin()
  }

  2.0 * (across * across + up * up).sqrt() / F64(samples.size)
}

// The same, with the sound faded in and out, so that other pitches and clicks count for little.
pub fn faded_strength(samples: [i16], hz: F64) -> F64 {
  faded = List.filled_by(samples.size, at => {
    share = (1.0 - (tau * F64(at) / F64(samples.size)).cos()) / 2.0
    i16((F64(samples[at]) * share).round().to_int_clamped(-32_768, 32_767))
  })

  2.0 * strength(faded, hz)
}

test "it finds the strength of each tone in a mix" {
  samples = List.filled_by(4800, at => {
    turn = tau * F64(at) / 48_000.0
    i16(
      (900.0 * (440.0 * turn).sin() + 300.0 * (880.0 * turn).cos()).round()
        .to_int_clamped(-1200, 1200)
    )
  })

  expect [440.0, 660.0, 880.0].map(hz => strength(samples, hz).round()) == [900.0, 0.0, 300.0]
  expect [440.0, 655.0, 880.0].map(hz => faded_strength(samples, hz).round()) == [900.0, 0.0, 300.0]
}
