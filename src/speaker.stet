// The speaker's cone, which turns on-off edges into samples.
//
// The cone is too heavy to follow the voices' turns, so they're heard mixed, and it springs back
// when it's held still. Each edge is added as a smooth step that's placed to the cycle, since
// sampling the bare edges would fold their overtones down into notes that were never played.
import math { pi, tau }
import ./isa { clock_hz, cycles_per_frame }

pub const samples_per_second = 48_000
const cycles_per_sample = clock_hz / samples_per_second
pub const samples_per_frame = cycles_per_frame / cycles_per_sample

// The cone follows a tone of this pitch only half way, and higher ones less and less.
pub const cutoff_hz = 9000.0

// How many samples a step is spread over.
const taps = 24

// How much of its distance from rest the cone keeps from one sample to the next.
const spring = 0.998

// The sample for one whole step. It leaves room for a step down from the top, with its ringing.
const volume = 22_000.0

// The cone's response to a tap of one cycle: a sinc in a Blackman window.
fn impulse(cycle: Int) -> F64 {
  length = (taps - 1) * cycles_per_sample
  if cycle < 0 or cycle >= length { return 0.0 }

  part = (F64(cycle) + 0.5) / F64(length)
  angle = tau * cutoff_hz * (part - 0.5) * F64(length) / F64(clock_hz)
  angle.sin() / angle * (0.42 - 0.5 * (tau * part).cos() + 0.08 * (4.0 * pi * part).cos())
}

// How far a step moves the cone in each sample, if it comes `late` cycles into the first.
fn step_shape(late: Int) -> [F64; taps] {
  var moves = [0.0; taps], total = 0.0
  for cycle in 0..taps * cycles_per_sample {
    moves[cycle / cycles_per_sample] += impulse(cycle - late)
    total += impulse(cycle - late)
  }

  for edit move in moves { move /= total }
  moves
}

const step_shapes: List<[F64; taps]> = List.filled_by(cycles_per_sample, step_shape)

// `moves` covers the frame that's under way, and the steps that spill over from it.
pub type Speaker {
  is_on: Bool = false,
  position: F64 = 0.0,
  moves: [F64; samples_per_frame + taps] = [0.0; samples_per_frame + taps],
}

pub fn Speaker.new() -> Speaker { Speaker {} }

// `cycle` counts from the start of the frame.
pub fn Speaker.set(edit self, cycle: Int, is_on: Bool) {
  require 0 <= cycle <= cycles_per_frame

  if is_on == @is_on { return }
  @is_on = is_on
  direction = if is_on { 1.0 } else { -1.0 }
  first = cycle / cycles_per_sample
  for tap, move in step_shapes[cycle % cycles_per_sample] {
    @moves[first + tap] += direction * move
  }
}

// Returns the frame's samples, and begins the next frame.
pub fn Speaker.end_frame(edit self) -> [i16; samples_per_frame] {
  var samples = [i16(0); samples_per_frame]
  for at in 0..samples_per_frame {
    @position = @position * spring + @moves[at]
    samples[at] = i16((@position * volume).round().to_int_clamped(-32_768, 32_767))
  }

  @moves.copy_items(samples_per_frame, 0, taps)
  @moves[taps..].fill(0.0)
  samples
}
