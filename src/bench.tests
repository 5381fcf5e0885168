// Runs drawing code beside one silent voice, so that there's one gap in each pass.
import ./computer { Computer }
import ./cpu { Signal }
import ./isa
import ./sound_loop { Gap }
import ./weaver

// `bits` goes straight after the header. Returns the drawing's signals.
pub fn run_drawing(code: [u8], gap: Gap, gaps: Int, bits: [u8] = []) -> List<Signal> {
  sound = sound_loop.code(1)
  start = cpu.header_size + bits.size
  header = cpu.header(u16(start), u16(start + sound.size), [0; isa.register_count])
  var running =
    Computer(concat([header, bits, sound, code, weaver.idle(gap)]), sound_loop.pace(1, gap))
  var signals = List<Signal>()
  for _ in 0..gaps { running.run_pass(edit signals) }
  signals.filter(signal => signal.effect is not :speaker(_))
}
