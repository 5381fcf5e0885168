// The code that plays the voices. They take turns with the speaker, each for one slot: an update
// of its counter, and then a gap that belongs to the drawing.
import ./block { Block, fork, straight }
import ./isa { Op, Register }
import ./steering { Tone }
import ./timing { Pace }

// The shortest gap holds the longest run of drawing code that can't be cut, and a swap.
pub type Gap = Int where 16 <= it <= 255

type VoiceRegisters {
  counter: Register,
  step: Register,
  width: Register,
  timer: Register,
  next: Register,
}

fn registers_of(voice: Int) -> VoiceRegisters {
  first = u8(5 * voice)
  VoiceRegisters {
    counter: first,
    step: first + 1,
    width: first + 2,
    timer: first + 3,
    next: first + 4,
  }
}

fn update(voice: Int) -> Block {
  own = registers_of(voice)
  load_tone = straight([
    :load(own.step, own.next, 0),
    :load(own.width, own.next, 2),
    :load(own.timer, own.next, 4),
    :load(own.next, own.next, 6),
  ])

  // The wait makes up for the branch that wasn't taken, so both arms reach the speaker together.
  turn_off = block.join([block.padding(isa.taken_penalty), straight([:speaker(false)])])
  block.join([
    straight([:add(own.counter, own.step)]),
    fork(
      distance => :below(own.counter, own.width, distance),
      straight([:speaker(true)]),
      turn_off,
    ),
    fork(distance => :count(own.timer, distance), load_tone, block.empty()),
  ])
}

// The cycles in a slot before its gap begins.
pub const update_cycles = update(0).cycles + Op.swap(0).cycles()

pub fn slot_cycles(gap: Gap) -> Int { update_cycles + gap }

pub fn pace(voices: Int, gap: Gap) -> Pace {
  Pace { period: u16(voices * slot_cycles(gap)), update: u16(update_cycles), gap: u16(gap) }
}

pub fn code(voices: Int) -> List<u8> {
  var bytes = List<u8>()
  for voice in 0..voices {
    bytes.extend(update(voice).bytes)
    resume = if voice + 1 < voices { 0 } else { -(bytes.size + Op.swap(0).size()) }
    bytes.extend(Op.swap(i16(resume)).bytes())
  }

  bytes
}

// A tone's step, width and passes, and the address of the tone that follows it.
pub const tone_size = 8

// Adds a voice's tones to a cartridge that has room for them, and loads the first into its
// registers.
pub fn add_voice(
  edit rom: List<u8>,
  edit registers: [u16; isa.register_count],
  voice: Int,
  tones: [Tone],
  counter: u16,
) {
  require not tones.is_empty()

  start = rom.size
  for index, tone in tones {
    next = start + tone_size * min(index + 1, tones.size - 1)
    for word in [tone.step, tone.width, tone.passes, u16(next)] { rom.put_le16(word) }
  }

  own = registers_of(voice)
  registers[own.counter] = counter
  for index, register in [own.step, own.width, own.timer, own.next] {
    registers[register] = rom.load_le16(start + 2 * index)
  }
}
