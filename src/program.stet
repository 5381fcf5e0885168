// Builds a cartridge: its header, the voices' tones, the sound loop, and then the drawing.
import ./computer { Computer }
import ./cpu
import ./isa
import ./score { Cue }
import ./sound_loop { Gap }
import ./timing { Pace }
import ./tune { Tune }
import ./weaver

pub const rom_limit = 65_536

pub data TooLarge {}

// `cues` has a list for each voice, and `frames` is how long the program takes to play.
pub data Program { song: Tune, rom: List<u8>, pace: Pace, cues: List<List<Cue>>, frames: Int }

fn ensure_room(rom: [u8], more: Int) {
  if rom.size + more > rom_limit { fail TooLarge {} }
}

pub fn build(song: Tune, gap: Gap) -> Program {
  pace = sound_loop.pace(song.voices.size, gap)
  cues = song.voices.map(voice => score.cues(voice, song.tempo, pace.period))

  var rom = List.filled(cpu.header_size, u8(0)), registers = [u16(0); isa.register_count]
  for voice, voice_cues in cues {
    tones = score.tones(voice_cues)
    ensure_room(rom, tones.size * sound_loop.tone_size)
    sound_loop.add_voice(edit rom, edit registers, voice, tones)
  }

  sound_start = rom.size
  rom.extend(sound_loop.code(song.voices.size))
  drawing_start = rom.size
  rom.extend(weaver.idle(gap))
  ensure_room(rom, 0)

  rom[..cpu.header_size].copy_from(cpu.header(u16(sound_start), u16(drawing_start), registers))
  Program { song, rom, pace, cues, frames: song.frames() }
}

// Every program is checked here before it runs, so a slip in the padding can't sour a note.
pub fn Program.power_on(self) -> Computer {
  Computer(@rom, @pace) catch fault {
    panic("the code that was built at {fault.address} doesn't keep time")
  }
}
