// Builds a cartridge: its header, the voices' tones, the bitmaps, the sound loop and the jobs.
import ./computer { Computer }
import ./cpu
import ./drawing
import ./isa { cycles_per_frame }
import ./jobs { Job }
import ./schedule { Schedule, Task }
import ./score { Cue }
import ./slots
import ./sound_loop { Gap }
import ./timing { Pace }
import ./tune { Tune }
import ./weaver { Routine }

pub const rom_limit = 65_536

pub data TooLarge {}

pub data Program {
  song: Tune,
  job_list: List<Job>,
  gap: Gap,
  rom: List<u8>,
  pace: Pace,
  plan: Schedule,
  cues: List<List<Cue>>,  // For each voice
  frames: Int,            // Enough to hear the whole tune, and to see every job finished
} where pace.update == sound_loop.update_cycles and pace.gap == gap

fn ensure_room(rom: [u8], more: Int) {
  if rom.size + more > rom_limit { fail TooLarge {} }
}

// Adds each bitmap to the cartridge once, however many jobs use it.
fn compile_jobs(edit rom: List<u8>, job_list: [Job], gap: Gap) -> List<Routine> {
  var routines = List<Routine>(), code_size = 0, addresses = Map<List<u8>, u16>()
  for number, job in job_list {
    routine = drawing.compile(job, drawing.all_rows(job), u16(number), gap, bits => {
      if addresses.get(bits) is some(address) { return address }
      ensure_room(rom, bits.size)
      address = u16(rom.size)
      rom.extend(bits)
      addresses[bits] = address
      address
    })

    code_size += routine.bytes.size
    ensure_room(rom, code_size)
    routines.push(routine)
  }

  routines
}

fn task(job: Job, routine: Routine) -> Task {
  Task { from: job.from, deadline: job.deadline, area: job.shape.area(), gaps: routine.gaps }
}

pub fn build(song: Tune, job_list: [Job], gap: Gap) -> Program {
  pace = sound_loop.pace(song.voices.size, gap)
  cues = song.voices.map(voice => score.cues(voice, song.tempo, pace.period))

  var rom = List.filled(cpu.header_size, u8(0)), registers = [u16(0); isa.register_count]
  for voice, voice_cues in cues {
    tones = score.tones(voice_cues)
    ensure_room(rom, tones.size * sound_loop.tone_size)
    sound_loop.add_voice(edit rom, edit registers, voice, tones)
  }

  routines = compile_jobs(edit rom, job_list, gap)
  plan = schedule.plan(List.filled_by(job_list.size, at => task(job_list[at], routines[at])), gap)

  sound_start = rom.size
  rom.extend(sound_loop.code(song.voices.size))
  drawing_start = rom.size
  for at in plan.order { rom.extend(routines[at].bytes) }
  rom.extend(weaver.idle(gap))
  ensure_room(rom, 0)

  rom[..cpu.header_size].copy_from(cpu.header(u16(sound_start), u16(drawing_start), registers))
  last_drawn = (plan.gaps * sound_loop.slot_cycles(gap)).ceil_div(cycles_per_frame)
  Program { song, job_list, gap, rom, pace, plan, cues, frames: max(song.frames(), last_drawn + 1) }
}

// Every program is checked here before it runs, so a slip in the padding can't sour a note.
pub fn Program.power_on(self) -> Computer {
  claim result.rom == @rom and result.chart.pace == @pace and result.cpu.cycles == 0
  claim slots.draws_only_in_gaps(@rom, sound_loop.update_cycles, @gap)

  Computer(@rom, @pace) catch fault {
    panic("the code that was built at {fault.address} doesn't keep time")
  }
}
