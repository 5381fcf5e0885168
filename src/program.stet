// Builds a cartridge: its header, the voices' tones, the bitmaps and subroutines, the arguments
// of calls, the sound loop and the jobs.
import ./arguments
import ./computer { Computer }
import ./cpu
import ./drawing
import ./isa { Op, cycles_per_frame }
import ./jobs { Job }
import ./phasing
import ./repeats { Entry }
import ./retiming { Retiming }
import ./schedule { Schedule, Task }
import ./score
import ./slots
import ./sound_loop { Gap }
import ./steering { Played }
import ./timing { Pace }
import ./tune { Tune }
import ./weaver

pub const rom_limit = 65_536

pub data TooLarge {}

pub data Program {
  song: Tune,
  job_list: List<Job>,
  gap: Gap,
  rom: List<u8>,
  pace: Pace,
  plan: Schedule,
  notes: List<List<Played>>,  // For each voice
  frames: Int,                // Enough to hear the whole tune, and to see every job finished
} where pace.update == sound_loop.update_cycles and pace.gap == gap

fn ensure_room(rom: [u8], more: Int) {
  if rom.size + more > rom_limit { fail TooLarge {} }
}

// Returns the address that the bytes were put at.
fn append(edit rom: List<u8>, bytes: [u8]) -> u16 {
  ensure_room(rom, bytes.size)
  address = u16(rom.size)
  rom.extend(bytes)
  address
}

// Where each bitmap and subroutine is in the cartridge, by its bytes.
type Addresses = Map<List<u8>, u16>

// Adds a bitmap or a subroutine to the cartridge once, however many jobs use it, and returns its
// address.
fn store(edit rom: List<u8>, edit addresses: Addresses, bytes: [u8]) -> u16 {
  if addresses.get(bytes) is some(address) { return address }
  address = append(edit rom, bytes)
  addresses[bytes] = address
  address
}

// A call and its arguments.
const call_size = Op.call(0).size() + arguments.size

// Adds the jobs' bitmaps and subroutines to the cartridge, in the order that the jobs are listed.
// Pauses only add code, so it refuses jobs that don't fit even whole, before the slower scheduling.
fn store_shared(edit rom: List<u8>, job_list: [Job], gap: Gap) -> Addresses {
  var addresses: Addresses = Map(), unpaused_size = 0
  for number, job in job_list {
    rows = drawing.all_rows(job)
    match drawing.compile(
      job,
      rows,
      u16(number),
      gap,
      bits => store(edit rom, edit addresses, bits),
    ) {
      :own(routine) => unpaused_size += routine.bytes.size
      :shared(subroutine, _) => {
        _ = store(edit rom, edit addresses, subroutine.bytes)
        unpaused_size += call_size
      }
    }

    ensure_room(rom, unpaused_size)
  }

  addresses
}

fn task(job: Job, gap: Gap) -> Task {
  Task {
    from: job.from,
    deadline: job.deadline,
    area: job.shape.area(),
    effort: drawing.effort(job, gap),
  }
}

// The code that follows a schedule, and the table of arguments for its calls.
data Compiled { plan: Schedule, code: List<u8>, call_table: List<u8> }

// Adds the jobs' bitmaps and subroutines to the cartridge, and returns the rest.
fn compile_jobs(edit rom: List<u8>, job_list: [Job], gap: Gap) -> Compiled {
  // Any of a job's rows have the same bitmap and subroutine as all of them, so these are all
  // stored.
  addresses = store_shared(edit rom, job_list, gap)
  plan = schedule.plan(job_list.map(job => task(job, gap)), gap)
  var code = List<u8>(), call_table = List<u8>()
  for stint in plan.stints {
    job = job_list[stint.task]
    match drawing.compile(job, stint.rows, u16(stint.task), gap, bits => addresses[bits]) {
      :own(routine) => code.extend(routine.bytes)
      :shared(subroutine, given) => {
        code.extend(Op.call(addresses[subroutine.bytes]).bytes())
        call_table.extend(given.bytes())
      }
    }
  }

  Compiled { plan, code, call_table }
}

// Rounds that can't fit are refused before they're made, since there could be billions.
fn all_jobs(rom: [u8], entries: [Entry], retiming: Retiming) -> List<Job> {
  ensure_room(rom, call_size * entries.sum(entry => entry.repeat?.job_count() else 0))
  entries.flat_map(entry => entry.jobs()).map(job => retiming.job(job))
}

// The jobs are moved from the song's own tempo to the one that it's played at.
pub fn build(song: Tune, entries: [Entry], gap: Gap) -> Program {
  proved require Retiming(song).fits(entries)
  claim if succeeds { result.song == song }

  // However long the show, nothing drifts from the music that's played.
  spec as_written = entries.flat_map(entry => entry.jobs())
  claim if succeeds {
    result.job_list.size == as_written.size and every at, job in result.job_list {
      Retiming { own: song.own_tempo, played: song.tempo }.keeps_place(as_written[at], job)
    }
  }

  pace = sound_loop.pace(song.voices.size, gap)
  cues = song.voices.map(voice => score.cues(voice, song.tempo, pace.period))
  notes = phasing.align(cues, pace.period)

  var rom = List.filled(cpu.header_size, u8(0)), registers = [u16(0); isa.register_count]
  for voice, own in notes {
    tones = steering.tones(own)
    ensure_room(rom, tones.size * sound_loop.tone_size)
    sound_loop.add_voice(edit rom, edit registers, voice, tones, steering.first_counter(own))
  }

  job_list = all_jobs(rom, entries, Retiming(song))
  Compiled { plan, code, call_table } = compile_jobs(edit rom, job_list, gap)
  if not call_table.is_empty() { registers[arguments.cursor] = append(edit rom, call_table) }

  sound_start = rom.size
  rom.extend(sound_loop.code(song.voices.size))
  drawing_start = rom.size
  rom.extend(code)
  rom.extend(weaver.idle(gap))
  ensure_room(rom, 0)

  rom[..cpu.header_size].copy_from(cpu.header(u16(sound_start), u16(drawing_start), registers))
  last_drawn = (plan.gaps * sound_loop.slot_cycles(gap)).ceil_div(cycles_per_frame)
  Program {
    song,
    job_list,
    gap,
    rom,
    pace,
    plan,
    notes,
    frames: max(song.frames(), last_drawn + 1),
  }
}

// Every program is checked here before it runs, so a slip in the padding can't sour a note.
pub fn Program.power_on(self) -> Computer {
  claim result.rom == @rom and result.chart.pace == @pace and result.cpu.cycles == 0
  claim slots.draws_only_in_gaps(@rom, sound_loop.update_cycles, @gap)

  Computer(@rom, @pace) catch fault {
    panic("the code that was built at {fault.address} doesn't keep time")
  }
}
