// Turns a voice's notes into the numbers that the sound loop reads.
//
// A voice has a 16-bit counter, which goes up by a step in each pass. It has the speaker on while
// the counter is below a width, so the step sets its pitch, and the width its tone. A rest
// has a width of 0, so its step is free to take the counter to where the next note should begin.
import ./isa { clock_hz }
import ./source { Mistake }
import ./speaker
import ./tune { Note, Tempo, Voice }

pub const counter_range = 65_536
const max_passes = 65_535

// A note stops one of these parts of a step early, so that it's heard apart from the next.
const parts_per_step = 8

// A note, as it's played from the pass `start` up to the pass `end`.
pub data Cue {
  note: Note,
  start: Int,
  end: Int,
  step: u16,
  width: u16,
  phase: u16 = 0,            // Its counter in its first pass
  lends_pass: Bool = false,  // Whether the rest before it plays that pass, to reach that phase
}

// This is the note's start, unless lending its first pass has cut into a pulse.
pub fn Cue.onset(self) -> Int {
  if @lends_pass and @phase < @width { @start + 1 } else { @start }
}

pub fn Cue.counter_in(self, pass: Int) -> u16 { @phase +% @step *% u16.wrap(pass - @start) }

pub data Tone { step: u16, width: u16, passes: u16 }

// Counting from the start of the tune keeps the voices together, since no rounding adds up.
fn pass_at(parts: Int, tempo: Tempo, period: u16) -> Int {
  parts * 60 * clock_hz / (tempo * tune.steps_per_beat * parts_per_step * period)
}

// The pitch of a voice whose counter goes up by `step`.
pub fn hz_of(step: u16, period: u16) -> F64 {
  F64(Int(step) * clock_hz) / F64(counter_range * Int(period))
}

// Returns none if a wave would be shorter than two passes, one on and one off.
fn nearest_step(hz: F64, period: u16) -> u16? {
  u16(try (hz / hz_of(1, period)).round().to_int(1, counter_range / 2))
}

// Each note goes on from where the one before left the counter.
pub fn cues(voice: Voice, tempo: Tempo, period: u16) -> List<Cue> {
  var found = voice.notes.map(note => {
    // The loop folds a note's overtones down to lower tones, which would be heard in its place.
    if note.hz() > speaker.cutoff_hz {
      fail Mistake {
        line: note.line,
        message: "{note.name} is too high for the speaker, which plays up to {speaker.cutoff_hz} Hz",
      }
    }

    step = nearest_step(note.hz(), period) else fail Mistake {
      line: note.line,
      message: "{note.name} is too high for a loop of {period} cycles. Try fewer voices or a shorter gap",
    }

    Cue {
      note,
      start: pass_at(note.start * parts_per_step, tempo, period),
      end: pass_at(note.end * parts_per_step - 1, tempo, period),
      step,
      // The counter could step right over a narrower pulse, and a wave would go missing.
      width: max(u16(counter_range * voice.pulse / 100), step),
    }
  })

  var counter = u16(0)
  for edit cue in found {
    cue.phase = counter +% cue.step
    counter = cue.counter_in(cue.end - 1)
  }

  found
}

// The step that moves a counter most nearly by `distance` in that many passes. An odd number of
// them can move it by any distance, but each factor of 2 leaves only half as many within reach.
pub fn step_toward(distance: u16, passes: u16) -> u16 {
  grain = Int(passes).gcd(counter_range)
  odd = u16(passes / grain)

  // This is Newton's method. An odd number is its own inverse in 3 bits, and each round doubles
  // that.
  var inverse = odd
  for _ in 0..3 { inverse = inverse *% (2 -% odd *% inverse) }
  u16((distance + grain / 2) / grain) *% inverse
}

// How many passes of the rest between two cues move the counter. They're those of its first tone.
pub fn steering_passes(before: Cue, cue: Cue) -> u16 {
  u16(min(cue.start - before.end, max_passes))
}

// What a voice's counter holds when the computer is switched on.
pub fn first_counter(voice_cues: [Cue]) -> u16 {
  voice_cues.first().map(cue => cue.counter_in(cue.start - 1)) else 0
}

fn add_tones(edit all: List<Tone>, step: u16, width: u16, passes: Int) {
  for played in 0..passes by max_passes {
    all.push(Tone { step, width, passes: u16(min(passes - played, max_passes)) })
  }
}

// The cues and the rests between them. The last tone is a rest, to be repeated for ever.
pub fn tones(voice_cues: [Cue]) -> List<Tone> {
  var all = List<Tone>(), now = 0
  for index, cue in voice_cues {
    rest = all.size
    add_tones(edit all, 0, 0, cue.start - now)
    note = all.size
    add_tones(edit all, cue.step, cue.width, cue.end - cue.start)
    if voice_cues.get(index - 1) is some(before) {
      lent = u16(if cue.lends_pass { 1 } else { 0 })
      all[rest].passes += lent
      all[note].passes -= lent
      distance = cue.counter_in(cue.start + lent - 1) -% before.counter_in(before.end - 1)
      all[rest].step = step_toward(distance, all[rest].passes)
    }

    now = cue.end
  }

  add_tones(edit all, 0, 0, max_passes)
  all
}
