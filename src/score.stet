// Turns a voice's notes into the numbers that the sound loop plays them by.
//
// A voice has a 16-bit counter, which goes up by a step in each pass. It has the speaker on while
// the counter is below a width, so the step sets its pitch, and the width its tone.
import ./isa { clock_hz }
import ./source { Mistake }
import ./speaker
import ./tune { Note, Tempo, Voice }

pub const counter_range = 65_536

// A note stops one of these parts of a step early, so that it's heard apart from the next.
const parts_per_step = 8

// A note, as it's played from the pass `start` up to the pass `end`. `phase_alone` is its counter
// in its first pass, if each of the voice's notes goes on from where the one before left that.
pub data Cue { note: Note, start: Int, end: Int, step: u16, width: u16, phase_alone: u16 = 0 }

// Counting from the start of the tune keeps the voices together, since no rounding adds up.
fn pass_at(parts: Int, tempo: Tempo, period: u16) -> Int {
  parts * 60 * clock_hz / (tempo * tune.steps_per_beat * parts_per_step * period)
}

// The pitch of a voice whose counter goes up by `step`.
pub fn hz_of(step: u16, period: u16) -> F64 {
  F64(Int(step) * clock_hz) / F64(counter_range * Int(period))
}

// Returns none if a wave would be shorter than two passes, one on and one off.
fn nearest_step(hz: F64, period: u16) -> u16? {
  u16(try (hz / hz_of(1, period)).round().to_int(1, counter_range / 2))
}

pub fn cues(voice: Voice, tempo: Tempo, period: u16) -> List<Cue> {
  var counter = u16(0)
  voice.notes.map(note => {
    // The loop folds a note's overtones down to lower tones, which would be heard in its place.
    if note.hz() > speaker.cutoff_hz {
      fail Mistake {
        line: note.line,
        message: "{note.name} is too high for the speaker, which plays up to {speaker.cutoff_hz} Hz",
      }
    }

    step = nearest_step(note.hz(), period) else fail Mistake {
      line: note.line,
      message: "{note.name} is too high for a loop of {period} cycles. Try fewer voices or a shorter gap",
    }

    start = pass_at(note.start * parts_per_step, tempo, period)
    end = pass_at(note.end * parts_per_step - 1, tempo, period)
    phase_alone = counter +% step
    counter +%= step *% u16.wrap(end - start)
    Cue {
      note,
      start,
      end,
      step,
      // The counter could step right over a narrower pulse, and a wave would go missing.
      width: max(u16(counter_range * voice.pulse / 100), step),
      phase_alone,
    }
  })
}
