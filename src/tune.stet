// Reads a tune. README.md describes the format.
import ./isa { last_frame }
import ./source { Line, Mistake }

pub const max_voices = 4
pub const steps_per_beat = 4
const lowest_key = -57  // C0

// In beats a minute.
pub type Tempo = Int where 1 <= it <= 1000

// How much of each wave the speaker is on for, in percent.
pub type Pulse = Int where 1 <= it <= 50

// `key` is in semitones above A4. `start` and `end` are in steps.
pub data Note { name: Text, key: Int, start: Int, end: Int, line: Int }

pub data Voice { name: Text, pulse: Pulse, notes: List<Note> = [], steps: Int = 0 }

// It's played at `tempo`. Its jobs were written for `own_tempo`, which its file gave.
pub data Tune { tempo: Tempo, own_tempo: Tempo, voices: List<Voice> }

pub fn Tune.new(tempo: Tempo, take voices: List<Voice>) -> Tune {
  Tune { tempo, own_tempo: tempo, voices }
}

pub fn Note.hz(self) -> F64 { 440.0 * (F64(@key) / 12.0).exp2() }

// The frame by which the longest voice has ended.
pub fn Tune.frames(self) -> Int {
  steps = @voices.map(voice => voice.steps).max() else 0
  (steps * 60 * isa.frames_per_second).ceil_div(@tempo * steps_per_beat)
}

fn Tune.ensure_in_time(self, subject: Str) {
  if @frames() > last_frame {
    fail Mistake {
      line: none,
      message: "{subject} lasts {@frames()} frames, but the computer counts only to {last_frame}",
    }
  }
}

pub fn Tune.at_tempo(self, tempo: Tempo) -> Tune {
  claim if succeeds {
    result.tempo == tempo and result.own_tempo == @own_tempo and result.voices == @voices
  }

  played = Tune { ..self, tempo }
  played.ensure_in_time("at tempo {tempo}, the tune")
  played
}

table semitones_above_a(letter: u8) -> Int? {
  'C'  => -9
  'D'  => -7
  'E'  => -5
  'F'  => -4
  'G'  => -2
  'A'  => 0
  'B'  => 2
  else => none
}

fn read_key(word: Str) -> Int? {
  (letter, accidental, octave) = match word.bytes {
    [l, o] => (l, 0, o)
    [l, '#', o] => (l, 1, o)
    [l, 'b', o] => (l, -1, o)
    else => return none
  }

  (try semitones_above_a(letter)) + accidental + 12 * (Int(try octave.to_digit(10)) - 4)
}

fn Voice.add_step(edit self, word: Str, line: Line) {
  if word == "-" {
    if edit @notes.last() is some(held) and held.end == @steps { held.end += 1 }
  } else if word != "." {
    key = read_key(word) else fail line.mistake("'{word}' isn't a note such as C4, F#3 or Bb5")
    if key < lowest_key {
      fail line.mistake("{word} is too low, since notes begin at C0")
    }

    @notes.push(Note { name: word, key, start: @steps, end: @steps + 1, line: line.number })
  }

  @steps += 1
}

fn add_voice(edit voices: List<Voice>, line: Line) {
  [_, name, pulse] = line.words else fail line.mistake("expected 'voice NAME PULSE'")
  if name == "tempo" or name == "voice" or voices.any(voice => voice.name == name) {
    fail line.mistake("the name '{name}' is taken")
  }

  if voices.size == max_voices {
    fail line.mistake("the computer has only {max_voices} voices")
  }

  voices.push(Voice { name, pulse: line.read_number(pulse, "the pulse", 1, 50) })
}

pub fn parse(text: Str) -> Tune {
  claim if succeeds { result.own_tempo == result.tempo }

  var tempo: Tempo? = none, voices = List<Voice>()
  for line in source.lines(text) {
    match line.words[0] {
      "tempo" => {
        [_, beats] = line.words else fail line.mistake("expected 'tempo BEATS'")
        if tempo is not none { fail line.mistake("the tune already has a tempo") }
        tempo = line.read_number(beats, "the tempo", 1, 1000)
      }
      "voice" => add_voice(edit voices, line)
      name => {
        edit voice = voices.first_where(each => each.name == name)
          else fail line.mistake("expected 'tempo', 'voice' or a voice's name, not '{name}'")
        for word in line.words[1..] {
          if word != "|" { voice.add_step(word, line) }
        }
      }
    }
  }

  if voices.is_empty() {
    fail Mistake { line: none, message: "the tune has no voices" }
  }

  tune = Tune(tempo else 120, voices)
  tune.ensure_in_time("the tune")
  tune
}
