// Listens to notes that meet, and compares each with how it sounds alone.
import random { Rng }
import server/scenarios
import ../command { printed, run_show, with_tool }
import ../ear
import ../phasing
import ../program
import ../recording { record, signals_of }
import ../score
import ../sound_loop { Gap }
import ../steering
import ../tune { Note, Tempo, Tune, Voice }

// The same tune, with the other voices resting.
fn solo(song: Tune, kept: Int) -> Tune {
  var alone = song
  for voice in 0..song.voices.size {
    if voice != kept { alone.voices[voice].notes.clear() }
  }

  alone
}

// Compares the strength of a pitch with each voice's alone, in the samples from `first` up to
// `end`.
fn expect_share(text: Str, hz: F64, first: Int, end: Int, share: F64, voices: [Int]) {
  song = tune.parse(text)
  together = ear.strength(record(program.build(song, [], 39)).samples[first..end], hz)
  for voice in voices {
    alone = record(program.build(solo(song, voice), [], 39))
    expect together >= share * ear.strength(alone.samples[first..end], hz)
  }
}

const ending_in_unison = """
  voice a 50
  voice b 50
  a G5 - - - - - - - | C5 - - -
  b G3 - - - - - - - | C5 - - -
  """

test "two voices that end on one note don't silence it" {
  expect_share(ending_in_unison, 523.25, 48_000, 71_250, 1.0, [0, 1])
}

const joining_in_unison = """
  voice a 25
  voice b 25
  a B4 - - - - - - - | C5 - - - - - - -
  b D2 - - - - - - - | . . . . C5 - - -
  """

test "a voice that joins a held note doesn't silence it" {
  expect_share(joining_in_unison, 523.25, 72_000, 95_250, 1.0, [0, 1])
}

const three_in_unison = """
  voice a 50
  voice b 50
  voice c 50
  a B4 - - - - - - - | C5 - - -
  b C4 - - - - - - - | C5 - - -
  c F3 - - - - - - - | C5 - - -
  """

test "three voices on one note are no weaker than one" {
  expect_share(three_in_unison, 523.25, 48_000, 71_250, 1.0, [0, 1, 2])
}

const ending_on_an_octave = """
  voice lead 12
  voice bass 12
  lead G4 - - - - - - - | C5 - - -
  bass G3 - - - - - - - | C4 - - -
  """

test "a note isn't canceled by the octave below it" {
  expect_share(ending_on_an_octave, 523.25, 48_000, 52_800, 0.5, [0])
}

const joining_a_twelfth_below = """
  voice lead 12
  voice bass 50
  lead G5 - - - - - - - | G5 - - - - - - -
  bass D2 - - - - - - - | . . . . C4 - - -
  """

test "a held note isn't canceled by a bass that comes in a twelfth below it" {
  expect_share(joining_a_twelfth_below, 783.99, 72_000, 76_800, 0.5, [0])
}

test "a unison costs no bytes, no cycles and no time for drawing" with scenarios {
  with_tool(() => {
    expect run_show(ending_in_unison) == printed("""
      Program  231 bytes, run for 75 frames (1.50 s)
      Loop     128 cycles on every path (37,500 Hz), with 2 x 39 for drawing
      Pitch    4 notes measured, the worst +2.4 cents (G3 in b)
      Drawing  0 jobs, 0 late
      """)
    expect run_show(joining_in_unison) == printed("""
      Program  231 bytes, run for 100 frames (2.00 s)
      Loop     128 cycles on every path (37,500 Hz), with 2 x 39 for drawing
      Pitch    4 notes measured, the worst -4.1 cents (D2 in b)
      Drawing  0 jobs, 0 late
      """)

    job_text = "job flash from 50 by 51 box flip 0 0 128 64\n"
    expect run_show(three_in_unison, job_text) == printed("""
      Program  412 bytes, run for 75 frames (1.50 s)
      Loop     192 cycles on every path (25,000 Hz), with 3 x 39 for drawing
      Pitch    6 notes measured, the worst +1.0 cents (F3 in c)
      Drawing  1 job, 1 late
      Late     flash (line 1) lacked 51,328 cycles: due in frame 51, done in frame 52
      """)
  })
}

test "a note on another's overtone costs no bytes and no cycles" with scenarios {
  with_tool(() => {
    expect run_show(ending_on_an_octave) == printed("""
      Program  231 bytes, run for 75 frames (1.50 s)
      Loop     128 cycles on every path (37,500 Hz), with 2 x 39 for drawing
      Pitch    4 notes measured, the worst +2.4 cents (G3 in bass)
      Drawing  0 jobs, 0 late
      """)
    expect run_show(joining_a_twelfth_below) == printed("""
      Program  231 bytes, run for 100 frames (2.00 s)
      Loop     128 cycles on every path (37,500 Hz), with 2 x 39 for drawing
      Pitch    4 notes measured, the worst -4.1 cents (D2 in bass)
      Drawing  0 jobs, 0 late
      """)
  })
}

test "four voices meet in unisons and on overtones, in a slow loop" with scenarios {
  tune_text = """
    tempo 150
    voice s 12
    voice a 25
    voice t 50
    voice b 50
    s E5 - G5 - | C5 - - - | .
    a C5 - - -  | C5 - - - | .
    t G3 - . E4 | C4 - - - | .
    b C3 - - -  | . . C3 - | C0
    """
  with_tool(() => {
    expect run_show(tune_text, options: "--gap 100") == printed("""
      Program  437 bytes, run for 45 frames (0.90 s)
      Loop     500 cycles on every path (9,600 Hz), with 4 x 100 for drawing
      Pitch    10 notes measured, 1 too short to measure, the worst +1.0 cents (E4 in t)
      Drawing  0 jobs, 0 late
      """)
  })
}

// `beat` is a number of steps that lasts for a quarter of a second or more, and `rest` is how many
// steps each voice rests for between its two notes.
data Stage { voices: Int, tempo: Tempo, gap: Gap, beat: Int, rest: Int }

fn Stage.period(self) -> Int { @voices * (25 + @gap) }

// The pass in which a note begins or ends, given in eighths of a step.
fn Stage.pass_at(self, eighths: Int) -> Int { eighths * 9_000_000 / (@tempo * @period()) }

fn Stage.sample_at(self, eighths: Int) -> Int { @pass_at(eighths) * @period() / 100 }

// The step at which a beat begins. Beat 0 leaves room for a note and a rest before it.
fn Stage.step_of(self, beat: Int) -> Int { @rest + (beat + 1) * @beat }

fn Stage.highest_key(self) -> Int {
  top_hz = min(9000.0, 2_400_000.0 / F64(@period()))
  (12.0 * (top_hz / 440.0).log2()).floor().to_int() else panic("it's a few dozen")
}

// A rest of a round number of passes can leave a counter at only a few values, whatever its step.
// With none, the rests have any length.
const round_rests: List<Int?> = [none, 8192, 16_384, 32_768]

fn any_stage(edit rng: Rng, voices: Int, round_rest: Int?) -> Stage {
  loop {
    tempo = rng.between(30, 1000)
    gap = rng.between(16, if round_rest is none { 255 } else { 64 })
    var stage = Stage { voices, tempo, gap, beat: tempo.ceil_div(60), rest: 0 }
    some(passes) = round_rest else {
      stage.rest = rng.below(2) * rng.below(8 * stage.beat)
      return stage
    }

    stage.rest = passes * tempo * stage.period() / 72_000_000
    starts = [0, 1, 2].map(beat => stage.step_of(beat))
    if starts.all(
      at => stage.pass_at(8 * at) - stage.pass_at(8 * (at - stage.rest) - 1) == passes
    ) {
      return stage
    }
  }
}

// A voice that plays any note, rests, and then holds `key` from the beat `first` up to `end`.
fn Stage.voice(self, edit rng: Rng, key: Int, first: Int, end: Int) -> Voice {
  start = @step_of(first)
  Voice {
    name: "v",
    pulse: [50, rng.between(1, 12), rng.between(1, 50)][rng.below(3)],
    notes: [
      Note { name: "n", key: rng.between(-57, 20), start: 0, end: start - @rest, line: 1 },
      Note { name: "n", key, start, end: @step_of(end), line: 1 },
    ],
    steps: @step_of(end),
  }
}

// The voices come in, and leave, in any order.
fn any_unison(edit rng: Rng, round_rest: Int?) -> (Stage, Tune) {
  stage = any_stage(edit rng, rng.between(2, 4), round_rest)
  key = rng.between(-45, stage.highest_key())
  var voices = List<Voice>()
  for _ in 0..stage.voices {
    voices.push(stage.voice(edit rng, key, rng.between(0, 2), rng.between(3, 5)))
  }

  (stage, Tune(stage.tempo, voices))
}

// The pitch that a note's counter gives it.
fn played_hz(song: Tune, gap: Gap, voice: Int) -> F64 {
  built = program.build(song, [], gap)
  score.hz_of(built.notes[voice][1].cue.step, built.pace.period)
}

fn expect_unison_strong(stage: Stage, song: Tune) {
  hz = played_hz(song, stage.gap, 0)
  together = record(program.build(song, [], stage.gap)).samples
  alone = List.filled_by(
    stage.voices,
    voice => record(program.build(solo(song, voice), [], stage.gap)).samples,
  )
  for beat in 0..5 {
    step = stage.step_of(beat)
    if song.voices.any(voice => voice.notes[0].end > step) { continue }

    (first, end) = (stage.sample_at(8 * step), stage.sample_at(8 * stage.step_of(beat + 1) - 1))
    holds = song.voices.map(voice => voice.notes[1].start <= step < voice.notes[1].end)
    if holds.count(is_held => is_held) < 2 { continue }

    heard = ear.faded_strength(together[first..end], hz)
    for voice, samples in alone {
      if holds[voice] { expect heard >= ear.faded_strength(samples[first..end], hz) }
    }
  }
}

test "doubling a note never makes it weaker, as voices come and go" {
  var rng = random.new(each(0..40))
  (stage, song) = any_unison(edit rng, each(round_rests))
  expect_unison_strong(stage, song)
}

// Each voice plays each note's pulses, at its step and width, from its start to its end, and is
// otherwise off. Returns how many notes lost their first pass.
fn expect_notes_whole(stage: Stage, song: Tune) -> Int {
  built = program.build(song, [], stage.gap)
  signals = signals_of(built, (built.frames * 96_000).ceil_div(stage.period()))
  var clipped = 0
  for voice, part in song.voices {
    var levels = List.filled(signals.size / stage.voices, false)
    for index, cue in score.cues(part, song.tempo, built.pace.period) {
      given = built.notes[voice][index]
      for pass in given.onset()..cue.end {
        levels[pass] = (given.phase + (pass - cue.start) * cue.step) % 65_536 < cue.width
      }

      clipped += given.onset() - cue.start
    }

    for pass, is_on in levels {
      expect signals[pass * stage.voices + voice].effect == :speaker(is_on)
    }
  }

  // Each tone takes 8 bytes, and each voice's code 47.
  tones = song.voices.sum(part => {
    alone = phasing.align([score.cues(part, song.tempo, built.pace.period)], built.pace.period)
    steering.tones(alone[0]).size
  })

  expect built.rom.size == 68 + 8 * tones + 47 * stage.voices + 5
  clipped
}

test "a unison keeps its notes' pitches, pulses, starts and ends, and the program's size" {
  var rng = random.new(each(0..40))
  round_rest = each(round_rests)
  (stage, song) = any_unison(edit rng, round_rest)
  clipped = expect_notes_whole(stage, song)
  expect clipped == 0 or (round_rest == 32_768 and stage.voices > 2)
}

// How far a note lies above one on whose overtone it is. The octave is the second overtone.
fn semitones_up_to(overtone: Int) -> Int {
  (12.0 * F64(overtone).log2()).round().to_int() else panic("it's a few dozen")
}

// The nearest overtones are the strongest, and so are drawn most often.
fn any_interval(edit rng: Rng) -> Int { semitones_up_to(rng.between(2, rng.between(2, 24))) }

// Either note may come in first, or both together. Any further voice doubles the lower, or rests.
fn any_overtone(edit rng: Rng, round_rest: Int?) -> (Stage, Tune) {
  stage = any_stage(edit rng, rng.between(2, 4), round_rest)
  interval = any_interval(edit rng)
  low = rng.between(-57, stage.highest_key() - interval)
  low_beat = rng.below(2)
  var voices: List<Voice> = [stage.voice(edit rng, low + interval, rng.below(2), 2)]
  for voice in 1..stage.voices {
    var part = stage.voice(edit rng, low, low_beat, 2)
    if voice > 1 and rng.chance(0.5) { part.notes.clear() }
    voices.push(part)
  }

  rng.shuffle(edit voices)
  (stage, Tune(stage.tempo, voices))
}

// Takes out the cone's springing back. That follows the start of a low note with a thump, which a
// short span can't tell from a faint note.
fn without_thump(samples: [i16]) -> List<i16> {
  var total = 0
  samples.map(sample => {
    total += sample
    i16(sample + (total - sample) / 500)
  })
}

// Listens to the highest note from when the last comes in, for several spans of up to a tenth of a
// second. Each is a whole number of the lowest note's waves, so its other overtones don't count.
fn expect_highest_heard(stage: Stage, song: Tune) {
  keys = song.voices.map(voice => voice.notes.last()?.key)
  high = keys.find_max_by(key => key else -99) else panic("there are voices")
  low = keys.find_min_by(key => key else 99) else panic("there are voices")
  meeting = song.voices.filter_map(voice => voice.notes.last()?.start).max() else panic("one plays")
  first = stage.sample_at(8 * meeting) + 24  // The cone takes this long to follow an edge.
  (hz, low_hz) = (played_hz(song, stage.gap, high), played_hz(song, stage.gap, low))
  together = without_thump(record(program.build(song, [], stage.gap)).samples)
  alone = without_thump(record(program.build(solo(song, high), [], stage.gap)).samples)
  for seconds in [0.025, 0.05, 0.075, 0.1] {
    size = ((seconds * low_hz).floor() * 48_000.0 / low_hz).round().to_int_clamped(0, 4800)
    if size == 0 { continue }
    expect ear.strength(together[first..first + size], hz)
      >= ear.strength(alone[first..first + size], hz) / 2.0
  }
}

test "a note on another's overtone starts out at least half as strong as it is alone" {
  var rng = random.new(each(0..150))
  (stage, song) = any_overtone(edit rng, each(round_rests))
  expect_highest_heard(stage, song)
}

test "so does one that comes in on the overtones of several" {
  var rng = random.new(each(0..150))
  stage = any_stage(edit rng, rng.between(3, 4), none)
  key = rng.between(-9, stage.highest_key())
  var voices: List<Voice> = [stage.voice(edit rng, key, 1, 2)]
  for _ in 1..stage.voices {
    voices.push(stage.voice(edit rng, key - semitones_up_to(rng.between(2, 8)), rng.below(2), 2))
  }

  rng.shuffle(edit voices)
  expect_highest_heard(stage, Tune(stage.tempo, voices))
}

test "notes on overtones keep their pitches, pulses, starts and ends, and the program's size" {
  var rng = random.new(each(0..100))
  round_rest = each(round_rests)
  (stage, song) = any_overtone(edit rng, round_rest)
  expect expect_notes_whole(stage, song) == 0
}

test "a bass that joins two higher notes serves the one that's weakest beside its overtone" {
  // At 12, the C5 is about as strong as the bass's overtone there, and the G5 is far stronger.
  text = """
    voice soft 12
    voice loud 50
    voice bass 12
    soft {each("A4", "B4", "D5", "E5", "F5")} - - - C5 - - - - - - -
    loud F5 - - - G5 - - - - - - -
    bass {each("D2", "E2", "F2", "A2", "B2")} - - - . . . . C4 - - -
    """
  expect_share(text, 523.25, 48_000, 52_800, 1.0, [0])
}

test "a note that meets no other begins as it would alone, though the one before was moved" {
  // The rests have an odd number of passes, so they can reach any phase.
  song = tune.parse("tempo 123\nvoice a 50\nvoice b 25\na E5 C5 F#5\nb F4 C5 C4")
  together = program.build(song, [], 39).notes[1]
  alone = program.build(solo(song, 1), [], 39).notes[1]
  expect together[1].phase != alone[1].phase
  expect (together[0], together[2]) == (alone[0], alone[2])
}

// The bass's seventh overtone is several times as strong as the lead, and beats against it. If they
// began in step, it would take more than half of the lead over some spans.
test "a faint note is heard on an overtone that soon drifts from it" {
  var rng = random.new(0)
  stage = Stage { voices: 2, tempo: 120, gap: 16, beat: 2, rest: 0 }
  key = each(-2..=14)
  lead = Voice { ..stage.voice(edit rng, key, 0, 1), pulse: 1 }
  bass = Voice { ..stage.voice(edit rng, key - semitones_up_to(7), 0, 1), pulse: 50 }
  expect_highest_heard(stage, Tune(stage.tempo, [lead, bass]))
}

test "in a chord, an overtone that drifts quickly doesn't outweigh one that lasts" {
  text = """
    voice lead 5
    voice alto 5
    voice bass 50
    lead{" .".repeat(each(1..=30))} E7
    alto E6{" -".repeat(30)}
    bass C5{" -".repeat(30)}
    """
  first = 6000 * tune.parse(text).voices[0].notes[0].start
  expect_share(text, 2637.02, first, first + 4800, 0.5, [0])
}
