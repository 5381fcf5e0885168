fn cues_of(notes: Str, pulse: Int = 50, period: u16 = 200) -> List<Cue> {
  cues(tune.parse("voice v {pulse}\nv {notes}").voices[0], 150, period)
}

test "a pulse is never narrower than a step" {
  expect cues_of("A1 A7", pulse: 1).map(cue => cue.width) == [655, 9612]
}

type Period = u16 where 40 <= it <= 1120

test "no other step is nearer to a note's pitch" (period: Period) {
  for cue in cues_of("C0 F#0 A1 Eb2 G3 C4 B5 C7", period: period) {
    error = (hz_of(cue.step, period) - cue.note.hz()).abs()
    for other in [cue.step - 1, cue.step + 1] {
      expect error <= (hz_of(other, period) - cue.note.hz()).abs()
    }
  }
}

test "every note, in every loop, gets the nearest step or is refused as too high" {
  for key in -58..=63 {  // From Cb0 to B#9
    voice = Voice {
      name: "v",
      pulse: 50,
      notes: [Note { name: "n", key, start: 0, end: 1, line: 1 }],
    }

    for slot in 25 + 16..=25 + 255 {
      for voices in 1..=4 {
        exact = 440.0 * 2.0.pow(F64(key) / 12.0) * 65_536.0 * F64(voices * slot) / 4_800_000.0
        found = cues(voice, 120, u16(voices * slot)) catch _ { List<Cue>() }
        expect found.is_empty() == (exact >= 32_768.5 or key > 52)  // That key is C#9.
        for cue in found { expect (F64(cue.step) - exact).abs() <= 0.5 }
      }
    }
  }
}

type Steps = Int where 0 <= it <= 2000

test "a note starts on its beat, and stops an eighth of a step early" (
  tempo: Tempo,
  period: Period,
  rests: Steps,
  holds: Steps,
) {
  note = Note { name: "A4", key: 0, start: rests, end: rests + 1 + holds, line: 1 }
  found = cues(Voice { name: "v", pulse: 50, notes: [note] }, tempo, period)
  step_passes = 15.0 / F64(tempo) * 4_800_000.0 / F64(period)

  // Each is rounded down to a whole pass. The margin is for this test's floats.
  expect -0.001 < F64(note.start) * step_passes - F64(found[0].start) < 1.0
  expect -0.001 < (F64(note.end) - 0.125) * step_passes - F64(found[0].end) < 1.0
}

test "a note above half of the loop's rate is refused" {
  expect cues_of("D7", period: 1000).size == 1
  expect cues_of("D#7", period: 1000) fails Mistake { line: 2, .. }
}

test "a note is accepted just if it's from C0 to C#9, however it's spelled" {
  (letter, above_c) = each(("C", 0), ("D", 2), ("E", 4), ("F", 5), ("G", 7), ("A", 9), ("B", 11))
  (accidental, shift) = each(("b", -1), ("", 0), ("#", 1))
  for octave in 0..=9 {
    found = cues_of("{letter}{accidental}{octave}", period: 64) catch _ { List<Cue>() }
    expect found.size == if 0 <= 12 * octave + above_c + shift <= 12 * 9 + 1 { 1 } else { 0 }
  }
}
