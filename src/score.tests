fn cues_of(notes: Str, pulse: Int = 50, period: u16 = 200) -> List<Cue> {
  cues(tune.parse("voice v {pulse}\nv {notes}").voices[0], 150, period)
}

test "a short tune, worked by hand" {
  // There are 24,000 passes a second, and 2,400 in a step. 440 / 24,000 * 65,536 is 1,201.49.
  expect tones(cues_of(". A4 - A5")) == [
    Tone { step: 0, width: 0, passes: 2400 },
    Tone { step: 1201, width: 32_768, passes: 4500 },
    Tone { step: 0, width: 0, passes: 300 },
    Tone { step: 2403, width: 32_768, passes: 2100 },
    Tone { step: 0, width: 0, passes: 65_535 },
  ]
}

test "a note that's too long for the timer is split" {
  expect tones(cues_of("A4" + " -".repeat(29))).map(tone => (tone.step, tone.passes))
    == [(1201, 65_535), (1201, 6165), (0, 65_535)]
}

test "a pulse is never narrower than a step" {
  expect cues_of("A1 A7", pulse: 1).map(cue => cue.width) == [655, 9612]
}

type Period = u16 where 40 <= it <= 1120

test "no other step is nearer to a note's pitch" (period: Period) {
  for cue in cues_of("C0 F#0 A1 Eb2 G3 C4 B5 C7", period: period) {
    error = (hz_of(cue.step, period) - cue.note.hz()).abs()
    for other in [cue.step - 1, cue.step + 1] {
      expect error <= (hz_of(other, period) - cue.note.hz()).abs()
    }
  }
}

test "a note above half of the loop's rate is refused" {
  expect cues_of("D7", period: 1000).size == 1
  expect cues_of("D#7", period: 1000) fails Mistake { line: 2, .. }
}
