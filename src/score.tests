fn cues_of(notes: Str, pulse: Int = 50, period: u16 = 200) -> List<Cue> {
  cues(tune.parse("voice v {pulse}\nv {notes}").voices[0], 150, period)
}

test "a short tune, worked by hand" {
  // There are 24,000 passes a second, and 2,400 in a step. 440 / 24,000 * 65,536 is 1,201.49.
  expect tones(cues_of(". A4 - A5")) == [
    Tone { step: 0, width: 0, passes: 2400 },
    Tone { step: 1201, width: 32_768, passes: 4500 },
    Tone { step: 0, width: 0, passes: 300 },
    Tone { step: 2403, width: 32_768, passes: 2100 },
    Tone { step: 0, width: 0, passes: 65_535 },
  ]
}

test "a note that's too long for the timer is split" {
  expect tones(cues_of("A4" + " -".repeat(29))).map(tone => (tone.step, tone.passes))
    == [(1201, 65_535), (1201, 6165), (0, 65_535)]
}

test "a pulse is never narrower than a step" {
  expect cues_of("A1 A7", pulse: 1).map(cue => cue.width) == [655, 9612]
}

type Period = u16 where 40 <= it <= 1120

test "no other step is nearer to a note's pitch" (period: Period) {
  for cue in cues_of("C0 F#0 A1 Eb2 G3 C4 B5 C7", period: period) {
    error = (hz_of(cue.step, period) - cue.note.hz()).abs()
    for other in [cue.step - 1, cue.step + 1] {
      expect error <= (hz_of(other, period) - cue.note.hz()).abs()
    }
  }
}

test "every note, in every loop, gets the nearest step or is refused as too high" {
  for key in -58..=63 {  // From Cb0 to B#9
    voice = Voice {
      name: "v",
      pulse: 50,
      notes: [Note { name: "n", key, start: 0, end: 1, line: 1 }],
    }

    for slot in 25 + 16..=25 + 255 {
      for voices in 1..=4 {
        exact = 440.0 * 2.0.pow(F64(key) / 12.0) * 65_536.0 * F64(voices * slot) / 4_800_000.0
        found = cues(voice, 120, u16(voices * slot)) catch _ { List<Cue>() }
        expect found.is_empty() == (exact >= 32_768.5 or key > 52)  // That key is C#9.
        for cue in found { expect (F64(cue.step) - exact).abs() <= 0.5 }
      }
    }
  }
}

type Steps = Int where 0 <= it <= 2000

test "a note starts on its beat, and stops an eighth of a step early" (
  tempo: Tempo,
  period: Period,
  rests: Steps,
  holds: Steps,
) {
  note = Note { name: "A4", key: 0, start: rests, end: rests + 1 + holds, line: 1 }
  found = cues(Voice { name: "v", pulse: 50, notes: [note] }, tempo, period)
  step_passes = 15.0 / F64(tempo) * 4_800_000.0 / F64(period)

  // Each is rounded down to a whole pass. The margin is for this test's floats.
  expect -0.001 < F64(note.start) * step_passes - F64(found[0].start) < 1.0
  expect -0.001 < (F64(note.end) - 0.125) * step_passes - F64(found[0].end) < 1.0
}

test "a note above half of the loop's rate is refused" {
  expect cues_of("D7", period: 1000).size == 1
  expect cues_of("D#7", period: 1000) fails Mistake { line: 2, .. }
}

test "a note is accepted just if it's from C0 to C#9, however it's spelled" {
  (letter, above_c) = each(("C", 0), ("D", 2), ("E", 4), ("F", 5), ("G", 7), ("A", 9), ("B", 11))
  (accidental, shift) = each(("b", -1), ("", 0), ("#", 1))
  for octave in 0..=9 {
    found = cues_of("{letter}{accidental}{octave}", period: 64) catch _ { List<Cue>() }
    expect found.size == if 0 <= 12 * octave + above_c + shift <= 12 * 9 + 1 { 1 } else { 0 }
  }
}

test "a rest of any length moves the counter as near to a distance as it can" (distance: u16) {
  for passes in 0..65_536 {
    // It can only move by multiples of the lowest bit in its length.
    grain = if passes == 0 { 65_536 } else { passes & -passes }
    miss = i16.wrap(step_toward(distance, u16(passes)) * passes - distance)
    expect 2 * Int(miss).abs() <= grain
  }
}

test "a rest takes the counter to the next note's phase, in the same tones" (phase: u16) {
  // The rest is too long for one tone.
  var played = cues_of("A4" + " .".repeat(23) + " A5", period: 166)
  as_written = tones(played)
  played[1].phase = phase
  steered = tones(played)
  expect steered.map(tone => (tone.width, tone.passes))
    == as_written.map(tone => (tone.width, tone.passes))
  expect u16.wrap(steered[..3].sum(tone => Int(tone.step) * tone.passes) + steered[3].step) == phase
}
