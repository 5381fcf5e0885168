import ./tune { Note }

// A lone voice, whose notes have no aims.
fn played(notes: Str, period: u16 = 200) -> List<Played> {
  var all = List<Played>()
  for cue in score.cues(tune.parse("voice v 50\nv {notes}").voices[0], 150, period) {
    note = steer(all.last(), cue, none)
    all.push(note)
  }

  all
}

test "a short tune, worked by hand" {
  // There are 24,000 passes a second, and 2,400 in a step. 440 / 24,000 * 65,536 is 1,201.49.
  expect tones(played(". A4 - A5")) == [
    Tone { step: 0, width: 0, passes: 2400 },
    Tone { step: 1201, width: 32_768, passes: 4500 },
    Tone { step: 0, width: 0, passes: 300 },
    Tone { step: 2403, width: 32_768, passes: 2100 },
    Tone { step: 0, width: 0, passes: 65_535 },
  ]
}

test "a note that's too long for the timer is split" {
  expect tones(played("A4" + " -".repeat(29))).map(tone => (tone.step, tone.passes))
    == [(1201, 65_535), (1201, 6165), (0, 65_535)]
}

test "a rest of any length moves the counter as near to a distance as it can" (distance: u16) {
  for passes in 0..65_536 {
    // It can only move by multiples of the lowest bit in its length.
    grain = if passes == 0 { 65_536 } else { passes & -passes }
    miss = i16.wrap(step_toward(distance, u16(passes)) * passes - distance)
    expect 2 * Int(miss).abs() <= grain
  }
}

test "a rest takes the counter to the next note's phase, in the same tones" (phase: u16) {
  // The rest is too long for one tone.
  var notes = played("A4" + " .".repeat(23) + " A5", period: 166)
  as_written = tones(notes)
  notes[1].phase = phase
  steered = tones(notes)
  expect steered.map(tone => (tone.width, tone.passes))
    == as_written.map(tone => (tone.width, tone.passes))
  expect u16.wrap(steered[..3].sum(tone => Int(tone.step) * tone.passes) + steered[3].step) == phase
}

// Two square waves. The first leaves the counter at 0, and the rest after it has 32,768 passes, so
// it can only take the second to a phase of 100 or 32,868.
fn after_round_rest(aim: Aim, passes: Int) -> List<Played> {
  note = Note { name: "n", key: 0, start: 0, end: 1, line: 1 }
  before = steer(none, Cue { note, start: 0, end: 1, step: 100, width: 32_768 }, none)
  [before, steer(before, Cue { ..before.cue, start: 32_769, end: 32_769 + passes }, aim)]
}

test "a note lends its first pass only to mend a miss, and from outside its pulse if it can" {
  (phase, slack, expected) = each(
    (1000, 16_384, (100, 0, 0)),
    (49_000, 16_384, (49_000, 1, 0)),
    (16_000, 16_384, (100, 0, 0)),
    (16_450, 16_384, (32_768, 1, 0)),
    (16_000, 8192, (16_000, 1, 1)),
  )
  note = after_round_rest(Aim { phase: u16(phase), close: 8192, slack }, 500)[1]
  expect (Int(note.phase), note.rest_end - note.cue.start, note.onset() - note.cue.start)
    == expected
}

test "a lent pass comes out of a long note's first tone" {
  notes = after_round_rest(Aim { phase: 49_000, close: 0, slack: 0 }, 65_536)
  expect tones(notes).map(tone => tone.passes) == [1, 32_769, 65_534, 1, 65_535]
  expect tones(notes)[1].step *% 32_769 == 49_000
}
