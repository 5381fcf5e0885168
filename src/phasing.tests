import ./tune { Note }

fn cue(start: Int, end: Int, step: u16, width: u16) -> Cue {
  Cue { note: Note { name: "n", key: 0, start: 0, end: 1, line: 1 }, start, end, step, width }
}

// The voices come in one by one on a square wave, each after a rest of 32,768 passes. `left` is
// where the note before that leaves each one's counter.
fn joining(left: [Int]) -> List<Played> {
  cues: List<List<Cue>> = List.filled_by(left.size, voice => {
    before = Cue { ..cue(2 * voice, 2 * voice + 1, 100, 655), phase_alone: u16(left[voice]) }
    [before, cue(before.end + 32_768, 40_000, 1200, 32_768)]
  })

  align(cues, 256).map(own => own[1])
}

test "after the roundest rests, voices on one note are still within a quarter of a wave" {
  var clipped = 0
  for second in 0..65_536 by 1000 {
    for third in 0..65_536 by 1000 {
      voices = joining([7000, second, third, 5000])
      angles = List.filled_by(4, voice => voices[voice].counter_in(39_000) - 300 * voice)
      for angle in angles {
        expect angles.all(other => Int(i16.wrap(angle - other)).abs() <= 16_385)
      }

      // Only a third or a fourth voice ever loses its first pass.
      expect voices[..2].all(note => note.onset() == note.cue.start)
      clipped += voices.count(note => note.onset() > note.cue.start)
    }
  }

  expect clipped > 0
}
