import ./score
import ./sound_loop { Gap }
import ./tune

type Voices = Int where 1 <= it <= 4

test "a note is measured at the pitch that its counter gives" (
  voices: Voices,
  pulse: tune.Pulse,
  gap: Gap,
) {
  var text = "tempo 250\n"
  for voice in 0..voices {
    text.add("voice v{voice} {pulse}\nv{voice} A{voice + 2} - C#{voice + 3}\n")
  }

  built = program.build(tune.parse(text), gap)
  outcome = play(built, _ => {})
  for voice, cues in built.cues {
    for index, cue in cues {
      // The first and last waves can each begin up to a pass late, and those at the ends are lost.
      exact = score.hz_of(cue.step, built.pace.period)
      passes = cue.end - cue.start - 2 * (65_536 / Int(cue.step) + 2)
      measured = outcome.readings[voice][index].hz() else panic("the note is long enough")
      expect (measured - exact).abs() <= exact / F64(passes)
    }
  }
}
