// Chooses where in its wave each note begins, so that notes which meet don't cancel each other.
//
// Angles are in a counter's units, so they wrap at a whole wave.
import ./score { Cue }

// Negative if the shorter way to that angle is backward.
fn signed(angle: Int) -> Int { i16.wrap(angle) }

// A note that's sounding as another begins. `angle` is how far it is past the middle of its pulse.
data Wave { step: Int, width: Int, angle: Int }

// The phase that a note should begin at.
data Aim { phase: u16 }

// Waves that are all within a quarter of each other only add, whichever of them stops first.
fn in_unison(cue: Cue, same: [Wave]) -> Aim {
  var behind = 0, ahead = 0
  for wave in same {
    behind = min(behind, signed(wave.angle - same[0].angle))
    ahead = max(ahead, signed(wave.angle - same[0].angle))
  }

  Aim { phase: u16.wrap(same[0].angle + (behind + ahead) / 2 + cue.width / 2) }
}

// Returns none if the note meets none of those that are held.
fn aim_for(cue: Cue, held: [Wave]) -> Aim? {
  same = held.filter(wave => wave.step == cue.step)
  if same.is_empty() { none } else { in_unison(cue, same) }
}

// The nearest phase to its aim that the rest before a note can take it to.
fn within_reach(before: Cue, cue: Cue, aim: Aim) -> u16 {
  passes = score.steering_passes(before, cue)
  unmoved = before.counter_in(before.end - 1) +% cue.step
  unmoved +% passes *% score.step_toward(aim.phase -% unmoved, passes)
}

// Gives each note its phase. Notes that begin together are taken from the lowest and the loudest,
// and each fits in with those that were taken before it.
pub fn align(edit cues: [List<Cue>]) {
  var order = List<(Int, Int)>()
  for voice, own in cues {
    order.append(List.filled_by(own.size, index => (voice, index)))
  }

  order.sort_by(((voice, index)) => {
    cue = cues[voice][index]
    (cue.start, cue.step, -Int(cue.width))
  })

  var latest: List<Cue?> = List.filled(cues.size, none)
  for (voice, index) in order {
    var cue = cues[voice][index], held = List<Wave>()
    for other, placed in latest {
      if placed is some(sounding) and sounding.end > cue.start {
        // The voices take turns, so each is heard a little later than the one before.
        lead = Int(sounding.step) * (voice - other) / cues.size
        angle = Int(sounding.counter_in(cue.start)) + lead - sounding.width / 2
        held.push(Wave { step: sounding.step, width: sounding.width, angle })
      }
    }

    // A note that meets no other aims for the phase that it would have alone.
    aim = aim_for(cue, held) else Aim { phase: cue.phase }
    cue.phase = if latest[voice] is some(before) {
      within_reach(before, cue, aim)
    } else {
      aim.phase
    }

    cues[voice][index] = cue
    latest[voice] = cue
  }
}
