// Chooses where in its wave each note begins, so that notes which meet don't cancel each other.
//
// Angles are in a counter's units, so they wrap at a whole wave.
import ./score { Cue, counter_range }

const quarter_wave = counter_range / 4

// Negative if the shorter way to that angle is backward.
fn signed(angle: Int) -> Int { i16.wrap(angle) }

// A note that's sounding as another begins. `angle` is how far it is past the middle of its pulse.
data Wave { step: Int, width: Int, angle: Int }

// The phase that a note should begin at, and how far it may be from that.
data Aim { phase: u16, slack: Int = quarter_wave }

fn Aim.miss(self, phase: u16) -> Int { signed(Int(phase) - @phase).abs() }

// Waves that are all within a quarter of each other only add, whichever of them stops first.
fn in_unison(cue: Cue, same: [Wave]) -> Aim {
  var behind = 0, ahead = 0
  for wave in same {
    behind = min(behind, signed(wave.angle - same[0].angle))
    ahead = max(ahead, signed(wave.angle - same[0].angle))
  }

  Aim {
    phase: u16.wrap(same[0].angle + (behind + ahead) / 2 + cue.width / 2),
    slack: quarter_wave - (ahead - behind) / 2,
  }
}

// Returns none if the note meets none of those that are held.
fn aim_for(cue: Cue, held: [Wave]) -> Aim? {
  same = held.filter(wave => wave.step == cue.step)
  if same.is_empty() { none } else { in_unison(cue, same) }
}

// The nearest phase to its aim that the rest before a note can take it to.
fn within_reach(before: Cue, cue: Cue, aim: Aim) -> u16 {
  passes = score.steering_passes(before, cue)
  unmoved = before.counter_in(before.end - 1) +% cue.step
  unmoved +% passes *% score.step_toward(aim.phase -% unmoved, passes)
}

// Returns the phase that a note gets for its aim, after `before`.
//
// A rest that's a multiple of a large power of 2 may have nothing near the aim within reach. With
// the note's first pass as well, it can reach any phase. That pass is then silent, so it's lent for
// a phase in the pulse only if nothing else is within the slack.
fn steer(before: Cue, cue: Cue, aim: Aim) -> Cue {
  unaided = within_reach(before, cue, aim)
  if aim.miss(unaided) <= quarter_wave / 2 { return Cue { ..cue, phase: unaided } }

  silent = if aim.phase < cue.width / 2 { u16.max_value() } else { max(aim.phase, cue.width) }
  nearer = if aim.miss(silent) < aim.miss(unaided) { silent } else { unaided }
  phase = if aim.miss(nearer) <= aim.slack { nearer } else { aim.phase }
  Cue { ..cue, phase, lends_pass: phase != unaided }
}

// `before` is the voice's previous note. Its first can begin anywhere, as the header sets its
// counter.
fn placed(cue: Cue, before: Cue?, aim: Aim?) -> Cue {
  match (before, aim) {
    (none, none) => cue
    (none, some(wanted)) => Cue { ..cue, phase: wanted.phase }
    (some(last), some(wanted)) => steer(last, cue, wanted)

    // A note that meets no other goes back toward the phase that it would have alone.
    (some(last), none) => Cue { ..cue, phase: within_reach(last, cue, Aim { phase: cue.phase }) }
  }
}

// The notes that are held as `cue` begins in `voice`, given each voice's latest.
fn held_at(cue: Cue, voice: Int, latest: [Cue?]) -> List<Wave> {
  var held = List<Wave>()
  for other, note in latest {
    if note is some(sounding) and sounding.end > cue.start {
      // The voices take turns, so each is heard a little later than the one before.
      lead = Int(sounding.step) * (voice - other) / latest.size
      angle = Int(sounding.counter_in(cue.start)) + lead - sounding.width / 2
      held.push(Wave { step: sounding.step, width: sounding.width, angle })
    }
  }

  held
}

// Gives each note its phase. Notes that begin together are taken from the lowest and the loudest,
// and each fits in with those that were taken before it.
pub fn align(edit cues: [List<Cue>]) {
  var order = List<(Int, Int)>()
  for voice, own in cues {
    order.append(List.filled_by(own.size, index => (voice, index)))
  }

  order.sort_by(((voice, index)) => {
    cue = cues[voice][index]
    (cue.start, cue.step, -Int(cue.width))
  })

  var latest: List<Cue?> = List.filled(cues.size, none)
  for (voice, index) in order {
    edit cue = cues[voice][index]
    cue = placed(cue, latest[voice], aim_for(cue, held_at(cue, voice, latest)))
    latest[voice] = cue
  }
}
