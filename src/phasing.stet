// Chooses where in its wave each note begins, so that notes which meet don't cancel each other.
//
// Angles are in a counter's units, so they wrap at a whole wave.
import math { tau }
import ./isa { clock_hz }
import ./score { Cue, counter_range }

const quarter_wave = counter_range / 4

// A meeting's opening is its first tenth of a second, and this is that in cycles.
const opening = clock_hz / 10

// An overtone that's less than this share of a note's strength is left alone. Even three of them
// can't halve it.
const harmless = 1.0 / 8.0

fn radians(angle: Int) -> F64 { tau * F64(angle) / F64(counter_range) }

// Negative if the shorter way to that angle is backward.
fn signed(angle: Int) -> Int { i16.wrap(angle) }

// A note that's sounding as another begins. `angle` is how far it is past the middle of its pulse.
data Wave { step: Int, width: Int, angle: Int }

// The strength of a pulse's tone at a multiple of its pitch. It's negative if that tone has a
// trough in the middle of the pulse.
fn strength(width: Int, multiple: Int) -> F64 {
  (radians(multiple * width) / 2.0).sin() / F64(multiple)
}

// The overtone that a higher note lies on. They're seldom at just the same pitch, and `drift` is
// the angle that the overtone gains in the opening.
data Overtone { multiple: Int, drift: Int }

fn overtone_at(low_step: Int, high_step: Int, period: u16) -> Overtone? {
  multiple = (high_step + low_step / 2) / low_step
  gain = multiple * low_step - high_step

  // This allows for about a quarter tone, and for the rounding of both steps.
  if multiple < 2 or gain.abs() > high_step / 32 + multiple { return none }
  Overtone { multiple, drift: gain * opening / period }
}

// How far ahead of the overtone the note should begin. Over any span from their meeting, their mean
// angle moves by half of their drift so far, and by less than half a wave. This puts the middle of
// that range in step, so that the overtone can only add. Beginning in step could take more than
// half of a narrow pulse on a square wave's seventh overtone.
fn Overtone.head_start(self) -> Int { (@drift / 4).clamp(-quarter_wave, quarter_wave) }

// The phase that a note should begin at. A miss within `close` isn't worth mending, and one beyond
// `slack` has to be.
data Aim { phase: u16, close: Int = quarter_wave / 2, slack: Int = quarter_wave }

fn Aim.miss(self, phase: u16) -> Int { signed(Int(phase) - @phase).abs() }

// Waves that are all within a quarter of each other only add, whichever of them stops first.
fn in_unison(cue: Cue, same: [Wave]) -> Aim {
  var behind = 0, ahead = 0
  for wave in same {
    behind = min(behind, signed(wave.angle - same[0].angle))
    ahead = max(ahead, signed(wave.angle - same[0].angle))
  }

  Aim {
    phase: u16.wrap(same[0].angle + (behind + ahead) / 2 + cue.width / 2),
    slack: quarter_wave - (ahead - behind) / 2,
  }
}

// Falls in with the sum of the overtones that the note lies on.
fn on_overtones(cue: Cue, held: [Wave], period: u16) -> Aim? {
  var total = 0.0, across = 0.0, up = 0.0
  for wave in held {
    overtone = overtone_at(wave.step, cue.step, period) else continue
    full = strength(wave.width, overtone.multiple)
    total += full.abs()

    // One that drifts quickly soon averages out.
    lasting = full / max(1.0, radians(overtone.drift).abs() / 2.0)
    angle = radians(overtone.multiple * wave.angle + overtone.head_start())
    across += lasting * angle.cos()
    up += lasting * angle.sin()
  }

  if total < harmless * strength(cue.width, 1) { return none }
  angle = (up.atan2(across) / radians(1)).round().to_int() else panic("it's within a wave")
  Aim { phase: u16.wrap(angle + cue.width / 2) }
}

// Serves the higher note that's weakest beside the overtone that it lies on. `widths` are those of
// all the voices that begin this note together.
fn under_notes(cue: Cue, widths: [u16], held: [Wave], period: u16) -> Aim? {
  met = held.filter_map(wave => {
    overtone = try overtone_at(cue.step, wave.step, period)
    total = widths.sum(width => strength(width, overtone.multiple).abs())
    (wave, overtone, total / strength(wave.width, 1))
  })

  (wave, overtone, share) = try met.max_by(((_, _, each)) => each)
  if share < harmless { return none }

  // Several phases give the overtone this angle. The last is past the pulse, which suits `steer`.
  multiple = overtone.multiple
  flip = if widths.sum(width => strength(width, multiple)) < 0.0 { counter_range / 2 } else { 0 }
  angle = u16.wrap(wave.angle - overtone.head_start() + flip + multiple * cue.width / 2)
  Aim {
    phase: u16((angle + (multiple - 1) * counter_range) / multiple),
    close: quarter_wave / 8 / multiple,  // The overtone multiplies a miss, in each of those voices.
  }
}

// A note has only one phase, so it serves the first of these that it meets.
fn aim_for(cue: Cue, widths: [u16], held: [Wave], period: u16) -> Aim? {
  same = held.filter(wave => wave.step == cue.step)
  under = under_notes(cue, widths, held, period)
  if same.is_empty() { return on_overtones(cue, held, period) else under }

  // The voice that's doubled may be serving a higher note, and then this one has to follow closely.
  unison = in_unison(cue, same)
  Aim { ..unison, close: under?.close else unison.close }
}

// The nearest to `phase` that the rest before a note can take it.
fn within_reach(before: Cue, cue: Cue, phase: u16) -> u16 {
  passes = score.steering_passes(before, cue)
  unmoved = before.counter_in(before.end - 1) +% cue.step
  unmoved +% passes *% score.step_toward(phase -% unmoved, passes)
}

// Returns the phase that a note gets for its aim, after `before`.
//
// A rest that's a multiple of a large power of 2 may have nothing near the aim within reach. With
// the note's first pass as well, it can reach any phase. That pass is then silent, so it's lent for
// a phase in the pulse only if nothing else is within the slack.
fn steer(before: Cue, cue: Cue, aim: Aim) -> Cue {
  unaided = within_reach(before, cue, aim.phase)
  if aim.miss(unaided) <= aim.close { return Cue { ..cue, phase: unaided } }

  silent = if aim.phase < cue.width / 2 { u16.max_value() } else { max(aim.phase, cue.width) }
  nearer = if aim.miss(silent) < aim.miss(unaided) { silent } else { unaided }
  phase = if aim.miss(nearer) <= aim.slack { nearer } else { aim.phase }
  Cue { ..cue, phase, lends_pass: phase != unaided }
}

// `before` is the voice's previous note. Its first can begin anywhere, as the header sets its
// counter.
fn placed(cue: Cue, before: Cue?, aim: Aim?) -> Cue {
  match (before, aim) {
    (none, none) => cue
    (none, some(wanted)) => Cue { ..cue, phase: wanted.phase }
    (some(last), some(wanted)) => steer(last, cue, wanted)

    // A note that meets no other goes back toward the phase that it would have alone.
    (some(last), none) => Cue { ..cue, phase: within_reach(last, cue, cue.phase) }
  }
}

// The notes that are held as `cue` begins in `voice`, given each voice's latest.
fn held_at(cue: Cue, voice: Int, latest: [Cue?]) -> List<Wave> {
  var held = List<Wave>()
  for other, note in latest {
    if note is some(sounding) and sounding.end > cue.start {
      // The voices take turns, so each is heard a little later than the one before.
      lead = Int(sounding.step) * (voice - other) / latest.size
      angle = Int(sounding.counter_in(cue.start)) + lead - sounding.width / 2
      held.push(Wave { step: sounding.step, width: sounding.width, angle })
    }
  }

  held
}

// The widths of this note, and of any that begin with it at its pitch.
fn widths_with(cue: Cue, cues: [List<Cue>]) -> List<u16> {
  cues.filter_map(own => {
    other = try own.get(own.partition_point(each => each.start < cue.start))
    if other.start == cue.start and other.step == cue.step { other.width } else { none }
  })
}

spec fn is_same_note(a: Cue, b: Cue) -> Bool {
  (a.note, a.start, a.end, a.step, a.width) == (b.note, b.start, b.end, b.step, b.width)
}

// Gives each note its phase. Notes that begin together are taken from the lowest and the loudest,
// and each fits in with those that were taken before it.
pub fn align(edit cues: [List<Cue>], period: u16) {
  claim cues.size == old cues.size
  claim every voice, own in cues {
    own.size == (old cues)[voice].size
      and every index, cue in own { is_same_note(cue, (old cues)[voice][index]) }
  }

  var order = List<(Int, Int)>()
  for voice, own in cues {
    order.append(List.filled_by(own.size, index => (voice, index)))
  }

  order.sort_by(((voice, index)) => {
    cue = cues[voice][index]
    (cue.start, cue.step, -Int(cue.width))
  })

  var latest: List<Cue?> = List.filled(cues.size, none)
  for (voice, index) in order {
    widths = widths_with(cues[voice][index], cues)
    edit cue = cues[voice][index]
    cue = placed(cue, latest[voice], aim_for(cue, widths, held_at(cue, voice, latest), period))
    latest[voice] = cue
  }
}
