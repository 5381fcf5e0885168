// Chooses where in its wave each note begins, so that notes which meet don't cancel each other.
//
// Angles are in a counter's units, so they wrap at a whole wave.
import math { tau }
import ./isa { clock_hz }
import ./score { Cue, counter_range }
import ./steering { Aim, Played }

// Waves that are all within this much of each other only add, whichever of them stops first.
const quarter_wave = counter_range / 4

// Two notes that miss one aim by this much, one each way, are still within a quarter of each other.
// It's also the most that a rest of 16,384 passes can miss by, so only a rounder one needs mending.
const near_enough = quarter_wave / 2

// A meeting's opening is its first tenth of a second, and this is that in cycles.
const opening = clock_hz / 10

// An overtone that's less than this share of a note's strength is left alone. Even three of them
// can't halve it.
const harmless = 1.0 / 8.0

fn radians(angle: Int) -> F64 { tau * F64(angle) / F64(counter_range) }

// Negative if the shorter way to that angle is backward.
fn signed(angle: Int) -> Int { i16.wrap(angle) }

// A note that's sounding as another begins. `angle` is how far it is past the middle of its pulse.
data Wave { step: Int, width: Int, angle: Int }

// The strength of a pulse's tone at a multiple of its pitch. It's negative if that tone has a
// trough in the middle of the pulse.
fn strength(width: Int, multiple: Int) -> F64 {
  (radians(multiple * width) / 2.0).sin() / F64(multiple)
}

// The overtone that a higher note lies on. They're seldom at just the same pitch, and `drift` is
// the angle that the overtone gains in the opening.
data Overtone { multiple: Int, drift: Int }

fn overtone_at(low_step: Int, high_step: Int, period: u16) -> Overtone? {
  multiple = (high_step + low_step / 2) / low_step
  gain = multiple * low_step - high_step

  // This allows for about a quarter tone, and for the rounding of both steps.
  if multiple < 2 or gain.abs() > high_step / 32 + multiple { return none }
  Overtone { multiple, drift: gain * opening / period }
}

// How far ahead of the overtone the note should begin. Over any span from their meeting, their mean
// angle moves by half of their drift so far, and by less than half a wave. This puts the middle of
// that range in step, so that the overtone can only add. Beginning in step could take more than
// half of a narrow pulse on a square wave's seventh overtone.
fn Overtone.head_start(self) -> Int { (@drift / 4).clamp(-quarter_wave, quarter_wave) }

// Aims at the middle of the waves, and has to stay within a quarter of them all.
fn in_unison(cue: Cue, same: [Wave]) -> Aim {
  var behind = 0, ahead = 0
  for wave in same {
    behind = min(behind, signed(wave.angle - same[0].angle))
    ahead = max(ahead, signed(wave.angle - same[0].angle))
  }

  Aim {
    phase: u16.wrap(same[0].angle + (behind + ahead) / 2 + cue.width / 2),
    close: near_enough,
    slack: quarter_wave - (ahead - behind) / 2,
  }
}

// Falls in with the sum of the overtones that the note lies on.
fn on_overtones(cue: Cue, held: [Wave], period: u16) -> Aim? {
  var total = 0.0, across = 0.0, up = 0.0
  for wave in held {
    overtone = overtone_at(wave.step, cue.step, period) else continue
    full = strength(wave.width, overtone.multiple)
    total += full.abs()

    // One that drifts quickly soon averages out.
    lasting = full / max(1.0, radians(overtone.drift).abs() / 2.0)
    angle = radians(overtone.multiple * wave.angle + overtone.head_start())
    across += lasting * angle.cos()
    up += lasting * angle.sin()
  }

  if total < harmless * strength(cue.width, 1) { return none }
  angle = (up.atan2(across) / radians(1)).round().to_int() else panic("it's within a wave")
  Aim { phase: u16.wrap(angle + cue.width / 2), close: near_enough, slack: quarter_wave }
}

// Serves the higher note that's weakest beside the overtone that it lies on. `widths` are those of
// all the voices that begin this note together.
fn under_notes(cue: Cue, widths: [u16], held: [Wave], period: u16) -> Aim? {
  met = held.filter_map(wave => {
    overtone = try overtone_at(cue.step, wave.step, period)
    total = widths.sum(width => strength(width, overtone.multiple).abs())
    (wave, overtone, total / strength(wave.width, 1))
  })

  (wave, overtone, share) = try met.max_by(((_, _, each)) => each)
  if share < harmless { return none }

  // Several phases give the overtone this angle. The last is past the pulse, where a lent pass
  // isn't missed.
  multiple = overtone.multiple
  flip = if widths.sum(width => strength(width, multiple)) < 0.0 { counter_range / 2 } else { 0 }
  angle = u16.wrap(wave.angle - overtone.head_start() + flip + multiple * cue.width / 2)
  Aim {
    phase: u16((angle + (multiple - 1) * counter_range) / multiple),
    // The overtone multiplies a miss. Up to three voices may play this note, each following the
    // last with a miss of its own, so a quarter as much apiece keeps their overtones near enough.
    close: near_enough / 4 / multiple,
    slack: quarter_wave,
  }
}

// A note has only one phase, so it serves the first of these that it meets.
fn aim_for(cue: Cue, widths: [u16], held: [Wave], period: u16) -> Aim? {
  same = held.filter(wave => wave.step == cue.step)
  under = under_notes(cue, widths, held, period)
  if same.is_empty() { return on_overtones(cue, held, period) else under }

  // The voice that's doubled may be serving a higher note, and then this one has to follow closely.
  unison = in_unison(cue, same)
  Aim { ..unison, close: under?.close else unison.close }
}

// The notes that are held as `cue` begins in `voice`, given those that each voice has begun.
fn held_at(cue: Cue, voice: Int, played: [List<Played>]) -> List<Wave> {
  var held = List<Wave>()
  for other, own in played {
    if own.last() is some(latest) and latest.cue.end > cue.start {
      (step, width) = (latest.cue.step, latest.cue.width)

      // The voices take turns, so each is heard a little later than the one before.
      lead = Int(step) * (voice - other) / played.size
      held.push(Wave { step, width, angle: Int(latest.counter_in(cue.start)) + lead - width / 2 })
    }
  }

  held
}

// The widths of this note, and of any that begin with it at its pitch.
fn widths_with(cue: Cue, cues: [List<Cue>]) -> List<u16> {
  cues.filter_map(own => {
    other = try own.get(own.partition_point(each => each.start < cue.start))
    if other.start == cue.start and other.step == cue.step { other.width } else { none }
  })
}

// The voice whose next note comes first, if any has one left. Notes that begin together are taken
// from the lowest and the loudest.
fn next_voice(cues: [List<Cue>], played: [List<Played>]) -> Int? {
  require played.size == cues.size
  claim if result is none {
    every voice, own in cues { played[voice].size >= own.size }
  }

  var first: (Int, u16, Int, Int)? = none
  for voice, own in cues {
    cue = own.get(played[voice].size) else continue
    turn = (cue.start, cue.step, -Int(cue.width), voice)
    first = min(first else turn, turn)
  }

  (_, _, _, voice) = try first
  voice
}

// Gives each note its phase, to fit in with the notes that were taken before it.
pub fn align(cues: [List<Cue>], period: u16) -> List<List<Played>> {
  claim result.size == cues.size
  claim every voice, own in result {
    own.size == cues[voice].size and every index, note in own { note.cue == cues[voice][index] }
  }

  var played = List.filled(cues.size, List<Played>())
  while next_voice(cues, played) is some(voice) {
    invariant every at, own in played {
      own.size <= cues[at].size and every index, note in own { note.cue == cues[at][index] }
    }

    cue = cues[voice][played[voice].size]
    aim = aim_for(cue, widths_with(cue, cues), held_at(cue, voice, played), period)
    note = steering.steer(played[voice].last(), cue, aim)
    played[voice].push(note)
  }

  played
}
