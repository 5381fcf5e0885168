// Gets each note to its phase, and turns a voice's notes into the tones that the sound loop reads.
//
// A rest has a width of 0, so its step is free to take the counter to where the next note should
// begin. If the rest is a multiple of a large power of 2, it may have nothing near that within
// reach. The note then lends it its first pass, and in an odd number of passes it can reach any
// phase.
import ./score { Cue, counter_range }

// The most that a voice's timer can count.
const max_passes = 65_535

pub data Tone { step: u16, width: u16, passes: u16 }

// A cue as it's played. `phase` is its counter in its first pass. `rest_end` is the pass at which
// it takes over from the rest, which is its first unless it has lent that.
pub data Played { cue: Cue, phase: u16, rest_end: Int }

pub fn Played.counter_in(self, pass: Int) -> u16 {
  @phase +% @cue.step *% u16.wrap(pass - @cue.start)
}

// This is the note's start, unless lending its first pass has cut into a pulse.
pub fn Played.onset(self) -> Int {
  if @phase < @cue.width { @rest_end } else { @cue.start }
}

// The step that moves a counter most nearly by `distance` in that many passes. An odd number of
// them can move it by any distance, but each factor of 2 leaves only half as many within reach.
fn step_toward(distance: u16, passes: u16) -> u16 {
  grain = Int(passes).gcd(counter_range)
  odd = u16(passes / grain)

  // This is Newton's method. An odd number is its own inverse in 3 bits, and each round doubles
  // that.
  var inverse = odd
  for _ in 0..3 { inverse = inverse *% (2 -% odd *% inverse) }
  u16((distance + grain / 2) / grain) *% inverse
}

// The rest between two notes. `unmoved` is the phase that the second gets if the rest's step is 0.
data Rest { passes: Int, unmoved: u16 }

fn rest_between(before: Played, cue: Cue, end: Int) -> Rest {
  Rest {
    passes: end - before.cue.end,
    unmoved: before.counter_in(before.cue.end - 1) +% cue.step *% u16(cue.start + 1 - end),
  }
}

// The rest's first tone, which takes the next note as near to `phase` as it can. A long rest has
// more tones, but they leave the counter alone.
fn Rest.tone_toward(self, phase: u16) -> Tone {
  passes = u16(min(@passes, max_passes))
  Tone { step: step_toward(phase -% @unmoved, passes), width: 0, passes }
}

// The nearest to `phase` that the rest can take the next note.
fn Rest.within_reach(self, phase: u16) -> u16 {
  tone = @tone_toward(phase)
  @unmoved +% tone.step *% tone.passes
}

// The phase that a note should begin at. A miss within `close` isn't worth mending, and one beyond
// `slack` has to be.
pub data Aim { phase: u16, close: Int, slack: Int }

fn Aim.miss(self, phase: u16) -> Int { Int(i16.wrap(phase -% @phase)).abs() }

// The nearest phase to this one that's outside a pulse, which begins the wave. That's the wave's
// very last, just before the pulse, if this one is in the pulse's first half.
fn nearest_silent(phase: u16, width: u16) -> u16 {
  if phase < width / 2 { counter_range - 1 } else { max(phase, width) }
}

// The phase that a note settles for, if its rest alone can get it to `unaided`. Any other needs its
// first pass, which is then silent. So that's lent for a phase in the pulse only if nothing else is
// within the slack.
fn Aim.settle(self, unaided: u16, width: u16) -> u16 {
  if @miss(unaided) <= @close { return unaided }

  silent = nearest_silent(@phase, width)
  nearer = if @miss(silent) < @miss(unaided) { silent } else { unaided }
  if @miss(nearer) <= @slack { nearer } else { @phase }
}

// A voice's first note can begin anywhere, since the header sets its counter. A note with no aim
// goes back toward the phase that it would have alone.
pub fn steer(before: read Played?, cue: Cue, aim: Aim?) -> Played {
  claim result.cue == cue

  wanted = aim?.phase else cue.phase_alone
  last = before else return Played { cue, phase: wanted, rest_end: cue.start }
  unaided = rest_between(last, cue, cue.start).within_reach(wanted)
  phase = aim?.settle(unaided, cue.width) else unaided
  Played { cue, phase, rest_end: if phase == unaided { cue.start } else { cue.start + 1 } }
}

// What a voice's counter holds when the computer is switched on.
pub fn first_counter(notes: [Played]) -> u16 {
  notes.first().map(note => note.counter_in(note.cue.start - 1)) else 0
}

fn add_tones(edit all: List<Tone>, step: u16, width: u16, passes: Int) {
  for played in 0..passes by max_passes {
    all.push(Tone { step, width, passes: u16(min(passes - played, max_passes)) })
  }
}

fn add_rest(edit all: List<Tone>, before: Played, note: Played) {
  rest = rest_between(before, note.cue, note.rest_end)
  first = rest.tone_toward(note.phase)
  all.push(first)
  add_tones(edit all, 0, 0, rest.passes - first.passes)
}

// A long note is cut into tones from its start, so a lent pass only shortens the first, and never
// changes how many there are.
fn add_note(edit all: List<Tone>, note: Played) {
  cue = note.cue
  first_end = min(cue.start + max_passes, cue.end)
  add_tones(edit all, cue.step, cue.width, first_end - note.rest_end)
  add_tones(edit all, cue.step, cue.width, cue.end - first_end)
}

// The notes and the rests between them. The last tone is a rest, to be repeated for ever.
pub fn tones(notes: [Played]) -> List<Tone> {
  var all = List<Tone>()
  for index, note in notes {
    match notes.get(index - 1) {
      none => add_tones(edit all, 0, 0, note.rest_end)
      some(before) => add_rest(edit all, before, note)
    }

    add_note(edit all, note)
  }

  add_tones(edit all, 0, 0, max_passes)
  all
}
