# One-Bit Beeper Band

An invented pocket computer with no sound chip. It plays up to four voices through one on-off
speaker, and draws on its screen in the gaps between their updates. You give this tool a tune and
a list of drawing jobs. It builds a byte program, runs it on a cycle-counted processor, and saves
what was heard and seen.

    stet build
    tmp/main examples/pedlars.tune examples/stage.jobs --out tmp/show

prints

    Program  14,214 bytes, run for 640 frames (12.80 s)
    Loop     192 cycles on every path (25,000 Hz), with 3 x 39 for drawing
    Pitch    139 notes measured, the worst -4.7 cents (C2 in bass)
    Drawing  91 jobs, 2 late
    Late     flash (line 179) lacked 51,328 cycles: due in frame 311, done in frame 312
    Late     unflash (line 180) lacked 51,328 cycles: due in frame 319, done in frame 320

| It saves | Which holds |
|-|-|
| sound.wav | The speaker's sound |
| frames.gif | The frames, at four times their size |
| report.txt | Each note's measured pitch and error, and when each job was done |
| program.bin | The cartridge |
| program.txt | Its code, with the cycle at which each instruction begins |

The jobs can be left out. `--gap CYCLES` sets how long the drawing gets after each voice's update,
from 16 to 255, and 39 by default. A longer gap slows the loop, so the sound is grittier, the
highest notes are out of reach, and below about 15,000 Hz the loop itself whines. It tends to draw
wide shapes sooner, but narrow ones later, since each job and each row takes at least one gap. It
also makes the jobs' code larger.

`--tempo BEATS` plays the same show faster or slower, as described under "Another tempo".

It exits with 0 even if jobs are late, with 1 for a mistake in the inputs, and with 2 for a wrong
option or a file that it can't read or write. Nothing is saved after a mistake. The output folder is
made if it's missing. Earlier outputs are replaced, but an input never is.

## A tune
In a tune and in a list of jobs, a `;` begins a comment. A line may end with LF, CR LF or CR alone,
in any mix, and each counts as one line in line numbers.

    tempo 150        ; beats a minute, from 1 to 1000, or else 120. A beat has four steps.
    voice lead 50    ; a name, and the percent of each wave that the speaker is on, from 1 to 50
    voice bass 25
    lead E5 - B4 C5 | D5 - . .
    bass E2 - E3 -  | G#2 - Bb2 -

A line that begins with a voice's name adds steps to it. A step is a note from C0 to C#9, `-`
to hold what came before, or `.` to rest. Bar lines are ignored.

A note outside that range is refused, however it's spelled, since the speaker plays only up to
9,000 Hz. So is one above half of the loop's rate, which is the rate in the summary's Loop line.

A note of very few waves can read far from a held note's pitch in the report. At tempo 1000, with
four voices and a gap of 255, a D3 of one step can read -47.5 cents, and a long one -0.2.

## Notes that meet

Two waves at one pitch can cancel each other, so the tool chooses where in its wave each note
begins. A note's strength is the sound's amplitude at its pitch.

- While two, three or four voices hold the same note, and no other sounds, it's at least as strong
  as the strongest of them alone.
- When two notes meet, one lies on an overtone of the other, and no other sounds, the higher starts
  out at least half as strong as it is alone. That's an octave, a twelfth, two octaves and so on,
  for the first tenth of a second. Such notes aren't exact multiples, so the higher may swell and
  fade as they're held.

A note has only one beginning, so in a fuller chord it serves the first of these that it meets:

1. The same note in another voice.
2. The overtones that it lies on, all together.
3. One higher note that lies on an overtone of its own: the weakest beside that overtone.

Notes that begin together are taken from the lowest up, and overtones of less than an eighth of a
note's strength are ignored. A meeting that isn't served may still weaken or silence the higher
note, with no warning, as when a bass joins two held notes. To serve both, begin them with the bass
or after it.

There are three more limits:

- Strength is steady only over many waves. Over a few, a faint note's can read well above or below
  those bounds.
- So can that of a note within 2 Hz of half the loop's rate, and a doubled one may dip over short
  spans. With four voices and a gap of 216, the first and the last on D#7 dip at times to 0.77 of
  one alone, over a tenth of a second.
- In a rare unison, a note's first pulse may begin one pass of the loop late, which is under a
  quarter of a millisecond. That happens only to a third or fourth voice that joins after a rest of
  exactly 32,768 passes, when the earlier ones couldn't be put quite in step either.

## Jobs

    bitmap ball
      .##.
      ####
      .##.
    job floor from 0 by 2   box dark 0 56 128 8    ; x, y, width and height
    job rope  from 0 by 2   line dark 64 0 70 20   ; its two ends
    job ball  from 5 by 6   sprite flip ball 69 21 ; paints only the #s
    job ghost from 9 by 10  stamp ball 20 30       ; paints the #s dark and the dots light

A job may begin once the frame `from` has been shown, and should be done when the frame `by` is.
An ink is `dark`, `light` or `flip`. A shape has to lie wholly on the screen, and a bitmap has to be
listed before the jobs that use it. Jobs may share a name, and no word is reserved.

The most urgent job that may begin is drawn next. Jobs whose rectangles overlap are always painted
in order of `from`, and then as they're listed, so a job counts as being as urgent as any that's to
be painted over it. Ties go in that order too. A late job is still drawn in full. The cycles it
lacked are the drawing cycles between its deadline and its finish.

When a strictly more urgent job may begin, a box, a sprite or a stamp pauses at the end of the row
of pixels that it's on. A line finishes first. A paused job waits like any other, and goes on from
its next row once it's again the most urgent. Each pause costs a gap, and another copy of the job's
code in the cartridge, but not of its bitmap.

## Jobs that repeat

    job ball from 0 by 1 sprite flip ball 4 20 every 1 times 640 move 3 -2 bounce 0 11 128 45 erase then squashed

That's from examples/bounce.jobs, which moves all through the example tune. Any shape may be
followed by these parts, in this order. Those in brackets are optional.

    every N times K [move DX DY [bounce X Y W H]] [erase] [then BITMAP...]

| Part | What it does |
|-|-|
| `every`, `times` | The job has K rounds, numbered from 0. Round i has i × N added to its `from` and `by`. N and K are from 1 to 65,535. |
| `move` | Round i is shifted by i × DX and i × DY. DX is from -127 to 127, and DY from -63 to 63. |
| `bounce` | The shape's rectangle is reflected to stay in this area, which has to hold round 0. If its left edge can lie from 10 to 15, then 17 becomes 13, and 8 becomes 12. In a direction with no room, it stays put. The shape is never mirrored. |
| `erase` | Every round but the last has an eraser, with the next round's `from` and `by`. It paints its round's shape again, with flip for flip, light for dark and dark for light. A stamp's eraser is a light box. |
| `then` | A sprite or a stamp uses its own bitmap and then these, in turn, over and over. All must be the same size. Every word after `then` names a bitmap, even `erase`. |

Every round has to be on the screen, and due by frame 65,535. If not, the first that isn't is named.

Each round and each eraser is a job, with its own rectangle, urgency, pauses and row in the report.
They count as listed at their line, as `ball#0`, `ball#0:erase`, `ball#1` and so on. The summary
counts them all, but has one Late line at most for a repeating job. It's for the one that lacked the
most cycles, or the first of those. If several were late, it ends like `, the worst of 14 late`.

A line's rounds share their code, and so do its erasers. Beyond that and its bitmaps, each round,
each eraser and each of their pauses takes 12 bytes, and up to three gaps more than it would if it
were written by hand.

## Another tempo

`--tempo BEATS`, a whole number from 1 to 1000, plays the tune at BEATS in place of its own tempo,
and keeps the jobs in step with it. Each job's `from` and `by` are multiplied by the tune's own
tempo and divided by BEATS. `from` is then rounded down, and `by` up. Going from 150 to 180,
`from 10 by 11` becomes `from 8 by 10`. That goes for each round and eraser separately, so a
repeating job doesn't drift.

The computer is no faster or slower, so hurried jobs may be late. Urgency, lateness, the summary and
the report all go by the new frames. But jobs that come to share a `from` keep the order of their
`from`s as written, so the final picture is the same at any tempo.

Both files have to be right as they're written. It's also a mistake if the tune would now last
beyond frame 65,535, or a job would be due after it. The job's line is given, and if it repeats, its
first such round. The program has to fit in the cartridge at the tempo that's played, but needn't at
the tune's own.

## The computer

It runs at 4.8 MHz, with 32 registers of 16 bits, 18 instructions (src/isa.stet) and a cartridge of
64 KiB, which holds about 4,000 notes, several hundred jobs, or about 5,400 rounds and erasers. Its
screen is 128 by 64 pixels, and shows 50 frames a second, numbered from 0. A tune and every deadline
must come by frame 65,535. A program that doesn't fit, with the code for its pauses, is refused.

The voices take turns with the speaker. In its turn, a voice spends 25 cycles on stepping its
counter, setting the speaker and perhaps loading its next note, and then swaps to the drawing for
one gap. In a rest, the speaker stays off, and the counter moves to where the next note should
begin. Each job is compiled to real loops and branches, which are cut into pieces that fill a gap
exactly. The quicker arm of every branch is padded to match the slower. So every row's length is
known, and the pauses are planned before the program runs.

A round or an eraser is a 3-byte call of a subroutine, which loads its frame, job, place, bitmap and
rows from the next 9 bytes of a table. Like the notes and the bitmaps, that table isn't in
program.txt.

## What's proved, checked and tested

Before a program runs, a timing check follows its bytes. That the tool's own programs pass is
**checked on every run**, and so is that every job finishes. The proofs refer to src/machine.stet, a
plain definition of what a cartridge's bytes do, which takes each instruction's encoding and cost
from src/isa.stet. For any bytes that pass the check, it's **proved** that:

- The computer does what those bytes say. It sets the speaker, paints and finishes jobs just as the
  plain machine would, at the same cycles. That program.bin holds the bytes that were run, and how
  the speaker and the screen respond, are only tested.
- Every pass of the sound loop ends, and takes exactly the same number of cycles, whichever way its
  branches go. So does every gap.
- Drawing never changes the sound. Two cartridges set the speaker the same way at the same cycles,
  pass after pass, whatever they draw, if they have the same gaps and sound loop, and their voices
  start alike and load the same notes. That the tool's cartridges for one tune and `--gap` meet
  those conditions, whatever the jobs, is only tested.
- A job's recorded finish is a cycle at which the cartridge signaled that it was done. It's called
  late exactly when that's after its deadline, and then the cycles it lacked are just those that
  the processor spent drawing in between, and at least one. That a job signals only once, after its
  last pixel, and putting these numbers into the report's lines, are only tested.

These are **proved** too:

- Every instruction reads back from its bytes, and has no other spelling.
- Choosing where each note's wave begins leaves its pitch, pulse, start and end in the score as they
  were. That the cartridge plays that score is only tested.
- The schedule has each row of each job exactly once, from top to bottom, and keeps jobs whose
  rectangles overlap in order. In it, a job that may begin never waits for more than one row, or one
  line, of less urgent ones. That it never begins a job early or leaves the drawing idle while one
  waits is only tested, and so is that a shape stays inside its rectangle.
- A repeating job becomes the right number of rounds and erasers, in order, each with the rectangle
  and the frames that the rules give it. If it bounces, none of those rectangles is ever outside its
  area. Their names, inks and bitmaps, and which way a line slopes, are only tested.
- With `--tempo`, each job, round and eraser gets a `from` less than a frame before its place in the
  music, and a `by` less than a frame after. At the tune's own tempo, it's left as it was. Rounding
  keeps the order of the `from`s, which decides what's painted over what. Jobs that don't overlap
  may still be drawn in another order. That the notes are really played at the new tempo, that the
  shapes stay the same, and that a tune that's now too long is refused, are only tested.
- The searches for a round that's off the screen, and for a job or a round that's due too late at
  either tempo, find one exactly when there is one, and give its job's first such round. The wording
  of the refusals is only tested.

What joins those parts is only tested: passing the options on, giving the schedule each job's real
frames, order, rectangle and rows, and building a cartridge that follows the schedule. So is working
out how urgent a job is, the gap in which it may begin, and how long its rows take.

The rest is only **tested**, mostly against plain models on generated inputs. Those include backlogs
of 20 to 30 jobs, up to the size of the screen, that overlap, run late and outlast the tune, lists
of 40 in which jobs pause, some of them several times, and lists in which rounds, erasers and other
jobs pause and run late together.

- Each job paints the right pixels, once each, in the gaps that were planned for it, with the most
  urgent first, and the final picture is as if none had been hurried or paused.
- A job pauses only for a strictly more urgent one, and the cartridge paints at most one row, or one
  line, of less urgent jobs while that one waits.
- A repeating job paints what its rounds and erasers would if written by hand, and leaves the same
  picture. Each of them, and each pause, takes 12 bytes and at most three more gaps.
- The sound is the same, sample for sample, whatever is drawn and however often it pauses or
  repeats.
- At another tempo, the final picture is the same, and the sound is that of a file with that tempo,
  sample for sample. At the tune's own, the examples' summaries and files are the same, byte for
  byte.
- Every note gets the nearest pitch that its counter allows, and starts and stops on time, though in
  a rare unison it can start one pass late (see "Notes that meet"). Played alone, it's heard at its reported
  pitch, and no lower tone is louder.
- In the mixed sound, a doubled note is at least as strong as any of its voices alone, as they come
  and go. A note on an overtone, up to the 24th, starts out at least half as strong, leaving out the
  thump with which a low note begins. So does one that comes in on the overtones of several. None of
  that changes the program's size.
- When the saved program.bin is run again from its bytes, it gives the report's late jobs and
  measured pitches, the WAV's samples and every pixel of every frame of the GIF. The listing has
  its code.
- Every line of a tune or a list of jobs is read, with its number, however the lines end, and every
  spelling of a note is accepted just if it's in range. Beyond that, reading them and refusing them
  are only tested on fixed inputs.
