# One-Bit Beeper Band

This tool puts on a show on an invented pocket computer that has no sound chip. The computer plays
up to four voices through one on-off speaker, and draws on its screen in the gaps between their
updates. Drawing may finish late, but it never changes a note's pitch.

You give the tool a tune, and a list of drawing jobs with deadlines. It builds a program for the
computer, called a cartridge, and runs that cycle by cycle. Then it saves what was heard and seen,
and tells you how true the notes were and which jobs were late.

## Running it

From the project's folder, build the tool and play the example:

    stet build
    tmp/main examples/pedlars.tune examples/stage.jobs --out tmp/show

The second command prints this summary:

    Program  14,214 bytes, run for 640 frames (12.80 s)
    Loop     192 cycles on every path (25,000 Hz), with 3 x 39 for drawing
    Pitch    139 notes measured, the worst -4.7 cents (C2 in bass)
    Drawing  91 jobs, 2 late
    Late     flash (line 179) lacked 51,328 cycles: due in frame 311, done in frame 312
    Late     unflash (line 180) lacked 51,328 cycles: due in frame 319, done in frame 320

Pitch errors are in cents, which are hundredths of a semitone. The command also saves five files in
tmp/show.

| File | What it holds |
|-|-|
| sound.wav | The speaker's sound |
| frames.gif | The frames, at four times their size |
| report.txt | Each note's measured pitch and error, and when each job was done |
| program.bin | The cartridge |
| program.txt | Its code, with the cycle at which each instruction begins |

The jobs can be left out. `--gap CYCLES` sets how long the drawing gets after each voice's update,
from 16 to 255, and 39 by default. A longer gap slows the loop, so the sound is grittier, the
highest notes are out of reach, and below about 15,000 Hz the loop itself whines. It tends to draw
wide shapes sooner, but narrow ones later, since each job and each row takes at least one gap. It
also makes the jobs' code larger.

`--tempo BEATS` plays the same show faster or slower, as described under "Another tempo".

The tool exits with 0 even if jobs are late, with 1 for a mistake in the inputs, and with 2 for a
wrong option or a file that it can't read or write. Nothing is saved after a mistake. The output
folder is made if it's missing. Earlier outputs are replaced, but an input never is.

## A tune

In a tune and in a list of jobs, a `;` begins a comment. A line may end with LF, CR LF or CR alone,
in any mix, and each counts as one line in line numbers.

    tempo 150        ; beats a minute, from 1 to 1000, or else 120. A beat has four steps.
    voice lead 50    ; a name, and the percent of each wave that the speaker is on, from 1 to 50
    voice bass 25
    lead E5 - B4 C5 | D5 - . .
    bass E2 - E3 -  | G#2 - Bb2 -

A line that begins with a voice's name adds steps to it. A step is a note from C0 to C#9, `-`
to hold what came before, or `.` to rest. Bar lines are ignored.

A note outside that range is refused, however it's spelled, since the speaker plays only up to
9,000 Hz. So is one above half of the loop's rate, which is the rate in the summary's Loop line.

A note of very few waves can read far from a held note's pitch in the report. At tempo 1000, with
four voices and a gap of 255, a D3 of one step can read -47.5 cents, and a long one -0.2.

## Notes that meet

Two waves at one pitch can cancel each other, so the tool chooses where in its wave each note
begins. A note's strength is the sound's amplitude at its pitch.

- While two, three or four voices hold the same note, and no other sounds, it's at least as strong
  as the strongest of them alone.
- When two notes meet, one lies on an overtone of the other, and no other sounds, the higher starts
  out at least half as strong as it is alone. That's an octave, a twelfth, two octaves and so on,
  for the first tenth of a second. Such notes aren't exact multiples, so the higher may swell and
  fade as they're held.

A note has only one beginning, so in a fuller chord it serves the first of these that it meets:

1. The same note in another voice.
2. The overtones that it lies on, all together.
3. One higher note that lies on an overtone of its own: the weakest beside that overtone.

Notes that begin together are taken from the lowest up, and overtones of less than an eighth of a
note's strength are ignored. A meeting that isn't served may still weaken or silence the higher
note, with no warning, as when a bass joins two held notes. To serve both, begin them with the bass
or after it.

There are three more limits:

- Strength is steady only over many waves. Over a few, a faint note's can read well above or below
  those bounds.
- So can that of a note within 2 Hz of half the loop's rate, and a doubled one may dip over short
  spans. With four voices and a gap of 216, the first and the last on D#7 dip at times to 0.77 of
  one alone, over a tenth of a second.
- In a rare unison, a note's first pulse may begin one pass of the loop late, which is under a
  quarter of a millisecond. That happens only to a third or fourth voice that joins after a rest of
  exactly 32,768 passes, when the earlier ones couldn't be put quite in step either.

## Jobs

A list of jobs has bitmaps, and jobs that each draw a box, a line, a sprite or a stamp.

    bitmap ball
      .##.
      ####
      .##.
    job floor from 0 by 2   box dark 0 56 128 8    ; x, y, width and height
    job rope  from 0 by 2   line dark 64 0 70 20   ; its two ends
    job ball  from 5 by 6   sprite flip ball 69 21 ; paints only the #s
    job ghost from 9 by 10  stamp ball 20 30       ; paints the #s dark and the dots light

A job may begin once the frame `from` has been shown, and should be done when the frame `by` is.
An ink is `dark`, `light` or `flip`. A shape has to lie wholly on the screen, and a bitmap has to be
listed before the jobs that use it. Jobs may share a name, and no word is reserved.

The most urgent job that may begin is drawn next. Jobs whose rectangles overlap are always painted
in order of `from`, and then as they're listed, so a job counts as being as urgent as any that's to
be painted over it. Ties go in that order too. A late job is still drawn in full. The cycles it
lacked are the drawing cycles between its deadline and its finish.

When a strictly more urgent job may begin, a box, a sprite or a stamp pauses at the end of the row
of pixels that it's on. A line finishes first. A paused job waits like any other, and goes on from
its next row once it's again the most urgent. Each pause costs a gap, and another copy of the job's
code in the cartridge, but not of its bitmap.

## Jobs that repeat

One line can stand for many jobs, such as the steps of a bouncing ball.

    job ball from 0 by 1 sprite flip ball 4 20 every 1 times 640 move 3 -2 bounce 0 11 128 45 erase then squashed

That's from examples/bounce.jobs, which moves all through the example tune. Any shape may be
followed by these parts, in this order. Those in brackets are optional.

    every N times K [move DX DY [bounce X Y W H]] [erase] [then BITMAP...]

| Part | What it does |
|-|-|
| `every`, `times` | The job has K rounds, numbered from 0. Round i has i × N added to its `from` and `by`. N and K are from 1 to 65,535. |
| `move` | Round i is shifted by i × DX and i × DY. DX is from -127 to 127, and DY from -63 to 63. |
| `bounce` | The shape's rectangle is reflected to stay in this area, which has to hold round 0. If its left edge can lie from 10 to 15, then 17 becomes 13, and 8 becomes 12. In a direction with no room, it stays put. The shape is never mirrored. |
| `erase` | Every round but the last has an eraser, with the next round's `from` and `by`. It paints its round's shape again, with flip for flip, light for dark and dark for light. A stamp's eraser is a light box. |
| `then` | A sprite or a stamp uses its own bitmap and then these, in turn, over and over. All must be the same size. Every word after `then` names a bitmap, even `erase`. |

Every round has to be on the screen, and due by frame 65,535. If not, the first that isn't is named.

Each round and each eraser is a job, with its own rectangle, urgency, pauses and row in the report.
They count as listed at their line, as `ball#0`, `ball#0:erase`, `ball#1` and so on. The summary
counts them all, but has one Late line at most for a repeating job. It's for the one that lacked the
most cycles, or the first of those. If several were late, it ends like `, the worst of 14 late`.

A line's rounds share their code, and so do its erasers. Beyond that and its bitmaps, each round,
each eraser and each of their pauses takes 12 bytes, and up to three gaps more than it would if it
were written by hand.

## Another tempo

`--tempo BEATS`, a whole number from 1 to 1000, plays the tune at BEATS in place of its own tempo,
and keeps the jobs in step with it. Each job's `from` and `by` are multiplied by the tune's own
tempo and divided by BEATS. `from` is then rounded down, and `by` up. Going from 150 to 180,
`from 10 by 11` becomes `from 8 by 10`. That goes for each round and eraser separately, so a
repeating job doesn't drift.

The computer is no faster or slower, so hurried jobs may be late. Urgency, lateness, the summary and
the report all go by the new frames. But jobs that come to share a `from` keep the order of their
`from`s as written, so the final picture is the same at any tempo.

Both files have to be right as they're written. It's also a mistake if the tune would now last
beyond frame 65,535, or a job would be due after it. The job's line is given, and if it repeats, its
first such round. The program has to fit in the cartridge at the tempo that's played, but needn't at
the tune's own.

## The computer

The computer runs at 4.8 MHz, with 32 registers of 16 bits and 18 instructions (src/isa.stet). Its
cartridge of 64 KiB holds about 4,000 notes, several hundred jobs, or about 5,400 rounds and
erasers. A program that doesn't fit, with the code for its pauses, is refused. The screen is 128 by
64 pixels, and shows 50 frames a second, numbered from 0. A tune and every deadline must come by
frame 65,535.

The voices take turns with the speaker, and one turn each is a pass of the sound loop. In its turn,
a voice spends 25 cycles on stepping its counter, setting the speaker and perhaps loading its next
note, and then swaps to the drawing for one gap. In a rest, the speaker stays off, and the counter
moves to where the next note should begin.

Each job is compiled to real loops and branches, which are cut into pieces that fill a gap exactly.
The quicker arm of every branch is padded to match the slower. So every row's length is known, and
the tool makes a schedule of the jobs and their pauses before the program runs.

A round or an eraser is a 3-byte call of a subroutine, which loads its frame, job, place, bitmap and
rows from the next 9 bytes of a table. Like the notes and the bitmaps, that table isn't in
program.txt.

## What's proved and what's only tested

A **proved** rule holds for every input. A **checked** one is tested by the tool itself on every
run. A **tested** one has only been tried, mostly against plain models on generated inputs, and so
has anything that isn't listed. The proofs take what a cartridge's bytes mean from src/machine.stet
and src/isa.stet.

| The computer | |
|-|-|
| Checked | The tool's cartridges pass a timing check of their bytes, and every job finishes. |
| **Proved** | In a cartridge that passes, every pass of the sound loop takes exactly the same number of cycles, whichever way its branches go. So does every gap. |
| **Proved** | The computer sets the speaker, paints and finishes jobs just as and when such a cartridge's bytes say. Each instruction has just one spelling in bytes. |
| Tested | The speaker and the screen respond rightly. Running the saved program.bin gives the saved sound, frames and report, and the listing has its code. |
| Tested | The inputs and options are read rightly, and each mistake is named. |

| The sound | |
|-|-|
| **Proved** | Two cartridges that pass set the speaker alike whatever they draw, if they have the same gaps and sound loop, and their voices start alike and load the same notes. |
| Tested | The tool's cartridges for one tune and `--gap` meet those conditions, so the sound is the same whatever is drawn. |
| **Proved** | Choosing where a note's wave begins leaves its pitch, pulse, start and end in the score as they were. |
| Tested | The cartridge plays that score at the nearest pitches that it can, and on time but for the rare unison above. A lone note is heard at its reported pitch. |
| Tested | Unisons, and notes on overtones up to the 24th, are as strong as "Notes that meet" says, apart from the thump with which a low note begins. They take no more bytes. |

| The drawing | |
|-|-|
| **Proved** | The schedule has each row of each job once, from top to bottom, and keeps overlapping rectangles in order. In it, a job that may begin waits for at most one row, or one line, of less urgent ones. |
| Tested | The schedule is given each job's real frames, order, rectangle, rows and timing, and works out its urgency rightly. It takes the most urgent first, never early or after idling, and pauses only for a more urgent one. |
| Tested | The cartridge follows the schedule. Each job paints the right pixels once each, and then signals once that it's done. The final picture is as if none were hurried. |
| **Proved** | A job's finish is a cycle at which it signaled. It's late exactly when that's after its deadline, and then it lacked just the cycles spent drawing in between, which are at least one. |
| Tested | The summary and the report give those numbers. |

| Repeats and tempo | |
|-|-|
| **Proved** | A repeating job has the right rounds and erasers, in order, each with the right rectangle and frames. If it bounces, they all stay in its area. |
| Tested | They have the right names, and paint what they would if written by hand. Each, and each pause, takes 12 bytes and at most three more gaps. |
| **Proved** | With `--tempo`, each job's `from` is less than a frame before its place in the music, and its `by` less than a frame after. Rounding keeps the order of the `from`s, and at the tune's own tempo it changes no job. |
| Tested | At another tempo, the final picture is the same, the sound is that of a file with that tempo, and a tune that's now too long is refused. At the tune's own, no byte changes. |
| **Proved** | The searches for a round that's off the screen, and for a job or a round that's due too late at either tempo, find one exactly when there is one, and give its job's first. |

`stet prove` checks the proofs, and `stet test --scripts` runs the tests. The tests of each rule are
in src/rules, those of a module are beside it, and the scripts in test/ run the built tool.
