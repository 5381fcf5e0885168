# Reviews

Both bugs below, and `Cb0`, have since been fixed. README.md has the rules, under "Notes that meet".

## 2027-01-09, at 650d5f5

### Bug: two voices on the same note can silence it, or play it an octave up
With no jobs and no options:

    voice a 50
    voice b 50
    a A4 - - - C5 - - - - - - -
    b E4 - - - C5 - - - - - - -

**The right answer:** C5 is heard from 0.5 s to the end. Rule 5 in NOTES.md says that "a note that's
accepted can be heard at that pitch", and ending in unison is ordinary music.

**What it did:** the C5 is all but missing from sound.wav, which has a faint noise in its place.
There's no warning. It exits with 0, says `4 notes measured, the worst -0.9 cents (C5 in a)`, and
reports both C5s at 523 Hz. These are the amplitudes in the WAV's samples 30,000 to 60,000:

| Input | At 523 Hz | Heard as |
|-|-|-|
| As above, with a rest for b's C5 | about 6,900 | C5 |
| As above | about 45, which is 44 dB less | Nearly nothing |
| As above, with both pulses 25 | about 30, with 7,000 at 1,046 Hz | C6, though the report says C5 |
| As above, with `--tempo 121` | about 13,600 | C5 |

I tried 196 pairs of opening notes before that C5. In 19 of them the two voices together had less
than a quarter of one voice's amplitude, and in 5 less than a tenth. It also happens when one voice
joins another: `a C5 - - - - - - - - - - -` with `b . . . . C5 - - - - - - -` all but stops as b
comes in.

README.md says only that a note "played alone" is tested. If the owner wants this as part of the
beeper's character, then rule 5 has to say so, and README.md should warn of it.

### What else I tried, and found right
- About 30,000 generated shows, at gaps from 16 to 255 and at their own and other tempos, with 1.1
  million jobs, rounds and erasers, 150,000 of them late, and 30,000 pauses. I ran each program.bin
  on an emulator of my own, and compared it with a model written from README.md: each pixel and its
  order, the wait for less urgent rows, the speaker's pace, every frame of the GIF, the final
  picture, the report's pitches and jobs, and the Late lines. Another 2,000 lists were refused at
  the right line and round.
- The last frame, and the step or frame beyond it, for a slowed tune and a slowed job. Odd, missing
  and repeated values of `--tempo`.
- Empty files, a last line with no ending, a byte order mark, all three line endings, control
  characters and wide letters in names, swapped files, and inputs from pipes.
- An input that's also an output, by name and through both kinds of link. Four runs into one folder.
- The largest inputs: 5,100 full-screen stamps (7 s, the slowest), 65,539 frames, 100,000 bitmaps,
  500,000 jobs and 3 million notes. The last two are refused in under a second.

The owner has already accepted the other gaps that README.md and NOTES.md name and that a user could
meet: the pitch of very short notes, a sprite's dots, and files that are replaced one by one.

### What's called proved
In a scratch copy, I made three slips together, and all 92 claims were still proved: the notes were
timed by the tune's own tempo under `--tempo`, retiming turned each shape into a box, and the
schedule was given the wrong rectangles. README.md now says that those parts are only tested.

## 2027-01-09, at 2ee92b1

### Bug: a voice can also cancel a different note, such as the one an octave above it
This is a wider form of the bug above, which is still open. README.md warns only of "two voices on
the same note", and a fix for unisons alone would leave this. With no jobs and no options:

    voice lead 12
    voice bass 12
    lead E5 - - - C5 - - - - - - -
    bass A3 - - - C4 - - - - - - -

**The right answer:** C5 sounds over the C4 from 0.5 s to the end. Rule 5 in NOTES.md says that "a
note that's accepted can be heard at that pitch", and ending on an octave is ordinary music.

**What it did:** sound.wav has almost nothing at C5, and its loudest tone is C6. That's 23 dB less
at C5 than the lead gives alone, and even the bass alone gives more. There's no warning. It exits
with 0, and reports the C5 at 522.98 Hz. These are the amplitudes in samples 30,000 to 60,000:

| Input | C4, 261 Hz | C5, 523 Hz | C6, 1,046 Hz |
|-|-|-|-|
| As above, with a rest for the C4 | 3 | 2,579 | 2,398 |
| As above, with a rest for the C5 | 2,574 | 2,396 | 1,748 |
| As above | 2,574 | **190** | 4,145 |
| As above, with `--tempo 121` | 2,574 | 1,721 | 3,190 |

It depends on the pulses, and on the notes that came before. I tried 98 pairs of opening notes for
each row below. The last column counts those that left under a quarter of the lead's amplitude.

| Lead's note and pulse | Bass's | Lead alone | The weakest, and what came before | Under a quarter |
|-|-|-|-|-|
| C5, 17 | C4, 25 | 3,567 | 80, after B4 and A3 | 7 |
| C5, 12 | C4, 12 | 2,579 | 190, after E5 and A3 | 7 |
| G5, 12 | C4, 50 | 2,580 | 486, after A4 and F3 | 3 |
| C6, 6 | C4, 12 | 1,312 | 296, after E5 and G3 | 2 |
| C5, 25 | C4, 25 | 4,954 | 1,519, after C5 and C3 | 0 |

If the owner wants this as part of the beeper's character, then rule 5 and README.md's warning have
to cover any note that lies on another's overtone.

### What else I tried, and found right
I looked mostly at the sound, the listing, full cartridges and the files.
- 3,000 generated shows. I ran the text of each program.txt on an emulator of my own. Its bytes and
  its column of cycles were right at every instruction that ran, and it gave the report's jobs and
  every frame of the GIF, as Go's decoder reads it. No WAV clipped.
- 39 cartridges of 65,535 or 65,536 bytes, checked in the same way. Each was refused with two more.
- 2,116 lone notes, mostly from C8 up, at mixed pulses, gaps and numbers of voices. No overtone that
  the loop folds below a note was as loud as the note.
- A note at the end of the longest tune, at four tempos. It began within two samples of its time.
- A run of 96,225 frames, with a GIF of 90 MB, which took 9 s. Killing it left each file whole, and
  the next run cleared its hidden file away.
- An `--out` that's empty, a file, a link, a broken link or not UTF-8. A folder or a pipe in an
  output's place, a limit on file size, a full or closed standard output, and an input that's an
  output by way of /dev/stdin.
- Voices named `A4`, `|` and `-`, bitmaps named `#` and `job`, a tune with no steps, files that are
  doubled or joined, and outputs given as inputs.

Three things that I don't count as bugs:
- `Cb0` is accepted, though README.md says that notes begin at C0. Its error is reported.
- A file that isn't UTF-8 is refused with 2, even if the odd byte is in a comment.
- An output that's a link to somewhere outside its folder is refused with 2, but the message speaks
  of package.stet, which a user can't act on.
