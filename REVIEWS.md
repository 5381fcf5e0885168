# Reviews

## 2027-01-09, at 650d5f5

### Bug: two voices on the same note can silence it, or play it an octave up
With no jobs and no options:

    voice a 50
    voice b 50
    a A4 - - - C5 - - - - - - -
    b E4 - - - C5 - - - - - - -

**The right answer:** C5 is heard from 0.5 s to the end. Rule 5 in NOTES.md says that "a note that's
accepted can be heard at that pitch", and ending in unison is ordinary music.

**What it did:** the C5 is all but missing from sound.wav, which has a faint noise in its place.
There's no warning. It exits with 0, says `4 notes measured, the worst -0.9 cents (C5 in a)`, and
reports both C5s at 523 Hz. These are the amplitudes in the WAV's samples 30,000 to 60,000:

| Input | At 523 Hz | Heard as |
|-|-|-|
| As above, with a rest for b's C5 | about 6,900 | C5 |
| As above | about 45, which is 44 dB less | Nearly nothing |
| As above, with both pulses 25 | about 30, with 7,000 at 1,046 Hz | C6, though the report says C5 |
| As above, with `--tempo 121` | about 13,600 | C5 |

I tried 196 pairs of opening notes before that C5. In 19 of them the two voices together had less
than a quarter of one voice's amplitude, and in 5 less than a tenth. It also happens when one voice
joins another: `a C5 - - - - - - - - - - -` with `b . . . . C5 - - - - - - -` all but stops as b
comes in.

README.md says only that a note "played alone" is tested. If the owner wants this as part of the
beeper's character, then rule 5 has to say so, and README.md should warn of it.

### What else I tried, and found right
- About 30,000 generated shows, at gaps from 16 to 255 and at their own and other tempos, with 1.1
  million jobs, rounds and erasers, 150,000 of them late, and 30,000 pauses. I ran each program.bin
  on an emulator of my own, and compared it with a model written from README.md: each pixel and its
  order, the wait for less urgent rows, the speaker's pace, every frame of the GIF, the final
  picture, the report's pitches and jobs, and the Late lines. Another 2,000 lists were refused at
  the right line and round.
- The last frame, and the step or frame beyond it, for a slowed tune and a slowed job. Odd, missing
  and repeated values of `--tempo`.
- Empty files, a last line with no ending, a byte order mark, all three line endings, control
  characters and wide letters in names, swapped files, and inputs from pipes.
- An input that's also an output, by name and through both kinds of link. Four runs into one folder.
- The largest inputs: 5,100 full-screen stamps (7 s, the slowest), 65,539 frames, 100,000 bitmaps,
  500,000 jobs and 3 million notes. The last two are refused in under a second.

The owner has already accepted the other gaps that README.md and NOTES.md name and that a user could
meet: the pitch of very short notes, a sprite's dots, and files that are replaced one by one.

### What's called proved
In a scratch copy, I made three slips together, and all 92 claims were still proved: the notes were
timed by the tune's own tempo under `--tempo`, retiming turned each shape into a box, and the
schedule was given the wrong rectangles. README.md now says that those parts are only tested.
