# Notes

## Open questions
- SPEC.md doesn't define "the cycles it lacked". Here they're the drawing cycles between a job's
  deadline and its finish, so they include any spent on jobs that were ahead of it, and leave out
  those spent on sound.
- SPEC.md doesn't say in which order jobs are drawn. Here the most urgent goes first, and a job
  that has begun is never interrupted. So a 128 by 60 stamp `from 0 by 100` makes a small box
  `from 1 by 2` two frames late, though both could be on time. Should a job wait for an urgent one?
- Is a job late if it's whole on the screen at its deadline, but its code hasn't ended? Here it is.
  A sprite's dots take as long as its #s, so a full-screen sprite with only its top row set is whole
  in frame 1, and done in frame 4. The alternative is to count up to the last pixel that's painted.
- Should a note with very few waves get a measured pitch? Here it does, and that can be far from
  the pitch that it would have if it were held: at tempo 1000, with four voices and a gap of 255, a
  one-step D3 can read -47.5 cents, and a long one -0.2. The alternative is to call it too short.
- Should a run that's stopped, or that fails to write, keep all of the earlier outputs? Here each
  file is replaced whole, but one by one, so a new program.bin can be left beside an old report.

## Rules that must always hold
1. Every path through the sound loop takes exactly the same number of cycles.
2. Drawing never changes a note's pitch: a tune sounds the same whatever is drawn.
3. Every late job is reported with the cycles it lacked, and no job that was on time is called late.
4. Every job is drawn in full, however late, and hurrying one never changes the final picture.
5. A note is as near to its pitch as the voice's counter allows, and the error that's reported is
   the one that came out of the speaker. A note that's accepted can be heard at that pitch.

## Other rules
- A note stops an eighth of a step early, so that a repeated note is heard twice.
- A note's pulse is widened if its voice's counter could step over it.
- A note is refused if it's above the speaker's 9,000 Hz or half of the loop's rate, and so is a
  program that doesn't fit in a cartridge. Nothing is saved after a refusal.
- A pitch is measured from the first and last waves that begin in the note, so it can be off by one
  pass of the loop over that span. A note in which fewer than two waves begin is reported as too
  short.
- The report counts a voice's steps from 0.
- The run lasts until the tune has ended and every job has been seen finished. If the drawing takes
  longer, the sound ends with silence.
- The screen starts light, and has no second buffer, so a frame may show a job half drawn.
- Each job starts in a fresh gap, and is done when it signals so, which is after it has been over
  every pixel of its shape. That includes a sprite's dots, and may take one more gap.
- A line of a tune or a list of jobs ends with LF or CR LF. A CR alone counts as a space.
- A bitmap has to be listed before the jobs that use it. Jobs may share a name.
- The output folder is made if it's missing. Earlier outputs are replaced, but an input never is.
