# Notes

## Open questions
- May a note's first pulse begin one pass of the loop late, to keep rule 12? That's under a quarter
  of a millisecond. It happens only to a third or fourth voice that joins a unison after a rest of
  exactly 32,768 passes, when the earlier ones couldn't be put quite in step either. The other ways
  out are a larger program or a weaker note.
- Is rule 12 meant over short spans for a note within 2 Hz of half the loop's rate? Such a note
  beats against its own image. With four voices and a gap of 216, the first and the last on D#7 dip
  at times to 0.77 of one alone, over a tenth of a second. It's left so.

## Rules that must always hold
1. Every path through the sound loop takes exactly the same number of cycles.
2. Drawing never changes a note's pitch: a tune sounds the same whatever is drawn, and however often
   it pauses or repeats.
3. Every late job is reported with the cycles it lacked, and no job that was on time is called late.
   That includes each round and eraser in report.txt, though the summary names only a line's worst.
4. Every job is drawn in full, however late, and hurrying one never changes the final picture.
   Nor does `--tempo`. However often a job pauses, it paints each of its pixels exactly once.
5. A note is as near to its pitch as the voice's counter allows, and the error that's reported is
   the one that came out of the speaker. A note that's accepted can be heard at that pitch, unless
   it's on an overtone that has since drifted against it, or in a meeting that couldn't be served.
6. A job that may begin never waits for more than one row, or one line, of a less urgent job.
7. A repeating job paints just what its rounds and erasers would if written by hand, and leaves the
   same final picture.
8. Beyond a fixed cost for its line, each round, each eraser and each of their pauses takes at most
   12 bytes of the cartridge. A list with no repeating job pays nothing for them, in bytes or time.
9. At any `--tempo`, every job, round and eraser may begin within one frame of its place in the
   music, however long the show.
10. With `--tempo`, the tune sounds just as it would if its file gave that tempo.
11. `--tempo` with the tune's own tempo changes no byte of the summary or the five files.
12. Doubling a note in another voice never makes it weaker, when nothing else sounds.
13. When just two notes meet, and one is on the other's overtone, the higher starts out at least
    half as strong as it is alone.

## Other rules
- A note stops an eighth of a step early, so that a repeated note is heard twice.
- A note's nearest pitch is the nearest in Hz, which isn't always the nearest in cents.
- A note's pulse is widened if its voice's counter could step over it.
- A note lies on an overtone if it's within about a quarter tone of it.
- A note that meets no other begins where in its wave it would alone, as nearly as its rest allows.
  Where a note begins can move its measured pitch, and decide whether one of under two waves is too
  short to measure.
- A note is refused if it's below C0, however it's spelled. So is one that's above the speaker's
  9,000 Hz or half of the loop's rate, and a program that doesn't fit in a cartridge. Nothing is
  saved after a refusal.
- A pitch is measured from the first and last waves that begin in the note, so it can be off by one
  pass of the loop over that span. A note in which fewer than two waves begin is reported as too
  short. Any other keeps its measured pitch, however few waves it has.
- The report counts a voice's steps from 0.
- The run lasts until the tune has ended and every job has been seen finished. If the drawing takes
  longer, the sound ends with silence.
- The screen starts light, and has no second buffer, so a frame may show a job half drawn.
- Each job starts in a fresh gap, and is done when it signals so, which is after it has been over
  every pixel of its shape. That includes a sprite's dots, and may take one more gap.
- A job draws at least one row each time that it starts or goes on, and never pauses in its last.
- A paused job is still one job in the summary and the report, and is done after its last row.
- The code for a job's pauses has to fit in the cartridge too, or the program is refused. A job that
  doesn't pause has no such code.
- The cycles that a job lacked are all the drawing cycles between its deadline and its finish,
  whichever job they went to.
- A line of a tune or a list of jobs ends with LF, CR LF or CR alone, in any mix. Each counts as one
  line in line numbers.
- A bitmap has to be listed before the jobs that use it. Jobs may share a name, and two repeating
  jobs that do still get a Late line each.
- No word is reserved. Every word after `then` names a bitmap, even `erase`. Each is checked, even
  if there are too few rounds to use it, but only those that are used are stored.
- A mistake in a line is reported even if the list is also too large. So is a job that `--tempo`
  makes due too late. If there are several of those, the first in the list is named, and if the
  tune would last too long as well, the tune is.
- The program has to fit in the cartridge at the tempo that's played, but needn't at the tune's own.
- A count of late jobs has no commas, in the Drawing line and in `the worst of 1400 late` alike.
- The output folder is made if it's missing. Earlier outputs are replaced, but an input never is.
- Each saved file is replaced whole, but one by one, so a run that's stopped or that fails to write
  can leave a new program.bin beside an old report.
