# Notes

## Rules that must always hold
1. Every path through the sound loop takes exactly the same number of cycles.
2. Drawing never changes a note's pitch: a tune sounds the same whatever is drawn, and however often
   it pauses or repeats. With `--tempo`, it sounds just as it would if its file gave that tempo.
3. Every late job is reported with the cycles it lacked, and no job that was on time is called late.
   That includes each round and eraser in report.txt, though the summary names only a line's worst.
4. Every job is drawn in full, however late, and paints each of its pixels exactly once, however
   often it pauses. A repeating job paints just what its rounds and erasers would if written by
   hand. Neither hurrying a job, nor repeating it, nor `--tempo` changes the final picture.
5. A note is as near to its pitch as the voice's counter allows, and the error that's reported is
   the one that came out of the speaker. A note that's accepted can be heard at that pitch, unless
   it's on an overtone that has since drifted against it, or in a meeting that couldn't be served.
6. A job that may begin never waits for more than one row, or one line, of a less urgent job.
7. Beyond a fixed cost for its line, each round, each eraser and each of their pauses takes at most
   12 bytes of the cartridge.
8. At any `--tempo`, every job, round and eraser may begin within one frame of its place in the
   music, however long the show. At the tune's own, no byte of the summary or the five files changes.
9. Doubling a note in another voice never makes it weaker, when nothing else sounds. But a note
   within 2 Hz of half the loop's rate may dip over short spans.
10. When just two notes meet, and one is on the other's overtone, the higher starts out at least
    half as strong as it is alone.

## Other rules
- A note stops an eighth of a step early, so that a repeated note is heard twice.
- A note's nearest pitch is the nearest in Hz, which isn't always the nearest in cents.
- A note's pulse is widened if its voice's counter could step over it.
- A note lies on an overtone if it's within about a quarter tone of it.
- A note that meets no other begins where in its wave it would alone, as nearly as its rest allows.
  Where a note begins can move its measured pitch, and decide whether one of under two waves is too
  short to measure.
- A pitch is measured from the first and last waves that begin in the note, so it can be off by one
  pass of the loop over that span. A note is reported as too short just if fewer than two waves
  begin in it.
- The report counts a voice's steps from 0.
- The run lasts until the tune has ended and every job has been seen finished. If the drawing takes
  longer, the sound ends with silence.
- The screen starts light, and has no second buffer, so a frame may show a job half drawn.
- Each job starts in a fresh gap, and is done when it signals so, which is after it has been over
  every pixel of its shape. That includes a sprite's dots, and may take one more gap.
- A job draws at least one row each time that it starts or goes on, and never pauses in its last.
- A paused job is still one job in the summary and the report, and is done after its last row.
- The cycles that a job lacked include those that went to other jobs.
- Two repeating jobs that share a name still get a Late line each.
- Each bitmap that's named after `then` is checked, even if there are too few rounds to use it, but
  only those that are used are stored.
- A mistake in a line is reported even if the list is also too large. So is a job that `--tempo`
  makes due too late. If there are several of those, the first in the list is named, and if the
  tune would last too long as well, the tune is.
- A count of late jobs has no commas, in the Drawing line and in `the worst of 1400 late` alike.
- Each saved file is replaced whole, but one by one, so a run that's stopped or that fails to write
  can leave a new program.bin beside an old report.
