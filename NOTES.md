# Notes

## Open questions
- SPEC.md doesn't define "the cycles it lacked". Here they're the drawing cycles between a job's
  deadline and its finish, so they include any spent on jobs that were ahead of it, and leave out
  those spent on sound.
- SPEC.md doesn't say in which order jobs are drawn. Here the most urgent goes first, and a job
  that has begun is never interrupted.

## Rules that must always hold
1. Every path through the sound loop takes exactly the same number of cycles.
2. Drawing never changes a note's pitch: a tune sounds the same whatever is drawn.
3. Every late job is reported with the cycles it lacked, and no job that was on time is called late.
4. Every job is drawn in full, however late, and hurrying one never changes the final picture.
5. A note is as near to its pitch as the voice's counter allows, and the error that's reported is
   the one that came out of the speaker.
