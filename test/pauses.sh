#!/bin/sh
# A cartridge full of scenery, which has to give way to an urgent dot in every frame.
set -e

printf 'tempo 2\nvoice v 50\nv A4 C5\n' > tune
awk 'BEGIN {
  for (j = 0; j < 200; j++) print "job sky from 0 by 65535 box flip 0 0 127 64"
  for (f = 1; f <= 370; f++) print "job dot from " f " by " f + 1 " box flip 127 0 1 1"
}' > jobs

"$PROGRAM" tune jobs --out out > summary
grep -q '^Drawing  570 jobs, 0 late' summary
test "$(wc -c < out/program.bin)" -gt 64000

# The tune outlasts the drawing, so the sounds can be compared whole.
"$PROGRAM" tune --out alone > /dev/null
cmp out/sound.wav alone/sound.wav
