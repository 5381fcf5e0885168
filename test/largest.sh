#!/bin/sh
# The longest tune, in four voices, with a cartridge full of the largest jobs, all late.
set -e

awk 'BEGIN {
  print "tempo 50"
  for (v = 0; v < 4; v++) {
    printf "voice v%d 25\nv%d", v, v
    for (s = 0; s < 4369; s++) printf " %s", s % 20 ? "-" : "A" (v + 2)
    print ""
  }
}' > tune
awk 'BEGIN { for (j = 0; j < 434; j++) print "job j from 65534 by 65535 box flip 0 0 128 64" }' > jobs

"$PROGRAM" tune jobs --out out > summary
grep -q '^Pitch    876 notes measured' summary
grep -q '^Drawing  434 jobs, 434 late' summary

# Each job takes 2,817 gaps, a frame has 1,500, and the last job is done 4 cycles into a gap.
lacked=$(((434 * 2817 - 1 - 1500) * 39 + 4))
tail -n 1 out/report.txt | grep -q " $lacked\$"
