#!/bin/sh
# The examples at other tempos, and the most that can be hurried, slowed or refused.
set -e
examples="$(dirname "$0")/../examples"

for jobs in stage bounce; do
  "$PROGRAM" "$examples/pedlars.tune" "$examples/$jobs.jobs" --out plain > plain.txt
  "$PROGRAM" "$examples/pedlars.tune" "$examples/$jobs.jobs" --out own --tempo 150 > own.txt
  cmp plain.txt own.txt
  diff -r plain own
done

# The stage now ends before the tune, so the sounds can be compared whole.
"$PROGRAM" "$examples/pedlars.tune" "$examples/stage.jobs" --out fast --tempo 180 > summary
grep -q 'run for 534 frames' summary
sed 's/^tempo 150/tempo 180/' "$examples/pedlars.tune" > tune
"$PROGRAM" tune --out alone > /dev/null
cmp fast/sound.wav alone/sound.wav

# A cartridge full of rounds and erasers is hurried into 65 frames.
printf 'tempo 1\nvoice v 50\nv A4\n' > tune
echo 'job j from 0 by 1 box flip 0 0 8 8 every 24 times 2700 move 3 2 bounce 0 0 128 64 erase' > jobs
"$PROGRAM" tune jobs --out out --tempo 1000 > summary
grep -q '^Drawing  5,399 jobs' summary
tail -n 1 out/report.txt | grep -q '^j#2699  *1  *64  *65 '

# These rounds are slowed until the last is due in the last frame.
printf 'tempo 17\nvoice v 50\nv A4\n' > tune
echo 'job j from 0 by 1 box flip 0 0 1 1 every 1 times 3855' > jobs
"$PROGRAM" tune jobs --out out --tempo 1 > summary
grep -q '^Drawing  3,855 jobs, 0 late' summary
tail -n 1 out/report.txt | grep -q '^j#3854  *1  *65518  *65535  *65519 '

# These are 770 million rounds and erasers, and only the very last is due too late.
awk 'BEGIN {
  for (j = 1; j <= 100000; j++)
    print "job j from 0 by 1 box flip 0 0 1 1 every 1 times " (j < 100000 ? 3855 : 3856) " erase"
}' > jobs
status=0
timeout 20 "$PROGRAM" tune jobs --out none --tempo 1 2> message || status=$?
test $status -eq 1
grep -q 'jobs:100000: at tempo 1, j#3855 is due after frame 65535' message
test ! -e none
