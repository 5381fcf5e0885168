#!/bin/sh
# The example that moves, a cartridge that's full of rounds, and a list of far too many.
set -e
examples="$(dirname "$0")/../examples"

"$PROGRAM" "$examples/pedlars.tune" "$examples/bounce.jobs" --out show > summary
grep -q 'run for 641 frames' summary
grep -q '^Drawing  2,175 jobs, 0 late' summary

# The last round is seen a frame after the tune ends. Until then, the samples are the same.
"$PROGRAM" "$examples/pedlars.tune" --out alone > /dev/null
cmp -i 44 -n $((640 * 960 * 2)) show/sound.wav alone/sound.wav

# The sky falls ever further behind, and gives way to the dot for as long as that's more urgent.
printf 'voice v 50\nv A4\n' > tune
cat > jobs <<END
job sky from 0 by 500 box flip 0 0 127 64 every 1 times 1500
job dot from 0 by 1 box flip 127 0 1 1 every 1 times 1400 move 0 5 bounce 127 0 1 64 erase
END
"$PROGRAM" tune jobs --out out > summary
test "$(wc -c < out/program.bin)" -gt 64000
test "$(grep -c '^Late' summary)" -eq 2
late=$(grep -c '^[a-z]*#.* [0-9]*[0-9]$' out/report.txt)
grep -q "^Drawing  4,299 jobs, $late late" summary

# These are 13 billion rounds and erasers.
awk 'BEGIN {
  for (j = 0; j < 100000; j++)
    print "job j from 0 by 1 box flip 0 0 1 1 every 1 times 65535 move 1 1 bounce 0 0 9 9 erase"
}' > jobs
status=0
timeout 20 "$PROGRAM" tune jobs --out none 2> message || status=$?
test $status -eq 1
grep -q "doesn't fit in a cartridge" message
test ! -e none
