#!/bin/sh
# Tries the built program, $PROGRAM, on the example. It runs in an empty folder.
set -e
examples="$(dirname "$0")/../examples"

"$PROGRAM" "$examples/pedlars.tune" "$examples/stage.jobs" --out show > summary
grep -q '^Loop     192 cycles on every path' summary
grep -q '^Drawing  91 jobs, 2 late' summary
grep -q '^Late     flash (line 179) lacked 51,328 cycles' summary
test "$(wc -c < show/sound.wav)" -eq $((44 + 640 * 960 * 2))

# These pin the example's five files. Renew them only for a change that's meant to alter those.
(cd show && cksum frames.gif program.bin program.txt report.txt sound.wav) > sums
diff sums - <<EOF
505697971 33508 frames.gif
353062804 14214 program.bin
3225634554 173086 program.txt
3859974600 11475 report.txt
3718370388 1228844 sound.wav
EOF

# The drawing leaves no trace in the sound.
"$PROGRAM" "$examples/pedlars.tune" --out alone > /dev/null
cmp show/sound.wav alone/sound.wav

"$PROGRAM" --help | grep -q usage
