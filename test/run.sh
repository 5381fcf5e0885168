#!/bin/sh
# Tries the built program, $PROGRAM, in an empty folder.
set -e

printf 'tempo 60\nvoice v 50\nv A4 - - -\n' > tune
"$PROGRAM" tune --out one
test "$(wc -c < one/sound.wav)" -eq 96044

"$PROGRAM" --help | grep -q usage
