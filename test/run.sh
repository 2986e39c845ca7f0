#!/bin/sh
# Plays the built program, $PROGRAM, through pipes. It runs in an empty folder.
set -eu

yes wait | head -n 12 | "$PROGRAM" --seed 1 > out
grep -q 'the driver wins!' out

# One enormous line is only a mistyped command.
head -c 50000000 /dev/zero | tr '\0' x | "$PROGRAM" --seed 1 > out
grep -q "I don't understand" out
