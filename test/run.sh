#!/bin/sh
# Tries the built program, $PROGRAM, on a real disk. It runs in an empty folder.
set -eu

"$PROGRAM" init store --keep 100 --seed 7
"$PROGRAM" stats store | grep -q '^keep.100$'
