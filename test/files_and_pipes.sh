#!/bin/sh
# Tries the built program, $PROGRAM, on real files and pipes. It runs in an empty folder.
set -eu

printf 'P2 2 2 9  0 3  6 9\n' > picture.pgm
"$PROGRAM" picture.pgm --sets 2 > plan
test "$(grep -cv '^#' plan)" = 110
cat picture.pgm | "$PROGRAM" - --sets 2 | cmp - plan
"$PROGRAM" --help | grep -q usage

# A preview has 16 pixels for each cell, and is itself a picture that the program accepts.
"$PROGRAM" picture.pgm --sets 1 --preview > preview.pgm
test "$(head -n 2 preview.pgm | tr '\n' ' ')" = 'P5 160 176 '
"$PROGRAM" preview.pgm --sets 1 > plan

# A binary picture is read in bands from a file, and whole from a pipe.
"$PROGRAM" --sets 100 --preview > large.pgm
"$PROGRAM" large.pgm --sets 30 > plan
"$PROGRAM" - --sets 30 < large.pgm | cmp - plan
cat large.pgm | "$PROGRAM" - --sets 30 | cmp - plan
mkfifo pipe
cat large.pgm > pipe &
"$PROGRAM" pipe --sets 30 | cmp - plan
