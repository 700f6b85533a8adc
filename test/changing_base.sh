#!/bin/sh
# Edits a base while the built program, $PROGRAM, is reading it. A simulated disk can read a whole
# file in one step, so this takes a real one, and a base that's slow to read.
set -eu

: > A.txt
for pause in 0.002 0.005 0.01 0.02 0.04; do
  { printf 'rowed'; head -c 50000000 /dev/zero | tr '\0' ' '; } > base.txt
  "$PROGRAM" report base.txt A.txt > out &
  sleep "$pause"
  printf 'raced' 1<> base.txt
  printf 'north' >> base.txt
  wait $!

  # The file has held these three texts, and never "rowed north".
  grep -Eq '"(rowed|raced|raced north)"\] omitted A' out || { cat out; exit 1; }
done
