#!/bin/sh
# Tries the built program, $PROGRAM, on a few small files. It runs in an empty folder.
set -eu

printf 'Ketil rode north.\n' > base.txt
printf 'Ketil rowed north.\n' > A.txt
"$PROGRAM" report base.txt A.txt > out
grep -qx '  1.2  *"rode"] "rowed" A' out

"$PROGRAM" --help | grep -q usage
