#!/bin/sh
# Tries the built program, $PROGRAM, on a few small files. It runs in an empty folder.
set -eu

printf 'Ketil rode north.\n' > base.txt
printf 'Ketil rowed north.\n' > A.txt
"$PROGRAM" report base.txt A.txt > out
grep -qx '  1.2  *"rode"] "rowed" A' out

# A copy may come through a pipe.
cat A.txt | "$PROGRAM" report base.txt /dev/stdin | grep -qx '  1.2  *"rode"] "rowed" stdin'

"$PROGRAM" --help | grep -q usage

# A pipe can't be both the base and a copy, since nothing would be left of it for the copy.
code=0
cat base.txt | "$PROGRAM" report /dev/stdin /dev/stdin A.txt > out || code=$?
[ "$code" = 2 ]
[ ! -s out ]
