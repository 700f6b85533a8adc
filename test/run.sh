#!/bin/sh
# Tries the built program, $PROGRAM, on a few small files. It runs in an empty folder.
set -eu

printf 'Ketil rode north.\n' > base.txt
"$PROGRAM" report base.txt > out
echo '3 words in 1 passage' | diff - out

"$PROGRAM" --help | grep -q usage
