#!/bin/sh
# Has the built program, $PROGRAM, save reports among real links and pipes, and stops it as it saves.
set -eu

"$PROGRAM" report --help | grep -q -e '--out FILE'

"$PROGRAM" invent --out saga
"$PROGRAM" report saga/base.txt saga/copies/*.txt > printed
cksum saga/base.txt saga/copies/* > sums

# Takes FILE, the reason that's expected, and any more copies.
expect_refused() {
  file=$1 reason=$2 code=0
  shift 2
  "$PROGRAM" report --out "$file" saga/base.txt saga/copies/A.txt "$@" > out 2> errors || code=$?
  [ "$code" = 1 ]
  [ ! -s out ]
  grep -F "$file" errors | grep -q "$reason"
}

# No name for a manuscript lets a report replace it.
ln -s saga/base.txt soft
ln saga/copies/A.txt hard
ln -s saga/copies shelf
for name in soft hard shelf/A.txt shelf/../base.txt "$PWD/saga/base.txt"; do
  expect_refused "$name" 'one of the inputs'
done

ln -s saga/copies/B.txt B.txt
expect_refused saga/copies/B.txt 'one of the inputs' B.txt
expect_refused saga/copies/B.txt 'one of the inputs' /dev/stdin < B.txt
expect_refused nowhere/../saga/base.txt 'no such file'

# Nor is a manuscript replaced that the run doesn't read.
ln saga/copies/C.txt C.txt
for name in saga/copies/B.txt shelf/B.txt B.txt C.txt; do
  expect_refused "$name" "doesn't start like a report"
done

cksum saga/base.txt saga/copies/* | cmp - sums

# For a link into a missing folder, there's just the one line.
ln -s gone/latest.txt dangling
ln -s "$PWD/dangling" chained
for name in dangling chained; do
  expect_refused "$name" 'no such file'
  echo "collate: \"$name\": no such file or folder" | cmp - errors
done

mkfifo queue
expect_refused queue 'a pipe'
[ -p queue ]

# A write fails in the middle of the report.
mkdir reports
echo 'Base: old, 1 word in 1 passage' | tee old > reports/latest.txt
(ulimit -f 200; expect_refused reports/latest.txt 'too large' saga/copies/[B-L].txt)
cmp old reports/latest.txt
[ "$(ls -A reports)" = latest.txt ]

# A link stays, and the file that it leads to keeps its permissions.
chmod 640 reports/latest.txt
ln -s reports/latest.txt latest
"$PROGRAM" report --out latest saga/base.txt saga/copies/*.txt
[ -L latest ]
cmp printed reports/latest.txt
ls -l reports/latest.txt | grep -q '^-rw-r-----'

for pause in 0.004 0.006 0.008 0.01 0.012 0.015 0.02 0.03; do
  cp old reports/latest.txt
  "$PROGRAM" report --out reports/latest.txt saga/base.txt saga/copies/*.txt &
  sleep "$pause"
  kill -KILL $! 2> errors || true  # It may have ended already.
  wait $! || [ $? = 137 ]
  cmp -s old reports/latest.txt || cmp printed reports/latest.txt
done
