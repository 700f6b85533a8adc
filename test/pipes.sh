#!/bin/sh
# Gives the built program, $PROGRAM, pipes in every place on its command line and by several names.
# Each pipe has to be collated as its text would be in a file, unless it's named twice.
set -eu

printf 'Ketil rode north.\n' > first.txt
printf 'Ketil rowed north.\n' > second.txt
printf 'Ketil rode south again.\n' > plain.txt

# Standard input has the first text, and descriptor 3 has the second.
names="/dev/stdin /dev/fd/0 /dev/fd/3 plain.txt"

# The same names, without their folders, lead to ordinary files here.
mkdir files
cp first.txt files/stdin
cp first.txt files/0
cp second.txt files/3
cp plain.txt files

try() {
  code=0
  cat second.txt | { cat first.txt | "$PROGRAM" report "$@" > out 2> errors; } 3<&0 || code=$?

  firsts=$(printf '%s\n' "$@" | grep -c -e stdin -e fd/0 || true)
  seconds=$(printf '%s\n' "$@" | grep -c fd/3 || true)
  if [ "$firsts" -gt 1 ] || [ "$seconds" -gt 1 ]; then
    [ "$code" = 2 ] && [ ! -s out ] && grep -q 'a pipe is named twice' errors
  else
    [ "$code" = 0 ] && "$PROGRAM" report "files/${1##*/}" "files/${2##*/}" "files/${3##*/}" | cmp - out
  fi
}

failures=0
for base in $names; do
  for first in $names; do
    for second in $names; do
      # That's refused whatever kind of file it is.
      if [ "$first" = "$second" ]; then continue; fi

      if ! try "$base" "$first" "$second"; then
        echo "wrong: report $base $first $second"
        failures=$((failures + 1))
      fi
    done
  done
done

[ "$failures" = 0 ]

# The spelling file may be a pipe too, but not one that's also the base or a copy.
echo 'words rode rowed' | "$PROGRAM" report --spelling /dev/stdin first.txt second.txt > out
grep -q 'Every copy agrees' out

for manuscripts in "/dev/stdin plain.txt" "plain.txt /dev/fd/0"; do
  code=0
  echo 'words rode rowed' | "$PROGRAM" report --spelling /dev/stdin $manuscripts > out 2> errors || code=$?
  [ "$code" = 2 ]
  [ ! -s out ]
  grep -q 'a pipe is named twice' errors
done

# With --loose, a copy is read in another way.
cat second.txt | "$PROGRAM" report --loose first.txt /dev/stdin | grep -q '"rode"] "rowed" stdin'
