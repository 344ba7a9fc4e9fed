#!/bin/sh
# Runs 7,500 days of notes, in a file each, through the built program, $PROGRAM.
set -eu

mkdir notes
awk 'BEGIN {
  for (i = 0; i < 7500; i++) {
    day = sprintf("%d-%02d-%02d", 2000 + int(i / 300), 1 + int(i % 300 / 25), 1 + i % 25)
    file = "notes/" day
    print day " buy 300g Sweater\npaid 6" > file
    print day " spin\nuse all Sweater\nmake 240g Yarn " i ", 3 skeins\nhours 2" > file
    close(file)
  }
}'

cat notes/* > joined
"$PROGRAM" joined > expected

# This takes a fraction of a second, so the limit leaves room for a slow machine.
timeout 15 "$PROGRAM" notes/* > out
cmp expected out

# A file that's named twice is refused, however it's reached.
ln -s notes/2010-06-15 soft
ln notes/2010-06-15 hard
for again in notes/2010-06-15 ./notes/2010-06-15 soft hard; do
  code=0
  "$PROGRAM" notes/* "$again" > out 2> err || code=$?
  [ "$code" = 2 ]
  [ ! -s out ]
  grep -qxF "skein: $again: this file is named twice" err
done
