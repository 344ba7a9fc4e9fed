#!/bin/sh
# Runs ten years of shares through the built program, $PROGRAM: a stall fee and some dye for each of
# 3,000 days, and a rent each month that covers every batch from the first day on.
set -eu

awk 'BEGIN {
  for (i = 0; i < 3000; i++) {
    day = sprintf("%d-%02d-%02d", 2020 + int(i / 300), 1 + int(i % 300 / 25), 1 + i % 25)
    print day " share sales\npaid 3.01\nhours 1"
    print day " buy 300g Sweater\npaid 6\nfrom Shop " i % 20
    print day " spin\nuse all Sweater\nmake 240g Yarn " i ", 3 skeins\nhours " 1 + i % 4
    if (i % 10) print day " sell 1 skein Yarn " i "\nreceived 28"
    if (i % 10) print day " sell 1 skein Yarn " i "\nreceived 31"
    print day " share batches\nsince 2020-01-01\nfor Yarn " i "\npaid 0.50"
    if (i % 25 == 24) print day " share batches\nsince 2020-01-01\npaid 40\nhours 2"
  }
}' > notebook

"$PROGRAM" notebook > out
grep -Eq '^Total +33330\.00 +10740\.00$' out
grep -Eq '^2029-12-25 +40\.00 +2\.00  3,000 batches$' out
[ "$(grep -c '  2 sales$' out)" = 2700 ]
[ "$(grep -c '  1 batch$' out)" = 3000 ]

# Nothing was sold on one day in ten.
grep -Eq '^Written off +903\.00 +300\.00$' out

# The three accounts add up to the cent.
awk '/^(In stock|Sold|Written off) / { cents = $(NF - 1); sub(/\./, "", cents); sum += cents }
  END { exit sum != 3333000 }' out
