#!/bin/sh
# Runs many years of work through the built program, $PROGRAM: 2,000 batches that all share one
# scrap bin, which is the worst case for the exact fractions.
set -eu

awk 'BEGIN {
  split("wool silk alpaca nylon cashmere mohair cotton linen", fibers, " ")
  print "rate 12\n2026-01-01 buy 500g Mystery\npaid 1"
  print "2026-01-01 blend\nuse all Mystery\nscrap 500g Bin"
  for (i = 1; i <= 1000; i++) {
    weight = 300 + i * 37 % 401
    scrap = 20 + i * 7 % 23
    print "2026-01-01 buy " weight "g Sweater\npaid 6.50\nrecycled yes\nfrom Shop " i % 20
    print "fiber 70% " fibers[1 + i % 8] ", 30% " fibers[1 + i * 3 % 7]
    print "2026-01-01 unravel\nuse all Sweater\nmake " weight - 50 "g Strands\nscrap 10g Bin\nhours 1"
    print "2026-01-01 spin\nuse all Strands\nuse " scrap + 9 "g Bin\nhours 4"
    print "make " weight - 60 "g Yarn " i ", 3 skeins\nscrap " scrap "g Bin"
    print "2026-01-01 sell 2 skeins Yarn " i "\nreceived 56"
  }
}' > notebook

"$PROGRAM" notebook > out
grep -Eq '^Total +6501\.00 +5000\.00$' out
grep -q '^Sales brought in 56000\.00\.$' out

# The three accounts add up to the cent.
awk '/^(In stock|Sold|Written off) / { cents = $(NF - 1); sub(/\./, "", cents); sum += cents }
  END { exit sum != 650100 }' out

# The first purchase is still in the last yarn, a thousand turns of the bin later.
grep -A 4 '^Yarn 1000 (' out > last
grep -q ' 1% unknown fiber$' last
grep -q 'at least 99% (at most 100%)$' last

# Grouping shortens the labels and changes nothing else. Each still adds up to 100, and shows what
# it has of that first purchase as unknown.
echo 'group under 15%' > labels
"$PROGRAM" notebook labels > grouped
grep -v '^  Label  ' out > rest
grep -v '^  Label  ' grouped | diff rest -
grep -A 2 '^Yarn 2 (' grouped | grep -q ' 62% alpaca, 27% cotton, 11% unknown fiber, <1% other fibers$'
[ "$(grep -c '^  Label  .* unknown fiber' grouped)" = 1000 ]
awk '/^  Label  / { sum = 0; for (i = 2; i <= NF; i++) if ($i ~ /^[0-9]+%$/) sum += $i }
  /^  Label  / && sum != 100 { exit 1 }' grouped
