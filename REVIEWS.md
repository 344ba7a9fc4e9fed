# Reviews

## 2027-01-07, at bd204fc

I found two small bugs, and no wrong cost, percentage or recycled share.

### Bugs

1. **Notes that are kept in many files take hundreds of times as long.** Make a file for each day,
   with the date and the yarn's number changed, and run `tmp/main notes/*.txt`:

       2007-01-01 buy 300g Sweater
         paid 6

       2007-01-01 spin
         use all Sweater
         make 240g Yarn 0, 3 skeins
         hours 2

   README.md allows "one file or several", with no limit, so this should take about as long as the
   same notes in one file. The report is the same, but twice the files take four times as long:

   | Files | As they are | Joined in one file |
   |-|-|-|
   | 365 | 0.2 s | under 0.01 s |
   | 1,825 | 7 s | 0.01 s |
   | 3,650 | 23 s | 0.03 s |
   | 7,300 | 89 s | 0.05 s |

2. **A label misspells a fiber's name that has a ß or a final ς.**

       2026-03-02 buy 500g Pullover
         paid 6
         fiber 60% Weißes Bergschaf, 40% πολυεστέρας

       2026-03-09 spin
         use all Pullover
         make 400g Slate, 4 skeins

   The label should read "60% weißes bergschaf, 40% πολυεστέρας", since README.md says that a name
   is "taken at your word, less any full stops at its end", and it goes on a ball band. It reads
   "60% weisses bergschaf, 40% πολυεστέρασ". The second name was in lower case already, and no Greek
   word ends in σ. The figures are right.

### For the owner to decide

README.md or NOTES.md allows each of these, but each could hurt, and none gives a warning.

- **An entry that has lost its date line and the blank above it joins the one before.** An unlabeled
  pullover became "100% wool", 100% recycled, and cost 15.00 in place of 6.00. After a batch with no
  `make` line yet, a yarn of new wool became "50% cotton, 50% wool" and 50% recycled.
- **Near misses of the listed words go on the label as known fibers.** `40% unknowns`, `40% not
  known`, `40% n/a` and `40% misc` get no ranges. `100% re-used wool` and `100% post-consumer wool`
  make a claim that nothing checks.
- **Some labels stay long under a `group` line,** though the ticket would group them. These are the
  two open questions in NOTES.md. At 5%, `49.7% wool, 29.7% alpaca, 16.4% cotton` with 1.4% each of
  silk, nylon and linen still ends "1% linen, 1% nylon, 1% silk". A label of 94% wool, 3% silk and
  3% unknown stays as it is too.
- **A batch with no `hours` line bears none of a share,** if another batch has hours. Of two like
  yarns under a rent of 40.00, one cost 1.00 and the other 41.00.
- **A copy of a file counts twice.** The same file is refused, even through a link, but a copy of a
  sale of 2 skeins for 56.00 gave "4 skeins for 112.00". A file that's cut short in `received 56.00`
  gave a sale for 5.00.
- **`make 400g Slate (4 skeins)` makes a loose lot,** with no entry under YARNS. So do `make 400g 4
  skeins Slate` and `make 400g Slate # 2, 4 skeins`.
- **A scrap bin that's never emptied can take more memory than README.md said.** When every batch
  draws on it and refills it, 2,000 batches took 240 MB. With tenths of a gram and no `from` lines,
  they took 620 MB, and 5,000 took 2.9 GB.

### What I tried

- 4,000 random notebooks, with bins, skeins, sales, shares and `group` lines, and their days out of
  order, against a model of my own in exact fractions. The money added up to the cent, and costs
  were within a few cents of exact. The labels all matched, but for the order of three traces that
  were each under a billionth of one yarn.
- The given cases. All match, but for the old one whose Cost column the last ticket changed.
- About 130 odd fiber names, amounts, hours, dates, `make` lines and `group` lines, an empty file,
  CR LF, a byte-order mark, and every figure at its largest. Nothing panicked.
- Links, pipes, a folder, a full disk, and the report fed back in as notes.
- Up to 5,000 batches through 1 to 20 bins that feed each other.

## 2027-01-07, a second look, at 7f41c74

I found no new bug. The code hasn't changed since the review above, so its two bugs are still open.

### For the owner to decide

README.md or NOTES.md allows each of these. All but the last give no warning.

- **A sale's odd cents go to the same sources every time, which can change a verdict.** With
  `rate 12`, buy `500g Sweater 1` to `500g Sweater 30` for 6.00 each, use them all in one batch with
  `make 12000g Y, 120 skeins` and `hours 184.5`, and then write `sell 1 skein Y` with `received 20`
  120 times. Each sweater earned exactly 80.00, or 12.03 an hour, and "repays the effort", and
  that's the report if all are sold at once. Sold singly, twenty get 80.40, and ten get 79.20 and
  "pays less than your rate". With 100 sweaters and skeins at 20.50, they get 80.00 or 84.00 in
  place of 82.00. NOTES.md allows an odd cent, but doesn't say that they pile up. The totals are
  right.
- **A dear fiber in a blend can be marked "loses money" by a yarn that sells well.** Blend 100g of
  cashmere for 30.00 with 900g of wool for 9.00, and sell it all for 250.00. The price is divided by
  weight, so the cashmere gets 25.00 and "loses money", and the wool gets 225.00.
- **A character that can't be seen gets a word past the checks on a fiber's name.** Text that's
  pasted from a web page can have them. With a soft hyphen (U+00AD) inside the word,
  `100% recycled wool` goes on the label, and `40% unknown` is a known fiber with no ranges. With a
  zero-width space after one of them, `60% wool, 40% wool` stays two fibers. A full-width `？` isn't
  taken as a `?`.
- **A comment with no space after its # becomes part of a name.**
  `fiber 80% wool, 20% nylon #a guess` puts "20% nylon #a guess" on the label, and
  `from Stall #cheap` starts a new source. The other way round, `from Stall # 1` and
  `from Stall # 2` are one source.
- **Names that look the same can be two sources.** A share `from St Mary’s`, with a curly
  apostrophe, misses a purchase `from St Mary's`, and is written off. "Kadıköy" and "KADIKÖY" get a
  row each.
- **A batch can lose almost any weight.** `make 40g` for `make 400g`, from a 500g sweater, is
  accepted. So is a batch that lacks its `make` line but has `scrap 40g` and `waste 20g`. That put
  13.33 of a 20.00 sweater in the scrap bin, and wrote off the rest.
- **A point between thousands is read as a decimal point.** `paid 1.500` is 1.50, though money has
  two decimal places, and `buy 1.200g` is 1.2g.
- **A label can say "100% wool" of a yarn that isn't.** `99.5% wool, 0.5% nylon` reads "100% wool,
  <1% nylon".
- **Two refusals are hard to put right, since their cause can't be seen.** A right-to-left mark in a
  comment is "a control character", though README.md says that a comment may hold anything. And if
  two files are joined and the second has a byte-order mark, its first date line is told to "put a
  date line above this".

### What I tried

- The SOURCES table, which is only tested, on 1,500 random notebooks with bins, sales, discards and
  shares, against a model of my own that doesn't round to cents or milligrams. In 25,506 rows, the
  order was right, Received was within 0.43 and Cost within 0.14. Six verdicts differed: five within
  a few cents of their line, and one on a trace.
- 180,000 entries with their days shuffled together, which only work if each day keeps its order.
- 20,000 copies of the example with random slips. Each gave a report or exited with 1.
- About 80 odd names, dates, amounts and comments, in several scripts and encodings. The samples in
  README.md and the help both run.
- A hard link, a link to itself, odd file names, a closed output, and a writer and a reader that
  each wait 35 s.
- One batch with 20,000 `use` or `make` lines, and 12,000 sales of a yarn from 3,000 sources, each
  in about 3 s or less. Only sizes that no spinner would reach were costly. Two bins that are kept
  apart and spun together take 0.4 s for 4,000 batches, 11 s for 16,000 and 75 s for 32,000. And
  1,000 different fiber names through one bin take 3.4 GB.
