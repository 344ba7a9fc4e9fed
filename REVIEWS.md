# Reviews

## 2027-01-07, at bd204fc

I found two small bugs, and no wrong cost, percentage or recycled share.

### Bugs

1. **Notes that are kept in many files take hundreds of times as long.** Make a file for each day,
   with the date and the yarn's number changed, and run `tmp/main notes/*.txt`:

       2007-01-01 buy 300g Sweater
         paid 6

       2007-01-01 spin
         use all Sweater
         make 240g Yarn 0, 3 skeins
         hours 2

   README.md allows "one file or several", with no limit, so this should take about as long as the
   same notes in one file. The report is the same, but twice the files take four times as long:

   | Files | As they are | Joined in one file |
   |-|-|-|
   | 365 | 0.2 s | under 0.01 s |
   | 1,825 | 7 s | 0.01 s |
   | 3,650 | 23 s | 0.03 s |
   | 7,300 | 89 s | 0.05 s |

2. **A label misspells a fiber's name that has a ß or a final ς.**

       2026-03-02 buy 500g Pullover
         paid 6
         fiber 60% Weißes Bergschaf, 40% πολυεστέρας

       2026-03-09 spin
         use all Pullover
         make 400g Slate, 4 skeins

   The label should read "60% weißes bergschaf, 40% πολυεστέρας", since README.md says that a name
   is "taken at your word, less any full stops at its end", and it goes on a ball band. It reads
   "60% weisses bergschaf, 40% πολυεστέρασ". The second name was in lower case already, and no Greek
   word ends in σ. The figures are right.

### For the owner to decide

README.md or NOTES.md allows each of these, but each could hurt, and none gives a warning.

- **An entry that has lost its date line and the blank above it joins the one before.** An unlabeled
  pullover became "100% wool", 100% recycled, and cost 15.00 in place of 6.00. After a batch with no
  `make` line yet, a yarn of new wool became "50% cotton, 50% wool" and 50% recycled.
- **Near misses of the listed words go on the label as known fibers.** `40% unknowns`, `40% not
  known`, `40% n/a` and `40% misc` get no ranges. `100% re-used wool` and `100% post-consumer wool`
  make a claim that nothing checks.
- **Some labels stay long under a `group` line,** though the ticket would group them. These are the
  two open questions in NOTES.md. At 5%, `49.7% wool, 29.7% alpaca, 16.4% cotton` with 1.4% each of
  silk, nylon and linen still ends "1% linen, 1% nylon, 1% silk". A label of 94% wool, 3% silk and
  3% unknown stays as it is too.
- **A batch with no `hours` line bears none of a share,** if another batch has hours. Of two like
  yarns under a rent of 40.00, one cost 1.00 and the other 41.00.
- **A copy of a file counts twice.** The same file is refused, even through a link, but a copy of a
  sale of 2 skeins for 56.00 gave "4 skeins for 112.00". A file that's cut short in `received 56.00`
  gave a sale for 5.00.
- **`make 400g Slate (4 skeins)` makes a loose lot,** with no entry under YARNS. So do `make 400g 4
  skeins Slate` and `make 400g Slate # 2, 4 skeins`.
- **A scrap bin that's never emptied can take more memory than README.md said.** When every batch
  draws on it and refills it, 2,000 batches took 240 MB. With tenths of a gram and no `from` lines,
  they took 620 MB, and 5,000 took 2.9 GB.

### What I tried

- 4,000 random notebooks, with bins, skeins, sales, shares and `group` lines, and their days out of
  order, against a model of my own in exact fractions. The money added up to the cent, and costs
  were within a few cents of exact. The labels all matched, but for the order of three traces that
  were each under a billionth of one yarn.
- The given cases. All match, but for the old one whose Cost column the last ticket changed.
- About 130 odd fiber names, amounts, hours, dates, `make` lines and `group` lines, an empty file,
  CR LF, a byte-order mark, and every figure at its largest. Nothing panicked.
- Links, pipes, a folder, a full disk, and the report fed back in as notes.
- Up to 5,000 batches through 1 to 20 bins that feed each other.
