# skein

`skein` is a command for a spinner who makes yarn from secondhand sweaters, mill ends and new wool.
You keep notes in plain text on what you buy, make and sell. It reads them, and tells you what each
skein really cost, what to put on its label, how much of it is recycled, and which of your sources
repay the effort.

## A first report

These notes are in [example/first.txt](example/first.txt). They value your time at 12.00 an hour,
and follow one cardigan from its purchase to the sale of two skeins.

    rate 12.00

    2026-03-02 buy 500g Grey cardigan
      from Church sale
      paid 6.00
      fiber 80% wool, 20% nylon
      recycled yes

    2026-03-09 spin
      use all Grey cardigan
      make 400g Slate, 4 skeins
      hours 5

    2026-04-04 sell 2 skeins Slate
      received 56.00

From this folder, build the program and give it the notes:

    stet build
    tmp/main example/first.txt

It prints this report:

    YARNS

    Slate (2026-03-09): 4 skeins, 400g in all
      Cost per skein  16.50 (1.50 paid, and 15.00 for 1.25 hours)
      Label           80% wool, 20% nylon
      Recycled        100%
      Sold            2 skeins for 56.00, 23.00 above cost

    SOURCES

    Source       Bought  Sold  Received  Cost  Hours  Per hour  Verdict
    Church sale    500g  200g     56.00  3.00   2.50     21.20  repays the effort

    Cost and hours are for what was sold or written off.
    Your rate is 12.00 an hour.

    STOCK

    Lot    Skeins  Weight  Paid  Hours  Recycled  Fiber
    Slate       2    200g  3.00   2.50      100%  80% wool, 20% nylon

    WHERE THE MONEY WENT

                 Paid  Hours
    In stock     3.00   2.50
    Sold         3.00   2.50
    Written off  0.00   0.00
    Total        6.00   5.00

    Sales brought in 56.00.

For a longer example, with blends, scraps and a sweater that has no label, run
`tmp/main example/purchases.txt example/batches.txt`. That prints
[example/report.txt](example/report.txt).

## Writing the notes

An entry is a line that starts with a date, and the details below it. A blank line ends it. Your
notes can be in one file or in thousands. Entries are taken by date, and those of one day in the
order that they're given, so name the file of purchases first.

- Weights are in grams, down to 0.001g. Money has two decimal places and one currency. Hours are
  written as `1.5` or `1:30`.
- Any entry can have `paid` and `hours` lines, anywhere in it, for dye, a stall fee or the trip to
  the shop.
- One line such as `rate 12.00`, outside any entry, says what an hour of your time is worth in all
  of your notes. Without it, your time is shown but isn't priced.
- A comment is a line that starts with #, or whatever follows a # that stands by itself.
- Whatever you buy or make is a lot, which later entries call by its name. Names of lots, sources
  and fibers ignore case, and a lot's name can't have a comma.

### A purchase

    2026-03-02 buy 520g Grey cardigan
      from Church sale           # the source
      paid 6.00
      fiber 80% wool, 20% nylon  # leave this out if there's no label
      recycled yes               # or no, unknown, 30% or 20-50%

Only the `paid` line is required, and a gift says `paid 0`. Fibers have to add up to 100%, so for a
partial label, write `fiber 60% wool, 40% unknown`. A purchase with no `recycled` line adds nothing
to the recycled claim.

### A batch

    2026-03-07 unravel           # or blend, spin or batch, which all work alike
      use all Grey cardigan
      make 420g Grey strands
      scrap 40g Scrap bin        # a later batch can use these
      waste 20g                  # written off
      hours 1:30

    2026-03-15 spin
      use 380g Grey strands
      use all Scrap bin
      make 400g Slate, 4 skeins  # a comma and a count of skeins make it a yarn
      hours 5.5

A batch lists what went in, and then what came out. All that it uses is mixed, so garments that you
keep apart need an entry each. Money and time follow the weight, and whatever a batch loses is paid
for by what comes out of it. A batch is refused if it uses more than you had, or makes more than it
used.

### A sale or a discard

    2026-04-04 sell 2 skeins Slate
      received 56.00

    2026-04-05 discard all Grey strands

You sell, discard or use a yarn by the skein, and any other lot by weight. `all` takes whatever is
left. What you discard is written off.

## Reading the report

**YARNS** gives each yarn's cost per skein, which is the money and the time that went into making
it. Its label's figures add up to 100. If some of its fiber is unknown, the label says so, and a
Fiber ranges line gives the least and the most that there could be of each fiber. The first figure
on the Recycled line is the one that your records support.

**SOURCES** shows how each place that you buy from has done, with the best first. Its Cost and Hours
are for what was sold or written off, so what's still in stock counts neither way. Per hour is
Received less Cost, divided by Hours. A source gets the first of these verdicts that fits:

| Verdict | When it's given |
|-|-|
| nothing sold yet | Less than half a gram is sold, and some is in stock. |
| all written off | None is sold or in stock. |
| loses money | It brought in less than its Cost. |
| covers its cost | You gave no rate, so its time can't be judged. |
| pays less than your rate | It brought in too little to pay for its Hours as well. |
| repays the effort | It paid for its Cost, and for its Hours at your rate. |

**A price is divided by weight, so a dear fiber in a blend that sells well can read "loses money".**
Say that you blend 100g of cashmere that cost 30.00 with 900g of wool that cost 9.00, and sell it
all for 250.00. The cashmere is credited with only 25.00. The yarn's own Sold line tells you whether
the blend paid.

**STOCK** lists the lots that you still have. **WHERE THE MONEY WENT** divides all that you spent
among what's in stock, what was sold and what was written off.

If there's a mistake in the notes, or an entry is refused, the program prints the file and the line
in place of the report, and exits with 1. It exits with 2 for a wrong command line, a file that
can't be read, or one that's named twice, even through a link. It exits with 3 if the report can't
be written.

## Sharing a cost

A share divides a stall fee, a trip's fuel, a bag of sweaters or a month's rent among the purchases,
the batches or the sales of its date, wherever they are in your files.

    2026-03-31 share batches     # or purchases or sales
      since 2026-03-01           # leave this out for just the one day
      paid 40.00
      hours 2

It needs a `paid` or an `hours` line, and takes no remark. These details change what it covers, and
may be combined:

- `since DATE` covers every day from that one to its own, both included.
- `from SOURCE`, for purchases only, keeps just those of that source.
- `for NAME`, on any number of lines, keeps just the entries that buy, make or sell one of those
  lots. A `scrap` line isn't making. It's a mistake to name a lot that no covered entry has.

Purchases share by weight, batches by their own hours, and sales by what they received. If those are
all zero, they share equally. Each part is rounded down to the cent and the second. What's left over
goes to the entries that lost most by that, and a tie to the one that's taken first.

**A batch with no hours bears none of a share, if another batch that it covers has hours.** So give
each batch its `hours` line, or one yarn may bear all of the month's rent.

A part counts as if it were on that entry's own `paid` and `hours` lines, so a share can raise the
cost of a yarn that was made or sold before its date. A purchase still needs its `paid` line, so a
sweater from a bag says `paid 0`.

A share that covers nothing is written off. With a `from` line it counts in that source's Cost and
Hours, even if you never bought there. The report lists every share after the stock:

    SHARED COSTS

    Date         Paid  Hours  Shared among
    2026-03-31  40.00   2.00  2 batches
    2026-05-09  25.00   7.00  nothing, so written off

## Grouping small figures

`group under 5%` shortens every yarn's Label line. The figures below the limit come off, and their
sum ends the line:

    61% wool, 30% alpaca, 4% nylon, 3% silk, 2% mohair, <1% linen
    61% wool, 30% alpaca, 9% other fibers

- The line may stand wherever `rate` may, once in all your files. The limit is a whole percent from
  1% to 15%.
- It goes by the printed figures, so 4.6% that prints as 5% stays, and "<1%" counts as 0. A sum of 0
  reads "<1% other fibers".
- Unknown fiber keeps its own figure, however small: "92% wool, 3% unknown fiber, 5% other fibers".
- A label stays as it is if only one named fiber is below the limit.
- If the sum would be a point or more from the truth, as when three fibers of 1.4% each print as 1%,
  the same fibers come off, and the label is rounded again with "other fibers" as one fiber. A fiber
  that was to stay keeps its name and place, even if it now prints below the limit.
- The Fiber ranges line and STOCK still name every fiber.

## Finer points

[NOTES.md](NOTES.md) has the rules that must always hold, and the others that aren't given here.

### Naming fibers

- A fiber is unknown if its name has a ?, has no letters, or has one of these words: unknown, other,
  others, mixed, unidentified, unlabeled, unlabelled, mystery, various.
- A fiber's name can't contain recycled, reclaimed, reused, salvaged or upcycled. Give that share on
  the `recycled` line.
- Any other name is taken at your word, less any full stops at its end. There's no fixed list of
  fibers. The report spells a fiber as its earliest purchase has it, in lower case, and "WEISSES"
  and "weißes" are one fiber.

### Slips that are caught, and some that aren't

- A blank line, or one of only spaces, ends an entry, so a detail below it needs a new date line. A
  line that's only a comment doesn't end one.
- A `use` line below a `make`, `scrap` or `waste` line is a mistake.
- Those two rules catch a batch whose date line is lost, with one exception. If it has lost the
  blank above it too, and follows a batch with no `make`, `scrap` or `waste` line yet, the two read
  as one.
- A purchase that has lost both its date line and the blank above it can still join the entry
  before, and so can a discard or a share.
- A count of skeins needs its comma, so a `make` line whose name ends in a whole number and then
  `skein` or `skeins` is a mistake. Nothing else is caught, so "Slate 1.5 skeins", "Slate two
  skeins", "Slate 2skeins" and "Slate 2 skeins." each make a loose lot.
- A remark after unravel, blend, spin or batch is ignored, but one with a digit is a mistake. Put
  that in a comment.
- Characters that can't be seen, which Unicode calls default ignorable, count for nothing wherever
  they stand, so a line of only those is blank. Soft hyphens and zero-width spaces are among them.
- A control character other than a tab is a mistake, even in a comment. So is a mark that changes
  the direction of text.

### How close a source's figures are

Each source gets its part, by weight, of a sale's price, fees and hours. All the sales of one yarn
are added up and divided once, so those parts are the same however you split its skeins among sales.
The Received column adds up to exactly what sales brought in. A source can still be out by:

- Under a cent in Received, and under a cent of fees in Cost, for each yarn that it's in. A lot
  that's sold by weight is divided at each sale, so there it's under a cent for each sale.
- Up to a cent and a half in Cost each time that part of a lot is taken or made, and under a cent
  for each batch or discard that pays for something.
- What a milligram or two is worth each time that its fiber is divided, since a source's weight is
  kept in whole milligrams. At usual prices that's far below a cent.

The second of those includes the cost of making the skeins, since each sale takes the nearest cent
of what's left of the yarn's cost. While a yarn is part sold, that drift can reach about a third of
a cent for each skein that was made, as with 0.03 after selling 6 of 12 singly, or 0.30 after 60
of 120. It's made up once every skein is sold or discarded.

Hours can be out by seconds just as Cost can by cents. A source that's this close to the line
between two verdicts may get either.

### Time and memory

The proportions of fiber are exact fractions, which lengthen each time scraps go round, so a scrap
bin that's never emptied costs the most. A shared cost takes time for each entry in its days. These
figures were measured on one machine, with generated notes, and other notes can take more.

| Notes | Time | Memory |
|-|-|-|
| 2,000 batches from 20 sources, which all add to one bin, and half of which draw on it | 0.2 s | 100 MB |
| 14,000 such batches | 5.7 s | 3,900 MB |
| 2,000 batches that all draw on one bin, in tenths of a gram, each with a new source | 0.6 s | 370 MB |
| 5,000 such batches | 2.6 s | 1,800 MB |
| 200,000 entries with no bin | 0.9 s | 390 MB |
| Those entries, and 100,000 shares of one day each | 1.1 s | 470 MB |
| Those entries, and 1,000 shares that each cover all 50,000 batches | 3.2 s | 390 MB |

## What's proved, and what's tested

The program is written in Stet, whose compiler proves claims about the code for every input. Run
`stet prove` to check the proofs, and `stet test --scripts` to run the tests.

The proofs start from the entries once they've been read, and end at the figures before they're
printed. They cover every run that isn't refused and doesn't crash.

**Entries.** Proved: each entry is recorded once, and never after one with a later date.

**Money and time.** Proved:

- The cents in stock, sold and written off add up to exactly what the entries paid, shares
  included, and the seconds to exactly what was worked.
- Part of a lot takes the lot's money and time by weight, to the nearest cent and second. A sale
  adds just that, with its fees and hours, to what was sold. A discard adds the same to what was
  written off.
- All that a batch used, paid and worked is divided by the weight that comes out of it, and a yarn
  or a loose lot costs its part. Rounding moves that by at most half a cent, and half a second, for
  each `make`, `scrap` and `waste` line of the batch.
- When what was sold is divided among its sources, the parts add up to exactly its money and time,
  with each fee counted once. Which source gets what is only tested.
- Given a yarn's cost, a skein's money and its time at the hourly rate are each right to the nearest
  cent.
- Given a source's figures, it gets each of these verdicts just when it's the first that fits:
  - "nothing sold yet": less than half a gram is sold, and some is in stock.
  - "all written off": none is sold or in stock.
  - "loses money": it brought in less than its money.
  - "repays the effort": there's a rate, and it brought in enough for its money and its time.

**Shared costs.** Proved:

- A share covers just the entries of its kind, days, source and lots, each of them once.
- It's divided into parts that add up to exactly its money and time. Each is less than a cent, and a
  second, from its exact part, going by the entries' own figures.
- In that division, the odd cents or seconds go to the parts that lost most by rounding, and a tie
  to the first.
- An entry that no share covers is recorded with just its own money and time.
- A share that covers nothing is written off in full, and any other writes off nothing itself.
- The rules below, on content, labels and weight, hold with shares too.

That each part then reaches its own entry's cost is only tested, for one share as for several.

**Content.** Proved:

- A purchase is shelved with the content that it was described with.
- All that a batch makes has the exact average, by weight, of all that it used: in each named fiber,
  in the unknown, and at both ends of the recycled share. A bin gets the exact average of what it
  held and what was added. No other lot's content changes.
- If anything that a batch uses has unknown fiber, so does all that it shelves, and each of its
  labels shows at least 1% unknown.
- A lot's named fibers and its unknown fiber make up exactly the whole.

**Labels.** Proved:

- A yarn's label is true of the batch that made it, and of the skeins that are still on the shelf.
  No later entry changes it, or the yarn's cost.
- Before any grouping, a label names each fiber once and adds up to 100, with each figure less than
  a point from the truth. The unknown figure is rounded up, and a fiber's range is rounded
  outward.
- Its recycled figure is the surely recycled share, rounded down to a whole percent. No run of
  batches raises that above the best purchase's.
- Given a limit, a label is grouped just when two or more named fibers have figures below it. Just
  those fibers come off, and the rest keep their order.
- A grouped label still adds up to 100, with each figure less than a point from the truth, that
  of "other fibers" included. Its unknown figure and its ranges don't change.
- If the sum of the small figures is less than a point from the truth, it's the figure for
  "other fibers", and no other figure changes.

**Weight.** Proved:

- A batch never uses more of a lot than there was, over all of its lines, whether they ask for
  grams, skeins or all of it.
- Taking from a lot, by `use`, `sell` or `discard`, is refused just when the lot doesn't have that
  much, or has it in skeins and not grams, or the other way round.
- A batch never makes more than it used. What's in stock, sold and written off never weighs more
  than what was bought.

**Checked on every call:** that the common divisor in a blend divides exactly, and that no sum
overflows. A failure would stop the program before it printed anything. The proofs take the
libraries' claims as given, such as those on big numbers.

**Only tested:**

- Reading the notes, which includes catching a lost date line and the other slips, ignoring
  characters that can't be seen, telling unknown fiber from named fiber, and matching names.
- Refusing a file that's named twice, and the time that many files take.
- Catching a `for` line whose lot no covered entry has.
- Which source bears a share that covers nothing, and the rows of SHARED COSTS.
- That the same notes have the same weights and labels with their shares and without.
- That a `group` line's limit reaches every yarn, and changes nothing in the report but Label lines.
- The order of one day's entries, how fibers are spelled, and printing the report.
- That good notes are accepted as a whole, and the refusals about names, skeins that weigh nothing
  and totals that are too large.
- How a batch's remaining money and time are split between its scraps and its waste.
- Which fibers are rounded up to reach 100, and the order that they're listed in.
- What a yarn's sales add up to, how each source is credited, and that splitting a sale changes no
  source's part of its price, fees or hours.
- The sources' other two verdicts, and the order that sources are listed in.

The main test compares every line of the report with a plain model, on generated notebooks that have
hours, a rate, skeins, scraps, sales and shares, and another compares the yarns under a `group`
line. The model rounds by the same rules as the program, so it checks that they're followed, and not
that they're the best ones.

## Finding your way in the code

The code is in src/, and main.stet takes the notes through it in this order:

1. notebook.stet and phrases.stet read the files into entries.
2. sharing.stet spreads the shared costs over those entries.
3. books.stet plays the entries through stock.stet. A lot's money and time are in holding.stet, and
   its fiber is in content.stet. label.stet rounds a yarn's figures, and sales.stet credits each
   sale to its sources.
4. payback.stet judges the sources, and report.stet lays out the report.

A file that begins "For claims" defines the terms that the proofs use, and is never run. A module's
tests are beside it. Those in src/end_to_end/ go from notes to a report, with a file for each
subject. The plain model is src/model.tests, and the scripts in test/ run the built program.
