# skein

Reads a spinner's purchases and batch notes, and reports each yarn's true cost per skein, its label
percentages and its recycled share, which sources repay the effort, and where the money went.

    stet build
    tmp/main example/purchases.txt example/batches.txt

That prints [example/report.txt](example/report.txt), which has, for each yarn:

    Ember (2026-03-21): 3 skeins, 300g in all
      Cost per skein  31.11 (3.16 paid, and 27.95 for 2.33 hours)
      Label           21% wool, 1% alpaca, 1% nylon, <1% silk, 77% unknown fiber
      Fiber ranges    wool 21.4-98.1%, alpaca 0.9-77.6%, nylon 0.5-77.2%, silk 0.4-77%
      Recycled        at least 80% (at most 81%)
      Sold            2 skeins for 56.00, 6.24 below cost

A mistake or a refused entry prints its file and line in place of the report, and exits with 1. A
wrong command line or an unreadable file exits with 2.

## Writing the notes

Notes are plain text, in one file or several. Entries are taken by date, and those of one day in the
order that they're given, so name the file of purchases first.

    rate 12.00                   # what an hour of your time is worth

    2026-03-02 buy 520g Grey cardigan
      from Church sale           # the source
      paid 6.00
      fiber 80% wool, 20% nylon  # leave this out if there's no label
      recycled yes               # or no, unknown, 30% or 20-50%

    2026-03-07 unravel           # or blend, spin or batch, which all work alike
      use all Grey cardigan
      make 420g Grey strands
      scrap 40g Scrap bin        # a later batch can use these
      waste 20g                  # written off
      hours 1:30

    2026-03-15 spin
      use 380g Grey strands
      use all Scrap bin
      make 400g Slate, 4 skeins  # a count of skeins makes it a yarn
      hours 5.5

    2026-04-04 sell 2 skeins Slate
      received 56.00

    2026-04-05 discard all Grey strands

- Any entry can have `paid` and `hours` lines, for dye, a stall fee or the trip to the shop.
- Fibers have to add up to 100%. For a partial label, write `fiber 60% wool, 40% unknown`.
- A purchase with no `recycled` line adds nothing to the recycled claim.
- Money and time follow the weight. Whatever a batch loses is paid for by what comes out of it.

[NOTES.md](NOTES.md) has the finer rules.

## What's proved, and what's tested

Proved, for every input that's accepted:

- The cents in stock, sold and written off add up to exactly what the entries paid.
- Part of a lot takes its share of the lot's cost, to the nearest cent, and the lot's content as it is.
- When two lots are mixed, the unknown and the surely recycled shares are their exact averages by
  weight. Unknown fiber never disappears in a mix.
- A label's recycled figure is its lot's surely recycled share, rounded down to a whole percent. Its
  unknown figure is rounded up, so any unknown fiber shows.
- A batch never uses more grams of a lot than there were, even over several lines. A line that asks
  for grams gets them if they're there and aren't wound into skeins.

The proof of mixing relies on a common divisor, which is checked on every call.

Only tested: reading the notes and printing the report; that each batch mixes the right lots and
each cent lands in the right account (against a plain model, on generated notebooks); the named
fibers' percentages and ranges; counting skeins; refusing a batch that makes more than it used; the
price of time; and how sources are credited and judged.

Shares are exact fractions, which lengthen each time scraps go round. With one bin that's never
emptied, 2,000 batches took half a second and 100 MB, and 14,000 took 15 seconds and 4 GB.
