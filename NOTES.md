# Notes

## Open questions
- **Does rule 13 cover the cost of making a yarn too?** The ticket names a sale's price and fees,
  so each sale still takes the nearest cent of what's left of the yarn's own cost. While a yarn is
  part sold, a source's Cost can drift by that: 0.03 after 6 of 12 single skeins, or 0.30 after 60
  of 120. It's gone with the last skein. Ending it would change that rule for taking part of a lot,
  and with it cents in STOCK, the Sold lines and WHERE THE MONEY WENT.

## Rules that must always hold
1. Every cent that I spent, shared or not, is in my stock, in yarn that I sold, or written off.
2. Fiber that I couldn't identify stays unknown, however often I blend it and however little is left.
3. A label never claims more recycled fiber than my records support, and claims all that they do,
   to the whole percent.
4. A batch that uses more grams than I had is refused, and so is one that makes more than it used.
5. A label's percentages add up to 100, and each is within a point of the true share.
6. Every hour that I worked, shared or not, is in my stock, in yarn that I sold, or written off.
7. A batch whose date line is lost is never taken as part of another entry, unless it has lost the
   blank above it too, and follows a batch that has no `make`, `scrap` or `waste` line yet.
8. Fiber that I wrote down with any of the words for unknown stays unknown on every label.
9. A share's parts add up to exactly its money and time, and each is less than a cent, and a second,
   from its exact part.
10. A share changes no weight or label, and notes without one give the same report as before.
11. Grouping changes nothing in the report but the yarns' Label lines, and notes with no `group`
    line give the same report as before, apart from the space that was in the Cost column of SOURCES.
12. A character that I can't see never changes a figure, or gets a word past the checks on a fiber's
    name.
13. A source's odd cents don't pile up as I sell a yarn: its part of the price, and of the fees, is
    within a cent of its part of one sale with the same totals.
14. Under a `group` line, every label with two or more small figures is grouped. It still adds up to
    100, with each figure within a point of the truth.

## Other rules
- Money has two decimal places and one currency. Weights are in grams, down to 0.001g.
- Her time is part of the true cost, at one hourly rate for all of the notes, and is kept apart from
  the cents that have to add up. Without a rate, time is shown but isn't priced.
- A lot is evenly mixed. A handful from a scrap bin, and the fluff lost in a batch, have the content
  of the whole, and the lowest supported recycled share rests on that.
- Mill ends, like any purchase, are recycled only as far as their `recycled` line says.
- What a batch makes pays for the weight that it loses. The only weight that's written off is
  what's noted as waste, or discarded.
- Shares of fiber stay exact, whatever the memory.
- A comment is a line that starts with #, or whatever follows a # that stands by itself.
- Names print without their default ignorable characters, even a joiner in an emoji or in Persian.
- A batch's remark can't have a digit of any script. `spin #2` has a remark, and `spin # 2` a
  comment.
- Each figure of hours is rounded by itself, so a column of them can miss its total by 0.01.
- Names of lots, sources and fibers ignore case. A lot's name can't have a comma.
- A count at the end of a `make` line's name is a mistake in capitals too, as in "Slate 2 Skeins",
  and even if a comma and another count follow it. Only a whole number that stands by itself is
  caught, so "Slate 1.5 skeins", "Slate two skeins", "Slate 2skeins" and "Slate 2 skeins." each make
  a loose lot.
- A purchase needs a `paid` line, even for a gift. With no `from` line, its name is its source, so
  such purchases of one name are one source.
- A lot's name is free again once it's used up. A yarn's never is, so each batch has its own label.
- Only `scrap` adds to a lot that's already there, and only to one that `scrap` began.
- Yarn is taken in whole skeins, which weigh the same. To use part of one, put the skein in a batch.
- Scraps and waste take the same cost and time per gram as the rest of their batch.
- Her own scraps keep their content: new wool doesn't become recycled by going through the bin.
- A word for unknown makes the whole name unknown, as in "mixed wool" or "wool?", but only as a
  whole word, so "unmixed wool" is known. A word for recycled is a mistake even inside another word.
- A fiber's range runs from its known share to that plus all that's unknown, rounded outward.
- A label's unknown figure is rounded up. Its fibers are rounded down, and then those nearest the
  next point go up until it adds up to 100. A tie goes to the larger fiber, and then by name.
- A `group` line takes the named fibers whose printed figures are below its limit off each yarn's
  Label line, if there are two or more, and ends the line with their sum as "other fibers". "<1%"
  counts as 0, and a sum of 0 reads "<1%". If all are below it, that's "100% other fibers".
  A label whose sum would be a point or more from the truth is rounded again, and in a tie the group
  then ranks by its size and the name "other fibers".
- A `group` line stands wherever `rate` may, so it ends the entry above it. There's at most one in
  all the files. Its limit is from 1% to 15%, in digits alone, so "5.0%" and "5 %" are mistakes.
- The cost per skein is the cost of making it. A sale's fees and hours, its own or from a share,
  count only toward whether it sold above cost, and toward its sources.
- A sale's price, and an entry's money and time, are divided among its sources by weight. Which one
  gets an odd cent depends on the order that they were mixed in. A yarn's sales are divided as one,
  by the weights that it was made with.
- A share is divided by its entries' own figures, and never by their parts of another share. Each
  part then counts as if it were on that entry's `paid` and `hours` lines, even if the entry is
  earlier than the share.
- A share that covers nothing is written off, against the source on its `from` line or else against
  none.
- A source is spelled as its first purchase has it, even if a share names it earlier. One that only
  a share names comes after the others that it ties with.
- If a fiber's earliest purchase names it twice, the first spelling is used. Even 0% of it counts.
- The Cost column of SOURCES is just as wide as its title and its figures need.
- A count in SHARED COSTS is written as a count of skeins is, as in "3,000 batches".
- A `for` line is checked once all the files have been read. So any other mistake is reported before
  it, and any refusal after it.
- A source repays the effort if what it brought in, less the money in what was sold or written off,
  pays the hourly rate for the time in that. What's still in stock counts neither way.
- While a source's Sold column shows 0g and some of it is in stock, its verdict is "nothing sold
  yet", whatever its other figures. Once none is left, it's judged even on a trace.
- Notes whose totals pass 2^63 cents, milligrams or seconds are refused, and so is a file that's
  named twice or has control characters.
