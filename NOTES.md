# Notes

## Rules that must always hold
1. Every cent that I spent and every hour that I worked, shared or not, is in my stock, in yarn that
   I sold, or written off.
2. Fiber that I couldn't identify, or wrote down with any of the words for unknown, stays unknown on
   every label, however often I blend it and however little is left.
3. A label never claims more recycled fiber than my records support, and claims all that they do,
   to the whole percent.
4. A batch that uses more grams than I had is refused, and so is one that makes more than it used.
5. A label's percentages add up to 100, and each is within a point of the truth. That holds under a
   `group` line too, where every label with two or more small figures is grouped.
6. Grouping changes nothing in the report but the yarns' Label lines.
7. A batch whose date line is lost is never taken as part of another entry, unless it has lost the
   blank above it too, and follows a batch that has no `make`, `scrap` or `waste` line yet.
8. A share's parts add up to exactly its money and time, and each is less than a cent, and a second,
   from its exact part.
9. A share changes no weight or label.
10. A character that I can't see never changes a figure, or gets a word past the checks on a fiber's
    name.
11. The odd cents of a sale's price and fees don't pile up as I sell a yarn: a source's part of each
    is within a cent of its part of one sale with the same totals.

## Other rules

### Reading the notes
- With no `from` line, a purchase's name is its source, so those of one name are one source.
- A batch's remark can't have a digit of any script. `spin #2` has a remark, and `spin # 2` a
  comment.
- A count at the end of a `make` line's name is a mistake in capitals too, as in "Slate 2 Skeins",
  and even if a comma and another count follow it.
- A `rate` or a `group` line ends the entry above it.
- A `group` line's limit is in digits alone, so "5.0%" and "5 %" are mistakes.
- A `for` line is checked once all the files have been read. So any other mistake is reported before
  it, and any refusal after it.
- Notes whose totals pass 2^63 cents, milligrams or seconds are refused.

### Lots and labels
- A lot's name is free again once it's used up. A yarn's never is, so each batch has its own label.
- Only `scrap` adds to a lot that's already there, and only to one that `scrap` began.
- A yarn's skeins all weigh the same. To use part of one, put the skein in a batch.
- A lot is evenly mixed. A handful from a scrap bin, and the fluff lost in a batch, have the content
  of the whole, and the lowest supported recycled share rests on that.
- Fiber is recycled only as far as its purchase's `recycled` line says. That goes for mill ends too,
  and new wool doesn't become recycled by going through the scrap bin.
- A word for unknown counts only as a whole word, so "unmixed wool" is known. A word for recycled is
  a mistake even inside another word.
- A fiber's range runs from what's known of it to that plus all that's unknown.
- A label's fibers are rounded down, and then those nearest the next point go up until it adds up to
  100. A tie goes to the larger fiber, and then by name. When a grouped label is rounded again, the
  group ranks by its size and the name "other fibers".
- If all of a label's figures are grouped, it reads "100% other fibers".

### Costs and sources
- The only weight that's written off is what's noted as waste, or discarded.
- Scraps and waste take the same cost and time per gram as the rest of their batch.
- A sale's fees and hours, its own or from a share, count toward whether it sold above cost, and
  toward its sources, but never toward the cost per skein.
- An entry's money and time are divided among its sources by weight, as a sale's price is. Which one
  gets an odd cent depends on the order that they were mixed in. A yarn's sales go by the weights
  that it was made with.
- A share is divided by its entries' own figures, and never by their parts of another share.
- A share that covers nothing, and has no `from` line, counts against no source.

### Printing the report
- Names print without their default ignorable characters, even a joiner in an emoji or in Persian.
- A source is spelled as its first purchase has it, even if a share names it earlier. One that only
  a share names comes after the others that it ties with.
- If a fiber's earliest purchase names it twice, the first spelling is used. Even 0% of it counts.
- Each figure of hours is rounded by itself, so a column of them can miss its total by 0.01.
- A count in SHARED COSTS is written as a count of skeins is, as in "3,000 batches".
