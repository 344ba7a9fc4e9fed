# Notes

## Open questions
- **Is a lot evenly mixed?** The spec says that proportions carry through every split, so a handful
  from a scrap bin, and the fluff lost in a batch, are taken to have the content of the whole. The
  lowest supported recycled share rests on that. Fiber that's kept apart needs a lot of its own.
- **Do mill ends count as recycled?** The program doesn't guess. A purchase counts only as far as
  its `recycled` line says, and with no such line it adds nothing to the claim.
- **Who pays for the weight that a batch loses?** What the batch made does, since that's its true
  cost. Only weight that's noted as waste, or discarded, is written off.
- **Is her time part of the true cost?** Yes, at the hourly rate that she gives. It isn't money
  spent, so it's kept apart from the cents that have to add up.

## Rules that must always hold
1. Every cent that I spent is in my stock, in yarn that I sold, or in waste that I wrote off.
2. Fiber that I couldn't identify stays unknown, however often I blend it and however little is left.
3. A label never claims more recycled fiber than my records support, and claims all that they do,
   to the whole percent.
4. A batch that uses more grams than I had is refused, and so is one that makes more than it used.
5. A label's percentages add up to 100, and each is within a point of the true share.
