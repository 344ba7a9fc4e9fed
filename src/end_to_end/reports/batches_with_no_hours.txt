YARNS

Ash (2026-03-07): 1 skein, 100g in all
  Cost per skein  5.34 (1.34 paid, and 4.00 for 0.33 hours)
  Label           100% wool
  Recycled        100%

Dove (2026-03-07): 1 skein, 300g in all
  Cost per skein  7.33 (3.33 paid, and 4.00 for 0.33 hours)
  Label           100% wool
  Recycled        100%

Slate (2026-03-09): 1 skein, 200g in all
  Cost per skein  6.33 (2.33 paid, and 4.00 for 0.33 hours)
  Label           100% wool
  Recycled        100%

SOURCES

Source       Bought  Sold  Received  Cost  Hours  Per hour  Verdict
Church sale    600g    0g      0.00  0.00   0.00         -  nothing sold yet

Cost and hours are for what was sold or written off.
Your rate is 12.00 an hour.

STOCK

Lot    Skeins  Weight  Paid  Hours  Recycled  Fiber
Ash         1    100g  1.34   0.33      100%  100% wool
Dove        1    300g  3.33   0.33      100%  100% wool
Slate       1    200g  2.33   0.33      100%  100% wool

SHARED COSTS

Date        Paid  Hours  Shared among
2026-03-31  1.00   1.00  3 batches

WHERE THE MONEY WENT

             Paid  Hours
In stock     7.00   1.00
Sold         0.00   0.00
Written off  0.00   0.00
Total        7.00   1.00

Sales brought in 0.00.
