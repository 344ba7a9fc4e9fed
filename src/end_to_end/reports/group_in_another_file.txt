YARNS

Ember (2026-03-07): 4 skeins, 400g in all
  Cost per skein  14.00 (2.00 paid, and 12.00 for 1.00 hours)
  Label           20% wool, 75% unknown fiber, 5% other fibers
  Fiber ranges    wool 20-95%, nylon 3-78%, silk 2-77%
  Recycled        100%
  Sold            2 skeins for 56.00, 28.00 above cost

SOURCES

Source       Bought  Sold  Received  Cost  Hours  Per hour  Verdict
Flea market    300g  150g     42.00  2.50   1.50     26.33  repays the effort
Church sale    100g   50g     14.00  1.50   0.50     25.00  repays the effort

Cost and hours are for what was sold or written off.
Your rate is 12.00 an hour.

STOCK

Lot    Skeins  Weight  Paid  Hours  Recycled  Fiber
Ember       2    200g  4.00   2.00      100%  20% wool, 3% nylon, 2% silk, 75% unknown fiber

WHERE THE MONEY WENT

             Paid  Hours
In stock     4.00   2.00
Sold         4.00   2.00
Written off  0.00   0.00
Total        8.00   4.00

Sales brought in 56.00.
