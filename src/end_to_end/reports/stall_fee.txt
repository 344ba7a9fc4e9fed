YARNS

Slate (2026-03-07): 4 skeins, 400g in all
  Cost per skein  16.50 (1.50 paid, and 15.00 for 1.25 hours)
  Label           100% wool
  Recycled        100%
  Sold            3 skeins for 100.00, 10.51 below cost

Ink (2026-03-08): 4 skeins, 400g in all
  Cost per skein  14.25 (2.25 paid, and 12.00 for 1.00 hours)
  Label           100% unknown fiber
  Recycled        100%
  Sold            2 skeins for 50.00, 21.00 below cost

SOURCES

Source       Bought  Sold  Received   Cost  Hours  Per hour  Verdict
Church sale    500g  300g    100.00  23.51   7.25     10.55  pays less than your rate
Flea market    500g  200g     50.00  19.25   5.50      5.59  pays less than your rate

Cost and hours are for what was sold or written off.
Your rate is 12.00 an hour.

STOCK

Lot    Skeins  Weight  Paid  Hours  Recycled  Fiber
Ink         1    100g  2.25   1.00      100%  100% unknown fiber
Slate       1    100g  1.50   1.25      100%  100% wool

SHARED COSTS

Date         Paid  Hours  Shared among
2026-04-04  30.01   6.00  2 sales

WHERE THE MONEY WENT

              Paid  Hours
In stock      3.75   2.25
Sold         40.51  11.75
Written off   2.25   1.00
Total        46.51  15.00

Sales brought in 150.00.
