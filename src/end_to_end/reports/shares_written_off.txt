YARNS

Slate (2026-03-07): 4 skeins, 400g in all
  Cost per skein  16.50 (1.50 paid, and 15.00 for 1.25 hours)
  Label           100% wool
  Recycled        100%
  Sold            3 skeins for 120.00, 70.50 above cost

Ink (2026-03-08): 4 skeins, 400g in all
  Cost per skein  14.25 (2.25 paid, and 12.00 for 1.00 hours)
  Label           100% unknown fiber
  Recycled        100%

SOURCES

Source        Bought  Sold  Received  Cost  Hours  Per hour  Verdict
Church sale     500g  300g    120.00  8.50   5.75     19.39  repays the effort
Barn auction      0g    0g      0.00  7.00   1.50     -4.67  all written off
Flea market     500g    0g      0.00  0.00   0.00         -  nothing sold yet

Cost and hours are for what was sold or written off.
Your rate is 12.00 an hour.

STOCK

Lot    Skeins  Weight  Paid  Hours  Recycled  Fiber
Ink         4    400g  9.00   4.00      100%  100% unknown fiber
Slate       1    100g  1.50   1.25      100%  100% wool

SHARED COSTS

Date         Paid  Hours  Shared among
2026-05-02   4.00   2.00  nothing, so written off
2026-05-03   7.00   1.50  nothing, so written off
2026-05-09  25.00   7.00  nothing, so written off

WHERE THE MONEY WENT

              Paid  Hours
In stock     10.50   5.25
Sold          4.50   3.75
Written off  36.00  10.50
Total        51.00  19.50

Sales brought in 120.00.
