YARNS

Slate (2026-03-09): 3 skeins, 300g in all
  Cost per skein  15.00 (3.00 paid, and 12.00 for 1.00 hours)
  Label           100% wool
  Recycled        100%
  Sold            3 skeins for 30.00, 15.30 below cost

SOURCES

Source     Bought  Sold  Received  Cost  Hours  Per hour  Verdict
Red vest     200g  200g     19.99  6.19   2.00      6.90  pays less than your rate
Grey vest    200g  200g     20.02  6.22   2.00      6.90  pays less than your rate
Blue vest    200g  200g     19.99  6.19   2.00      6.90  pays less than your rate

Cost and hours are for what was sold or written off.
Your rate is 12.00 an hour.

STOCK

None.

SHARED COSTS

Date        Paid  Hours  Shared among
2026-04-09  5.00   0.00  nothing, so written off

WHERE THE MONEY WENT

              Paid  Hours
In stock      0.00   0.00
Sold         18.60   6.00
Written off   5.00   0.00
Total        23.60   6.00

Sales brought in 60.00.
