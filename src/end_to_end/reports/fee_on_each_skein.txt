YARNS

Slate (2026-03-09): 12 skeins, 1200g in all
  Cost per skein  19.50 (1.50 paid, and 18.00 for 1.50 hours)
  Label           100% wool
  Recycled        at least 0% (at most 100%)
  Sold            9 skeins for 229.50, 49.50 above cost

SOURCES

Source        Bought  Sold  Received  Cost  Hours  Per hour  Verdict
Red sweater     500g  300g     76.50  3.75   4.50     16.16  repays the effort
Grey sweater    500g  300g     76.50  6.00   4.50     15.66  repays the effort
Blue sweater    500g  300g     76.50  8.25   4.50     15.16  repays the effort

Cost and hours are for what was sold or written off.
Your rate is 12.00 an hour.

STOCK

Lot    Skeins  Weight  Paid  Hours  Recycled  Fiber
Slate       3    300g  4.50   4.50        0%  100% wool

WHERE THE MONEY WENT

              Paid  Hours
In stock      4.50   4.50
Sold         18.00  13.50
Written off   0.00   0.00
Total        22.50  18.00

Sales brought in 229.50.
