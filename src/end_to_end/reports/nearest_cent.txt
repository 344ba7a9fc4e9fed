YARNS

Slate (2026-03-09): 12 skeins, 1200g in all
  Cost per skein  0.83 (0.83 paid, and 0.00 for 0.00 hours)
  Label           100% wool
  Recycled        100%
  Sold            4 skeins for 80.00, 76.68 above cost

SOURCES

Source   Bought  Sold  Received  Cost  Hours  Per hour  Verdict
Blanket   1200g  400g     80.00  4.16   0.00         -  repays the effort

Cost and hours are for what was sold or written off.
Your rate is 12.00 an hour.

STOCK

Lot    Skeins  Weight  Paid  Hours  Recycled  Fiber
Slate       7    700g  5.84   0.00      100%  100% wool

WHERE THE MONEY WENT

              Paid  Hours
In stock      5.84   0.00
Sold          3.32   0.00
Written off   0.84   0.00
Total        10.00   0.00

Sales brought in 80.00.
