YARNS

Slate (2026-03-07): 4 skeins, 400g in all
  Cost per skein  8.00 (3.00 paid, and 5.00 for 0.50 hours)
  Label           60% wool, 15% nylon, 25% unknown fiber
  Fiber ranges    wool 60-85%, nylon 15-40%
  Recycled        at least 50% (at most 100%)

SOURCES

Source     Bought  Sold  Received  Cost  Hours  Per hour  Verdict
Cardigan     200g    0g      0.00  0.00   0.00         -  nothing sold yet
Mill ends    200g    0g      0.00  0.00   0.00         -  nothing sold yet

Cost and hours are for what was sold or written off.
Your rate is 10.00 an hour.

STOCK

Lot    Skeins  Weight   Paid  Hours  Recycled  Fiber
Slate       4    400g  12.00   2.00       50%  60% wool, 15% nylon, 25% unknown fiber

WHERE THE MONEY WENT

              Paid  Hours
In stock     12.00   2.00
Sold          0.00   0.00
Written off   0.00   0.00
Total        12.00   2.00

Sales brought in 0.00.
