YARNS

Slate (2026-03-07): 4 skeins, 400g in all
  Cost per skein  14.00 (2.00 paid, and 12.00 for 1.00 hours)
  Label           85% wool, 5% alpaca, 5% nylon, 5% other fibers
  Recycled        100%

Frost (2026-03-08): 4 skeins, 400g in all
  Cost per skein  14.00 (2.00 paid, and 12.00 for 1.00 hours)
  Label           100% wool, <1% other fibers
  Recycled        100%

SOURCES

Source       Bought  Sold  Received  Cost  Hours  Per hour  Verdict
Church sale    800g    0g      0.00  0.00   0.00         -  nothing sold yet

Cost and hours are for what was sold or written off.
Your rate is 12.00 an hour.

STOCK

Lot    Skeins  Weight  Paid  Hours  Recycled  Fiber
Frost       4    400g  8.00   4.00      100%  100% wool, <1% nylon, <1% silk
Slate       4    400g  8.00   4.00      100%  85% wool, 5% alpaca, 5% nylon, 3% silk, 2% linen

WHERE THE MONEY WENT

              Paid  Hours
In stock     16.00   8.00
Sold          0.00   0.00
Written off   0.00   0.00
Total        16.00   8.00

Sales brought in 0.00.
