YARNS

Slate (2026-03-09): 4 skeins, 400g in all
  Cost per skein  1.50 paid, and 0.00 hours that have no rate
  Label           50% wool, 30% alpaca, 16% cotton, 4% other fibers
  Recycled        at least 0% (at most 100%)

Ink (2026-03-10): 4 skeins, 400g in all
  Cost per skein  1.50 paid, and 0.00 hours that have no rate
  Label           61% wool, 33% alpaca, 6% other fibers
  Recycled        at least 0% (at most 100%)

Dove (2026-03-11): 4 skeins, 400g in all
  Cost per skein  1.50 paid, and 0.00 hours that have no rate
  Label           94% wool, 3% silk, 3% unknown fiber
  Fiber ranges    wool 94-97%, silk 3-6%
  Recycled        at least 0% (at most 100%)

SOURCES

Source     Bought  Sold  Received  Cost  Hours  Per hour  Verdict
Lot Slate    500g    0g      0.00  0.00   0.00         -  nothing sold yet
Lot Ink      500g    0g      0.00  0.00   0.00         -  nothing sold yet
Lot Dove     500g    0g      0.00  0.00   0.00         -  nothing sold yet

Cost and hours are for what was sold or written off.
Add a line such as "rate 15.00" to see which sources repay your time.

STOCK

Lot    Skeins  Weight  Paid  Hours  Recycled  Fiber
Dove        4    400g  6.00   0.00        0%  94% wool, 3% silk, 3% unknown fiber
Ink         4    400g  6.00   0.00        0%  61% wool, 33% alpaca, 3% nylon, 3% silk
Slate       4    400g  6.00   0.00        0%  50% wool, 30% alpaca, 17% cotton, 1% linen, 1% nylon, 1% silk

WHERE THE MONEY WENT

              Paid  Hours
In stock     18.00   0.00
Sold          0.00   0.00
Written off   0.00   0.00
Total        18.00   0.00

Sales brought in 0.00.
