YARNS

Slate (2026-03-09): 4 skeins, 400g in all
  Cost per skein  1.50 paid, and 0.00 hours that have no rate
  Label           60% wool, 40% unknown fiber
  Fiber ranges    wool 60-100%
  Recycled        at least 0% (at most 100%)

Ink (2026-03-10): 4 skeins, 400g in all
  Cost per skein  2.25 paid, and 0.00 hours that have no rate
  Label           100% wool
  Recycled        at least 0% (at most 100%)

SOURCES

Source    Bought  Sold  Received  Cost  Hours  Per hour  Verdict
Pullover    500g    0g      0.00  0.00   0.00         -  nothing sold yet
Cardigan    500g    0g      0.00  0.00   0.00         -  nothing sold yet

Cost and hours are for what was sold or written off.
Add a line such as "rate 15.00" to see which sources repay your time.

STOCK

Lot    Skeins  Weight  Paid  Hours  Recycled  Fiber
Ink         4    400g  9.00   0.00        0%  100% wool
Slate       4    400g  6.00   0.00        0%  60% wool, 40% unknown fiber

WHERE THE MONEY WENT

              Paid  Hours
In stock     15.00   0.00
Sold          0.00   0.00
Written off   0.00   0.00
Total        15.00   0.00

Sales brought in 0.00.
