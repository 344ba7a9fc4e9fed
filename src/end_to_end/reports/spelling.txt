YARNS

Slate (2026-03-09): 5 skeins, 500g in all
  Cost per skein  2.00 paid, and 0.00 hours that have no rate
  Label           67% weißes bergschaf, 33% πολυεστέρας
  Recycled        at least 0% (at most 100%)

SOURCES

Source    Bought  Sold  Received  Cost  Hours  Per hour  Verdict
Pullover    500g    0g      0.00  0.00   0.00         -  nothing sold yet
Top         200g    0g      0.00  0.00   0.00         -  nothing sold yet

Cost and hours are for what was sold or written off.
Add a line such as "rate 15.00" to see which sources repay your time.

STOCK

Lot    Skeins  Weight   Paid  Hours  Recycled  Fiber
Slate       5    500g  10.00   0.00        0%  67% weißes bergschaf, 33% πολυεστέρας
Top              100g   4.00   0.00        0%  100% weißes bergschaf

WHERE THE MONEY WENT

              Paid  Hours
In stock     14.00   0.00
Sold          0.00   0.00
Written off   0.00   0.00
Total        14.00   0.00

Sales brought in 0.00.
