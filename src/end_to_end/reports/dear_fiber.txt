YARNS

Dove (2026-03-09): 10 skeins, 1000g in all
  Cost per skein  3.90 paid, and 1.00 hours that have no rate
  Label           90% wool, 10% cashmere
  Recycled        10%
  Sold            10 skeins for 250.00, 211.00 above cost

SOURCES

Source  Bought  Sold  Received   Cost  Hours  Per hour  Verdict
Top       900g  900g    225.00   9.00   9.00     24.00  covers its cost
Scarf     100g  100g     25.00  30.00   1.00     -5.00  loses money

Cost and hours are for what was sold or written off.
Add a line such as "rate 15.00" to see which sources repay your time.

STOCK

None.

WHERE THE MONEY WENT

              Paid  Hours
In stock      0.00   0.00
Sold         39.00  10.00
Written off   0.00   0.00
Total        39.00  10.00

Sales brought in 250.00.
