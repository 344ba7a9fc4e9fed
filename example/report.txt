YARNS

Slate (2026-03-15): 5 skeins, 450g in all
  Cost per skein  21.31 (2.16 paid, and 19.15 for 1.60 hours)
  Label           58% wool, 21% alpaca, 12% nylon, 9% silk
  Recycled        at least 75% (at most 90%)
  Sold            4 skeins for 128.00, 37.75 above cost

Ember (2026-03-21): 3 skeins, 300g in all
  Cost per skein  31.11 (3.16 paid, and 27.95 for 2.33 hours)
  Label           21% wool, 1% alpaca, 1% nylon, <1% silk, 77% unknown fiber
  Fiber ranges    wool 21.4-98.1%, alpaca 0.9-77.6%, nylon 0.5-77.2%, silk 0.4-77%
  Recycled        at least 80% (at most 81%)
  Sold            2 skeins for 56.00, 6.24 below cost

SOURCES

Source        Bought  Sold  Received  Cost  Hours  Per hour  Verdict
Valley Mill     500g  111g     39.19  4.96   1.69     20.24  repays the effort
Hill Farm       250g   74g     23.56  4.51   1.06     17.91  repays the effort
Church sale     520g  222g     78.37  6.43   4.43     16.23  repays the effort
Flea market     400g  153g     42.88  6.59   4.97      7.30  pays less than your rate
Charity shop    300g    0g      0.00  5.00   0.00         -  all written off

Cost and hours are for what was sold or written off.
Your rate is 12.00 an hour.

STOCK

Lot           Skeins  Weight  Paid  Hours  Recycled  Fiber
Alpaca ends             350g  9.80   0.00       50%  70% alpaca, 30% silk
Ember              1    100g  3.16   2.33       80%  21% wool, 1% alpaca, 1% nylon, <1% silk, 77% unknown fiber
Grey strands            150g  2.00   0.67      100%  80% wool, 20% nylon
Scrap bin                20g  0.49   0.26       93%  15% wool, 5% alpaca, 3% nylon, 2% silk, 75% unknown fiber
Shetland top            140g  7.00   0.00        0%  100% wool
Slate              1     90g  2.16   1.60       75%  58% wool, 21% alpaca, 12% nylon, 9% silk

WHERE THE MONEY WENT

              Paid  Hours
In stock     24.61   4.85
Sold         19.99  11.04
Written off   7.50   1.11
Total        52.10  17.00

Sales brought in 184.00.
