YARNS

Heather (2026-03-07): 10 skeins, 1000g in all
  Cost per skein  13.10 (1.10 paid, and 12.00 for 1.00 hours)
  Label           61% wool, 30% alpaca, 9% other fibers
  Recycled        100%

Pebble (2026-03-08): 2 skeins, 200g in all
  Cost per skein  13.00 (1.00 paid, and 12.00 for 1.00 hours)
  Label           97% wool, 3% elastane
  Recycled        100%

SOURCES

Source       Bought  Sold  Received  Cost  Hours  Per hour  Verdict
Church sale   1200g    0g      0.00  0.00   0.00         -  nothing sold yet

Cost and hours are for what was sold or written off.
Your rate is 12.00 an hour.

STOCK

Lot      Skeins  Weight   Paid  Hours  Recycled  Fiber
Heather      10   1000g  11.00  10.00      100%  61% wool, 30% alpaca, 4% nylon, 3% silk, 2% mohair, <1% linen
Pebble        2    200g   2.00   2.00      100%  97% wool, 3% elastane

WHERE THE MONEY WENT

              Paid  Hours
In stock     13.00  12.00
Sold          0.00   0.00
Written off   0.00   0.00
Total        13.00  12.00

Sales brought in 0.00.
