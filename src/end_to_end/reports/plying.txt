YARNS

Single (2026-03-08): 3 skeins, 300g in all
  Cost per skein  12.00 (2.00 paid, and 10.00 for 1.00 hours)
  Label           100% wool
  Recycled        at least 20% (at most 50%)

Marl (2026-03-09): 3 skeins, 300g in all
  Cost per skein  12.00 (2.00 paid, and 10.00 for 1.00 hours)
  Label           75% wool, 25% unknown fiber
  Fiber ranges    wool 75-100%
  Recycled        at least 40% (at most 63%)

SOURCES

Source       Bought  Sold  Received  Cost  Hours  Per hour  Verdict
Valley Mill    600g    0g      0.00  0.00   0.00         -  nothing sold yet
Church sale    300g    0g      0.00  1.00   1.00     -1.00  nothing sold yet

Cost and hours are for what was sold or written off.
Your rate is 10.00 an hour.

STOCK

Lot        Skeins  Weight  Paid  Hours  Recycled  Fiber
Bin                  200g  3.00   2.00       70%  37% wool, 63% unknown fiber
Marl            3    300g  6.00   3.00       40%  75% wool, 25% unknown fiber
Mill ends            200g  4.00   0.00       20%  100% wool
Single          1    100g  2.00   1.00       20%  100% wool

WHERE THE MONEY WENT

              Paid  Hours
In stock     15.00   6.00
Sold          0.00   0.00
Written off   1.00   1.00
Total        16.00   7.00

Sales brought in 0.00.
