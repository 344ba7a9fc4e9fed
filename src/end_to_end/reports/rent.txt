YARNS

Frost (2026-02-28): 1 skein, 100g in all
  Cost per skein  28.00 (4.00 paid, and 24.00 for 2.00 hours)
  Label           100% wool
  Recycled        0%

Slate (2026-03-01): 2 skeins, 200g in all
  Cost per skein  21.67 (9.67 paid, and 12.00 for 1.00 hours)
  Label           100% wool
  Recycled        0%
  Sold            1 skein for 40.00, 18.33 above cost

Ash (2026-03-01): 2 skeins, 200g in all
  Cost per skein  21.67 (9.67 paid, and 12.00 for 1.00 hours)
  Label           100% wool
  Recycled        0%

Dove (2026-03-31): 1 skein, 150g in all
  Cost per skein  31.00 (13.00 paid, and 18.00 for 1.50 hours)
  Label           100% wool
  Recycled        0%

SOURCES

Source     Bought  Sold  Received   Cost  Hours  Per hour  Verdict
Hill Farm   1000g  100g     40.00  14.00   1.50     17.33  repays the effort

Cost and hours are for what was sold or written off.
Your rate is 12.00 an hour.

STOCK

Lot       Skeins  Weight   Paid  Hours  Recycled  Fiber
Ash            2    200g  19.33   2.00        0%  100% wool
Batt                200g   7.00   1.00        0%  100% wool
Dove           1    150g  13.00   1.50        0%  100% wool
Frost          1    100g   4.00   2.00        0%  100% wool
Grey top            100g   2.00   0.00        0%  100% wool
Slate          1    100g   9.67   1.00        0%  100% wool

SHARED COSTS

Date         Paid  Hours  Shared among
2026-03-31   3.00   1.00  1 batch
2026-03-31  40.00   0.00  3 batches
2026-03-31   6.00   0.00  2 batches

WHERE THE MONEY WENT

              Paid  Hours
In stock     55.00   7.50
Sold          9.67   1.00
Written off   4.33   0.50
Total        69.00   9.00

Sales brought in 40.00.
