YARNS

None.

SOURCES

Source       Bought  Sold  Received  Cost  Hours  Per hour  Verdict
Church sale   1200g    0g      0.00  0.00   0.00         -  nothing sold yet
Flea market    500g    0g      0.00  0.00   0.00         -  nothing sold yet

Cost and hours are for what was sold or written off.
Your rate is 12.00 an hour.

STOCK

Lot            Skeins  Weight   Paid  Hours  Recycled  Fiber
Blue vest                300g   4.93   0.60      100%  100% wool
Grey vest                300g   4.94   0.60      100%  100% wool
Navy pullover            500g  11.67   0.00      100%  100% wool
Old scarf                200g   1.00   0.00      100%  100% wool
Red vest                 300g   4.93   0.60      100%  100% unknown fiber
Silk shawl               100g   5.53   0.20      100%  100% silk

SHARED COSTS

Date         Paid  Hours  Shared among
2026-03-02  10.00   0.00  3 purchases
2026-03-02   0.00   2.00  4 purchases
2026-03-02   8.00   0.00  5 purchases

WHERE THE MONEY WENT

              Paid  Hours
In stock     33.00   2.00
Sold          0.00   0.00
Written off   0.00   0.00
Total        33.00   2.00

Sales brought in 0.00.
