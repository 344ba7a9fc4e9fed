YARNS

Cream (2026-03-08): 1 skein, 100g in all
  Cost per skein  4.99 (4.99 paid, and 0.00 for 0.00 hours)
  Label           100% wool
  Recycled        at least 0% (at most 1%)
  Sold            1 skein for 25.00, 20.01 above cost

SOURCES

Source    Bought  Sold  Received  Cost  Hours  Per hour  Verdict
Top         100g  100g     24.90  4.98   0.00         -  repays the effort
Pullover    400g    0g      0.10  2.01   0.00         -  nothing sold yet

Cost and hours are for what was sold or written off.
Your rate is 10.00 an hour.

STOCK

Lot      Skeins  Weight  Paid  Hours  Recycled  Fiber
Strands          299.6g  5.99   0.00      100%  100% wool
Top                0.4g  0.02   0.00        0%  100% wool

WHERE THE MONEY WENT

              Paid  Hours
In stock      6.01   0.00
Sold          4.99   0.00
Written off   2.00   0.00
Total        13.00   0.00

Sales brought in 25.00.
