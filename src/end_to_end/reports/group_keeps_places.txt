YARNS

Ember (2026-03-09): 4 skeins, 400g in all
  Cost per skein  1.50 paid, and 0.00 hours that have no rate
  Label           89% wool, 4% alpaca, 2% unknown fiber, 5% other fibers
  Fiber ranges    wool 88.4-90.5%, alpaca 4.3-6.4%, linen 1.3-3.3%, mohair 1.3-3.3%, nylon 1.3-3.3%, silk 1.3-3.3%
  Recycled        at least 0% (at most 100%)

Moss (2026-03-10): 4 skeins, 400g in all
  Cost per skein  1.50 paid, and 0.00 hours that have no rate
  Label           69% wool, 30% alpaca, 1% other fibers
  Recycled        at least 0% (at most 100%)

SOURCES

Source     Bought  Sold  Received  Cost  Hours  Per hour  Verdict
Lot Ember    500g    0g      0.00  0.00   0.00         -  nothing sold yet
Lot Moss     500g    0g      0.00  0.00   0.00         -  nothing sold yet

Cost and hours are for what was sold or written off.
Add a line such as "rate 15.00" to see which sources repay your time.

STOCK

Lot    Skeins  Weight  Paid  Hours  Recycled  Fiber
Ember       4    400g  6.00   0.00        0%  89% wool, 5% alpaca, 1% linen, 1% mohair, 1% nylon, 1% silk, 2% unknown fiber
Moss        4    400g  6.00   0.00        0%  69% wool, 31% alpaca, <1% linen, <1% mohair, <1% nylon, <1% silk

WHERE THE MONEY WENT

              Paid  Hours
In stock     12.00   0.00
Sold          0.00   0.00
Written off   0.00   0.00
Total        12.00   0.00

Sales brought in 0.00.
