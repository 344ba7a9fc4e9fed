YARNS

Slate (2026-03-09): 12 skeins, 1200g in all
  Cost per skein  19.98 (1.50 paid, and 18.48 for 1.54 hours)
  Label           100% wool
  Recycled        at least 0% (at most 100%)
  Sold            12 skeins for 240.00, 0.20 above cost

SOURCES

Source        Bought  Sold  Received  Cost  Hours  Per hour  Verdict
Red sweater     500g  400g     80.00  6.00   6.16     12.01  repays the effort
Grey sweater    500g  400g     80.00  6.00   6.16     12.01  repays the effort
Blue sweater    500g  400g     80.00  6.00   6.16     12.01  repays the effort

Cost and hours are for what was sold or written off.
Your rate is 12.00 an hour.

STOCK

None.

WHERE THE MONEY WENT

              Paid  Hours
In stock      0.00   0.00
Sold         18.00  18.48
Written off   0.00   0.00
Total        18.00  18.48

Sales brought in 240.00.
