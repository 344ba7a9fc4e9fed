# What an hour of my time is worth.
rate 12.00

2026-03-02 buy 520g Grey cardigan
  from Church sale
  paid 6.00
  fiber 80% wool, 20% nylon
  recycled yes
  hours 0:30

2026-03-02 buy 400g Red pullover
  from Flea market
  paid 9.00
  recycled yes # no label, so no fiber line

2026-03-02 buy 300g Green vest
  from Charity shop
  paid 5.00
  fiber 100% wool
  recycled yes

2026-03-05 buy 500g Alpaca ends
  from Valley Mill
  paid 14.00
  fiber 70% alpaca, 30% silk
  recycled 50-100%

2026-03-05 buy 250g Shetland top
  from Hill Farm
  paid 12.50
  fiber 100% wool
  recycled no
