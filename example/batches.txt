2026-03-07 unravel
  use all Grey cardigan
  make 450g Grey strands # the rest was seams and buttons
  hours 1:30

2026-03-08 unravel
  use all Red pullover
  make 200g Red strands
  scrap 60g Scrap bin
  waste 100g # felted cuffs
  hours 4

2026-03-09 discard all Green vest # moths

2026-03-14 blend
  use 300g Grey strands
  use 150g Alpaca ends
  use 50g Shetland top
  make 480g Slate batt
  hours 1

2026-03-15 spin
  use all Slate batt
  make 450g Slate, 5 skeins
  scrap 20g Scrap bin
  hours 6
  paid 0.60 # soap

2026-03-21 spin
  use all Red strands
  use 60g Scrap bin
  use 60g Shetland top
  make 300g Ember, 3 skeins
  hours 4

2026-04-04 sell 4 skeins Slate
  received 128.00
  paid 5.00 # stall fee

2026-04-04 sell 2 skeins Ember
  received 56.00
