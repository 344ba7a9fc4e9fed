rate 12.00

2026-03-02 buy 500g Grey cardigan
  from Church sale
  paid 6.00
  fiber 80% wool, 20% nylon
  recycled yes

2026-03-09 spin
  use all Grey cardigan
  make 400g Slate, 4 skeins
  hours 5

2026-04-04 sell 2 skeins Slate
  received 56.00
