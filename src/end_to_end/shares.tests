// Costs that are shared among purchases, batches or sales.
import server/scenarios { run_command, write_file }
import /src/main { run_on, with_tool }
import ./reports { saved_report, shows }

test "several shares can cover one purchase, by its name, its source or just its day"
    with scenarios {
  notes = """
    rate 12.00

    2026-03-01 buy 200g Old scarf
      from Church sale
      fiber 100% wool
      recycled yes
      paid 1.00

    2026-03-02 buy 300g Grey vest
      from Church sale
      fiber 100% wool
      recycled yes
      paid 0.00

    2026-03-02 buy 300g Red vest
      from Church sale
      recycled yes
      paid 0.00

    2026-03-02 buy 300g Blue vest
      from Church sale
      fiber 100% wool
      recycled yes
      paid 0.00

    2026-03-02 share purchases
      for red VEST
      for Grey vest
      for Blue vest
      for Grey vest
      paid 10.00

    2026-03-02 share purchases
      from church SALE
      hours 2:00

    2026-03-02 share purchases
      paid 8.00

    2026-03-02 buy 100g Silk shawl
      from Church sale
      fiber 100% silk
      recycled yes
      paid 5.00

    2026-03-02 buy 500g Navy pullover
      from Flea market
      fiber 100% wool
      recycled yes
      paid 9.00
    """
  with_tool(() => {
    outcome = run_on(notes)
    expect shows(outcome, "2026-03-02 10.00 0.00 3 purchases")
    expect shows(outcome, "2026-03-02 0.00 2.00 4 purchases")
    expect shows(outcome, "2026-03-02 8.00 0.00 5 purchases")
    expect shows(outcome, "Grey vest 300g 4.94 0.60 100% 100% wool")
    expect outcome == saved_report("several_shares.txt")
  })
}

test "a month's rent raises the cost of yarn that was made and sold before it" with scenarios {
  notes = """
    rate 12.00

    2026-02-02 buy 1000g Grey top
      from Hill Farm
      fiber 100% wool
      recycled 0%
      paid 20.00

    2026-02-28 spin
      use 100g Grey top
      make 100g Frost, 1 skein
      hours 2:00

    2026-03-01 spin
      use 400g Grey top
      make 200g Slate, 2 skeins
      make 200g Ash, 2 skeins
      hours 4:00

    2026-03-10 spin
      use 200g Grey top
      make 200g Batt

    2026-03-20 sell 1 skein Slate
      received 40.00

    2026-03-31 share batches
      since 2026-03-01
      for Batt
      paid 3.00
      hours 1:00

    2026-03-31 share batches
      since 2026-03-01
      paid 40.00

    2026-03-31 share batches
      since 2026-02-01
      for Slate
      for Ash
      for Frost
      paid 6.00

    2026-03-31 spin
      use 200g Grey top
      make 150g Dove, 1 skein
      waste 50g
      hours 2:00
    """
  with_tool(() => {
    outcome = run_on(notes)
    expect shows(outcome, "2026-03-31 40.00 0.00 3 batches")
    expect shows(outcome, "Cost per skein 21.67 (9.67 paid, and 12.00 for 1.00 hours)")
    expect shows(outcome, "Sold 1 skein for 40.00, 18.33 above cost")
    expect outcome == saved_report("rent.txt")
  })
}

test "batches with no hours share equally, and the odd cent goes to the earliest" with scenarios {
  notes = """
    rate 12.00

    2026-03-02 buy 600g Grey cardigan
      from Church sale
      fiber 100% wool
      recycled yes
      paid 6.00

    2026-03-09 spin
      use 200g Grey cardigan
      make 200g Slate, 1 skein

    2026-03-07 spin
      use 100g Grey cardigan
      make 100g Ash, 1 skein

    2026-03-07 spin
      use 300g Grey cardigan
      make 300g Dove, 1 skein

    2026-03-31 share batches
      since 2026-03-01
      paid 1.00
      hours 1:00
    """
  with_tool(() => {
    outcome = run_on(notes)
    expect shows(outcome, "Ash 1 100g 1.34 0.33 100% 100% wool")
    expect shows(outcome, "Dove 1 300g 3.33 0.33 100% 100% wool")
    expect shows(outcome, "Slate 1 200g 2.33 0.33 100% 100% wool")
    expect outcome == saved_report("batches_with_no_hours.txt")
  })
}

test "a stall fee is shared among that day's sales, whichever file comes first" with scenarios {
  costs = """
    rate 12.00

    2026-04-04 share sales
      paid 30.01
      hours 6:00
    """
  notes = """
    2026-03-02 buy 500g Grey cardigan
      from Church sale
      fiber 100% wool
      recycled yes
      paid 6.00

    2026-03-02 buy 500g Navy pullover
      from Flea market
      recycled yes
      paid 9.00

    2026-03-07 spin
      use all Grey cardigan
      make 400g Slate, 4 skeins
      hours 5:00

    2026-03-08 spin
      use all Navy pullover
      make 400g Ink, 4 skeins
      hours 4:00

    2026-04-03 sell 1 skein Slate
      received 30.00

    2026-04-04 sell 2 skeins Slate
      received 70.00
      paid 1.50

    2026-04-04 sell 2 skeins Ink
      received 50.00

    2026-04-04 discard 1 skein Ink
    """
  with_tool(() => {
    write_file("costs.txt", costs)
    write_file("notes.txt", notes)
    outcome = run_command(each("costs.txt notes.txt", "notes.txt costs.txt"))
    expect shows(outcome, "2026-04-04 30.01 6.00 2 sales")
    expect shows(outcome, "Sold 3 skeins for 100.00, 10.51 below cost")
    expect shows(outcome, "Sold 2 skeins for 50.00, 21.00 below cost")
    expect outcome == saved_report("stall_fee.txt")
  })
}

test "a share that covers nothing is written off, against its source if it has one" with scenarios {
  notes = """
    rate 12.00

    2026-03-02 buy 500g Grey cardigan
      from Church sale
      fiber 100% wool
      recycled yes
      paid 6.00

    2026-03-02 buy 500g Navy pullover
      from Flea market
      recycled yes
      paid 9.00

    2026-03-07 spin
      use all Grey cardigan
      make 400g Slate, 4 skeins
      hours 5:00

    2026-03-08 spin
      use all Navy pullover
      make 400g Ink, 4 skeins
      hours 4:00

    2026-04-04 sell 3 skeins Slate
      received 120.00

    2026-05-09 share sales
      paid 25.00
      hours 7:00

    2026-05-02 share purchases
      from Church sale
      paid 4.00
      hours 2:00

    2026-05-03 share purchases
      from Barn auction
      paid 7.00
      hours 1:30
    """
  with_tool(() => {
    outcome = run_on(notes)
    expect shows(outcome, "2026-05-09 25.00 7.00 nothing, so written off")
    expect shows(outcome, "Church sale 500g 300g 120.00 8.50 5.75 19.39 repays the effort")
    expect shows(outcome, "Barn auction 0g 0g 0.00 7.00 1.50 -4.67 all written off")
    expect shows(outcome, "Written off 36.00 10.50")
    expect outcome == saved_report("shares_written_off.txt")
  })
}
