// What a group line does to the yarns' labels.
import server/scenarios { run_command, write_file }
import /src/main { run_on, with_tool }
import ./reports { saved_report, shows }

test "small figures are grouped on a yarn's label, but not in stock, and not if there's just one"
    with scenarios {
  notes = """
    rate 12.00
    group under 5%

    2026-03-02 buy 608g Grey cardigan
      from Church sale
      fiber 100% wool
      recycled yes
      paid 6.00

    2026-03-02 buy 300g Fawn shawl
      from Church sale
      fiber 100% alpaca
      recycled yes
      paid 4.00

    2026-03-02 buy 90g Thrums
      from Church sale
      fiber 44% nylon, 34% silk, 22% mohair
      recycled yes
      paid 1.00

    2026-03-02 buy 2g Thread
      from Church sale
      fiber 100% linen
      recycled yes
      paid 0

    2026-03-02 buy 200g Socks
      from Church sale
      fiber 97% wool, 3% elastane
      recycled yes
      paid 2.00

    2026-03-07 spin
      use all Grey cardigan
      use all Fawn shawl
      use all Thrums
      use all Thread
      make 1000g Heather, 10 skeins
      hours 10:00

    2026-03-08 spin
      use all Socks
      make 200g Pebble, 2 skeins
      hours 2:00
    """
  with_tool(() => {
    outcome = run_on(notes)
    expect shows(outcome, "Label 61% wool, 30% alpaca, 9% other fibers")
    expect outcome.stdout.contains("30% alpaca, 4% nylon, 3% silk, 2% mohair, <1% linen\n")
    expect shows(outcome, "Label 97% wool, 3% elastane")
    expect outcome == saved_report("group_small_figures.txt")
  })
}

test "a group line in another file applies, and the ranges still name every fiber" with scenarios {
  notes = """
    rate 12.00

    2026-03-02 buy 300g Red pullover
      from Flea market
      recycled yes
      paid 5.00

    2026-03-02 buy 100g Grey vest
      from Church sale
      fiber 80% wool, 12% nylon, 8% silk
      recycled yes
      paid 3.00

    2026-03-07 spin
      use all Red pullover
      use all Grey vest
      make 400g Ember, 4 skeins
      hours 4:00

    2026-04-04 sell 2 skeins Ember
      received 56.00
    """
  with_tool(() => {
    write_file("notes.txt", notes)
    write_file("labels.txt", "group under 5%  # for the ball bands\n")
    outcome = run_command(each("notes.txt labels.txt", "labels.txt notes.txt"))
    expect shows(outcome, "Label 20% wool, 75% unknown fiber, 5% other fibers")
    expect shows(outcome, "Fiber ranges wool 20-95%, nylon 3-78%, silk 2-77%")
    expect outcome == saved_report("group_in_another_file.txt")
  })
}

test "grouping goes by the printed figures, and applies wherever its line stands" with scenarios {
  notes = """
    rate 12.00

    2026-03-02 buy 400g Cone A
      from Church sale
      fiber 85.4% wool, 5% alpaca, 4.6% nylon, 3% silk, 2% linen
      recycled yes
      paid 8.00

    2026-03-02 buy 400g Cone B
      from Church sale
      fiber 99.6% wool, 0.2% nylon, 0.2% silk
      recycled yes
      paid 8.00

    group under 5%

    2026-03-07 spin
      use all Cone A
      make 400g Slate, 4 skeins
      hours 4:00

    2026-03-08 spin
      use all Cone B
      make 400g Frost, 4 skeins
      hours 4:00
    """
  with_tool(() => {
    outcome = run_on(notes)
    expect shows(outcome, "Label 85% wool, 5% alpaca, 5% nylon, 5% other fibers")
    expect shows(outcome, "Label 100% wool, <1% other fibers")
    expect outcome == saved_report("group_printed_figures.txt")
  })
}

test "a figure that's just at the highest limit stays" with scenarios {
  notes = """
    group under 15%
    rate 12.00

    2026-03-02 buy 400g Cone
      from Church sale
      fiber 50% wool, 15% alpaca, 14% nylon, 12% silk, 9% linen
      recycled yes
      paid 8.00

    2026-03-07 spin
      use all Cone
      make 400g Tweed, 4 skeins
      hours 4:00
    """
  with_tool(() => {
    outcome = run_on(notes)
    expect shows(outcome, "Label 50% wool, 15% alpaca, 35% other fibers")
    expect outcome == saved_report("group_highest_limit.txt")
  })
}

test "the lowest limit groups just the traces" with scenarios {
  notes = """
    rate 12.00
    group under 1%

    2026-03-02 buy 400g Cone
      from Church sale
      fiber 95.7% wool, 3% nylon, 1% silk, 0.2% linen, 0.1% mohair
      recycled yes
      paid 8.00

    2026-03-07 spin
      use all Cone
      make 400g Dove, 4 skeins
      hours 4:00
    """
  with_tool(() => {
    outcome = run_on(notes)
    expect shows(outcome, "Label 96% wool, 3% nylon, 1% silk, <1% other fibers")
    expect outcome == saved_report("group_lowest_limit.txt")
  })
}

test "a label whose small figures add up a point too low is grouped, and rounded again"
    with scenarios {
  notes = """
    group under 5%

    2026-03-02 buy 500g Lot Slate
      paid 6.00
      fiber 49.7% wool, 29.7% alpaca, 16.4% cotton, 1.4% silk, 1.4% nylon, 1.4% linen

    2026-03-09 spin
      use all Lot Slate
      make 400g Slate, 4 skeins

    2026-03-02 buy 500g Lot Ink
      paid 6.00
      fiber 60.4% wool, 32.9% alpaca, 3.35% silk, 3.35% nylon

    2026-03-10 spin
      use all Lot Ink
      make 400g Ink, 4 skeins

    2026-03-02 buy 500g Lot Dove
      paid 6.00
      fiber 94% wool, 3% silk, 3% unknown

    2026-03-11 spin
      use all Lot Dove
      make 400g Dove, 4 skeins
    """
  with_tool(() => {
    outcome = run_on(notes)
    expect shows(outcome, "Label 50% wool, 30% alpaca, 16% cotton, 4% other fibers")
    expect outcome == saved_report("group_rounded_again.txt")
  })
}

test "a fiber that was to stay keeps its place when its label is rounded again" with scenarios {
  notes = """
    group under 5%

    2026-03-02 buy 500g Lot Ember
      paid 6.00
      fiber 88.45% wool, 4.35% alpaca, 1.3% silk, 1.3% nylon, 1.3% linen, 1.3% mohair, 2% unknown

    2026-03-09 spin
      use all Lot Ember
      make 400g Ember, 4 skeins

    2026-03-02 buy 500g Lot Moss
      paid 6.00
      fiber 68.4% wool, 30.4% alpaca, 0.3% silk, 0.3% nylon, 0.3% linen, 0.3% mohair

    2026-03-10 spin
      use all Lot Moss
      make 400g Moss, 4 skeins
    """
  with_tool(() => {
    outcome = run_on(notes)
    expect shows(outcome, "Label 89% wool, 4% alpaca, 2% unknown fiber, 5% other fibers")
    expect outcome == saved_report("group_keeps_places.txt")
  })
}
