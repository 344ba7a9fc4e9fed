// These tests run the real main on a simulated machine. They cover the command line and its files.
// Those in end_to_end/ use the same helpers, and cover what the notes may say, a subject to a file.
import tasks
import server/scenarios { CommandResult, run_command, start_command, write_file }
import ./helpers { report_of }

const purchases: [u8] = embed "../example/purchases.txt"
const batches: [u8] = embed "../example/batches.txt"
const example_report: [u8] = embed "../example/report.txt"

const small = """
  2026-03-02 buy 100g Top
    paid 6
  2026-03-03 spin
    use all Top
    make 90g Slate, 1 skein
    hours 2
  """

pub fn with_tool(scene: fn()) {
  scenarios.run(main, autostart: false, files: [("small", small)], scene)
}

pub fn run_on(notes: Str) -> CommandResult {
  write_file("notes.txt", notes)
  run_command("notes.txt")
}

// A line of the notes that's written wrongly. `place` is its file and line, as in "notes.txt:3".
pub fn mistake(place: Str, message: Str) -> CommandResult {
  CommandResult { exit_code: 1, stderr: "skein: {place}: {message}\n" }
}

// An entry that can't be true, given the ones before it.
pub fn refusal(place: Str, message: Str) -> CommandResult {
  CommandResult { exit_code: 1, stderr: "skein: {place}: refused: {message}\n" }
}

fn wrong_command_line(message: Str) -> CommandResult {
  CommandResult { exit_code: 2, stderr: "skein: {message}\n" }
}

test "the example gives its report, whichever file comes first" with scenarios {
  with_tool(() => {
    write_file("purchases", purchases)
    write_file("batches", batches)
    expect run_command(each("purchases batches", "batches purchases"))
      == CommandResult { stdout: example_report.utf8_lossy() }
  })
}

test "time is priced only if there's a rate" with scenarios {
  with_tool(() => {
    expect run_command("small").stdout
      .contains("skein  6.00 paid, and 2.00 hours that have no rate")
    write_file("rate", "rate 10")
    expect run_command("small rate").stdout.contains("26.00 (6.00 paid, and 20.00 for 2.00 hours)")
  })
}

test "an empty notebook gives an empty report" with scenarios {
  with_tool(() => {
    write_file("empty", "")
    expect run_command("empty").stdout.starts_with("YARNS\n\nNone.\n")
  })
}

test "a refusal or a mistake names its file and line, and nothing is reported" with scenarios {
  with_tool(() => {
    write_file("more", "2026-03-02 blend\n  use 100.5g Top\n  make 1g Batt")
    expect run_command("small more")
      == refusal("more:2", `this takes 100.5g of "Top", but there's only 100g`)
    write_file("more", "\nrate lots")
    expect run_command("small more")
      == mistake("more:2", "expected an amount of money, such as 6.50")
  })
}

test "a wrong command line exits with 2" with scenarios {
  with_tool(() => {
    expect run_command("missing") == wrong_command_line("missing: no such file or folder")
    expect run_command("small ./small") == wrong_command_line("./small: this file is named twice")
    expect run_command("").exit_code == 2
    expect run_command("--help").stdout.contains("usage")
    expect run_command("--help").stdout.contains("share batches\n")
    expect run_command("--help").stdout.contains("group under 5%\n")
  })
}

test "a reader that goes away ends the tool with 141" with scenarios {
  with_tool(() => {
    process = start_command("small")
    process.close_output()
    expect process.wait_for_exit(1m) == 141
  })
}

test "a damaged notebook is reported on or refused, and never crashes" (position: u16, byte: u8?) {
  var input = concat([purchases, batches])
  index = Int(position) % input.size
  if byte is some(new) { input[index] = new } else { input.truncate(index) }
  _ = tasks.isolated(
    limits: tasks.Limits { cpu: :total(1s), memory: 1 << 28 },
    () => report_of(input.utf8_lossy()).size catch _ { 0 },
  )
}

test "a source isn't judged on a trace that was sold by way of the scrap bin" with scenarios {
  notes = """
    rate 10.00

    2026-03-02 buy 400g Pullover
      paid 8.00
      fiber 100% wool
      recycled yes

    2026-03-02 buy 100g Top
      paid 5.00
      fiber 100% wool
      recycled no

    2026-03-07 unravel
      use all Pullover
      make 299.6g Strands
      scrap 0.4g Scrap bin
      waste 100g

    2026-03-08 spin
      use all Scrap bin
      use 99.6g Top
      make 100g Cream, 1 skein

    2026-04-04 sell 1 skein Cream
      received 25.00
    """
  printed = """
    YARNS

    Cream (2026-03-08): 1 skein, 100g in all
      Cost per skein  4.99 (4.99 paid, and 0.00 for 0.00 hours)
      Label           100% wool
      Recycled        at least 0% (at most 1%)
      Sold            1 skein for 25.00, 20.01 above cost

    SOURCES

    Source    Bought  Sold  Received  Cost  Hours  Per hour  Verdict
    Top         100g  100g     24.90  4.98   0.00         -  repays the effort
    Pullover    400g    0g      0.10  2.01   0.00         -  nothing sold yet

    Cost and hours are for what was sold or written off.
    Your rate is 10.00 an hour.

    STOCK

    Lot      Skeins  Weight  Paid  Hours  Recycled  Fiber
    Strands          299.6g  5.99   0.00      100%  100% wool
    Top                0.4g  0.02   0.00        0%  100% wool

    WHERE THE MONEY WENT

                  Paid  Hours
    In stock      6.01   0.00
    Sold          4.99   0.00
    Written off   2.00   0.00
    Total        13.00   0.00

    Sales brought in 25.00.

    """
  with_tool(() => { expect run_on(notes) == CommandResult { stdout: printed } })
}

test "small figures are grouped on a yarn's label, but not in stock, and not if there's just one"
    with scenarios {
  notes = """
    rate 12.00
    group under 5%

    2026-03-02 buy 608g Grey cardigan
      from Church sale
      fiber 100% wool
      recycled yes
      paid 6.00

    2026-03-02 buy 300g Fawn shawl
      from Church sale
      fiber 100% alpaca
      recycled yes
      paid 4.00

    2026-03-02 buy 90g Thrums
      from Church sale
      fiber 44% nylon, 34% silk, 22% mohair
      recycled yes
      paid 1.00

    2026-03-02 buy 2g Thread
      from Church sale
      fiber 100% linen
      recycled yes
      paid 0

    2026-03-02 buy 200g Socks
      from Church sale
      fiber 97% wool, 3% elastane
      recycled yes
      paid 2.00

    2026-03-07 spin
      use all Grey cardigan
      use all Fawn shawl
      use all Thrums
      use all Thread
      make 1000g Heather, 10 skeins
      hours 10:00

    2026-03-08 spin
      use all Socks
      make 200g Pebble, 2 skeins
      hours 2:00
    """
  printed = """
    YARNS

    Heather (2026-03-07): 10 skeins, 1000g in all
      Cost per skein  13.10 (1.10 paid, and 12.00 for 1.00 hours)
      Label           61% wool, 30% alpaca, 9% other fibers
      Recycled        100%

    Pebble (2026-03-08): 2 skeins, 200g in all
      Cost per skein  13.00 (1.00 paid, and 12.00 for 1.00 hours)
      Label           97% wool, 3% elastane
      Recycled        100%

    SOURCES

    Source       Bought  Sold  Received  Cost  Hours  Per hour  Verdict
    Church sale   1200g    0g      0.00  0.00   0.00         -  nothing sold yet

    Cost and hours are for what was sold or written off.
    Your rate is 12.00 an hour.

    STOCK

    Lot      Skeins  Weight   Paid  Hours  Recycled  Fiber
    Heather      10   1000g  11.00  10.00      100%  61% wool, 30% alpaca, 4% nylon, 3% silk, 2% mohair, <1% linen
    Pebble        2    200g   2.00   2.00      100%  97% wool, 3% elastane

    WHERE THE MONEY WENT

                  Paid  Hours
    In stock     13.00  12.00
    Sold          0.00   0.00
    Written off   0.00   0.00
    Total        13.00  12.00

    Sales brought in 0.00.

    """
  with_tool(() => { expect run_on(notes) == CommandResult { stdout: printed } })
}

test "a group line in another file applies, and the ranges still name every fiber" with scenarios {
  notes = """
    rate 12.00

    2026-03-02 buy 300g Red pullover
      from Flea market
      recycled yes
      paid 5.00

    2026-03-02 buy 100g Grey vest
      from Church sale
      fiber 80% wool, 12% nylon, 8% silk
      recycled yes
      paid 3.00

    2026-03-07 spin
      use all Red pullover
      use all Grey vest
      make 400g Ember, 4 skeins
      hours 4:00

    2026-04-04 sell 2 skeins Ember
      received 56.00
    """
  printed = """
    YARNS

    Ember (2026-03-07): 4 skeins, 400g in all
      Cost per skein  14.00 (2.00 paid, and 12.00 for 1.00 hours)
      Label           20% wool, 75% unknown fiber, 5% other fibers
      Fiber ranges    wool 20-95%, nylon 3-78%, silk 2-77%
      Recycled        100%
      Sold            2 skeins for 56.00, 28.00 above cost

    SOURCES

    Source       Bought  Sold  Received  Cost  Hours  Per hour  Verdict
    Flea market    300g  150g     42.00  2.50   1.50     26.33  repays the effort
    Church sale    100g   50g     14.00  1.50   0.50     25.00  repays the effort

    Cost and hours are for what was sold or written off.
    Your rate is 12.00 an hour.

    STOCK

    Lot    Skeins  Weight  Paid  Hours  Recycled  Fiber
    Ember       2    200g  4.00   2.00      100%  20% wool, 3% nylon, 2% silk, 75% unknown fiber

    WHERE THE MONEY WENT

                 Paid  Hours
    In stock     4.00   2.00
    Sold         4.00   2.00
    Written off  0.00   0.00
    Total        8.00   4.00

    Sales brought in 56.00.

    """
  with_tool(() => {
    write_file("notes.txt", notes)
    write_file("labels.txt", "group under 5%  # for the ball bands\n")
    expect run_command(each("notes.txt labels.txt", "labels.txt notes.txt"))
      == CommandResult { stdout: printed }
  })
}

test "grouping goes by the printed figures, and applies wherever its line stands" with scenarios {
  notes = """
    rate 12.00

    2026-03-02 buy 400g Cone A
      from Church sale
      fiber 85.4% wool, 5% alpaca, 4.6% nylon, 3% silk, 2% linen
      recycled yes
      paid 8.00

    2026-03-02 buy 400g Cone B
      from Church sale
      fiber 99.6% wool, 0.2% nylon, 0.2% silk
      recycled yes
      paid 8.00

    group under 5%

    2026-03-07 spin
      use all Cone A
      make 400g Slate, 4 skeins
      hours 4:00

    2026-03-08 spin
      use all Cone B
      make 400g Frost, 4 skeins
      hours 4:00
    """
  printed = """
    YARNS

    Slate (2026-03-07): 4 skeins, 400g in all
      Cost per skein  14.00 (2.00 paid, and 12.00 for 1.00 hours)
      Label           85% wool, 5% alpaca, 5% nylon, 5% other fibers
      Recycled        100%

    Frost (2026-03-08): 4 skeins, 400g in all
      Cost per skein  14.00 (2.00 paid, and 12.00 for 1.00 hours)
      Label           100% wool, <1% other fibers
      Recycled        100%

    SOURCES

    Source       Bought  Sold  Received  Cost  Hours  Per hour  Verdict
    Church sale    800g    0g      0.00  0.00   0.00         -  nothing sold yet

    Cost and hours are for what was sold or written off.
    Your rate is 12.00 an hour.

    STOCK

    Lot    Skeins  Weight  Paid  Hours  Recycled  Fiber
    Frost       4    400g  8.00   4.00      100%  100% wool, <1% nylon, <1% silk
    Slate       4    400g  8.00   4.00      100%  85% wool, 5% alpaca, 5% nylon, 3% silk, 2% linen

    WHERE THE MONEY WENT

                  Paid  Hours
    In stock     16.00   8.00
    Sold          0.00   0.00
    Written off   0.00   0.00
    Total        16.00   8.00

    Sales brought in 0.00.

    """
  with_tool(() => { expect run_on(notes) == CommandResult { stdout: printed } })
}

test "a figure that's just at the highest limit stays" with scenarios {
  notes = """
    group under 15%
    rate 12.00

    2026-03-02 buy 400g Cone
      from Church sale
      fiber 50% wool, 15% alpaca, 14% nylon, 12% silk, 9% linen
      recycled yes
      paid 8.00

    2026-03-07 spin
      use all Cone
      make 400g Tweed, 4 skeins
      hours 4:00
    """
  printed = """
    YARNS

    Tweed (2026-03-07): 4 skeins, 400g in all
      Cost per skein  14.00 (2.00 paid, and 12.00 for 1.00 hours)
      Label           50% wool, 15% alpaca, 35% other fibers
      Recycled        100%

    SOURCES

    Source       Bought  Sold  Received  Cost  Hours  Per hour  Verdict
    Church sale    400g    0g      0.00  0.00   0.00         -  nothing sold yet

    Cost and hours are for what was sold or written off.
    Your rate is 12.00 an hour.

    STOCK

    Lot    Skeins  Weight  Paid  Hours  Recycled  Fiber
    Tweed       4    400g  8.00   4.00      100%  50% wool, 15% alpaca, 14% nylon, 12% silk, 9% linen

    WHERE THE MONEY WENT

                 Paid  Hours
    In stock     8.00   4.00
    Sold         0.00   0.00
    Written off  0.00   0.00
    Total        8.00   4.00

    Sales brought in 0.00.

    """
  with_tool(() => { expect run_on(notes) == CommandResult { stdout: printed } })
}

test "the lowest limit groups just the traces" with scenarios {
  notes = """
    rate 12.00
    group under 1%

    2026-03-02 buy 400g Cone
      from Church sale
      fiber 95.7% wool, 3% nylon, 1% silk, 0.2% linen, 0.1% mohair
      recycled yes
      paid 8.00

    2026-03-07 spin
      use all Cone
      make 400g Dove, 4 skeins
      hours 4:00
    """
  printed = """
    YARNS

    Dove (2026-03-07): 4 skeins, 400g in all
      Cost per skein  14.00 (2.00 paid, and 12.00 for 1.00 hours)
      Label           96% wool, 3% nylon, 1% silk, <1% other fibers
      Recycled        100%

    SOURCES

    Source       Bought  Sold  Received  Cost  Hours  Per hour  Verdict
    Church sale    400g    0g      0.00  0.00   0.00         -  nothing sold yet

    Cost and hours are for what was sold or written off.
    Your rate is 12.00 an hour.

    STOCK

    Lot   Skeins  Weight  Paid  Hours  Recycled  Fiber
    Dove       4    400g  8.00   4.00      100%  96% wool, 3% nylon, 1% silk, <1% linen, <1% mohair

    WHERE THE MONEY WENT

                 Paid  Hours
    In stock     8.00   4.00
    Sold         0.00   0.00
    Written off  0.00   0.00
    Total        8.00   4.00

    Sales brought in 0.00.

    """
  with_tool(() => { expect run_on(notes) == CommandResult { stdout: printed } })
}

test "selling a skein at a time doesn't change a source's verdict" with scenarios {
  notes = """
    rate 12.00

    2026-03-02 buy 500g Red sweater
      paid 6.00
      fiber 100% wool

    2026-03-02 buy 500g Grey sweater
      paid 6.00
      fiber 100% wool

    2026-03-02 buy 500g Blue sweater
      paid 6.00
      fiber 100% wool

    2026-03-09 spin
      use all Red sweater
      use all Grey sweater
      use all Blue sweater
      make 1200g Slate, 12 skeins
      hours 18:29

    2026-04-01 sell 1 skein Slate
      received 20.00

    2026-04-02 sell 1 skein Slate
      received 20.00

    2026-04-03 sell 1 skein Slate
      received 20.00

    2026-04-04 sell 1 skein Slate
      received 20.00

    2026-04-05 sell 1 skein Slate
      received 20.00

    2026-04-06 sell 1 skein Slate
      received 20.00

    2026-04-07 sell 1 skein Slate
      received 20.00

    2026-04-08 sell 1 skein Slate
      received 20.00

    2026-04-09 sell 1 skein Slate
      received 20.00

    2026-04-10 sell 1 skein Slate
      received 20.00

    2026-04-11 sell 1 skein Slate
      received 20.00

    2026-04-12 sell 1 skein Slate
      received 20.00
    """
  printed = """
    YARNS

    Slate (2026-03-09): 12 skeins, 1200g in all
      Cost per skein  19.98 (1.50 paid, and 18.48 for 1.54 hours)
      Label           100% wool
      Recycled        at least 0% (at most 100%)
      Sold            12 skeins for 240.00, 0.20 above cost

    SOURCES

    Source        Bought  Sold  Received  Cost  Hours  Per hour  Verdict
    Red sweater     500g  400g     80.00  6.00   6.16     12.01  repays the effort
    Grey sweater    500g  400g     80.00  6.00   6.16     12.01  repays the effort
    Blue sweater    500g  400g     80.00  6.00   6.16     12.01  repays the effort

    Cost and hours are for what was sold or written off.
    Your rate is 12.00 an hour.

    STOCK

    None.

    WHERE THE MONEY WENT

                  Paid  Hours
    In stock      0.00   0.00
    Sold         18.00  18.48
    Written off   0.00   0.00
    Total        18.00  18.48

    Sales brought in 240.00.

    """
  with_tool(() => { expect run_on(notes) == CommandResult { stdout: printed } })
}

test "a fee on each skein doesn't drift from one source to another" with scenarios {
  notes = """
    rate 12.00

    2026-03-02 buy 500g Red sweater
      paid 3.00
      fiber 100% wool

    2026-03-02 buy 500g Grey sweater
      paid 6.00
      fiber 100% wool

    2026-03-02 buy 500g Blue sweater
      paid 9.00
      fiber 100% wool

    2026-03-09 spin
      use all Red sweater
      use all Grey sweater
      use all Blue sweater
      make 1200g Slate, 12 skeins
      hours 18

    2026-04-01 sell 1 skein Slate
      received 26.00
      paid 0.50

    2026-04-02 sell 1 skein Slate
      received 26.00
      paid 0.50

    2026-04-03 sell 1 skein Slate
      received 26.00
      paid 0.50

    2026-04-04 sell 1 skein Slate
      received 26.00
      paid 0.50

    2026-04-05 sell 1 skein Slate
      received 26.00
      paid 0.50

    2026-04-06 sell 1 skein Slate
      received 26.00
      paid 0.50

    2026-04-07 sell 1 skein Slate
      received 24.50
      paid 0.50

    2026-04-08 sell 1 skein Slate
      received 24.50
      paid 0.50

    2026-04-09 sell 1 skein Slate
      received 24.50
      paid 0.50
    """
  printed = """
    YARNS

    Slate (2026-03-09): 12 skeins, 1200g in all
      Cost per skein  19.50 (1.50 paid, and 18.00 for 1.50 hours)
      Label           100% wool
      Recycled        at least 0% (at most 100%)
      Sold            9 skeins for 229.50, 49.50 above cost

    SOURCES

    Source        Bought  Sold  Received  Cost  Hours  Per hour  Verdict
    Red sweater     500g  300g     76.50  3.75   4.50     16.16  repays the effort
    Grey sweater    500g  300g     76.50  6.00   4.50     15.66  repays the effort
    Blue sweater    500g  300g     76.50  8.25   4.50     15.16  repays the effort

    Cost and hours are for what was sold or written off.
    Your rate is 12.00 an hour.

    STOCK

    Lot    Skeins  Weight  Paid  Hours  Recycled  Fiber
    Slate       3    300g  4.50   4.50        0%  100% wool

    WHERE THE MONEY WENT

                  Paid  Hours
    In stock      4.50   4.50
    Sold         18.00  13.50
    Written off   0.00   0.00
    Total        22.50  18.00

    Sales brought in 229.50.

    """
  with_tool(() => { expect run_on(notes) == CommandResult { stdout: printed } })
}

test "a label whose small figures add up a point too low is grouped, and rounded again"
    with scenarios {
  notes = """
    group under 5%

    2026-03-02 buy 500g Lot Slate
      paid 6.00
      fiber 49.7% wool, 29.7% alpaca, 16.4% cotton, 1.4% silk, 1.4% nylon, 1.4% linen

    2026-03-09 spin
      use all Lot Slate
      make 400g Slate, 4 skeins

    2026-03-02 buy 500g Lot Ink
      paid 6.00
      fiber 60.4% wool, 32.9% alpaca, 3.35% silk, 3.35% nylon

    2026-03-10 spin
      use all Lot Ink
      make 400g Ink, 4 skeins

    2026-03-02 buy 500g Lot Dove
      paid 6.00
      fiber 94% wool, 3% silk, 3% unknown

    2026-03-11 spin
      use all Lot Dove
      make 400g Dove, 4 skeins
    """
  printed = """
    YARNS

    Slate (2026-03-09): 4 skeins, 400g in all
      Cost per skein  1.50 paid, and 0.00 hours that have no rate
      Label           50% wool, 30% alpaca, 16% cotton, 4% other fibers
      Recycled        at least 0% (at most 100%)

    Ink (2026-03-10): 4 skeins, 400g in all
      Cost per skein  1.50 paid, and 0.00 hours that have no rate
      Label           61% wool, 33% alpaca, 6% other fibers
      Recycled        at least 0% (at most 100%)

    Dove (2026-03-11): 4 skeins, 400g in all
      Cost per skein  1.50 paid, and 0.00 hours that have no rate
      Label           94% wool, 3% silk, 3% unknown fiber
      Fiber ranges    wool 94-97%, silk 3-6%
      Recycled        at least 0% (at most 100%)

    SOURCES

    Source     Bought  Sold  Received  Cost  Hours  Per hour  Verdict
    Lot Slate    500g    0g      0.00  0.00   0.00         -  nothing sold yet
    Lot Ink      500g    0g      0.00  0.00   0.00         -  nothing sold yet
    Lot Dove     500g    0g      0.00  0.00   0.00         -  nothing sold yet

    Cost and hours are for what was sold or written off.
    Add a line such as "rate 15.00" to see which sources repay your time.

    STOCK

    Lot    Skeins  Weight  Paid  Hours  Recycled  Fiber
    Dove        4    400g  6.00   0.00        0%  94% wool, 3% silk, 3% unknown fiber
    Ink         4    400g  6.00   0.00        0%  61% wool, 33% alpaca, 3% nylon, 3% silk
    Slate       4    400g  6.00   0.00        0%  50% wool, 30% alpaca, 17% cotton, 1% linen, 1% nylon, 1% silk

    WHERE THE MONEY WENT

                  Paid  Hours
    In stock     18.00   0.00
    Sold          0.00   0.00
    Written off   0.00   0.00
    Total        18.00   0.00

    Sales brought in 0.00.

    """
  with_tool(() => { expect run_on(notes) == CommandResult { stdout: printed } })
}

test "a fiber that was to stay keeps its place when its label is rounded again" with scenarios {
  notes = """
    group under 5%

    2026-03-02 buy 500g Lot Ember
      paid 6.00
      fiber 88.45% wool, 4.35% alpaca, 1.3% silk, 1.3% nylon, 1.3% linen, 1.3% mohair, 2% unknown

    2026-03-09 spin
      use all Lot Ember
      make 400g Ember, 4 skeins

    2026-03-02 buy 500g Lot Moss
      paid 6.00
      fiber 68.4% wool, 30.4% alpaca, 0.3% silk, 0.3% nylon, 0.3% linen, 0.3% mohair

    2026-03-10 spin
      use all Lot Moss
      make 400g Moss, 4 skeins
    """
  printed = """
    YARNS

    Ember (2026-03-09): 4 skeins, 400g in all
      Cost per skein  1.50 paid, and 0.00 hours that have no rate
      Label           89% wool, 4% alpaca, 2% unknown fiber, 5% other fibers
      Fiber ranges    wool 88.4-90.5%, alpaca 4.3-6.4%, linen 1.3-3.3%, mohair 1.3-3.3%, nylon 1.3-3.3%, silk 1.3-3.3%
      Recycled        at least 0% (at most 100%)

    Moss (2026-03-10): 4 skeins, 400g in all
      Cost per skein  1.50 paid, and 0.00 hours that have no rate
      Label           69% wool, 30% alpaca, 1% other fibers
      Recycled        at least 0% (at most 100%)

    SOURCES

    Source     Bought  Sold  Received  Cost  Hours  Per hour  Verdict
    Lot Ember    500g    0g      0.00  0.00   0.00         -  nothing sold yet
    Lot Moss     500g    0g      0.00  0.00   0.00         -  nothing sold yet

    Cost and hours are for what was sold or written off.
    Add a line such as "rate 15.00" to see which sources repay your time.

    STOCK

    Lot    Skeins  Weight  Paid  Hours  Recycled  Fiber
    Ember       4    400g  6.00   0.00        0%  89% wool, 5% alpaca, 1% linen, 1% mohair, 1% nylon, 1% silk, 2% unknown fiber
    Moss        4    400g  6.00   0.00        0%  69% wool, 31% alpaca, <1% linen, <1% mohair, <1% nylon, <1% silk

    WHERE THE MONEY WENT

                  Paid  Hours
    In stock     12.00   0.00
    Sold          0.00   0.00
    Written off   0.00   0.00
    Total        12.00   0.00

    Sales brought in 0.00.

    """
  with_tool(() => { expect run_on(notes) == CommandResult { stdout: printed } })
}
