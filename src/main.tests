// These tests run the real main on a simulated machine. They cover the command line and its files.
// Those in end_to_end/ use the same helpers, and cover what the notes may say, a subject to a file.
import tasks
import server/scenarios { CommandResult, run_command, start_command, write_file }
import ./helpers { report_of }

const purchases: [u8] = embed "../example/purchases.txt"
const batches: [u8] = embed "../example/batches.txt"
const example_report: [u8] = embed "../example/report.txt"

const small = """
  2026-03-02 buy 100g Top
    paid 6
  2026-03-03 spin
    use all Top
    make 90g Slate, 1 skein
    hours 2
  """

pub fn with_tool(scene: fn()) {
  scenarios.run(main, autostart: false, files: [("small", small)], scene)
}

pub fn run_on(notes: Str) -> CommandResult {
  write_file("notes.txt", notes)
  run_command("notes.txt")
}

// A line of the notes that's written wrongly. `place` is its file and line, as in "notes.txt:3".
pub fn mistake(place: Str, message: Str) -> CommandResult {
  CommandResult { exit_code: 1, stderr: "skein: {place}: {message}\n" }
}

// An entry that can't be true, given the ones before it.
pub fn refusal(place: Str, message: Str) -> CommandResult {
  CommandResult { exit_code: 1, stderr: "skein: {place}: refused: {message}\n" }
}

fn wrong_command_line(message: Str) -> CommandResult {
  CommandResult { exit_code: 2, stderr: "skein: {message}\n" }
}

test "the example gives its report, whichever file comes first" with scenarios {
  with_tool(() => {
    write_file("purchases", purchases)
    write_file("batches", batches)
    expect run_command(each("purchases batches", "batches purchases"))
      == CommandResult { stdout: example_report.utf8_lossy() }
  })
}

test "time is priced only if there's a rate" with scenarios {
  with_tool(() => {
    expect run_command("small").stdout
      .contains("skein  6.00 paid, and 2.00 hours that have no rate")
    write_file("rate", "rate 10")
    expect run_command("small rate").stdout.contains("26.00 (6.00 paid, and 20.00 for 2.00 hours)")
  })
}

test "an empty notebook gives an empty report" with scenarios {
  with_tool(() => {
    write_file("empty", "")
    expect run_command("empty").stdout.starts_with("YARNS\n\nNone.\n")
  })
}

test "a refusal or a mistake names its file and line, and nothing is reported" with scenarios {
  with_tool(() => {
    write_file("more", "2026-03-02 blend\n  use 100.5g Top\n  make 1g Batt")
    expect run_command("small more")
      == refusal("more:2", `this takes 100.5g of "Top", but there's only 100g`)
    write_file("more", "\nrate lots")
    expect run_command("small more")
      == mistake("more:2", "expected an amount of money, such as 6.50")
  })
}

test "a wrong command line exits with 2" with scenarios {
  with_tool(() => {
    expect run_command("missing") == wrong_command_line("missing: no such file or folder")
    expect run_command("small ./small") == wrong_command_line("./small: this file is named twice")
    expect run_command("").exit_code == 2
    expect run_command("--help").stdout.contains("usage")
    expect run_command("--help").stdout.contains("share batches\n")
    expect run_command("--help").stdout.contains("group under 5%\n")
  })
}

test "a reader that goes away ends the tool with 141" with scenarios {
  with_tool(() => {
    process = start_command("small")
    process.close_output()
    expect process.wait_for_exit(1m) == 141
  })
}

test "a damaged notebook is reported on or refused, and never crashes" (position: u16, byte: u8?) {
  var input = concat([purchases, batches])
  index = Int(position) % input.size
  if byte is some(new) { input[index] = new } else { input.truncate(index) }
  _ = tasks.isolated(
    limits: tasks.Limits { cpu: :total(1s), memory: 1 << 28 },
    () => report_of(input.utf8_lossy()).size catch _ { 0 },
  )
}

test "a source isn't judged on a trace that was sold by way of the scrap bin" with scenarios {
  notes = """
    rate 10.00

    2026-03-02 buy 400g Pullover
      paid 8.00
      fiber 100% wool
      recycled yes

    2026-03-02 buy 100g Top
      paid 5.00
      fiber 100% wool
      recycled no

    2026-03-07 unravel
      use all Pullover
      make 299.6g Strands
      scrap 0.4g Scrap bin
      waste 100g

    2026-03-08 spin
      use all Scrap bin
      use 99.6g Top
      make 100g Cream, 1 skein

    2026-04-04 sell 1 skein Cream
      received 25.00
    """
  printed = """
    YARNS

    Cream (2026-03-08): 1 skein, 100g in all
      Cost per skein  4.99 (4.99 paid, and 0.00 for 0.00 hours)
      Label           100% wool
      Recycled        at least 0% (at most 1%)
      Sold            1 skein for 25.00, 20.01 above cost

    SOURCES

    Source    Bought  Sold  Received  Cost  Hours  Per hour  Verdict
    Top         100g  100g     24.90  4.98   0.00         -  repays the effort
    Pullover    400g    0g      0.10  2.01   0.00         -  nothing sold yet

    Cost and hours are for what was sold or written off.
    Your rate is 10.00 an hour.

    STOCK

    Lot      Skeins  Weight  Paid  Hours  Recycled  Fiber
    Strands          299.6g  5.99   0.00      100%  100% wool
    Top                0.4g  0.02   0.00        0%  100% wool

    WHERE THE MONEY WENT

                  Paid  Hours
    In stock      6.01   0.00
    Sold          4.99   0.00
    Written off   2.00   0.00
    Total        13.00   0.00

    Sales brought in 25.00.

    """
  with_tool(() => { expect run_on(notes) == CommandResult { stdout: printed } })
}

test "selling a skein at a time doesn't change a source's verdict" with scenarios {
  notes = """
    rate 12.00

    2026-03-02 buy 500g Red sweater
      paid 6.00
      fiber 100% wool

    2026-03-02 buy 500g Grey sweater
      paid 6.00
      fiber 100% wool

    2026-03-02 buy 500g Blue sweater
      paid 6.00
      fiber 100% wool

    2026-03-09 spin
      use all Red sweater
      use all Grey sweater
      use all Blue sweater
      make 1200g Slate, 12 skeins
      hours 18:29

    2026-04-01 sell 1 skein Slate
      received 20.00

    2026-04-02 sell 1 skein Slate
      received 20.00

    2026-04-03 sell 1 skein Slate
      received 20.00

    2026-04-04 sell 1 skein Slate
      received 20.00

    2026-04-05 sell 1 skein Slate
      received 20.00

    2026-04-06 sell 1 skein Slate
      received 20.00

    2026-04-07 sell 1 skein Slate
      received 20.00

    2026-04-08 sell 1 skein Slate
      received 20.00

    2026-04-09 sell 1 skein Slate
      received 20.00

    2026-04-10 sell 1 skein Slate
      received 20.00

    2026-04-11 sell 1 skein Slate
      received 20.00

    2026-04-12 sell 1 skein Slate
      received 20.00
    """
  printed = """
    YARNS

    Slate (2026-03-09): 12 skeins, 1200g in all
      Cost per skein  19.98 (1.50 paid, and 18.48 for 1.54 hours)
      Label           100% wool
      Recycled        at least 0% (at most 100%)
      Sold            12 skeins for 240.00, 0.20 above cost

    SOURCES

    Source        Bought  Sold  Received  Cost  Hours  Per hour  Verdict
    Red sweater     500g  400g     80.00  6.00   6.16     12.01  repays the effort
    Grey sweater    500g  400g     80.00  6.00   6.16     12.01  repays the effort
    Blue sweater    500g  400g     80.00  6.00   6.16     12.01  repays the effort

    Cost and hours are for what was sold or written off.
    Your rate is 12.00 an hour.

    STOCK

    None.

    WHERE THE MONEY WENT

                  Paid  Hours
    In stock      0.00   0.00
    Sold         18.00  18.48
    Written off   0.00   0.00
    Total        18.00  18.48

    Sales brought in 240.00.

    """
  with_tool(() => { expect run_on(notes) == CommandResult { stdout: printed } })
}

test "a fee on each skein doesn't drift from one source to another" with scenarios {
  notes = """
    rate 12.00

    2026-03-02 buy 500g Red sweater
      paid 3.00
      fiber 100% wool

    2026-03-02 buy 500g Grey sweater
      paid 6.00
      fiber 100% wool

    2026-03-02 buy 500g Blue sweater
      paid 9.00
      fiber 100% wool

    2026-03-09 spin
      use all Red sweater
      use all Grey sweater
      use all Blue sweater
      make 1200g Slate, 12 skeins
      hours 18

    2026-04-01 sell 1 skein Slate
      received 26.00
      paid 0.50

    2026-04-02 sell 1 skein Slate
      received 26.00
      paid 0.50

    2026-04-03 sell 1 skein Slate
      received 26.00
      paid 0.50

    2026-04-04 sell 1 skein Slate
      received 26.00
      paid 0.50

    2026-04-05 sell 1 skein Slate
      received 26.00
      paid 0.50

    2026-04-06 sell 1 skein Slate
      received 26.00
      paid 0.50

    2026-04-07 sell 1 skein Slate
      received 24.50
      paid 0.50

    2026-04-08 sell 1 skein Slate
      received 24.50
      paid 0.50

    2026-04-09 sell 1 skein Slate
      received 24.50
      paid 0.50
    """
  printed = """
    YARNS

    Slate (2026-03-09): 12 skeins, 1200g in all
      Cost per skein  19.50 (1.50 paid, and 18.00 for 1.50 hours)
      Label           100% wool
      Recycled        at least 0% (at most 100%)
      Sold            9 skeins for 229.50, 49.50 above cost

    SOURCES

    Source        Bought  Sold  Received  Cost  Hours  Per hour  Verdict
    Red sweater     500g  300g     76.50  3.75   4.50     16.16  repays the effort
    Grey sweater    500g  300g     76.50  6.00   4.50     15.66  repays the effort
    Blue sweater    500g  300g     76.50  8.25   4.50     15.16  repays the effort

    Cost and hours are for what was sold or written off.
    Your rate is 12.00 an hour.

    STOCK

    Lot    Skeins  Weight  Paid  Hours  Recycled  Fiber
    Slate       3    300g  4.50   4.50        0%  100% wool

    WHERE THE MONEY WENT

                  Paid  Hours
    In stock      4.50   4.50
    Sold         18.00  13.50
    Written off   0.00   0.00
    Total        22.50  18.00

    Sales brought in 229.50.

    """
  with_tool(() => { expect run_on(notes) == CommandResult { stdout: printed } })
}
