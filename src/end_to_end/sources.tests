// The rows of SOURCES: what each source is credited with, and its verdict.
import server/scenarios
import /src/helpers { lines_of }
import /src/main { run_on, with_tool }
import ./reports { saved_report, shows }

// The generated notebooks seldom sell less than a gram of a source.
test "a source is judged once its Sold column leaves 0g, or none of it is left" {
  (sold, shown) = each(("0.001g", "0g"), ("0.499g", "0g"), ("0.5g", "1g"), ("1g", "1g"))
  (price, verdict) = each(("0", "loses money"), ("50", "repays the effort"))
  is_left = each(true, false)
  lines = lines_of("""
    rate 10
    2026-01-01 buy 100g Pullover
      paid 10
    2026-01-01 buy 100g Vest
      paid 20
    2026-01-02 discard all Vest
    2026-01-02 discard 50g Pullover
    2026-01-02 sell {sold} Pullover
      received {price}
    {if is_left { "" } else { "2026-01-03 discard all Pullover" }}
    """)
  first = lines.find_where(line => line.starts_with("Source ")) else panic("there are sources")

  // The vest was all written off, which is listed after every verdict but "nothing sold yet".
  is_waiting = shown == "0g" and is_left
  row = lines[first + if is_waiting { 2 } else { 1 }]
  expect row.starts_with("Pullover 100g {shown} {price}.00 ")
  expect row.ends_with(if is_waiting { "nothing sold yet" } else { verdict })
}

test "a source isn't judged on a trace that was sold by way of the scrap bin" with scenarios {
  notes = """
    rate 10.00

    2026-03-02 buy 400g Pullover
      paid 8.00
      fiber 100% wool
      recycled yes

    2026-03-02 buy 100g Top
      paid 5.00
      fiber 100% wool
      recycled no

    2026-03-07 unravel
      use all Pullover
      make 299.6g Strands
      scrap 0.4g Scrap bin
      waste 100g

    2026-03-08 spin
      use all Scrap bin
      use 99.6g Top
      make 100g Cream, 1 skein

    2026-04-04 sell 1 skein Cream
      received 25.00
    """
  with_tool(() => {
    outcome = run_on(notes)
    expect shows(outcome, "Pullover 400g 0g 0.10 2.01 0.00 - nothing sold yet")
    expect outcome == saved_report("trace_sold.txt")
  })
}

test "a source that only a share names has a row, even if nothing was ever bought" {
  lines = lines_of("2026-01-01 share purchases\nfrom Barn auction\npaid 7")
  expect lines.has("Barn auction 0g 0g 0.00 7.00 0.00 - all written off")
}

test "a source is spelled as its first purchase has it, even after a trip that found nothing" {
  lines = lines_of("""
    2026-01-01 share purchases
      from church SALE
      paid 4
    2026-01-02 buy 100g Vest
      from Church sale
      paid 1
    """)
  expect lines.filter(line => line.lower_ascii().starts_with("church"))
    == ["Church sale 100g 0g 0.00 4.00 0.00 - nothing sold yet"]
}

// Sells a skein of Slate on each of these days in April.
fn daily_sales(first_day: Int, last_day: Int, details: Str) -> Text {
  var sales = ""
  for day in first_day..=last_day {
    sales.add("\n\n2026-04-{day.zero_pad(2)} sell 1 skein Slate\n  {details}")
  }

  sales
}

test "selling a skein at a time doesn't change a source's verdict" with scenarios {
  notes = """
    rate 12.00

    2026-03-02 buy 500g Red sweater
      paid 6.00
      fiber 100% wool

    2026-03-02 buy 500g Grey sweater
      paid 6.00
      fiber 100% wool

    2026-03-02 buy 500g Blue sweater
      paid 6.00
      fiber 100% wool

    2026-03-09 spin
      use all Red sweater
      use all Grey sweater
      use all Blue sweater
      make 1200g Slate, 12 skeins
      hours 18:29
    """
  sales = daily_sales(1, 12, "received 20.00")
  with_tool(() => {
    outcome = run_on(notes + sales)
    expect shows(outcome, "Red sweater 500g 400g 80.00 6.00 6.16 12.01 repays the effort")
    expect shows(outcome, "Grey sweater 500g 400g 80.00 6.00 6.16 12.01 repays the effort")
    expect shows(outcome, "Blue sweater 500g 400g 80.00 6.00 6.16 12.01 repays the effort")
    expect outcome == saved_report("single_skeins.txt")
  })
}

test "a fee on each skein doesn't drift from one source to another" with scenarios {
  notes = """
    rate 12.00

    2026-03-02 buy 500g Red sweater
      paid 3.00
      fiber 100% wool

    2026-03-02 buy 500g Grey sweater
      paid 6.00
      fiber 100% wool

    2026-03-02 buy 500g Blue sweater
      paid 9.00
      fiber 100% wool

    2026-03-09 spin
      use all Red sweater
      use all Grey sweater
      use all Blue sweater
      make 1200g Slate, 12 skeins
      hours 18
    """
  sales = daily_sales(1, 6, "received 26.00\n  paid 0.50")
    + daily_sales(7, 9, "received 24.50\n  paid 0.50")
  with_tool(() => {
    outcome = run_on(notes + sales)
    expect shows(outcome, "Red sweater 500g 300g 76.50 3.75 4.50 16.16 repays the effort")
    expect shows(outcome, "Grey sweater 500g 300g 76.50 6.00 4.50 15.66 repays the effort")
    expect shows(outcome, "Blue sweater 500g 300g 76.50 8.25 4.50 15.16 repays the effort")
    expect outcome == saved_report("fee_on_each_skein.txt")
  })
}

test "a lot that's sold by weight is divided at each sale, and a yarn's sales just once"
    with scenarios {
  notes = """
    rate 12.00

    2026-03-02 buy 200g Red vest
      paid 6.00
      fiber 100% wool
      recycled yes

    2026-03-02 buy 200g Grey vest
      paid 6.00
      fiber 100% wool
      recycled yes

    2026-03-02 buy 200g Blue vest
      paid 6.00
      fiber 100% wool
      recycled yes

    2026-03-09 spin
      use all Red vest
      use all Grey vest
      use all Blue vest
      make 300g Batt
      make 300g Slate, 3 skeins
      hours 6

    2026-04-01 sell 100g Batt
      received 10.00
      paid 0.10

    2026-04-01 sell 1 skein Slate
      received 10.00
      paid 0.10

    2026-04-02 sell 100g Batt
      received 10.00
      paid 0.10

    2026-04-02 sell 1 skein Slate
      received 10.00
      paid 0.10

    2026-04-03 sell 100g Batt
      received 10.00
      paid 0.10

    2026-04-03 sell 1 skein Slate
      received 10.00
      paid 0.10

    2026-04-09 share sales
      paid 5.00
    """
  with_tool(() => {
    outcome = run_on(notes)
    expect shows(outcome, "Red vest 200g 200g 19.99 6.19 2.00 6.90 pays less than your rate")
    expect shows(outcome, "Grey vest 200g 200g 20.02 6.22 2.00 6.90 pays less than your rate")
    expect shows(outcome, "Sold 18.60 6.00")
    expect outcome == saved_report("loose_and_yarn.txt")
  })
}

test "a price is divided by weight, so a dear fiber can lose money in a yarn that gains"
    with scenarios {
  notes = """
    2026-03-02 buy 100g Scarf
      paid 30.00
      fiber 100% cashmere
      recycled yes

    2026-03-02 buy 900g Top
      paid 9.00
      fiber 100% wool
      recycled no

    2026-03-09 spin
      use all Scarf
      use all Top
      make 1000g Dove, 10 skeins
      hours 10

    2026-04-04 sell all Dove
      received 250.00
    """
  with_tool(() => {
    outcome = run_on(notes)
    expect shows(outcome, "Sold 10 skeins for 250.00, 211.00 above cost")
    expect shows(outcome, "Scarf 100g 100g 25.00 30.00 1.00 -5.00 loses money")
    expect outcome == saved_report("dear_fiber.txt")
  })
}

test "the largest fees and hours of a sale are counted once" {
  most = "92233720368547758.07"
  lines = lines_of("""
    2026-01-01 buy 100g Top
      paid 0
    2026-01-01 spin
      use all Top
      make 100g Slate{each("", ", 1 skein")}
    2026-01-01 sell all Slate
      received {most}
      paid {most}
      hours 2562047788015215
    """)
  expect lines.has("Top 100g 100g {most} {most} 2562047788015215.00 0.00 covers its cost")
  expect lines.has("Sold {most} 2562047788015215.00")
}
