// What a batch costs and is made of, and how that reaches the report.
import server/scenarios
import /src/helpers { lines_of }
import /src/main { run_on, with_tool }
import ./reports { saved_report, shows }

// The generated batches have two lines in and one yarn out, so this one is worked out by hand.
test "a batch can ply a yarn, draw on a bin twice, refill it twice and make two yarns" {
  lines = lines_of("""
    rate 10
    2026-01-01 buy 300g Sweater
      paid 3
      recycled yes
    2026-01-01 buy 600g Top
      paid 12
      fiber 100% wool
      recycled no
    2026-01-02 spin
      use all Sweater
      scrap 300g Bin
    2026-01-02 spin
      use 300g Top
      make 300g Single, 3 skeins
      hours 3
    2026-01-03 spin
      use 50g Bin
      use 2 skeins Single
      use all Top
      use 50g Bin
      scrap 40g Bin
      make 300g First, 3 skeins
      scrap 60g Bin
      make 200g Second, 1 skein
      paid 1
      hours 4
    """)

  // 100g of the last 600g was the sweater, and the pot held 12.00 and 6 hours.
  content: List<Text> = [
    "Label 83% wool, 17% unknown fiber",
    "Fiber ranges wool 83.3-100%",
    "Recycled at least 16% (at most 17%)",
  ]

  first = lines.find("First (2026-01-03): 3 skeins, 300g in all") else panic("First is missing")
  expect lines[first + 1] == "Cost per skein 12.00 (2.00 paid, and 10.00 for 1.00 hours)"
  expect lines[first + 2..][..3] == content
  second = lines.find("Second (2026-01-03): 1 skein, 200g in all") else panic("Second is missing")
  expect lines[second + 1] == "Cost per skein 24.00 (4.00 paid, and 20.00 for 2.00 hours)"
  expect lines[second + 2..][..3] == content
  expect lines.has("Bin 300g 4.00 1.00 72% 27% wool, 73% unknown fiber")
  expect lines.has("Single 1 100g 2.00 1.00 0% 100% wool")
}

test "cost and content follow the fiber through unraveling, a bin and plying" with scenarios {
  notes = """
    rate 10

    2026-03-02 buy 300g Sweater
      from Church sale
      paid $3.00
      recycled yes

    2026-03-02 buy 600g Mill ends
      from Valley Mill
      paid 12
      recycled 20-50%
      fiber 100% wool

    2026-03-07 unravel
      use all Sweater
      scrap 200g Bin
      waste 100g
      hours 3

    2026-03-08 spin
      use 300g Mill ends
      make 300g Single, 3 skeins
      hours 3

    2026-03-09 batch plying
      use 2 skeins Single
      use 100g Bin
      use 100g Mill ends
      make 300g Marl, 3 skeins
      scrap 100g Bin
      paid 1
      hours 1
    """
  with_tool(() => {
    outcome = run_on(notes)
    expect shows(outcome, "Label 75% wool, 25% unknown fiber")
    expect shows(outcome, "Recycled at least 40% (at most 63%)")
    expect shows(outcome, "Marl 3 300g 6.00 3.00 40% 75% wool, 25% unknown fiber")
    expect outcome == saved_report("plying.txt")
  })
}

test "each skein that goes takes the nearest cent of what's left of its yarn's cost"
    with scenarios {
  notes = """
    rate 12.00

    2026-03-02 buy 1200g Blanket
      paid 10.00
      fiber 100% wool
      recycled yes

    2026-03-09 spin
      use all Blanket
      make 1200g Slate, 12 skeins

    2026-04-01 sell 1 skein Slate
      received 20.00

    2026-04-02 sell 1 skein Slate
      received 20.00

    2026-04-03 sell 1 skein Slate
      received 20.00

    2026-04-04 sell 1 skein Slate
      received 20.00

    2026-04-05 discard 1 skein Slate
    """
  with_tool(() => {
    outcome = run_on(notes)
    expect shows(outcome, "Sold 3.32 0.00")
    expect shows(outcome, "Written off 0.84 0.00")
    expect shows(outcome, "In stock 5.84 0.00")
    expect outcome == saved_report("nearest_cent.txt")
  })
}

test "the largest amounts are reported in full" {
  most = "92233720368547758.07"
  lines = lines_of("""
    rate {most}
    2026-01-01 buy 9223372036854775.807g Top
      paid {most}
      hours 2562047788015215
    2026-01-01 spin
      use all Top
      make 0.001g Thread, 1 skein
    2026-01-01 sell all Thread
      received {most}
    """)
  expect lines.has("Total {most} 2562047788015215.00")
  expect lines.has(
    "Top 9223372036854776g 0g {most} {most} 2562047788015215.00 0.00 pays less than your rate"
  )
}
