import ./entry { Name }
import ./helpers { books_of }

fn sold_for(received: Cents, cents: Cents, seconds: Size) -> Payback {
  source = Source { name: Name("Shop"), bought: 10_000 }
  Payback { source, sold: 5000, in_stock: 5000, received, cost: Effort { cents, seconds } }
}

test "a source repays the effort once it earns the hourly rate" {
  expect sold_for(3000, 1000, 7200).verdict(1000) == :repays
  expect sold_for(2999, 1000, 7200).verdict(1000) == :underpays
  expect sold_for(1000, 1000, 7200).verdict(1000) == :underpays
  expect sold_for(999, 1000, 7200).verdict(1000) == :loses_money
  expect sold_for(1000, 1000, 0).verdict(1000) == :repays
  expect sold_for(3000, 1000, 7200).verdict(none) == :covers_cost
  expect sold_for(999, 1000, 7200).per_hour() == -1
}

test "a source with no sales is judged only when none of it is left" {
  waiting = Payback { ..sold_for(0, 100, 0), sold: 0 }
  expect waiting.verdict(1000) == :unsold
  expect Payback { ..waiting, in_stock: 0 }.verdict(1000) == :all_wasted
}

test "sources share a sale by weight, and each bears its own cost and unraveling" {
  played = books_of("""
    2026-01-01 buy 300g Sweater
      from Thrift
      paid 3
      hours 6
    2026-01-01 buy 100g Top
      from Farm
      paid 8
    2026-01-01 buy 100g More top
      from FARM
      paid 9
    2026-01-02 spin
      use all Sweater
      use all Top
      make 400g Slate, 4 skeins
      hours 4
    2026-01-03 sell all Slate
      received 100
    """)
  found = paybacks(played, 1000)
  expect found.map(each => (each.source.name.text, each.source.bought, each.received, each.cost))
    == [
      ("Farm", 200_000, 2500, Effort { cents: 800, seconds: 3600 }),
      ("Thrift", 300_000, 7500, Effort { cents: 300, seconds: 9 * 3600 }),
    ]

  expect found.map(each => each.verdict(1000)) == [:repays, :underpays]
}
