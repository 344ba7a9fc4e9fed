import ./entry { Name }
import ./helpers { books_of, lines_of }
import ./model { Work, dollars, grams }

fn sold_for(received: Cents, cents: Cents, seconds: Size) -> Payback {
  source = Source { name: Name("Shop"), bought: 10_000 }
  Payback { source, sold: 5000, in_stock: 5000, received, cost: Effort { cents, seconds } }
}

test "a source repays the effort once it earns the hourly rate" {
  expect sold_for(3000, 1000, 7200).verdict(1000) == :repays
  expect sold_for(2999, 1000, 7200).verdict(1000) == :underpays
  expect sold_for(1000, 1000, 7200).verdict(1000) == :underpays
  expect sold_for(999, 1000, 7200).verdict(1000) == :loses_money
  expect sold_for(1000, 1000, 0).verdict(1000) == :repays
  expect sold_for(3000, 1000, 7200).verdict(none) == :covers_cost
  expect sold_for(999, 1000, 7200).per_hour() == -1
}

test "a source with no sales is judged only when none of it is left" {
  waiting = Payback { ..sold_for(0, 100, 0), sold: 0 }
  expect waiting.verdict(1000) == :unsold
  expect Payback { ..waiting, in_stock: 0 }.verdict(1000) == :all_wasted
}

test "a sale is divided by weight, and each source bears its own cost and unraveling" {
  played = books_of("""
    2026-01-01 buy 300g Sweater
      from Thrift
      paid 3
      hours 6
    2026-01-01 buy 100g Top
      from Farm
      paid 8
    2026-01-01 buy 100g More top
      from FARM
      paid 9
    2026-01-02 spin
      use all Sweater
      use all Top
      make 400g Slate, 4 skeins
      hours 4
    2026-01-03 sell all Slate
      received 100
    """)
  found = paybacks(played, 1000)
  expect found.map(each => (each.source.name.text, each.source.bought, each.received, each.cost))
    == [
      ("Farm", 200_000, 2500, Effort { cents: 800, seconds: 3600 }),
      ("Thrift", 300_000, 7500, Effort { cents: 300, seconds: 9 * 3600 }),
    ]

  expect found.map(each => each.verdict(1000)) == [:repays, :underpays]
}

// Some skeins that are sold together. One more may be given away afterward.
data Order { skeins: Few, price: u16, work: Work, has_gift: Bool }

type Few = Int where 1 <= it <= 3
type Sweaters = List<u16> where 1 <= it.size <= 8
type Orders = List<Order> where 1 <= it.size <= 40

fn Order.written(self) -> Text {
  sale = "2026-01-02 sell {@skeins} skeins Slate\nreceived {dollars(@price)}\n{@work.written()}"
  if @has_gift { "{sale}2026-01-02 discard 1 skein Slate\n" } else { sale }
}

// A source's Received, Cost and Hours, in hundredths.
fn figures_of(source: Str, lines: [Text]) -> List<Int> {
  row = lines.first_where(line => line.starts_with("{source} ")) else panic("it has a row")
  row.words().list()[3..6].map(cell => units.parse_hundredths(cell) else panic("it's a figure"))
}

// The yarn costs nothing to make, so each source's figures all come from selling it.
test "however a yarn's skeins are split among sales, its sources fare as they do in one" (
  sweaters: Sweaters,
  orders: Orders,
  unsold: u8,
) {
  weights = sweaters.map(extra => 1000 + Int(extra))
  sold = orders.sum(order => Int(order.skeins))
  made = sold + orders.count(order => order.has_gift) + unsold
  var spun = "", uses = ""
  for at, weight in weights {
    spun.add("2026-01-01 buy {grams(weight)} S{at}\npaid 0\n")
    uses.add("use all S{at}\n")
  }

  spun.add("2026-01-01 spin\n{uses}make {grams(weights.sum())} Slate, {made} skeins\n")
  price = orders.sum(order => Int(order.price))
  fees = orders.sum(order => Int(order.work.cents))
  work = orders.map(order => order.work.written()).join("")
  at_once = lines_of("{spun}2026-01-02 sell {sold} skeins Slate\nreceived {dollars(price)}\n{work}")
  split = lines_of(spun + orders.map(order => order.written()).join(""))
  rows = List.filled_by(weights.size, at => figures_of("S{at}", split))
  for at, row in rows { expect row == figures_of("S{at}", at_once) }

  // The columns add up, and each figure is within a cent, and a milligram's worth, of exact.
  for column, total in [price, fees] {
    expect rows.sum(row => row[column]) == total
    slack = 1 + total.ceil_div(weights.sum() * sold / made)
    for at, weight in weights {
      expect (rows[at][column] * weights.sum() - total * weight).abs() <= slack * weights.sum()
    }
  }
}
