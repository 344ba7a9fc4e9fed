import ./content { Description }
import ./entry { Destination, Event, Quantity }
import ./sales { Sale }
import ./units { Weight }

fn on_day(day: Int, event: Event, cents: Cents = 0) -> Entry {
  date = time.Date.of(2026, 3, day) else panic("a day in March")
  Entry { file: 0, line: day, date, effort: Effort { cents }, event }
}

fn buy(name: Str, weight: Weight) -> Event {
  :purchase(Purchase {
    name: Name(name),
    source: Name("shop"),
    weight,
    description: Description {},
  })
}

fn draw(name: Str, quantity: Quantity) -> Draw { Draw { line: 0, name: Name(name), quantity } }

fn batch(draws: List<Draw>, outputs: [(Weight, Destination)]) -> Event {
  :batch(Batch {
    draws,
    outputs: outputs.map(((weight, destination)) => Output { line: 0, weight, destination }),
  })
}

fn spin(from: Str, used: Weight, made: Weight) -> Event {
  batch([draw(from, :weight(used))], [(made, :stock(Name("Heather"), :yarn(2)))])
}

fn reason_for(entries: [Entry]) -> refusal.Reason? {
  _ = replay(entries) catch Refused(refused) { return refused.refusal.reason }
  none
}

test "the money follows the fiber into stock, sales and waste" {
  outputs: List<(Weight, Destination)> = [
    (200, :stock(Name("Heather"), :yarn(2))),
    (50, :stock(Name("Scraps"), :bin)),
    (50, :waste),
  ]

  books = replay([
    on_day(1, buy("Sweater", 500), 1000),
    on_day(2, batch([draw("Sweater", :weight(400))], outputs), 100),
    on_day(3, :sale(draw("Heather", :skeins(1)), 2500), 30),
    on_day(4, :discard(draw("Sweater", :everything))),
  ])

  // The 100 that the batch lost is paid for by the 300 that came out.
  expect books.yarns["heather"].cost.cents == 600
  expect books.yarns["heather"].sale == Sale {
    skeins: 1,
    received: 2500,
    making: Effort { cents: 300 },
    selling: Effort { cents: 30 },
  }

  expect books.yarns["heather"].sale.cost() == Effort { cents: 330 }
  expect books.stock.holding().cents.total == 450
  expect (books.sold.cost().cents, books.waste.cents.total, books.totals.spent) == (330, 350, 1130)
}

test "entries are taken by date" {
  expect reason_for([on_day(2, spin("Top", 5, 5)), on_day(1, buy("Top", 5))]) is none
  expect reason_for([on_day(2, buy("Top", 5)), on_day(1, spin("Top", 5, 5))])
    == :not_in_stock("Top")
  expect reason_for([on_day(1, spin("Top", 5, 5)), on_day(1, buy("Top", 5))])
    == :not_in_stock("Top")
}

test "a batch can't use a lot twice over, or make more than it used" {
  twice = batch([draw("Top", :weight(3)), draw("top", :weight(3))], [(1, :waste)])
  expect reason_for([on_day(1, buy("Top", 5)), on_day(2, twice)]) == :too_much("top", 3, 2)
  expect reason_for([on_day(1, buy("Top", 5)), on_day(2, spin("Top", 4, 5))])
    == :more_out_than_in(4)
}

test "a name is free once its lot is used up, unless it's a yarn's" {
  first = [on_day(1, buy("Top", 5)), on_day(2, spin("Top", 5, 5)), on_day(3, buy("Top", 5))]
  expect reason_for(first) is none
  later = [on_day(4, :discard(draw("Heather", :everything))), on_day(5, spin("Top", 5, 5))]
  expect reason_for(first[..] + later) == :yarn_name_taken("Heather")
}

test "totals that can't be counted are refused" {
  most = Int.max_value()
  expect reason_for([on_day(1, buy("A", most), most)]) is none
  expect reason_for([on_day(1, buy("A", most)), on_day(2, buy("B", 1))]) == :total_too_large
  expect reason_for([on_day(1, buy("A", 1), most), on_day(2, buy("B", 1), 1)]) == :total_too_large
}
