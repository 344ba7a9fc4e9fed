fn totals(holding: Holding) -> (Int, Int, Int) {
  (holding.weight.total, holding.cents.total, holding.seconds.total)
}

test "the last piece takes the last cent" {
  var holding = Holding.from_source("shop", 300)
  holding.charge(Effort { cents: 100, seconds: 60 })
  expect totals(holding.remove(100)) == (100, 33, 20)
  expect totals(holding.remove(100)) == (100, 34, 20)
  expect totals(holding.remove(100)) == (100, 33, 20)
  expect totals(holding) == (0, 0, 0)
}

test "work on a mixture is charged by weight, and stays after a loss" {
  var holding = Holding.from_source("shop", 300)
  holding.add(Holding.from_source("mill", 100))
  holding.charge(Effort { cents: 200, seconds: 3600 })
  holding.shrink_to(200)
  expect totals(holding) == (200, 200, 3600)
  expect holding.weight.from("mill") == 50
  expect holding.cents.from("mill") == 50
  expect holding.seconds.from("mill") == 900
}
