fn tally_of(amounts: [Amount]) -> Tally {
  var tally = Tally()
  for source, amount in amounts { tally.add(Tally.of("{source}", amount)) }
  tally
}

test "a cent that can't be divided goes to one source" {
  pieces = tally_of([1, 1, 1]).apportion(100)
  expect ["0", "1", "2"].map(source => pieces.from(source)) == [33, 34, 33]
}

test "the largest amount can be split" {
  var tally = tally_of([Int.max_value() - 1, 1])
  expect tally.remove_part(Int.max_value(), Int.max_value()).total == Int.max_value()
  expect tally.total == 0
}

test "each source gives its part, to within a unit" (amounts: List<u16>, part: u8, rest: u8) {
  before = tally_of(amounts.map(amount => Amount(amount)))
  var left = copy before
  removed = left.remove_part(Int(part) + 1, Int(part) + 1 + rest)
  for index, amount in amounts {
    piece = removed.from("{index}")
    expect piece + left.from("{index}") == amount
    expect (piece * before.total - removed.total * amount).abs() <= before.total
  }
}
