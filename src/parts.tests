test "what's left over goes to those that lost most, and a tie to the first" {
  expect divide(3001, [7000, 5000]) == [1751, 1250]
  expect divide(10, [1, 4, 2]) == [1, 6, 3]
  expect divide(1000, [300, 300, 300]) == [334, 333, 333]
  expect divide(2, [0, 1, 1, 1]) == [0, 1, 1, 0]
}

test "figures that are all zero share equally" {
  expect divide(101, [0, 0, 0]) == [34, 34, 33]
  expect divide(101, [0]) == [101]
  expect divide(101, [0, 1, 0]) == [0, 101, 0]
}

test "the largest amount can be divided by the largest figures" {
  most = Int.max_value()
  expect divide(most, [most]) == [most]
  expect divide(most, [most, most, 1]) == [most / 2, most / 2, 1]
}
