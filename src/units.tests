test "money is read exactly, or not at all" {
  expect parse_money(each("6.5", "6.50", "$6.50")) == 650
  expect parse_money("0") == 0
  expect parse_money(each("", "$", "-1", "+1", "1e3", "6.505", "6,50", "1.2.3")) is none
  expect parse_money("92233720368547758.07") == Int.max_value()
  expect parse_money("92233720368547758.08") is none
}

test "a weight is in grams, and is more than nothing" {
  expect parse_weight("520g") == 520_000
  expect parse_weight("0.001g") == 1
  expect parse_weight(each("520", "g", "0g", "-5g", "1kg", "0.0001g", "9999999999999999g")) is none
}

test "hours are a decimal, or hours and minutes" {
  expect parse_hours(each("1.5", "1:30")) == 5400
  expect parse_hours("0:20") == 1200
  expect parse_hours(each("", "1:5", "1:60", ":30", "-1", "1.5:00", "9999999999999999")) is none
}

test "halves are rounded away from zero" {
  expect [4, 5, -4, -5].map(n => divide_rounded(n, 10)) == [0, 1, 0, -1]
}

expect money_text(5) == "0.05"
expect money_text(-1250) == "-12.50"
expect weight_text(520_000) == "520g"
expect weight_text(33_330) == "33.33g"
expect weight_text(0) == "0g"
expect hours_text(1200) == "0.33"

test "what's printed reads back the same" (cents: Cents, weight: Weight) {
  expect parse_money(money_text(cents)) == cents
  expect parse_weight(weight_text(weight)) == weight
}
