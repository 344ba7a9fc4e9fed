// The rows of SOURCES: what each source is credited with, and its verdict.
import /src/helpers { lines_of }

// The generated notebooks seldom sell less than a gram of a source.
test "a source is judged once its Sold column leaves 0g, or none of it is left" {
  (sold, shown) = each(("0.001g", "0g"), ("0.499g", "0g"), ("0.5g", "1g"), ("1g", "1g"))
  (price, verdict) = each(("0", "loses money"), ("50", "repays the effort"))
  is_left = each(true, false)
  lines = lines_of("""
    rate 10
    2026-01-01 buy 100g Pullover
      paid 10
    2026-01-01 buy 100g Vest
      paid 20
    2026-01-02 discard all Vest
    2026-01-02 discard 50g Pullover
    2026-01-02 sell {sold} Pullover
      received {price}
    {if is_left { "" } else { "2026-01-03 discard all Pullover" }}
    """)
  first = lines.find_where(line => line.starts_with("Source ")) else panic("there are sources")

  // The vest was all written off, which is listed after every verdict but "nothing sold yet".
  is_waiting = shown == "0g" and is_left
  row = lines[first + if is_waiting { 2 } else { 1 }]
  expect row.starts_with("Pullover 100g {shown} {price}.00 ")
  expect row.ends_with(if is_waiting { "nothing sold yet" } else { verdict })
}

test "a source that only a share names has a row, even if nothing was ever bought" {
  lines = lines_of("2026-01-01 share purchases\nfrom Barn auction\npaid 7")
  expect lines.has("Barn auction 0g 0g 0.00 7.00 0.00 - all written off")
}

test "a source is spelled as its first purchase has it, even after a trip that found nothing" {
  lines = lines_of("""
    2026-01-01 share purchases
      from church SALE
      paid 4
    2026-01-02 buy 100g Vest
      from Church sale
      paid 1
    """)
  expect lines.filter(line => line.lower_ascii().starts_with("church"))
    == ["Church sale 100g 0g 0.00 4.00 0.00 - nothing sold yet"]
}
