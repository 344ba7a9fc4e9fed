test "a quantity comes before a name, which may have several words" {
  expect quantity_and_name("12.5g Grey 2 ply") == (:weight(12_500), Name("Grey 2 ply"))
  expect quantity_and_name("1 skein Grey") == (:skeins(1), Name("Grey"))
  expect quantity_and_name("all Grey") == (:everything, Name("Grey"))
  expect quantity_and_name(
    each("", "Grey", "12 Grey", "0g Grey", "0 skeins Grey", "1.5 skeins Grey")
  ) fails :bad_quantity
  expect quantity_and_name(each("all", "5g", "2 skeins")) fails :no_name
  expect weight_and_name("5g Grey, soft") fails :comma_in_name
}

test "fibers are named in lower case, and unknown ones are left out" {
  expect fibers("50% Wool, 12.5% silk,7.5% wool, 25% unknown, 5% other fibers")
    == Map.of_pairs([("wool", 5750), ("silk", 1250)])
  expect fibers(each("unknown", "?", "100% Unknown fiber")).is_empty()
}

test "a slip in the fibers isn't taken for a fact" {
  expect fibers(each("80% wool", "80% wool, 30% nylon")) fails :fiber_total
  expect fibers(
    each("", "wool", "100%", "100 wool", "101% wool", "80% wool 20% nylon")
  ) fails :bad_fiber
  expect fibers("unknown, 50% wool") fails :bad_fiber
  expect fibers("100% Recycled wool") fails :recycled_fiber
}

test "a recycled share may be a range" {
  expect recycled("30%") == PercentRange { low: 3000, high: 3000 }
  expect recycled(each("20-50%", "20%-50%")) == PercentRange { low: 2000, high: 5000 }
  expect recycled("yes") == recycled("100%") and recycled("no") == recycled("0%")
  expect recycled("unknown") == recycled("0-100%")
  expect recycled(each("", "30", "50-20%", "101%", "-5%", "maybe")) fails :bad_recycled
}
