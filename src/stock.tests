import ./content { Description }
import ./entry { Quantity }
import ./holding { Effort }

fn lot_of(name: Str, form: Form, weight: Weight, cents: Size) -> Lot {
  var held = Holding.from_source("shop", weight)
  held.charge(Effort { cents })
  material = Material { holding: held, content: Content(Description {}) }
  Lot { name: Name(name), form, material }
}

fn shelf() -> Stock {
  var stock = Stock()
  stock.add(1, lot_of("Fleece", :loose, 500, 1000))
  stock.add(2, lot_of("Scraps", :bin, 100, 10))
  stock.add(3, lot_of("Heather", :yarn(3), 100, 900))
  stock
}

fn Stock.drawn(edit self, name: Str, quantity: Quantity) -> (Int, Int) {
  material = @remove(Draw { line: 9, name: Name(name), quantity }).material
  (material.weight(), material.cents())
}

test "a lot gives all that it has, and not a milligram more" {
  var stock = shelf()
  expect stock.drawn("fleece", :weight(200)) == (200, 400)
  expect stock.drawn("fleece", :weight(301)) fails Refusal {
    line: 9,
    reason: :too_much("fleece", 301, 300),
  }

  expect stock.drawn("FLEECE", :weight(300)) == (300, 600)
  expect stock.drawn("fleece", :everything) fails Refusal { reason: :not_in_stock("fleece"), .. }
  expect stock.holding().cents.total == 910
}

test "yarn is taken by the skein, and nothing else is" {
  var stock = shelf()
  expect stock.drawn("Heather", :weight(1)) fails Refusal { reason: :kept_in_skeins(_), .. }
  expect stock.drawn("Fleece", :skeins(1)) fails Refusal { reason: :not_in_skeins(_), .. }
  expect stock.drawn("Heather", :skeins(1)) == (33, 297)
  expect stock.drawn("Heather", :skeins(3)) fails Refusal { reason: :too_many_skeins(_, 3, 2), .. }
  expect stock.drawn("Heather", :skeins(2)) == (67, 603)
}

test "only scraps are pooled, and only in a bin" {
  var stock = shelf()
  stock.add(4, lot_of("scraps", :bin, 100, 90))
  expect stock.drawn("Scraps", :weight(50)) == (50, 25)
  expect stock.add(5, lot_of("Fleece", :bin, 1, 0)) fails Refusal { reason: :not_a_bin(_), .. }
  expect stock.add(6, lot_of(each("Fleece", "Scraps"), :loose, 1, 0)) fails Refusal {
    reason: :already_in_stock(_),
    ..,
  }
}

test "a skein has to weigh something" {
  var stock = Stock()
  expect stock.add(1, lot_of("Thread", :yarn(3), 2, 0)) fails Refusal {
    reason: :skeins_too_light,
    ..,
  }
}
