import ./content { Description, PercentRange, blend }
import ./units { Weight }

// Blends pure fibers. Those named "?" are unknown, and only wool is recycled.
fn label_of(parts: [(Str, Weight)]) -> Label {
  var blended = pure(parts[0].0), total = parts[0].1
  for (name, weight) in parts[1..] {
    blended = blend(blended, total, pure(name), weight)
    total += weight
  }

  Label(blended)
}

fn pure(name: Str) -> Content {
  if name == "?" { return Content(Description {}) }
  recycled = if name == "wool" { 10_000 } else { 0 }
  Content(Description {
    fibers: Map.of_pairs([(name, 10_000)]),
    recycled: PercentRange { low: recycled, high: recycled },
  })
}

test "three equal fibers still add up to 100" {
  thirds = label_of([("wool", 1), ("silk", 1), ("alpaca", 1)])
  expect thirds.fiber_text() == "34% alpaca, 33% silk, 33% wool"
  expect thirds.range_text() is none
}

test "a fiber may be rounded up, but the recycled share never is" {
  nearly_all = label_of([("wool", 999), ("silk", 1)])
  expect nearly_all.fiber_text() == "100% wool, <1% silk"
  expect nearly_all.recycled_text() == "at least 99% (at most 100%)"
  expect label_of([("wool", 1), ("silk", 1)]).recycled_text() == "50%"
}

test "unknown fiber is rounded up, and widens every range" {
  mixed = label_of([("wool", 600), ("silk", 299), ("?", 1)])
  expect mixed.fiber_text() == "66% wool, 33% silk, 1% unknown fiber"
  expect mixed.range_text() == "wool 66.6-66.8%, silk 33.2-33.4%"
}

test "a lot with no label at all claims nothing" {
  unlabeled = label_of([("?", 1)])
  expect unlabeled.fiber_text() == "100% unknown fiber"
  expect unlabeled.range_text() is none
  expect unlabeled.recycled_text() == "at least 0% (at most 100%)"
}

type Kind = wool | silk | alpaca | nylon | unlabeled

test "a label adds up to 100, and each figure is within a point" (
  first: (Kind, u16),
  others: List<(Kind, u16)>,
) {
  var parts = List<(Str, Weight)>()
  for (kind, weight) in [first] + others {
    parts.push((if kind is :unlabeled { "?" } else { kind.name }, Int(weight) + 1))
  }

  found = label_of(parts)
  total = parts.sum(part => part.1)
  unknown = parts.sum(part => if part.0 == "?" { part.1 } else { 0 })
  expect found.fibers.sum(fiber => fiber.percent) + found.unknown == 100
  expect found.fibers.map(fiber => -fiber.percent).is_sorted()
  expect parts.all(part => part.0 == "?" or found.fibers.any(fiber => fiber.name == part.0))
  for fiber in found.fibers {
    weight = parts.sum(part => if part.0 == fiber.name { part.1 } else { 0 })
    expect (fiber.percent * total - 100 * weight).abs() < total
    expect fiber.low == 1000 * weight / total
    expect fiber.high == (1000 * (weight + unknown)).ceil_div(total)
  }
}
