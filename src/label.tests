import ./content { Description, PercentRange, Spellings, blend }
import ./label_text
import ./units { Weight }

type Parts = List<(Str, Weight)>

// Blends pure fibers. Those named "?" are unknown, and only wool is recycled.
fn label_of(parts: [(Str, Weight)], group_limit: GroupLimit? = none) -> Label {
  var blended = pure(parts[0].0), total = parts[0].1
  for (name, weight) in parts[1..] {
    blended = blend(blended, total, pure(name), weight)
    total += weight
  }

  Label(blended, group_limit)
}

fn pure(name: Str) -> Content {
  if name == "?" { return Content(Description {}) }
  recycled = if name == "wool" { 10_000 } else { 0 }
  Content(Description {
    fibers: Map.of_pairs([(name, 10_000)]),
    recycled: PercentRange { low: recycled, high: recycled },
  })
}

fn Label.plain_spellings(self) -> Spellings { Map.of(@fibers, fiber => (fiber.key, fiber.key)) }

fn Label.line(self) -> Text { label_text.fibers(self, @plain_spellings()) }

fn Label.ranges(self) -> Text? { label_text.ranges(self, @plain_spellings()) }

test "three equal fibers still add up to 100" {
  thirds = label_of([("wool", 1), ("silk", 1), ("alpaca", 1)])
  expect thirds.line() == "34% alpaca, 33% silk, 33% wool"
  expect thirds.ranges() is none
}

test "a fiber may be rounded up, but the recycled share never is" {
  nearly_all = label_of([("wool", 999), ("silk", 1)])
  expect nearly_all.line() == "100% wool, <1% silk"
  expect label_text.recycled(nearly_all) == "at least 99% (at most 100%)"
  expect label_text.recycled(label_of([("wool", 1), ("silk", 1)])) == "50%"
}

test "unknown fiber is rounded up, and widens every range" {
  mixed = label_of([("wool", 600), ("silk", 299), ("?", 1)])
  expect mixed.line() == "66% wool, 33% silk, 1% unknown fiber"
  expect mixed.ranges() == "wool 66.6-66.8%, silk 33.2-33.4%"
}

test "a lot with no label at all claims nothing" {
  unlabeled = label_of([("?", 1)])
  expect unlabeled.line() == "100% unknown fiber"
  expect unlabeled.ranges() is none
  expect label_text.recycled(unlabeled) == "at least 0% (at most 100%)"
}

test "the figures below the limit come off the label, and their sum ends it" {
  parts: Parts = [("wool", 854), ("alpaca", 50), ("nylon", 46), ("silk", 30), ("linen", 20)]
  expect label_of(parts, 5).line() == "85% wool, 5% alpaca, 5% nylon, 5% other fibers"
  expect label_of(parts, 6).line() == "85% wool, 15% other fibers"
}

test "one figure below the limit stays as it is, and so does a label with none" {
  parts: Parts = [("wool", 94), ("silk", 4), ("linen", 2)]
  expect label_of(parts, each(1..=4)).line() == "94% wool, 4% silk, 2% linen"
}

test "traces count as 0" {
  expect label_of([("wool", 996), ("silk", 2), ("linen", 2)], 1).line()
    == "100% wool, <1% other fibers"
}

test "a label may have nothing but other fibers" {
  eighths: Parts = ["a", "b", "c", "d", "e", "f", "g", "h"].map(name => (name, 1))
  expect label_of(eighths, 15).line() == "100% other fibers"
}

test "unknown fiber is never grouped, and doesn't count as a small figure" {
  grouped = label_of([("wool", 92), ("silk", 3), ("linen", 2), ("?", 3)], 5)
  expect grouped.line() == "92% wool, 3% unknown fiber, 5% other fibers"
  expect grouped.ranges() == "wool 92-95%, silk 3-6%, linen 2-5%"
  expect label_of([("wool", 95), ("silk", 3), ("?", 2)], 5).line()
    == "95% wool, 3% silk, 2% unknown fiber"
}

test "a label is rounded again if the sum would be a point or more from the truth" {
  // The sum would be 3%, for 4.2%.
  low: Parts = [
    ("wool", 6090),
    ("alpaca", 2045),
    ("mohair", 1445),
    ("a", 140),
    ("b", 140),
    ("c", 140),
  ]
  expect label_of(low, 5).line() == "61% wool, 21% alpaca, 14% mohair, 4% other fibers"

  // The sum would be 6%, for 4.8%.
  high: Parts = [("wool", 604), ("alpaca", 204), ("mohair", 144), ("a", 16), ("b", 16), ("c", 16)]
  expect label_of(high, 5).line() == "61% wool, 20% alpaca, 14% mohair, 5% other fibers"
}

test "traces that make up a whole percent aren't called less than one" {
  expect label_of([("wool", 6050), ("silk", 3850), ("a", 50), ("b", 50)], 5).line()
    == "61% wool, 38% silk, 1% other fibers"
  expect label_of([("wool", 6050), ("silk", 3852), ("a", 49), ("b", 49)], 5).line()
    == "61% wool, 39% silk, <1% other fibers"
}

test "in a tie, the group is ranked by its size and its name as a fiber is, but still comes last" {
  (name, weight, line) = each(
    ("nylon", 650, "87% wool, 7% nylon, 6% other fibers"),
    ("silk", 650, "87% wool, 6% silk, 7% other fibers"),
    ("nylon", 550, "88% wool, 5% nylon, 7% other fibers"),
    ("silk", 750, "86% wool, 8% silk, 6% other fibers"),
  )

  lot = Content(Description {
    fibers: Map.of_pairs([("wool", 9350 - weight), (name, weight), ("a", 325), ("b", 325)]),
  })

  grouping = round_again(["wool", name], lot.proportion_of_all(["a", "b"]), lot, 100)
  expect Label { ..Label(lot), grouping }.line() == line
}

type Kind = wool | silk | alpaca | nylon | unlabeled

test "a label adds up to 100, and each figure is within a point" (
  first: (Kind, u16),
  others: List<(Kind, u16)>,
) {
  var parts = List<(Str, Weight)>()
  for (kind, weight) in [first] + others {
    parts.push((if kind is :unlabeled { "?" } else { kind.name }, Int(weight) + 1))
  }

  found = label_of(parts)
  total = parts.sum(part => part.1)
  unknown = parts.sum(part => if part.0 == "?" { part.1 } else { 0 })
  expect found.fibers.sum(fiber => fiber.percent) + found.unknown == 100
  expect found.fibers.map(fiber => -fiber.percent).is_sorted()
  expect parts.all(part => part.0 == "?" or found.fibers.any(fiber => fiber.key == part.0))
  for fiber in found.fibers {
    weight = parts.sum(part => if part.0 == fiber.key { part.1 } else { 0 })
    expect (fiber.percent * total - 100 * weight).abs() < total
    expect fiber.low == 1000 * weight / total
    expect fiber.high == (1000 * (weight + unknown)).ceil_div(total)
  }
}

type Scraps = List<u8> where it.size <= 12

// Reads the printed line back, as a buyer would, and compares it with what was weighed.
test "a grouped label is still true, and is grouped whenever it has two small figures" (
  wool: u8,
  scraps: Scraps,
  unknown: u8?,
  limit: GroupLimit,
) {
  var parts: Parts = [("wool", 16 * Int(wool) + 1)]
  for at, weight in scraps { parts.push(("abcdefghijkl"[at..at + 1], Int(weight) + 1)) }
  if unknown is some(weight) { parts.push(("?", Int(weight) + 1)) }
  total = parts.sum(part => part.1)
  plain = figures_in(label_of(parts).line())
  grouped = figures_in(label_of(parts, limit).line())

  expect grouped.values().sum() == 100
  expect grouped.get("unknown fiber") == plain.get("unknown fiber")
  for name, percent in grouped {
    weight = parts.sum(((fiber, own)) => {
      listed = if fiber == "?" { "unknown fiber" } else { fiber }
      if name == (if grouped.has(listed) { listed } else { "other fibers" }) { own } else { 0 }
    })

    expect (percent * total - 100 * weight).abs() < total
  }

  small = parts.filter(part => part.0 != "?" and plain[part.0] < limit)
  expect grouped.has("other fibers") == (small.size >= 2)
  staying = plain.keys().filter(name => small.size < 2 or not small.any(part => part.0 == name))
  expect grouped.keys() == if small.size < 2 { staying } else { staying + ["other fibers"] }

  // It's only rounded again if it has to be.
  error = small.sum(part => plain[part.0] * total - 100 * part.1)
  if error.abs() < total { expect staying.all(name => grouped[name] == plain[name]) }
}

fn figures_in(line: Str) -> Map<Text, Int> {
  var figures = Map<Text, Int>()
  for figure in line.split_text(", ") {
    (percent, some(name)) = figure.cut_text("% ") else panic("a figure has a name")
    figures[name] = if percent == "<1" { 0 } else { percent.to_int() else panic("it's a number") }
  }

  figures
}
