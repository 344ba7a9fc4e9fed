test "a labeled sweater blends with one that has no label" {
  labeled = Content(Description {
    fibers: Map.of_pairs([("wool", 8000), ("nylon", 2000), ("silk", 0)]),
    recycled: PercentRange { low: 10_000, high: 10_000 },
  })

  blended = blend(labeled, 300, Content(Description {}), 100)
  expect blended.fibers.map((fiber, part) => "{part.round_down(100)} {fiber}")
    == ["60 wool", "15 nylon"]
  expect blended.unknown.round_up(100) == 25
  expect blended.surely_recycled.round_down(100) == 75
  expect blended.possibly_recycled.round_down(100) == 100
}
