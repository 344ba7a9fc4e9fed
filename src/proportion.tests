fn mix(a: Proportion, a_weight: Weight, b: Proportion, b_weight: Weight) -> Proportion {
  Mixer(a.whole, a_weight, b.whole, b_weight).mix(a, b)
}

test "thirds that come back to a half are exactly a half" {
  third = mix(Proportion(1, 1), 100, Proportion(0, 1), 200)
  expect (third.round_down(100), third.round_up(100)) == (33, 34)
  half = mix(third, 300, Proportion(1, 1), 100)
  expect (half.round_down(100), half.round_up(100)) == (50, 50)
}

test "a trace outlasts any dilution" {
  var proportion = Proportion(1, 1)
  for _ in 0..200 {
    proportion = mix(proportion, 1, Proportion(0, 1), Int.max_value())
  }

  expect (proportion.round_down(100), proportion.round_up(100)) == (0, 1)
}

test "scraps that go round a thousand times leave a fraction of modest length" {
  var bin = Proportion(1, 3)
  for turn in 0..1000 {
    blend = mix(bin, 20, Proportion(turn % 100, 100), 300 + turn)
    bin = mix(bin, 50, blend, 21)
  }

  expect bin.whole.bit_length() < 20_000
}
