// For claims: what it takes for a label's figures to be true.
part of label

// Whether this is a true label for the lot. It names each of the lot's fibers once.
pub spec fn Label.describes(self, lot: Content) -> Bool {
  is_rounded_down(@recycled, lot.surely_recycled, 100)
    and is_rounded_up(@recycled_at_most, lot.possibly_recycled, 100)
    and is_rounded_up(@unknown, lot.unknown, 100)
    and @fibers.sum(fiber => fiber.percent) + @unknown == 100
    and lists_each_fiber(@fibers.map(fiber => fiber.key), lot)
    and every fiber in @fibers { fiber.is_within_a_point(lot) and fiber.has_true_range(lot) }
    and if @grouping is some(grouping) { grouping.describes(lot, 100 - @unknown) }
}

pub spec fn lists_each_fiber(keys: [Text], lot: Content) -> Bool {
  is_distinct(keys) and every key: Text { keys.has(key) == lot.fibers.has(key) }
}

pub spec fn Fiber.is_within_a_point(self, lot: Content) -> Bool {
  whole = lot.unknown.whole.value()
  (@percent - 1) * whole < 100 * lot.part_of(@key) < (@percent + 1) * whole
}

// The range runs from the known proportion to that plus all that's unknown, and no more than the
// rounding further.
pub spec fn Fiber.has_true_range(self, lot: Content) -> Bool {
  whole = lot.unknown.whole.value()
  known = lot.part_of(@key)
  @low * whole <= 1000 * known < (@low + 1) * whole
    and (@high - 1) * whole < 1000 * (known + lot.unknown.part.value()) <= @high * whole
}

// Whether the figures add up to `total`, each fiber's is within a point of its proportion, and the
// one for other fibers is within a point of all the known fiber that's left.
pub spec fn Grouping.describes(self, lot: Content, total: Int) -> Bool {
  whole = lot.unknown.whole.value()
  keys = @named.map(fiber => fiber.key)
  left = whole - lot.unknown.part.value() - lot.parts_of(keys)
  @named.sum(fiber => fiber.percent) + @others == total
    and is_distinct(keys)
    and (@others - 1) * whole < 100 * left < (@others + 1) * whole
    and every fiber in @named { fiber.is_within_a_point(lot) }
}

// Whether just the fibers below the limit have come off, and the rest are in their places. If the
// sum of the small figures is true, it's the group's, and no other figure has changed.
pub spec fn Grouping.follows_from(self, fibers: [Fiber], limit: Int, lot: Content) -> Bool {
  small = fibers.filter(fiber => fiber.percent < limit)
  staying = fibers.filter(fiber => fiber.percent >= limit)
  @named.map(fiber => fiber.key) == staying.map(fiber => fiber.key)
    and if is_true_sum(small, lot) {
      @named == staying and @others == small.sum(fiber => fiber.percent)
    }
}

// Whether the fibers' figures add up to within a point of their true proportion together.
pub spec fn is_true_sum(fibers: [Fiber], lot: Content) -> Bool {
  whole = lot.unknown.whole.value()
  percent = fibers.sum(fiber => fiber.percent)
  known = lot.parts_of(fibers.map(fiber => fiber.key))
  (percent - 1) * whole < 100 * known < (percent + 1) * whole
}

spec fn has_distinct_indexes(items: [(Int, Size)]) -> Bool {
  every j in 0..items.size {
    every i in 0..j { items[i].1 != items[j].1 }
  }
}

proof fn grouping_loses_nothing(fibers: [Fiber], limit: Int, lot: Content) {
  spec small = fibers.filter(fiber => fiber.percent < limit)
  spec named = fibers.filter(fiber => fiber.percent >= limit)
  claim small.sum(fiber => fiber.percent) + named.sum(fiber => fiber.percent)
    == fibers.sum(fiber => fiber.percent)
  claim lot.parts_of(small.map(fiber => fiber.key)) + lot.parts_of(named.map(fiber => fiber.key))
    == lot.parts_of(fibers.map(fiber => fiber.key))

  decreases fibers.size

  if fibers.size > 0 {
    grouping_loses_nothing(fibers[..fibers.size - 1], limit, lot)
  }
}

pub proof fn grouping_changes_no_figure(lot: Content, limit: GroupLimit) {
  claim if Label.new(lot, limit) returns grouped and Label.new(lot, none) returns plain {
    Label { ..grouped, grouping: none } == plain
  }
}
