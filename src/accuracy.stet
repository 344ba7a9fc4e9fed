// For claims: what it takes for a label's figures to be true.
part of label

// Whether this is a true label for the lot. It names each of the lot's fibers once.
pub spec fn Label.describes(self, lot: Content) -> Bool {
  is_rounded_down(@recycled, lot.surely_recycled, 100)
    and is_rounded_up(@recycled_at_most, lot.possibly_recycled, 100)
    and is_rounded_up(@unknown, lot.unknown, 100)
    and @fibers.sum(fiber => fiber.percent) + @unknown == 100
    and lists_each_fiber(@fibers.map(fiber => fiber.key), lot)
    and every fiber in @fibers { fiber.has_true_percent(lot) and fiber.has_true_range(lot) }
    and if @grouping is some(grouping) { grouping.describes(lot, 100 - @unknown) }
}

pub spec fn lists_each_fiber(keys: [Text], lot: Content) -> Bool {
  keys.all_distinct(key => key) and every key: Text { keys.has(key) == lot.fibers.has(key) }
}

// Whether a figure is less than a point from the truth, for this many parts of the lot's whole.
pub spec fn is_within_a_point(percent: Int, known: Int, lot: Content) -> Bool {
  is_near(percent, 100, known, lot.unknown.whole.value())
}

pub spec fn Fiber.has_true_percent(self, lot: Content) -> Bool {
  is_within_a_point(@percent, lot.part_of(@key), lot)
}

// The range runs from the known proportion to that plus all that's unknown, and no more than the
// rounding further.
pub spec fn Fiber.has_true_range(self, lot: Content) -> Bool {
  whole = lot.unknown.whole.value()
  known = lot.part_of(@key)
  @low * whole <= 1000 * known < (@low + 1) * whole
    and (@high - 1) * whole < 1000 * (known + lot.unknown.part.value()) <= @high * whole
}

// Whether the figures add up to `total`, each fiber's is within a point of its proportion, and the
// one for other fibers is within a point of all the known fiber that's left.
pub spec fn Grouping.describes(self, lot: Content, total: Int) -> Bool {
  keys = @named.map(fiber => fiber.key)
  left = lot.unknown.whole.value() - lot.unknown.part.value() - lot.parts_of(keys)
  @named.sum(fiber => fiber.percent) + @others == total
    and keys.all_distinct(key => key)
    and is_within_a_point(@others, left, lot)
    and every fiber in @named { fiber.has_true_percent(lot) }
}

// Whether just the fibers below the limit have come off, and the rest are in their places. If the
// sum of the small figures is true, it's the group's, and no other figure has changed.
pub spec fn Grouping.follows_from(self, fibers: [Fiber], limit: Int, lot: Content) -> Bool {
  small = fibers.filter(fiber => fiber.percent < limit)
  staying = fibers.filter(fiber => fiber.percent >= limit)
  @named.map(fiber => fiber.key) == staying.map(fiber => fiber.key)
    and if is_true_sum(small, lot) {
      @named == staying and @others == small.sum(fiber => fiber.percent)
    }
}

// Whether the fibers' figures add up to within a point of their true proportion together.
pub spec fn is_true_sum(fibers: [Fiber], lot: Content) -> Bool {
  percent = fibers.sum(fiber => fiber.percent)
  known = lot.parts_of(fibers.map(fiber => fiber.key))
  is_within_a_point(percent, known, lot)
}

proof fn grouping_loses_nothing(fibers: [Fiber], limit: Int, lot: Content) {
  spec small = fibers.filter(fiber => fiber.percent < limit)
  spec named = fibers.filter(fiber => fiber.percent >= limit)
  claim small.sum(fiber => fiber.percent) + named.sum(fiber => fiber.percent)
    == fibers.sum(fiber => fiber.percent)
  claim lot.parts_of(small.map(fiber => fiber.key)) + lot.parts_of(named.map(fiber => fiber.key))
    == lot.parts_of(fibers.map(fiber => fiber.key))

  decreases fibers.size

  if fibers.size > 0 {
    grouping_loses_nothing(fibers[..fibers.size - 1], limit, lot)
  }
}

pub proof fn grouping_changes_no_figure(lot: Content, limit: GroupLimit) {
  claim if Label.new(lot, limit) returns grouped and Label.new(lot, none) returns plain {
    Label { ..grouped, grouping: none } == plain
  }
}
