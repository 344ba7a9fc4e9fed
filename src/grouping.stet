// Takes a label's small figures off, and gives them one figure between them.
part of label

// A whole percent, below which a fiber's figure is small enough to group.
pub type GroupLimit = Int where 1 <= it <= 15

// The fibers that keep a figure of their own, and the figure for the rest of them. The unknown is
// never part of that, however small.
pub data Grouping { named: List<Fiber>, others: Int }

// The group is printed under this name, which also ranks it in a tie.
pub const group_name = "other fibers"

// Returns none if fewer than two figures are below the limit, since grouping would save nothing.
fn group(fibers: [Fiber], limit: GroupLimit, lot: Content) -> Grouping? {
  proved require lists_each_fiber(fibers.map(fiber => fiber.key), lot)
  proved require every fiber in fibers { fiber.has_true_percent(lot) }
  proved require is_rounded_up(100 - fibers.sum(fiber => fiber.percent), lot.unknown, 100)
  claim (result is not none) == (fibers.filter(fiber => fiber.percent < limit).size >= 2)
  claim if result is some(grouping) { grouping.describes(lot, fibers.sum(fiber => fiber.percent)) }
  claim if result is some(grouping) { grouping.follows_from(fibers, limit, lot) }

  small = fibers.filter(fiber => fiber.percent < limit)
  if small.size < 2 { return none }
  named = fibers.filter(fiber => fiber.percent >= limit)
  others = small.sum(fiber => fiber.percent)
  together = lot.proportion_of_all(small.map(fiber => fiber.key))
  proof keys_cover_fibers(SpecMap.of(lot.fibers), fibers.map(fiber => fiber.key))
  proof grouping_loses_nothing(fibers, limit, lot)
  prove named.map(fiber => fiber.key).all_distinct(key => key)
  prove every fiber in named { fiber.has_true_percent(lot) }
  is_sum_true = together.may_round_to(others, 100)
  prove is_sum_true == is_true_sum(small, lot)
  if is_sum_true { return Grouping { named, others } }

  // The roundings of the small figures have added up to a point or more.
  round_again(named.map(fiber => fiber.key), together, lot, fibers.sum(fiber => fiber.percent))
}

// Rounds the named fibers along with the group, which counts as one more.
fn round_again(keys: [Text], together: Proportion, lot: Content, total: Int) -> Grouping {
  proved require keys.all_distinct(key => key) and is_rounded_up(100 - total, lot.unknown, 100)
  proved require together.whole == lot.unknown.whole
  proved require lot.parts_of(keys) + together.part.value() + lot.unknown.part.value()
    == lot.unknown.whole.value()
  claim result.describes(lot, total) and result.named.map(fiber => fiber.key) == keys

  percents = round_proportions(
    keys + [group_name],
    proportions_of(keys, lot) + [together],
    lot.unknown,
    total,
  )
  Grouping { named: with_figures(keys, percents[..keys.size], lot), others: percents[keys.size] }
}
