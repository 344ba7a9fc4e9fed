// Rounds a lot's exact content to the figures that go on a ball band.
part rounding, grouping, accuracy

import ./content { Content, keys_cover_fibers }
import ./parts { is_near }
import ./proportion { Proportion, is_rounded_down, is_rounded_up }

// `low` and `high` are in tenths of a percent. They're rounded outward, so the truth is between
// them.
pub data Fiber { key: Text, percent: Int, low: Int, high: Int }

// The fibers come largest first, and one whose percent is 0 is a trace. With `unknown`, they add up
// to 100. `grouping` is none if the label names them all.
pub data Label {
  fibers: List<Fiber>,
  grouping: Grouping?,
  unknown: Int,
  recycled: Int,
  recycled_at_most: Int,
}

pub fn Label.new(lot: Content, group_limit: GroupLimit? = none) -> Label {
  claim is_rounded_down(result.recycled, lot.surely_recycled, 100)
  claim is_rounded_up(result.unknown, lot.unknown, 100)
  claim (result.unknown == 0) == lot.unknown.is_zero()
  claim result.fibers.sum(fiber => fiber.percent) + result.unknown == 100
  claim result.describes(lot)

  // It's grouped just when it was asked to be, and has two small fibers.
  claim (result.grouping is not none)
    == (group_limit is some(limit)
      and result.fibers.filter(fiber => fiber.percent < limit).size >= 2)
  claim if result.grouping is some(grouping) and group_limit is some(limit) {
    grouping.follows_from(result.fibers, limit, lot)
  }

  unknown = lot.unknown.round_up(100)
  fibers = round_fibers(lot, 100 - unknown)
  grouping = if group_limit is some(limit) { group(fibers, limit, lot) } else { none }
  Label {
    fibers,
    grouping,
    unknown,
    recycled: lot.surely_recycled.round_down(100),
    recycled_at_most: lot.possibly_recycled.round_up(100),
  }
}
