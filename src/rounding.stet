// Rounds a lot's fibers to whole percents that add up.
part of label

// Proportions that agree to this many steps count as tied, and then go by name.
const ranking_scale = 1_000_000_000

fn round_fibers(lot: Content, total: Int) -> List<Fiber> {
  proved require is_rounded_up(100 - total, lot.unknown, 100)
  claim result.sum(fiber => fiber.percent) == total
  claim lists_each_fiber(result.map(fiber => fiber.key), lot)
  claim every fiber in result { fiber.has_true_percent(lot) and fiber.has_true_range(lot) }

  keys = keys_by_proportion(lot)
  proof keys_cover_fibers(SpecMap.of(lot.fibers), keys)
  percents = round_proportions(keys, proportions_of(keys, lot), lot.unknown, total)
  with_figures(keys, percents, lot)
}

fn keys_by_proportion(lot: Content) -> List<Text> {
  claim lists_each_fiber(result, lot)

  var ranked = lot.fibers.map((key, known) => (-known.round_down(ranking_scale), key))
  prove ranked.all_distinct(each => each.1)
  ranked.sort()
  prove ranked.all_distinct(each => each.1)
  ranked.map(((_, key)) => key)
}

fn proportions_of(keys: [Text], lot: Content) -> List<Proportion> {
  claim result.size == keys.size
  claim every at in 0..keys.size {
    result[at].whole == lot.unknown.whole and result[at].part.value() == lot.part_of(keys[at])
  }

  claim result.sum(known => known.part.value()) == lot.parts_of(keys)

  keys.map(key => lot.proportion_of(key))
}

fn with_figures(keys: [Text], percents: [Int], lot: Content) -> List<Fiber> {
  proved require keys.size == percents.size
  claim result.map(fiber => fiber.key) == keys
  claim result.sum(fiber => fiber.percent) == percents.sum()
  claim every at in 0..keys.size { result[at].percent == percents[at] }
  claim every fiber in result { fiber.has_true_range(lot) }

  var fibers = List<Fiber>()
  for done, key in keys {
    known = lot.proportion_of(key)
    high = known.plus(lot.unknown).round_up(1000)
    fibers.push(Fiber { key, percent: percents[done], low: known.round_down(1000), high })
  }

  fibers
}

// Rounds each proportion down to a whole percent, and then rounds up the nearest ones until they
// reach `total`. A tie goes to the larger, and then by name.
fn round_proportions(
  keys: [Text],
  proportions: [Proportion],
  unknown: Proportion,
  total: Int,
) -> List<Int> {
  spec whole = unknown.whole.value()
  proved require keys.size == proportions.size and is_rounded_up(100 - total, unknown, 100)
  proved require every known in proportions { known.whole == unknown.whole }
  proved require proportions.sum(known => known.part.value()) + unknown.part.value() == whole
  claim result.size == proportions.size and result.sum() == total
  claim every at in 0..proportions.size {
    is_near(result[at], 100, proportions[at].part.value(), whole)
  }

  var percents = List<Int>(), between_percents = List<(Int, Size)>()
  for done, known in proportions {
    invariant every each in between_percents {
      each.1 < done and percents[each.1] * whole < 100 * proportions[each.1].part.value()
    }

    invariant between_percents.all_distinct(each => each.1)
    invariant percents.sum() * whole
      <= 100 * proportions[..done].sum(each => each.part.value())
      <= (percents.sum() + between_percents.size) * whole

    percent = known.round_down(100)
    if known.round_up(100) > percent {
      between_percents.push((known.round_down(ranking_scale), done))
    }

    percents.push(percent)
  }

  missing = total - percents.sum()

  // The proportions and the unknown make up the whole, so there are always enough to round up.
  prove 0 <= missing <= between_percents.size

  between_percents.sort_by(
    ((steps, at)) => (-(steps % (ranking_scale / 100)), -steps, keys[at][..])
  )
  for done, (_, index) in between_percents[..missing] {
    invariant percents.size == proportions.size and percents.sum() == total - missing + done
    invariant every at in done..between_percents.size {
      short = between_percents[at].1
      short < percents.size and percents[short] * whole < 100 * proportions[short].part.value()
    }

    percents[index] += 1
  }

  percents
}
