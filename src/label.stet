// Rounds a lot's exact content to the figures that go on a ball band.
import ./content { Content, Spellings, is_distinct, names_cover_fibers }
import ./parts { is_near }
import ./proportion { Proportion, is_rounded_down, is_rounded_up }

// `name` is a key, and isn't for printing. `low` and `high` are in tenths of a percent. They're
// rounded outward, so the truth is between them.
pub data Fiber { name: Text, percent: Int, low: Int, high: Int }

// A whole percent, below which a fiber's figure is small enough to group.
pub type GroupLimit = Int where 1 <= it <= 15

// The fibers that keep a figure of their own, and the figure for the rest of them. The unknown is
// never part of that, however small.
pub data Grouping { named: List<Fiber>, others: Int }

const group_name = "other fibers"

// The fibers come largest first, and one whose percent is 0 is a trace. With `unknown`, they add up
// to 100. `grouping` is none if the label names them all.
pub data Label {
  fibers: List<Fiber>,
  grouping: Grouping?,
  unknown: Int,
  recycled: Int,
  recycled_at_most: Int,
}

// Shares that agree to this many steps count as tied, and then go by name.
const ranking_scale = 1_000_000_000

pub fn Label.new(lot: Content, group_limit: GroupLimit? = none) -> Label {
  claim is_rounded_down(result.recycled, lot.surely_recycled, 100)
  claim is_rounded_up(result.unknown, lot.unknown, 100)
  claim (result.unknown == 0) == lot.unknown.is_zero()
  claim result.fibers.sum(fiber => fiber.percent) + result.unknown == 100
  claim result.describes(lot)

  // It's grouped just when it was asked to be, and has two small fibers.
  claim (result.grouping is not none)
    == (group_limit is some(limit)
      and result.fibers.filter(fiber => fiber.percent < limit).size >= 2)
  claim if result.grouping is some(grouping) and group_limit is some(limit) {
    grouping.follows_from(result.fibers, limit, lot)
  }

  unknown = lot.unknown.round_up(100)
  fibers = round_fibers(lot, 100 - unknown)
  grouping = if group_limit is some(limit) { group(fibers, limit, lot) } else { none }
  Label {
    fibers,
    grouping,
    unknown,
    recycled: lot.surely_recycled.round_down(100),
    recycled_at_most: lot.possibly_recycled.round_up(100),
  }
}

// Whether this is a true label for the lot. It names each of the lot's fibers once.
pub spec fn Label.describes(self, lot: Content) -> Bool {
  is_rounded_down(@recycled, lot.surely_recycled, 100)
    and is_rounded_up(@recycled_at_most, lot.possibly_recycled, 100)
    and is_rounded_up(@unknown, lot.unknown, 100)
    and @fibers.sum(fiber => fiber.percent) + @unknown == 100
    and lists_each_fiber(@fibers.map(fiber => fiber.name), lot)
    and every fiber in @fibers { fiber.is_within_a_point(lot) and fiber.has_true_range(lot) }
    and if @grouping is some(grouping) { grouping.describes(lot, 100 - @unknown) }
}

// Whether the figures add up to `total`, each fiber's is within a point of its proportion, and the
// one for other fibers is within a point of all the known fiber that's left.
pub spec fn Grouping.describes(self, lot: Content, total: Int) -> Bool {
  whole = lot.unknown.whole.value()
  names = @named.map(fiber => fiber.name)
  left = whole - lot.unknown.part.value() - lot.parts_named(names)
  @named.sum(fiber => fiber.percent) + @others == total
    and is_distinct(names)
    and (@others - 1) * whole < 100 * left < (@others + 1) * whole
    and every fiber in @named { fiber.is_within_a_point(lot) }
}

// Whether just the fibers below the limit have come off, and the rest are in their places. If the
// sum of the small figures is true, it's the group's, and no other figure has changed.
pub spec fn Grouping.follows_from(self, fibers: [Fiber], limit: Int, lot: Content) -> Bool {
  small = fibers.filter(fiber => fiber.percent < limit)
  staying = fibers.filter(fiber => fiber.percent >= limit)
  @named.map(fiber => fiber.name) == staying.map(fiber => fiber.name)
    and if is_true_sum(small, lot) {
      @named == staying and @others == small.sum(fiber => fiber.percent)
    }
}

// Whether the fibers' figures add up to within a point of their true proportion together.
pub spec fn is_true_sum(fibers: [Fiber], lot: Content) -> Bool {
  whole = lot.unknown.whole.value()
  percent = fibers.sum(fiber => fiber.percent)
  known = lot.parts_named(fibers.map(fiber => fiber.name))
  (percent - 1) * whole < 100 * known < (percent + 1) * whole
}

pub spec fn lists_each_fiber(names: [Text], lot: Content) -> Bool {
  is_distinct(names) and every name: Text { names.has(name) == lot.fibers.has(name) }
}

pub spec fn Fiber.is_within_a_point(self, lot: Content) -> Bool {
  whole = lot.unknown.whole.value()
  (@percent - 1) * whole < 100 * lot.part_of(@name) < (@percent + 1) * whole
}

// The range runs from the known proportion to that plus all that's unknown, and no more than the
// rounding further.
pub spec fn Fiber.has_true_range(self, lot: Content) -> Bool {
  whole = lot.unknown.whole.value()
  known = lot.part_of(@name)
  @low * whole <= 1000 * known < (@low + 1) * whole
    and (@high - 1) * whole < 1000 * (known + lot.unknown.part.value()) <= @high * whole
}

fn round_fibers(lot: Content, total: Int) -> List<Fiber> {
  proved require is_rounded_up(100 - total, lot.unknown, 100)
  claim result.sum(fiber => fiber.percent) == total
  claim lists_each_fiber(result.map(fiber => fiber.name), lot)
  claim every fiber in result { fiber.is_within_a_point(lot) and fiber.has_true_range(lot) }

  names = names_by_proportion(lot)
  proof names_cover_fibers(SpecMap.of(lot.fibers), names)
  percents = round_proportions(names, proportions_of(names, lot), lot.unknown, total)
  with_figures(names, percents, lot)
}

fn proportions_of(names: [Text], lot: Content) -> List<Proportion> {
  claim result.size == names.size
  claim every at in 0..names.size {
    result[at].whole == lot.unknown.whole and result[at].part.value() == lot.part_of(names[at])
  }

  claim result.sum(known => known.part.value()) == lot.parts_named(names)

  names.map(name => lot.proportion_of(name))
}

fn with_figures(names: [Text], percents: [Int], lot: Content) -> List<Fiber> {
  proved require names.size == percents.size
  claim result.map(fiber => fiber.name) == names
  claim result.sum(fiber => fiber.percent) == percents.sum()
  claim every at in 0..names.size { result[at].percent == percents[at] }
  claim every fiber in result { fiber.has_true_range(lot) }

  var fibers = List<Fiber>()
  for done, name in names {
    invariant fibers.size == done

    known = lot.proportion_of(name)
    high = known.plus(lot.unknown).round_up(1000)
    fibers.push(Fiber { name, percent: percents[done], low: known.round_down(1000), high })
  }

  fibers
}

// Rounds each proportion down to a whole percent, and then rounds up the nearest ones until they
// reach `total`. A tie goes to the larger, and then by name.
fn round_proportions(
  names: [Text],
  proportions: [Proportion],
  unknown: Proportion,
  total: Int,
) -> List<Int> {
  spec whole = unknown.whole.value()
  proved require names.size == proportions.size and is_rounded_up(100 - total, unknown, 100)
  proved require every known in proportions { known.whole == unknown.whole }
  proved require proportions.sum(known => known.part.value()) + unknown.part.value() == whole
  claim result.size == proportions.size and result.sum() == total
  claim every at in 0..proportions.size {
    is_near(result[at], 100, proportions[at].part.value(), whole)
  }

  var percents = List<Int>(), between_percents = List<(Int, Size)>()
  for done, known in proportions {
    invariant percents.size == done
    invariant every each in between_percents {
      each.1 < done and percents[each.1] * whole < 100 * proportions[each.1].part.value()
    }

    invariant has_distinct_indexes(between_percents)
    invariant percents.sum() * whole
      <= 100 * proportions[..done].sum(each => each.part.value())
      <= (percents.sum() + between_percents.size) * whole

    percent = known.round_down(100)
    if known.round_up(100) > percent {
      between_percents.push((known.round_down(ranking_scale), done))
    }

    percents.push(percent)
  }

  missing = total - percents.sum()

  // The proportions and the unknown make up the whole, so there are always enough to round up.
  prove 0 <= missing <= between_percents.size

  between_percents.sort_by(
    ((steps, at)) => (-(steps % (ranking_scale / 100)), -steps, names[at][..])
  )
  for done, (_, index) in between_percents[..missing] {
    invariant percents.size == proportions.size and percents.sum() == total - missing + done
    invariant every at in done..between_percents.size {
      short = between_percents[at].1
      short < percents.size and percents[short] * whole < 100 * proportions[short].part.value()
    }

    percents[index] += 1
  }

  percents
}

spec fn has_distinct_indexes(items: [(Int, Size)]) -> Bool {
  every j in 0..items.size {
    every i in 0..j { items[i].1 != items[j].1 }
  }
}

fn names_by_proportion(lot: Content) -> List<Text> {
  claim lists_each_fiber(result, lot)

  lot.fibers
    .map((name, known) => (-known.round_down(ranking_scale), name))
    .sorted()
    .map(((_, name)) => name)
}

// Returns none if fewer than two figures are below the limit, since grouping would save nothing.
fn group(fibers: [Fiber], limit: GroupLimit, lot: Content) -> Grouping? {
  proved require lists_each_fiber(fibers.map(fiber => fiber.name), lot)
  proved require every fiber in fibers { fiber.is_within_a_point(lot) }
  proved require is_rounded_up(100 - fibers.sum(fiber => fiber.percent), lot.unknown, 100)
  claim (result is not none) == (fibers.filter(fiber => fiber.percent < limit).size >= 2)
  claim if result is some(grouping) { grouping.describes(lot, fibers.sum(fiber => fiber.percent)) }
  claim if result is some(grouping) { grouping.follows_from(fibers, limit, lot) }

  small = fibers.filter(fiber => fiber.percent < limit)
  if small.size < 2 { return none }
  named = fibers.filter(fiber => fiber.percent >= limit)
  others = small.sum(fiber => fiber.percent)
  together = lot.proportion_of_all(small.map(fiber => fiber.name))
  proof names_cover_fibers(SpecMap.of(lot.fibers), fibers.map(fiber => fiber.name))
  proof grouping_loses_nothing(fibers, limit, lot)
  prove is_distinct(named.map(fiber => fiber.name))
  prove every fiber in named { fiber.is_within_a_point(lot) }
  is_sum_true = together.may_round_to(others, 100)
  prove is_sum_true == is_true_sum(small, lot)
  if is_sum_true { return Grouping { named, others } }

  // The roundings of the small figures have added up to a point or more.
  round_again(named.map(fiber => fiber.name), together, lot, fibers.sum(fiber => fiber.percent))
}

// Rounds the named fibers along with the group, which counts as one more.
fn round_again(names: [Text], together: Proportion, lot: Content, total: Int) -> Grouping {
  proved require is_distinct(names) and is_rounded_up(100 - total, lot.unknown, 100)
  proved require together.whole == lot.unknown.whole
  proved require lot.parts_named(names) + together.part.value() + lot.unknown.part.value()
    == lot.unknown.whole.value()
  claim result.describes(lot, total) and result.named.map(fiber => fiber.name) == names

  percents = round_proportions(
    names + [group_name],
    proportions_of(names, lot) + [together],
    lot.unknown,
    total,
  )
  Grouping { named: with_figures(names, percents[..names.size], lot), others: percents[names.size] }
}

proof fn grouping_loses_nothing(fibers: [Fiber], limit: Int, lot: Content) {
  spec small = fibers.filter(fiber => fiber.percent < limit)
  spec named = fibers.filter(fiber => fiber.percent >= limit)
  claim small.sum(fiber => fiber.percent) + named.sum(fiber => fiber.percent)
    == fibers.sum(fiber => fiber.percent)
  claim lot.parts_named(small.map(fiber => fiber.name))
      + lot.parts_named(named.map(fiber => fiber.name))
    == lot.parts_named(fibers.map(fiber => fiber.name))

  decreases fibers.size

  if fibers.size > 0 {
    grouping_loses_nothing(fibers[..fibers.size - 1], limit, lot)
  }
}

pub proof fn grouping_changes_no_figure(lot: Content, limit: GroupLimit) {
  claim if Label.new(lot, limit) returns grouped and Label.new(lot, none) returns plain {
    Label { ..grouped, grouping: none } == plain
  }
}

pub fn Label.fiber_text(self, spellings: Spellings) -> Text {
  named = if @grouping is some(grouping) { grouping.named } else { @fibers }
  var parts = named.map(fiber => figure_text(fiber.percent, spellings[fiber.name]))
  if @unknown > 0 { parts.push(figure_text(@unknown, "unknown fiber")) }
  if @grouping is some(grouping) { parts.push(figure_text(grouping.others, group_name)) }
  parts.join(", ")
}

fn figure_text(percent: Int, name: Str) -> Text {
  if percent == 0 { "<1% {name}" } else { "{percent}% {name}" }
}

// Returns none if no fiber is unknown, or if all of it is.
pub fn Label.range_text(self, spellings: Spellings) -> Text? {
  if @unknown == 0 or @fibers.is_empty() { return none }
  @fibers
    .map(fiber => "{spellings[fiber.name]} {tenths_text(fiber.low)}-{tenths_text(fiber.high)}%")
    .join(", ")
}

pub fn Label.recycled_text(self) -> Text {
  if @recycled_at_most == @recycled {
    "{@recycled}%"
  } else {
    "at least {@recycled}% (at most {@recycled_at_most}%)"
  }
}

fn tenths_text(tenths: Int) -> Text {
  if tenths % 10 == 0 { "{tenths / 10}" } else { "{tenths / 10}.{tenths % 10}" }
}
