// Rounds a lot's exact content to the figures that go on a ball band.
import ./content { Content, is_distinct, names_cover_fibers }
import ./share { is_rounded_down, is_rounded_up }

// `low` and `high` are in tenths of a percent. They're rounded outward, so the truth is between
// them.
pub data Fiber { name: Text, percent: Int, low: Int, high: Int }

// A whole percent, below which a fiber's figure is small enough to group.
pub type GroupLimit = Int where 1 <= it <= 15

// The fibers come largest first, and one whose percent is 0 is a trace. With `unknown`, they add up
// to 100. `grouped_under` is none if the label names them all.
pub data Label {
  fibers: List<Fiber>,
  grouped_under: GroupLimit?,
  unknown: Int,
  recycled: Int,
  recycled_at_most: Int,
}

// Shares that agree to this many steps count as tied, and then go by name.
const ranking_scale = 1_000_000_000

pub fn Label.new(lot: Content, group_limit: GroupLimit? = none) -> Label {
  claim is_rounded_down(result.recycled, lot.surely_recycled, 100)
  claim is_rounded_up(result.unknown, lot.unknown, 100)
  claim (result.unknown == 0) == lot.unknown.is_zero()
  claim result.fibers.sum(fiber => fiber.percent) + result.unknown == 100
  claim result.describes(lot)

  // It's grouped just when it was asked to be, and has two small fibers.
  claim result.grouped_under is none or result.grouped_under == group_limit
  claim if group_limit is some(limit) {
    small = result.fibers.filter(fiber => fiber.percent < limit)
    (result.grouped_under is not none) == (small.size >= 2)
  }

  unknown = lot.unknown.round_up(100)
  fibers = round_fibers(lot, 100 - unknown)
  is_grouped = group_limit is some(limit) and can_group(fibers, limit, lot)
  Label {
    fibers,
    grouped_under: if is_grouped { group_limit } else { none },
    unknown,
    recycled: lot.surely_recycled.round_down(100),
    recycled_at_most: lot.possibly_recycled.round_up(100),
  }
}

// Whether this is a true label for the lot. It names each of the lot's fibers once.
pub spec fn Label.describes(self, lot: Content) -> Bool {
  is_rounded_down(@recycled, lot.surely_recycled, 100)
    and is_rounded_up(@recycled_at_most, lot.possibly_recycled, 100)
    and is_rounded_up(@unknown, lot.unknown, 100)
    and @fibers.sum(fiber => fiber.percent) + @unknown == 100
    and lists_each_fiber(@fibers.map(fiber => fiber.name), lot)
    and every fiber in @fibers { fiber.is_within_a_point(lot) and fiber.has_true_range(lot) }
    and if @grouped_under is some(limit) {
      is_true_sum(@fibers.filter(fiber => fiber.percent < limit), lot)
    }
}

// Whether the fibers' figures add up to within a point of their true share together.
pub spec fn is_true_sum(fibers: [Fiber], lot: Content) -> Bool {
  whole = lot.unknown.whole.value()
  percent = fibers.sum(fiber => fiber.percent)
  known = lot.parts_named(fibers.map(fiber => fiber.name))
  (percent - 1) * whole < 100 * known < (percent + 1) * whole
}

pub spec fn lists_each_fiber(names: [Text], lot: Content) -> Bool {
  is_distinct(names) and every name: Text { names.has(name) == lot.fibers.has(name) }
}

pub spec fn Fiber.is_within_a_point(self, lot: Content) -> Bool {
  whole = lot.unknown.whole.value()
  (@percent - 1) * whole < 100 * lot.part_of(@name) < (@percent + 1) * whole
}

// The range runs from the known share to that plus all that's unknown, and no more than the
// rounding further.
pub spec fn Fiber.has_true_range(self, lot: Content) -> Bool {
  whole = lot.unknown.whole.value()
  known = lot.part_of(@name)
  @low * whole <= 1000 * known < (@low + 1) * whole
    and (@high - 1) * whole < 1000 * (known + lot.unknown.part.value()) <= @high * whole
}

// Rounds each fiber down, and then rounds up the nearest ones until they reach `total`.
fn round_fibers(lot: Content, total: Int) -> List<Fiber> {
  proved require is_rounded_up(100 - total, lot.unknown, 100)
  claim result.sum(fiber => fiber.percent) == total
  claim lists_each_fiber(result.map(fiber => fiber.name), lot)
  claim every fiber in result { fiber.is_within_a_point(lot) and fiber.has_true_range(lot) }

  spec whole = lot.unknown.whole.value()
  names = names_by_share(lot)
  var fibers = List<Fiber>(), between_percents = List<(Int, Size)>()
  for done, name in names {
    invariant fibers.size == done and every at in 0..done { fibers[at].name == names[at] }
    invariant every fiber in fibers { fiber.is_within_a_point(lot) and fiber.has_true_range(lot) }
    invariant every each in between_percents { each.1 < done and fibers[each.1].is_short(lot) }
    invariant has_distinct_indexes(between_percents)
    invariant fibers.sum(fiber => fiber.percent) * whole <= 100 * lot.parts_named(names[..done])
    invariant 100 * lot.parts_named(names[..done])
      <= (fibers.sum(fiber => fiber.percent) + between_percents.size) * whole

    known = lot.fibers[name]
    percent = known.round_down(100)
    if known.round_up(100) > percent {
      excess = known.round_down(ranking_scale) % (ranking_scale / 100)
      between_percents.push((excess, fibers.size))
    }

    high = known.plus(lot.unknown).round_up(1000)
    fibers.push(Fiber { name, percent, low: known.round_down(1000), high })
  }

  missing = total - fibers.sum(fiber => fiber.percent)

  // The fibers and the unknown make up the whole, so there are always enough to round up.
  proof names_cover_fibers(SpecMap.of(lot.fibers), names)
  prove 0 <= missing <= between_percents.size

  between_percents.sort_by(((excess, _)) => -excess)
  prove has_distinct_indexes(between_percents)
  for done, (_, index) in between_percents[..missing] {
    invariant fibers.size == names.size
      and every at in 0..names.size { fibers[at].name == names[at] }
    invariant every fiber in fibers { fiber.is_within_a_point(lot) and fiber.has_true_range(lot) }
    invariant every at in done..between_percents.size {
      between_percents[at].1 < fibers.size and fibers[between_percents[at].1].is_short(lot)
    }

    invariant fibers.sum(fiber => fiber.percent) == total - missing + done

    fibers[index].percent += 1
  }

  prove fibers.map(fiber => fiber.name) == names
  fibers
}

spec fn Fiber.is_short(self, lot: Content) -> Bool {
  @percent * lot.unknown.whole.value() < 100 * lot.part_of(@name)
}

spec fn has_distinct_indexes(items: [(Int, Size)]) -> Bool {
  every j in 0..items.size {
    every i in 0..j { items[i].1 != items[j].1 }
  }
}

fn names_by_share(lot: Content) -> List<Text> {
  claim lists_each_fiber(result, lot)

  lot.fibers
    .map((name, known) => (-known.round_down(ranking_scale), name))
    .sorted()
    .map(((_, name)) => name)
}

fn fibers_under(fibers: [Fiber], limit: GroupLimit) -> List<Fiber> {
  fibers.filter(fiber => fiber.percent < limit)
}

// Grouping one fiber would save nothing. And the roundings of several add up, so their sum may not
// be within a point of the truth, as every figure on a label has to be.
fn can_group(fibers: [Fiber], limit: GroupLimit, lot: Content) -> Bool {
  proved require is_distinct(fibers.map(fiber => fiber.name))
  spec below = fibers.filter(fiber => fiber.percent < limit)
  claim result == (below.size >= 2 and is_true_sum(below, lot))

  small = fibers_under(fibers, limit)
  if small.size < 2 { return false }
  together = lot.share_of_all(small.map(fiber => fiber.name))
  together.may_round_to(small.sum(fiber => fiber.percent), 100)
}

// The fibers that keep a figure of their own.
fn Label.named_fibers(self) -> List<Fiber> {
  limit = @grouped_under else return @fibers
  @fibers.filter(fiber => fiber.percent >= limit)
}

// The figure for the rest of them. The unknown is never part of it, however small.
fn Label.other_fibers(self) -> Int? {
  fibers_under(@fibers, try @grouped_under).sum(fiber => fiber.percent)
}

// The figures that are printed add up to 100, with the unknown's among them. Each fiber either
// keeps its own or is below the limit, and the one for other fibers is within a point of what's
// left.
pub proof fn printed_figures_are_true(label: Label, lot: Content) {
  require label.describes(lot)
  claim label.named_fibers().sum(fiber => fiber.percent)
      + label.unknown
      + (label.other_fibers() else 0)
    == 100
  claim label.named_fibers() == label.fibers.filter(
    fiber => not (label.grouped_under is some(limit) and fiber.percent < limit)
  )
  claim (label.other_fibers() is none) == (label.grouped_under is none)
  claim if label.other_fibers() is some(percent) {
    whole = lot.unknown.whole.value()
    named = lot.parts_named(label.named_fibers().map(fiber => fiber.name))
    left = whole - lot.unknown.part.value() - named
    (percent - 1) * whole < 100 * left < (percent + 1) * whole
  }

  names_cover_fibers(SpecMap.of(lot.fibers), label.fibers.map(fiber => fiber.name))
  if label.grouped_under is some(limit) { grouping_loses_nothing(label.fibers, limit, lot) }
}

proof fn grouping_loses_nothing(fibers: [Fiber], limit: Int, lot: Content) {
  spec small = fibers.filter(fiber => fiber.percent < limit)
  spec named = fibers.filter(fiber => fiber.percent >= limit)
  claim small.sum(fiber => fiber.percent) + named.sum(fiber => fiber.percent)
    == fibers.sum(fiber => fiber.percent)
  claim lot.parts_named(small.map(fiber => fiber.name))
      + lot.parts_named(named.map(fiber => fiber.name))
    == lot.parts_named(fibers.map(fiber => fiber.name))

  decreases fibers.size

  if fibers.size > 0 {
    grouping_loses_nothing(fibers[..fibers.size - 1], limit, lot)
  }
}

pub proof fn grouping_changes_no_figure(lot: Content, limit: GroupLimit) {
  claim if Label.new(lot, limit) returns grouped and Label.new(lot, none) returns plain {
    Label { ..grouped, grouped_under: none } == plain
  }
}

pub fn Label.fiber_text(self) -> Text {
  var parts = @named_fibers().map(fiber => figure_text(fiber.percent, fiber.name))
  if @unknown > 0 { parts.push(figure_text(@unknown, "unknown fiber")) }
  if @other_fibers() is some(percent) { parts.push(figure_text(percent, "other fibers")) }
  parts.join(", ")
}

fn figure_text(percent: Int, name: Str) -> Text {
  if percent == 0 { "<1% {name}" } else { "{percent}% {name}" }
}

// Returns none if no fiber is unknown, or if all of it is.
pub fn Label.range_text(self) -> Text? {
  if @unknown == 0 or @fibers.is_empty() { return none }
  @fibers
    .map(fiber => "{fiber.name} {tenths_text(fiber.low)}-{tenths_text(fiber.high)}%")
    .join(", ")
}

pub fn Label.recycled_text(self) -> Text {
  if @recycled_at_most == @recycled {
    "{@recycled}%"
  } else {
    "at least {@recycled}% (at most {@recycled_at_most}%)"
  }
}

fn tenths_text(tenths: Int) -> Text {
  if tenths % 10 == 0 { "{tenths / 10}" } else { "{tenths / 10}.{tenths % 10}" }
}
