// Rounds a lot's exact content to the figures that go on a ball band.
import ./content { Content }
import ./share { Share, is_rounded_down, is_rounded_up, mix }

// `low` and `high` are in tenths of a percent. They're rounded outward, so the truth is between
// them.
pub data Fiber { name: Text, percent: Int, low: Int, high: Int }

// The fibers come largest first, and one whose percent is 0 is a trace. With `unknown`, they add up
// to 100.
pub data Label { fibers: List<Fiber>, unknown: Int, recycled: Int, recycled_at_most: Int }

// Shares that agree to this many steps count as tied, and then go by name.
const ranking_scale = 1_000_000_000

pub fn Label.new(lot: Content) -> Label {
  claim is_rounded_down(result.recycled, lot.surely_recycled, 100)
  claim is_rounded_up(result.unknown, lot.unknown, 100)
  claim (result.unknown == 0) == lot.unknown.is_zero()

  unknown = lot.unknown.round_up(100)
  Label {
    fibers: round_fibers(lot, 100 - unknown),
    unknown,
    recycled: lot.surely_recycled.round_down(100),
    recycled_at_most: lot.possibly_recycled.round_up(100),
  }
}

// Rounds each fiber down, and then rounds up the nearest ones until they reach `total`.
fn round_fibers(lot: Content, total: Int) -> List<Fiber> {
  var fibers = List<Fiber>(), between_percents = List<(Int, Size)>()
  for name in names_by_share(lot) {
    known = lot.fibers[name]
    percent = known.round_down(100)
    if known.round_up(100) > percent {
      excess = known.round_down(ranking_scale) % (ranking_scale / 100)
      between_percents.push((excess, fibers.size))
    }

    high = sum_in_tenths(known, lot.unknown)
    fibers.push(Fiber { name, percent, low: known.round_down(1000), high })
  }

  missing = total - fibers.sum(fiber => fiber.percent)
  between_percents.sort_by(((excess, _)) => -excess)
  for (_, index) in between_percents[..missing] { fibers[index].percent += 1 }
  fibers
}

fn names_by_share(lot: Content) -> List<Text> {
  lot.fibers
    .map((name, known) => (-known.round_down(ranking_scale), name))
    .sorted()
    .map(((_, name)) => name)
}

// Rounds up. An even mix is half of the sum, so it's measured in steps that are half the size.
fn sum_in_tenths(a: Share, b: Share) -> Int { mix(a, 1, b, 1).round_up(2000) }

pub fn Label.fiber_text(self) -> Text {
  var parts = @fibers.map(fiber => {
    if fiber.percent == 0 { "<1% {fiber.name}" } else { "{fiber.percent}% {fiber.name}" }
  })

  if @unknown > 0 { parts.push("{@unknown}% unknown fiber") }
  parts.join(", ")
}

// Returns none if no fiber is unknown, or if all of it is.
pub fn Label.range_text(self) -> Text? {
  if @unknown == 0 or @fibers.is_empty() { return none }
  @fibers
    .map(fiber => "{fiber.name} {tenths_text(fiber.low)}-{tenths_text(fiber.high)}%")
    .join(", ")
}

pub fn Label.recycled_text(self) -> Text {
  if @recycled_at_most == @recycled {
    "{@recycled}%"
  } else {
    "at least {@recycled}% (at most {@recycled_at_most}%)"
  }
}

fn tenths_text(tenths: Int) -> Text {
  if tenths % 10 == 0 { "{tenths / 10}" } else { "{tenths / 10}.{tenths % 10}" }
}
