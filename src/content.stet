// What a lot is made of, as far as the records show.
import ./share { Share, is_mix, mix }
import ./units { Weight }

// Hundredths of a percent, which is as finely as a purchase can be described.
pub const hundred_percent = 10_000
pub type Percentage = Int where 0 <= it <= hundred_percent
pub data PercentRange { low: Percentage, high: Percentage } where low <= high

// What the spinner knew of a purchase. Whatever the named fibers don't cover is unknown.
pub data Description {
  fibers: Map<Text, Percentage> = Map(),
  recycled: PercentRange = PercentRange { low: 0, high: hundred_percent },
}

// A fiber makes up at least its share, and at most that plus all that's unknown.
pub type Content {
  pub readonly fibers: Map<Text, Share>,
  pub readonly unknown: Share,
  pub readonly surely_recycled: Share,
  pub readonly possibly_recycled: Share,
}

pub fn Content.new(description: Description) -> Content {
  require description.fibers.values().sum() <= hundred_percent
  claim is_percentage(result.unknown, hundred_percent - description.fibers.values().sum())
  claim is_percentage(result.surely_recycled, description.recycled.low)

  var fibers = Map<Text, Share>()
  for fiber, percentage in description.fibers {
    if percentage > 0 { fibers[fiber] = Share(percentage, hundred_percent) }
  }

  Content {
    fibers,
    unknown: Share(hundred_percent - description.fibers.values().sum(), hundred_percent),
    surely_recycled: Share(description.recycled.low, hundred_percent),
    possibly_recycled: Share(description.recycled.high, hundred_percent),
  }
}

spec fn is_percentage(actual: Share, percentage: Int) -> Bool {
  actual.part.value() * hundred_percent == percentage * actual.whole.value()
}

pub fn blend(a: Content, a_weight: Weight, b: Content, b_weight: Weight) -> Content {
  claim is_mix(result.unknown, a.unknown, a_weight, b.unknown, b_weight)
  claim is_mix(result.surely_recycled, a.surely_recycled, a_weight, b.surely_recycled, b_weight)

  // No amount of known fiber hides the unknown, and new fiber never becomes recycled.
  claim result.unknown.is_zero() == (a.unknown.is_zero() and b.unknown.is_zero())
  claim result.surely_recycled.is_zero()
    == (a.surely_recycled.is_zero() and b.surely_recycled.is_zero())

  var fibers = Map<Text, Share>()
  for fiber in Set.of(a.fibers.keys() + b.fibers.keys()) {
    fibers[fiber] = mix(a.share_of(fiber), a_weight, b.share_of(fiber), b_weight)
  }

  Content {
    fibers,
    unknown: mix(a.unknown, a_weight, b.unknown, b_weight),
    surely_recycled: mix(a.surely_recycled, a_weight, b.surely_recycled, b_weight),
    possibly_recycled: mix(a.possibly_recycled, a_weight, b.possibly_recycled, b_weight),
  }
}

fn Content.share_of(self, fiber: Str) -> Share { @fibers.get(fiber) else Share.zero() }
