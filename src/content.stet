// What a lot is made of, as far as the records show.
import ./fraction { Fraction }
import ./proportion {
  Mixer, Proportion, mixing_keeps_limit, mixing_keeps_order, mixing_keeps_weight,
}
import ./units { Weight }

// Hundredths of a percent, which is as finely as a purchase can be described.
pub const hundred_percent = 10_000
pub type Percentage = Int where 0 <= it <= hundred_percent
pub data PercentRange { low: Percentage, high: Percentage } where low <= high
pub const any_percentage = PercentRange { low: 0, high: hundred_percent }

// Fibers are matched and ordered by the keys of their names, and a key can misspell a name, as
// "weisses" does "weißes". This has what to print for each key.
pub type Spellings = Map<Text, Text>

// What the spinner knew of a purchase. Whatever the named fibers don't cover is unknown.
pub data Description {
  fibers: Map<Text, Percentage> = Map(),
  spellings: Spellings = Map(),
  recycled: PercentRange = any_percentage,
}

// A fiber makes up at least its proportion, and at most that plus all that's unknown.
pub type Content {
  pub readonly fibers: Map<Text, Proportion>,
  pub readonly unknown: Proportion,
  pub readonly surely_recycled: Proportion,
  pub readonly possibly_recycled: Proportion,
}
  // The proportions all have one whole, which the named fibers and the unknown make up.
  claim every _, known in @fibers { known.whole == @unknown.whole }
  claim @surely_recycled.whole == @unknown.whole and @possibly_recycled.whole == @unknown.whole
  claim parts_in(SpecMap.of(@fibers)) + @unknown.part.value() == @unknown.whole.value()
  // A fiber is named only if there's some of it.
  claim every _, known in @fibers { known.part.value() >= 1 }
  claim @surely_recycled.part.value() <= @possibly_recycled.part.value()

pub spec fn parts_in(fibers: SpecMap<Text, Proportion>) -> Int {
  fibers.entry_list().sum(entry => entry.value.part.value())
}

// Each thing that a lot has some proportion of.
pub type Kind = fiber(Text) | unknown | surely_recycled | possibly_recycled

pub spec fn Content.proportion(self, kind: Kind) -> Fraction {
  claim result.top >= 0 and result.bottom >= 1

  top = match kind {
    :fiber(key) => @part_of(key)
    :unknown => @unknown.part.value()
    :surely_recycled => @surely_recycled.part.value()
    :possibly_recycled => @possibly_recycled.part.value()
  }

  Fraction { top, bottom: max(@unknown.whole.value(), 1) }
}

// Whether the surely recycled share is no more than `limit`, in hundredths of a percent.
pub spec fn Content.claims_at_most(self, limit: Int) -> Bool {
  @surely_recycled.is_at_most(limit, hundred_percent)
}

pub fn Content.new(description: Description) -> Content {
  require description.fibers.values().sum() <= hundred_percent
  claim result.is_as_described(description)

  var fibers = Map<Text, Proportion>()
  for fiber, percentage in description.fibers {
    invariant parts_in(SpecMap.of(fibers)) + _rest.entry_list().sum(entry => entry.value)
      == description.fibers.values().sum()
    invariant every key, known in fibers {
      not _rest.has(key)
        and known.whole.value() == hundred_percent
        and known.part.value() >= 1
        and description.fibers.get(key) == known.part.value()
    }

    invariant every key: Text {
      _rest.has(key) or part_in(SpecMap.of(fibers), key) == (description.fibers.get(key) else 0)
    }

    if percentage > 0 { fibers[fiber] = Proportion(percentage, hundred_percent) }
  }

  Content {
    fibers,
    unknown: Proportion(hundred_percent - description.fibers.values().sum(), hundred_percent),
    surely_recycled: Proportion(description.recycled.low, hundred_percent),
    possibly_recycled: Proportion(description.recycled.high, hundred_percent),
  }
}

pub spec fn Content.is_as_described(self, description: Description) -> Bool {
  @unknown.whole.value() == hundred_percent
    and is_percentage(@unknown, hundred_percent - description.fibers.values().sum())
    and is_percentage(@surely_recycled, description.recycled.low)
    and is_percentage(@possibly_recycled, description.recycled.high)
    and every fiber: Text { @part_of(fiber) == (description.fibers.get(fiber) else 0) }
}

spec fn is_percentage(actual: Proportion, percentage: Int) -> Bool {
  actual.part.value() * hundred_percent == percentage * actual.whole.value()
}

pub fn blend(a: Content, a_weight: Weight, b: Content, b_weight: Weight) -> Content {
  claim every kind: Kind { result.is_blend(kind, a, a_weight, b, b_weight) }

  // No amount of known fiber hides the unknown, and new fiber never becomes recycled.
  claim result.unknown.is_zero() == (a.unknown.is_zero() and b.unknown.is_zero())
  claim result.surely_recycled.is_zero()
    == (a.surely_recycled.is_zero() and b.surely_recycled.is_zero())

  claim every limit: Percentage {
    if a.claims_at_most(limit) and b.claims_at_most(limit) { result.claims_at_most(limit) }
  }

  mixer = Mixer(a.unknown.whole, a_weight, b.unknown.whole, b_weight)
  proof mixing_keeps_order(
    mixer, a.surely_recycled, b.surely_recycled, a.possibly_recycled, b.possibly_recycled,
  )
  blended = Content {
    fibers: blend_fibers(a, b, mixer),
    unknown: mixer.mix(a.unknown, b.unknown),
    surely_recycled: mixer.mix(a.surely_recycled, b.surely_recycled),
    possibly_recycled: mixer.mix(a.possibly_recycled, b.possibly_recycled),
  }

  proof mixed_parts_blend(mixer, blended, a, b)
  prove every limit: Percentage {
    if a.claims_at_most(limit) and b.claims_at_most(limit) { blended.claims_at_most(limit) }
  } by {
    mixing_keeps_limit(
      mixer, blended.surely_recycled, a.surely_recycled, b.surely_recycled, limit, hundred_percent,
    )
  }

  blended
}

// Whether this has as much weight of one kind as the two lots had together.
pub spec fn Content.is_blend(
  self,
  kind: Kind,
  a: Content,
  a_weight: Int,
  b: Content,
  b_weight: Int,
) -> Bool {
  both = a.proportion(kind).times(a_weight).plus(b.proportion(kind).times(b_weight))
  @proportion(kind).times(a_weight + b_weight).equals(both)
}

proof fn mixed_parts_blend(mixer: Mixer, blended: Content, a: Content, b: Content) {
  require mixer.a.whole == a.unknown.whole, mixer.b.whole == b.unknown.whole
  require blended.unknown.whole == mixer.whole
  require every key: Text {
    blended.part_of(key) == mixer.mixed_part(a.part_of(key), b.part_of(key))
  }

  require mixer.gives(blended.unknown, a.unknown, b.unknown)
  require mixer.gives(blended.surely_recycled, a.surely_recycled, b.surely_recycled)
  require mixer.gives(blended.possibly_recycled, a.possibly_recycled, b.possibly_recycled)
  claim every kind: Kind { blended.is_blend(kind, a, mixer.a.weight, b, mixer.b.weight) } by {
    mixing_keeps_weight(mixer, a.proportion(kind), b.proportion(kind), blended.proportion(kind))
  }
}

fn blend_fibers(a: Content, b: Content, mixer: Mixer) -> Map<Text, Proportion> {
  proved require a.unknown.whole == mixer.a.whole and b.unknown.whole == mixer.b.whole
  claim every key: Text { result.has(key) == (a.fibers.has(key) or b.fibers.has(key)) }

  claim every key, known in result { is_mixed(known, key, a, b, mixer) }
  claim every key: Text {
    part_in(SpecMap.of(result), key) == mixer.mixed_part(a.part_of(key), b.part_of(key))
  }

  claim parts_in(SpecMap.of(result))
    == mixer.mixed_part(parts_in(SpecMap.of(a.fibers)), parts_in(SpecMap.of(b.fibers)))

  keys = Set.of(a.fibers.keys() + b.fibers.keys()).keys()
  var fibers = Map<Text, Proportion>()
  for done, fiber in keys {
    invariant every key: Text { fibers.has(key) == keys[..done].has(key) }
    invariant every key, known in fibers { is_mixed(known, key, a, b, mixer) }
    invariant parts_in(SpecMap.of(fibers))
      == mixer.mixed_part(a.parts_of(keys[..done]), b.parts_of(keys[..done]))

    prove not fibers.has(fiber)
    prove a.parts_of(keys[..done + 1]) == a.parts_of(keys[..done]) + a.part_of(fiber)
    prove b.parts_of(keys[..done + 1]) == b.parts_of(keys[..done]) + b.part_of(fiber)
    spec before = parts_in(SpecMap.of(fibers))
    mixed = mixer.mix(a.proportion_of(fiber), b.proportion_of(fiber))
    prove is_mixed(mixed, fiber, a, b, mixer)
    fibers[fiber] = mixed
    prove parts_in(SpecMap.of(fibers))
      == before + mixer.mixed_part(a.part_of(fiber), b.part_of(fiber))
  }

  proof keys_cover_fibers(SpecMap.of(a.fibers), keys)
  proof keys_cover_fibers(SpecMap.of(b.fibers), keys)
  fibers
}

spec fn is_mixed(known: Proportion, key: Text, a: Content, b: Content, mixer: Mixer) -> Bool {
  known.whole == mixer.whole
    and known.part.value() >= 1
    and known.part.value() == mixer.mixed_part(a.part_of(key), b.part_of(key))
}

pub spec fn Content.part_of(self, key: Text) -> Int { part_in(SpecMap.of(@fibers), key) }

pub spec fn Content.parts_of(self, keys: [Text]) -> Int {
  keys.sum(key => part_in(SpecMap.of(@fibers), key))
}

pub spec fn part_in(fibers: SpecMap<Text, Proportion>, key: Text) -> Int {
  if fibers.get(key) is some(known) { known.part.value() } else { 0 }
}

// Looking up each fiber once, in any order, finds all of their parts.
pub proof fn keys_cover_fibers(fibers: SpecMap<Text, Proportion>, keys: [Text]) {
  require keys.all_distinct(key => key),
    every key: Text {
      if fibers.has(key) { keys.has(key) }
    }

  claim keys.sum(key => part_in(fibers, key)) == parts_in(fibers)
  decreases keys.size

  if keys.last() is some(last) {
    others = keys[..keys.size - 1]
    keys_cover_fibers(fibers.without(last), others)
  }
}

pub fn Content.proportion_of(self, fiber: Str) -> Proportion {
  claim result.whole == @unknown.whole and result.part.value() == @part_of(fiber)
  claim result.is_zero() == not @fibers.has(fiber)

  @fibers.get(fiber) else @unknown.emptied()
}

// The proportion that some of the fibers make up together.
pub fn Content.proportion_of_all(self, keys: [Text]) -> Proportion {
  proved require keys.all_distinct(key => key)
  claim result.whole == @unknown.whole and result.part.value() == @parts_of(keys)

  var together = @unknown.emptied()
  for done, key in keys {
    invariant together.whole == @unknown.whole and together.part.value() == @parts_of(keys[..done])

    proof keys_fit_in_fibers(SpecMap.of(@fibers), keys[..done + 1])
    together = together.plus(@proportion_of(key))
  }

  together
}

// Looking up some of the fibers, once each, finds no more than all of their parts.
proof fn keys_fit_in_fibers(fibers: SpecMap<Text, Proportion>, keys: [Text]) {
  require keys.all_distinct(key => key)
  claim keys.sum(key => part_in(fibers, key)) <= parts_in(fibers)
  decreases keys.size

  if keys.last() is some(last) {
    keys_fit_in_fibers(fibers.without(last), keys[..keys.size - 1])
  }
}
