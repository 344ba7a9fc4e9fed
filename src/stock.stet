// The lots that are on the shelf.
import ./content { Content, Kind, Percentage, blend }
import ./entry { Draw, Form, Name }
import ./fraction { Fraction }
import ./holding { Holding }
import ./refusal { Reason, Refusal }
import ./supply { Supply, skeins_in, supply_in }
import ./units { Weight }

// Fiber that's taken to be evenly mixed, so any piece of it has the content of the whole.
pub data Material { holding: Holding, content: Content }

pub fn Material.weight(self) -> Int { @holding.weight.total }
pub fn Material.cents(self) -> Int { @holding.cents.total }
pub fn Material.seconds(self) -> Int { @holding.seconds.total }

pub spec fn Material.supply(self) -> Supply { supply_in(@holding) }

// How much of the weight is of one kind.
pub spec fn Material.weight_of(self, kind: Kind) -> Fraction {
  @content.proportion(kind).times(@holding.weight.total)
}

pub fn Material.mix_in(edit self, other: Material) {
  claim @weight() == (old self).weight() + other.weight()
  claim @cents() == (old self).cents() + other.cents()
  claim @seconds() == (old self).seconds() + other.seconds()
  claim every kind: Kind {
    @weight_of(kind).equals((old self).weight_of(kind).plus(other.weight_of(kind)))
  }

  claim @content.unknown.is_zero()
    == ((old @content).unknown.is_zero() and other.content.unknown.is_zero())
  claim every limit: Percentage {
    if (old @content).claims_at_most(limit) and other.content.claims_at_most(limit) {
      @content.claims_at_most(limit)
    }
  }

  @content = blend(@content, @weight(), other.content, other.weight())
  @holding.add(other.holding)
}

pub fn Material.remove(edit self, weight: Weight) -> Material {
  claim identical(result.content, old @content) and identical(@content, old @content)
  claim result.weight() == weight and @weight() == (old self).weight() - weight

  Material { holding: @holding.remove(weight), content: @content }
}

pub data Lot { name: Name, form: Form, material: Material }

pub spec fn Lot.supply(self) -> Supply { Supply { ..@material.supply(), skeins: skeins_in(@form) } }

// A lot weighs something, and so does each of its skeins.
spec fn Lot.is_real(self) -> Bool { @supply().weight >= max(@supply().skeins, 1) }

// A lot is dropped when it's used up, which frees its name.
pub type Stock { pub readonly lots: Map<Text, Lot> = Map() }
  claim every key, lot in @lots { lot.name.key == key and lot.is_real() }

pub fn Stock.new() -> Stock { Stock {} }

pub spec fn Stock.cents(self) -> Int { @lots.values().sum(lot => lot.material.holding.cents.total) }

pub spec fn Stock.seconds(self) -> Int {
  @lots.values().sum(lot => lot.material.holding.seconds.total)
}

pub spec fn Stock.supply(self, key: Text) -> Supply {
  if @lots.get(key) is some(lot) { lot.supply() } else { Supply {} }
}

// What's left of a lot after some lines have taken what they ask for.
pub spec fn Stock.left_after(self, draws: [Draw], key: Text) -> Supply {
  last = draws.last() else return @supply(key)
  before = @left_after(draws[..draws.size - 1], key)
  if last.name.key == key { before.minus(before.asked(last.quantity)) } else { before }
}

// Whether each line finds what it asks for, in what the lines above it have left.
pub spec fn Stock.can_supply(self, draws: [Draw]) -> Bool {
  every at in 0..draws.size {
    @left_after(draws[..at], draws[at].name.key).has(draws[at].quantity)
  }
}

// What a line takes, whether it asks for grams, for skeins or for all that's left.
pub spec fn Stock.asked_by(self, draws: [Draw], at: Int) -> Supply {
  line = draws.get(at) else return Supply {}
  @left_after(draws[..at], line.name.key).asked(line.quantity)
}

// What some lines take altogether.
pub spec fn Stock.used(self, draws: [Draw]) -> Supply {
  if draws.size == 0 { return Supply {} }
  @used(draws[..draws.size - 1]).plus(@asked_by(draws, draws.size - 1))
}

// The weight that some lines take from one lot.
pub spec fn Stock.weight_asked(self, draws: [Draw], key: Text) -> Int {
  last = draws.last() else return 0
  asked = if last.name.key == key { @asked_by(draws, draws.size - 1).weight } else { 0 }
  @weight_asked(draws[..draws.size - 1], key) + asked
}

pub spec fn Stock.proportion(self, key: Text, kind: Kind) -> Fraction {
  claim result.top >= 0 and result.bottom >= 1

  lot = @lots.get(key) else return Fraction { top: 0, bottom: 1 }
  lot.material.content.proportion(kind)
}

pub spec fn Stock.weight_of(self, key: Text, kind: Kind) -> Fraction {
  @proportion(key, kind).times(@supply(key).weight)
}

// How much of one kind some lines take: each line's weight times its lot's proportion, added up.
pub spec fn Stock.weight_used_of(self, draws: [Draw], kind: Kind) -> Fraction {
  last = draws.last() else return Fraction { top: 0, bottom: 1 }
  taken = @proportion(last.name.key, kind).times(@asked_by(draws, draws.size - 1).weight)
  @weight_used_of(draws[..draws.size - 1], kind).plus(taken)
}

// Whether `mixture` has the content of all that some lines take.
pub spec fn Stock.blends_to(self, draws: [Draw], mixture: Content) -> Bool {
  every kind: Kind {
    mixture.proportion(kind).times(@used(draws).weight).equals(@weight_used_of(draws, kind))
  }
}

pub spec fn Stock.claims_at_most(self, limit: Int) -> Bool {
  every _, lot in @lots { lot.material.content.claims_at_most(limit) }
}

pub spec fn Stock.has_unknown(self, key: Text) -> Bool {
  @lots.get(key) is some(lot) and lot.material.content.unknown.part.value() > 0
}

// Whether each lot was there before, with the same content, and no fewer skeins.
pub spec fn Stock.is_left_of(self, before: Stock) -> Bool {
  every key, lot in @lots { before.lots.get(key) is some(was) and lot.is_piece_of(was) }
}

pub spec fn Lot.is_piece_of(self, whole: Lot) -> Bool {
  identical(@material.content, whole.material.content) and skeins_in(@form) <= skeins_in(whole.form)
}

pub spec fn Stock.weight(self) -> Int {
  @lots.values().sum(lot => lot.material.holding.weight.total)
}

pub fn Stock.add(edit self, line: Int, take lot: Lot) {
  proved require lot.material.weight() >= 1
  claim if succeeds {
    @weight() == (old self).weight() + (old lot).material.weight()
  }

  claim if succeeds { @cents() == (old self).cents() + (old lot).material.cents() }
  claim if succeeds {
    @seconds() == (old self).seconds() + (old lot).material.seconds()
  }

  // The lot goes under its own name, and is mixed with nothing but the bin of that name.
  spec added = old lot
  claim if succeeds and added.form is not :bin { identical(@lots.get(added.name.key), some(added)) }
  claim if succeeds and added.form is not :bin { not (old @lots).has(added.name.key) }
  claim if succeeds and added.form is :bin { @supply(added.name.key).skeins == 0 }
  claim if succeeds {
    @supply(added.name.key).weight
      == (old self).supply(added.name.key).weight + added.material.weight()
  }

  claim if succeeds {
    every kind: Kind {
      @weight_of(added.name.key, kind)
        .equals((old self).weight_of(added.name.key, kind).plus(added.material.weight_of(kind)))
    }
  }

  claim every other: Text {
    other == added.name.key or identical(@lots.get(other), (old @lots).get(other))
  }

  claim if succeeds {
    @has_unknown(added.name.key)
      == ((old self).has_unknown(added.name.key) or not added.material.content.unknown.is_zero())
  }

  claim every limit: Percentage {
    if (old self).claims_at_most(limit) and added.material.content.claims_at_most(limit) {
      @claims_at_most(limit)
    }
  }

  claim if fails { identical(self, old self) }

  if lot.form is :yarn(skeins) and skeins > lot.material.weight() {
    fail Refusal { line, reason: :skeins_too_light }
  }

  if edit @lots.get(lot.name.key) is some(existing) {
    if lot.form is not :bin {
      fail Refusal { line, reason: :already_in_stock(lot.name.text) }
    }

    if existing.form is not :bin { fail Refusal { line, reason: :not_a_bin(lot.name.text) } }
    existing.material.mix_in(lot.material)
  } else {
    @lots[lot.name.key] = lot
  }
}

// Returns what was taken, as a lot of its own.
pub fn Stock.remove(edit self, draw: Draw) -> Lot {
  claim if succeeds { @cents() + result.material.cents() == (old self).cents() }
  claim if succeeds {
    @seconds() + result.material.seconds() == (old self).seconds()
  }

  claim if succeeds { @weight() + result.material.weight() == (old self).weight() }

  // A line is refused just when its lot doesn't have what it asks for. Otherwise it gets that much.
  claim succeeds == (old self).supply(draw.name.key).has(draw.quantity)
  claim if succeeds {
    result.supply() == (old self).supply(draw.name.key).asked(draw.quantity)
  }

  claim if succeeds { result.is_real() }
  claim if succeeds {
    @supply(draw.name.key) == (old self).supply(draw.name.key).minus(result.supply())
  }

  claim every other: Text {
    other == draw.name.key or @supply(other) == (old self).supply(other)
  }

  // What's taken has its lot's content, and no lot's content changes.
  claim if succeeds {
    (old @lots).get(draw.name.key) is some(was) and result.is_piece_of(was)
  }

  claim @is_left_of(old self)

  edit lot = @lots.get(draw.name.key)
    else fail Refusal { line: draw.line, reason: :not_in_stock(draw.name.text) }
  (weight, form) = lot.measure(draw) catch reason { fail Refusal { line: draw.line, reason } }
  removed = Lot { name: lot.name, form, material: lot.material.remove(weight) }
  if lot.material.weight() == 0 {
    @lots.swap_remove(draw.name.key)
  } else if (lot.form, form) is (:yarn(had), :yarn(taken)) {
    lot.form = :yarn(had - taken)
  }

  removed
}

// Returns the weight and the form of what `draw` would take from this lot.
fn Lot.measure(self, draw: Draw) -> (Weight, Form) {
  proved require @is_real()
  claim succeeds == @supply().has(draw.quantity)
  claim if succeeds { result.0 == @supply().weight_for(draw.quantity) }
  claim if succeeds { skeins_in(result.1) == @supply().skeins_for(draw.quantity) }
  claim if succeeds { (result.1 is :yarn(_)) == (@form is :yarn(_)) }

  // The last skein goes with the last of the weight, and no skein is left weighing nothing.
  claim if succeeds { skeins_in(result.1) <= result.0 <= @supply().weight }
  claim if succeeds {
    skeins_in(@form) - skeins_in(result.1) <= @supply().weight - result.0
  }

  claim if succeeds and skeins_in(@form) > 0 {
    (skeins_in(result.1) < skeins_in(@form)) == (result.0 < @supply().weight)
  }

  name = draw.name.text
  available = @material.weight()
  match (draw.quantity, @form) {
    (:everything, _) => (available, @form)
    (:weight(_), :yarn(_)) => fail Reason.kept_in_skeins(name)
    (:weight(wanted), _) => {
      if wanted > available { fail Reason.too_much(name, wanted, available) }
      (wanted, @form)
    }
    (:skeins(wanted), :yarn(skeins)) => {
      if wanted > skeins { fail Reason.too_many_skeins(name, wanted, skeins) }
      weight = available.mul_div(wanted, skeins, :floor) else panic("a part is at most the whole")
      (weight, :yarn(wanted))
    }
    (:skeins(_), _) => fail Reason.not_in_skeins(name)
  }
}

// Everything on the shelf, added together.
pub fn Stock.holding(self) -> Holding {
  claim result.cents.total == @cents() and result.seconds.total == @seconds()

  var total = Holding {}
  for lot in @lots.values() { total.add(lot.material.holding) }
  total
}
