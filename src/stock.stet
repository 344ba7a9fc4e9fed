// The lots that are on the shelf.
import ./content { Content, blend }
import ./entry { Draw, Form, Name }
import ./holding { Holding }
import ./refusal { Reason, Refusal }
import ./share { is_mix }
import ./units { Weight }

// Fiber that's taken to be evenly mixed, so any piece of it has the content of the whole.
pub data Material { holding: Holding, content: Content }

pub fn Material.weight(self) -> Int { @holding.weight.total }
pub fn Material.cents(self) -> Int { @holding.cents.total }
pub fn Material.seconds(self) -> Int { @holding.seconds.total }

pub fn Material.mix_in(edit self, other: Material) {
  claim @weight() == (old self).weight() + other.weight()
  claim @cents() == (old self).cents() + other.cents()
  claim @seconds() == (old self).seconds() + other.seconds()
  claim is_blend(@content, old self, other)

  @content = blend(@content, @weight(), other.content, other.weight())
  @holding.add(other.holding)
}

spec fn is_blend(blended: Content, a: Material, b: Material) -> Bool {
  is_mix(blended.unknown, a.content.unknown, a.weight(), b.content.unknown, b.weight())
    and is_mix(
      blended.surely_recycled,
      a.content.surely_recycled,
      a.weight(),
      b.content.surely_recycled,
      b.weight(),
    )
}

pub fn Material.remove(edit self, weight: Weight) -> Material {
  claim identical(result.content, old @content) and identical(@content, old @content)

  Material { holding: @holding.remove(weight), content: @content }
}

pub data Lot { name: Name, form: Form, material: Material }

// A lot is dropped when it's used up, which frees its name.
pub type Stock { pub readonly lots: Map<Text, Lot> = Map() }

pub fn Stock.new() -> Stock { Stock {} }

pub spec fn Stock.cents(self) -> Int { @lots.values().sum(lot => lot.material.holding.cents.total) }

pub spec fn Stock.seconds(self) -> Int {
  @lots.values().sum(lot => lot.material.holding.seconds.total)
}

pub spec fn Stock.available(self, key: Text) -> Int {
  if @lots.get(key) is some(lot) { lot.material.weight() } else { 0 }
}

pub fn Stock.add(edit self, line: Int, take lot: Lot) {
  claim if succeeds { @cents() == (old self).cents() + (old lot).material.cents() }
  claim if succeeds {
    @seconds() == (old self).seconds() + (old lot).material.seconds()
  }

  if lot.form is :yarn(skeins) and skeins > lot.material.weight() {
    fail Refusal { line, reason: :skeins_too_light }
  }

  if edit @lots.get(lot.name.key) is some(existing) {
    if lot.form is not :bin {
      fail Refusal { line, reason: :already_in_stock(lot.name.text) }
    }

    if existing.form is not :bin { fail Refusal { line, reason: :not_a_bin(lot.name.text) } }
    existing.material.mix_in(lot.material)
  } else {
    @lots[lot.name.key] = lot
  }
}

// Returns what was taken, as a lot of its own.
pub fn Stock.remove(edit self, draw: Draw) -> Lot {
  claim if succeeds { @cents() + result.material.cents() == (old self).cents() }
  claim if succeeds {
    @seconds() + result.material.seconds() == (old self).seconds()
  }

  claim if succeeds {
    @available(draw.name.key) + result.material.weight() == (old self).available(draw.name.key)
  }

  claim every other: Text {
    other == draw.name.key or @available(other) == (old self).available(other)
  }

  // Grams are given exactly when there are enough, unless they'd have to come out of a skein.
  claim if draw.quantity is :weight(wanted) {
    succeeds
        == (wanted <= (old self).available(draw.name.key) and not (old self).is_yarn(draw.name))
      and if succeeds { result.material.weight() == wanted }
  }

  edit lot = @lots.get(draw.name.key)
    else fail Refusal { line: draw.line, reason: :not_in_stock(draw.name.text) }
  (weight, form) = lot.measure(draw) catch reason { fail Refusal { line: draw.line, reason } }
  removed = Lot { name: lot.name, form, material: lot.material.remove(weight) }
  if lot.material.weight() == 0 {
    @lots.swap_remove(draw.name.key)
  } else if (lot.form, form) is (:yarn(had), :yarn(taken)) {
    lot.form = :yarn(had - taken)
  }

  removed
}

spec fn Stock.is_yarn(self, name: Name) -> Bool {
  @lots.get(name.key) is some(lot) and lot.form is :yarn(_)
}

// Returns the weight and the form of what `draw` would take from this lot.
fn Lot.measure(self, draw: Draw) -> (Weight, Form) {
  name = draw.name.text
  available = @material.weight()
  match (draw.quantity, @form) {
    (:everything, _) => (available, @form)
    (:weight(_), :yarn(_)) => fail Reason.kept_in_skeins(name)
    (:weight(wanted), _) => {
      if wanted > available { fail Reason.too_much(name, wanted, available) }
      (wanted, @form)
    }
    (:skeins(wanted), :yarn(skeins)) => {
      if wanted > skeins { fail Reason.too_many_skeins(name, wanted, skeins) }
      weight = available.mul_div(wanted, skeins, :floor) else panic("a part is at most the whole")
      (weight, :yarn(wanted))
    }
    (:skeins(_), _) => fail Reason.not_in_skeins(name)
  }
}

// Everything on the shelf, added together.
pub fn Stock.holding(self) -> Holding {
  claim result.cents.total == @cents() and result.seconds.total == @seconds()

  var total = Holding {}
  for lot in @lots.values() { total.add(lot.material.holding) }
  total
}
