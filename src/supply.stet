// For claims: what a line asks of a lot, and whether the lot has it.
import ./entry { Form, Quantity }
import ./holding { Holding }
import ./tally { nearest }

// How much there is of one lot. It has no skeins unless it's yarn, and nothing once it's used up.
pub spec data Supply { weight: Int = 0, skeins: Int = 0, cents: Int = 0, seconds: Int = 0 }

pub spec fn supply_in(held: Holding) -> Supply {
  Supply { weight: held.weight.total, cents: held.cents.total, seconds: held.seconds.total }
}

pub spec fn skeins_in(form: Form) -> Int {
  if form is :yarn(skeins) { skeins } else { 0 }
}

pub spec fn Supply.has(self, quantity: Quantity) -> Bool {
  match quantity {
    :weight(wanted) => wanted <= @weight and @skeins == 0
    :skeins(wanted) => wanted <= @skeins
    :everything => @weight > 0
  }
}

pub spec fn Supply.weight_for(self, quantity: Quantity) -> Int {
  match quantity {
    :weight(wanted) => wanted
    :skeins(wanted) => @weight * wanted / max(@skeins, 1)
    :everything => @weight
  }
}

pub spec fn Supply.skeins_for(self, quantity: Quantity) -> Int {
  match quantity {
    :weight(_) => 0
    :skeins(wanted) => wanted
    :everything => @skeins
  }
}

// The money and the time follow the weight.
pub spec fn Supply.asked(self, quantity: Quantity) -> Supply {
  weight = @weight_for(quantity)
  Supply {
    weight,
    skeins: @skeins_for(quantity),
    cents: nearest(@cents, weight, @weight),
    seconds: nearest(@seconds, weight, @weight),
  }
}

pub spec fn Supply.plus(self, other: Supply) -> Supply {
  Supply {
    weight: @weight + other.weight,
    skeins: @skeins + other.skeins,
    cents: @cents + other.cents,
    seconds: @seconds + other.seconds,
  }
}

pub spec fn Supply.minus(self, other: Supply) -> Supply {
  Supply {
    weight: @weight - other.weight,
    skeins: @skeins - other.skeins,
    cents: @cents - other.cents,
    seconds: @seconds - other.seconds,
  }
}

// Whether this has the money and the time that its weight should of `pot`'s, give or take half a
// unit for each time that it was rounded.
pub spec fn Supply.is_fair_part(self, pot: Supply, roundings: Int) -> Bool {
  is_close(@cents, pot.cents, @weight, pot.weight, roundings)
    and is_close(@seconds, pot.seconds, @weight, pot.weight, roundings)
}

pub spec fn is_close(piece: Int, amount: Int, part: Int, whole: Int, roundings: Int) -> Bool {
  -roundings * whole <= 2 * (piece * whole - amount * part) <= roundings * whole
}

// Cutting a piece from a fair part leaves two fair parts, each rounded once more.
pub proof fn cutting_is_fair(pot: Supply, left: Supply, piece: Supply, roundings: Int) {
  require pot.weight >= 1, 1 <= piece.weight <= left.weight, roundings >= 0
  require left.is_fair_part(pot, roundings), piece.is_fair_part(left, 1)
  claim piece.is_fair_part(pot, roundings + 1)
    and left.minus(piece).is_fair_part(pot, roundings + 1)

  // The same argument covers the piece and what's left, in money and in time.
  errors_add_up(
    piece.cents, piece.weight, left.cents, left.weight, pot.cents, pot.weight, roundings,
  )
  errors_add_up(
    left.cents - piece.cents,
    left.weight - piece.weight,
    left.cents,
    left.weight,
    pot.cents,
    pot.weight,
    roundings,
  )
  errors_add_up(
    piece.seconds, piece.weight, left.seconds, left.weight, pot.seconds, pot.weight, roundings,
  )
  errors_add_up(
    left.seconds - piece.seconds,
    left.weight - piece.weight,
    left.seconds,
    left.weight,
    pot.seconds,
    pot.weight,
    roundings,
  )
}

proof fn errors_add_up(
  piece: Int,
  part: Int,
  left: Int,
  rest: Int,
  amount: Int,
  whole: Int,
  n: Int,
) {
  require whole >= 1, rest >= 1, 0 <= part <= rest, n >= 0
  require is_close(left, amount, rest, whole, n), is_close(piece, left, part, rest, 1)
  claim is_close(piece, amount, part, whole, n + 1)

  // The new error is the latest rounding, plus only a part of the earlier error.
  earlier = 2 * (left * whole - amount * rest)
  latest = 2 * (piece * rest - left * part)
  total = 2 * (piece * whole - amount * part)
  prove total * rest == latest * whole + earlier * part
  prove -rest * whole <= latest * whole <= rest * whole
  prove -n * whole * part <= earlier * part <= n * whole * part
  prove n * whole * part <= n * whole * rest
  prove -(n + 1) * whole * rest <= total * rest <= (n + 1) * whole * rest
}
