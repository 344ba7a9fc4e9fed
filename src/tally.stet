// An amount that remembers how much of it each source accounts for. The amount may be weight, money
// or time.
import ./units { Amount, Weight }

pub type Tally { pub readonly total: Amount = 0, by_source: Map<Text, Amount> = Map() }
  claim @total == @by_source.values().sum()

pub fn Tally.new() -> Tally { Tally {} }

pub fn Tally.of(source: Str, amount: Amount) -> Tally {
  claim result.total == amount

  var tally = Tally()
  tally.credit(source, amount)
  tally
}

pub fn Tally.from(self, source: Str) -> Amount { @by_source.get(source) else 0 }

fn Tally.credit(edit self, source: Str, amount: Amount) {
  claim @total == old @total + amount

  if amount == 0 { return }
  @by_source.get_or_insert(source, 0) += amount
  @total += amount
}

pub fn Tally.add(edit self, other: Tally) {
  claim @total == old @total + other.total

  for source, amount in other.by_source {
    invariant @total + sum_of(_rest) == old @total + other.total

    @credit(source, amount)
  }
}

// Divides `amount` among the sources in this tally's proportions.
pub fn Tally.apportion(self, amount: Amount) -> Tally {
  require @total >= 1
  claim result.total == amount

  // Rounding the running total, and not each piece, makes the pieces add up.
  var pieces = Tally(), counted = 0
  for source, own in @by_source {
    invariant counted + sum_of(_rest) == @total
    invariant if counted == @total { pieces.total == amount }

    counted += own
    due = amount.mul_div(counted, @total, :half_up) else panic("a part is at most the whole")
    pieces.credit(source, due - pieces.total)
  }

  pieces
}

// Removes `part / whole` of the amount, to the nearest unit, and returns it.
pub fn Tally.remove_part(edit self, part: Weight, whole: Weight) -> Tally {
  require part <= whole
  claim result.total + @total == old @total
  claim result.total == nearest(old @total, part, whole)

  if @total == 0 { return Tally() }
  amount = @total.mul_div(part, whole, :half_up) else panic("a part is at most the whole")
  removed = @apportion(amount)
  for source, piece in removed.by_source {
    invariant @total - sum_of(_rest) == old @total - removed.total

    edit own = @by_source.get(source) else panic("a piece comes from this tally")
    own -= piece
    @total -= piece
  }

  removed
}

// Whether `piece` is within half a unit of `amount * part / whole`.
pub spec fn is_nearest(piece: Int, amount: Int, part: Int, whole: Int) -> Bool {
  -whole <= 2 * (piece * whole - amount * part) <= whole
}

// `amount * part / whole`, to the nearest unit, and a half up.
pub spec fn nearest(amount: Int, part: Int, whole: Int) -> Int {
  claim if amount >= 0 and part >= 0 and whole >= 1 { is_nearest(result, amount, part, whole) }

  (2 * amount * part + whole) / max(2 * whole, 1)
}

spec fn sum_of(amounts: SpecMap<Text, Amount>) -> Int {
  amounts.entry_list().sum(entry => entry.value)
}
