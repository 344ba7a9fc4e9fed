// A proportion of a lot's weight, as an exact fraction. A rounded one would drift from blend to
// blend: a yarn that's just half recycled would come out as 49%, or a trace of unknown fiber would
// vanish.
import big { Nat }
import ./fraction { Fraction }
import ./units { Amount, Weight }

// How many steps there are from nothing to the whole, such as 100 for whole percents.
pub type Scale = Int where 1 <= it <= 1_000_000_000

pub type Proportion { pub readonly part: Nat, pub readonly whole: Nat }
  claim @whole.value() >= 1 and @part.value() <= @whole.value()

pub fn Proportion.new(steps: Int, scale: Scale) -> Proportion {
  require 0 <= steps <= scale
  claim result.part.value() == steps and result.whole.value() == scale

  Proportion { part: nat(steps), whole: nat(scale) }
}

// Returns none of this proportion's whole.
pub fn Proportion.emptied(self) -> Proportion {
  claim result.part.value() == 0 and result.whole == @whole

  Proportion { part: nat(0), whole: @whole }
}

pub fn Proportion.is_zero(self) -> Bool { @part.is_zero() }

pub fn Proportion.plus(self, other: Proportion) -> Proportion {
  proved require other.whole == @whole and @part.value() + other.part.value() <= @whole.value()
  claim result.whole == @whole and result.part.value() == @part.value() + other.part.value()

  Proportion { part: @part.add(other.part), whole: copy @whole }
}

// Mixes the proportions of two lots so that they all come out over one whole. Each lot's parts are
// multiplied by its factor.
pub type Mixer { pub readonly a: Side, pub readonly b: Side, pub readonly whole: Nat }
  claim @a.scaled_whole() >= 1 and @b.scaled_whole() >= 1
  claim @whole.value() == @a.scaled_whole() + @b.scaled_whole()
  claim @a.scaled_whole() * @b.weight == @b.scaled_whole() * @a.weight

pub data Side { whole: Nat, weight: Weight, factor: Nat }

pub spec fn Side.scaled_whole(self) -> Int { @whole.value() * @factor.value() }

pub fn Mixer.new(a_whole: Nat, a_weight: Weight, b_whole: Nat, b_weight: Weight) -> Mixer {
  proved require a_whole.value() >= 1 and b_whole.value() >= 1
  claim result.a.whole == a_whole and result.a.weight == a_weight
  claim result.b.whole == b_whole and result.b.weight == b_weight

  // Scraps go round and round. With the least common denominator, a fraction grows by a few digits
  // each time, where the plain product would double its length.
  (a_reduced, b_reduced) = lowest_terms(a_whole, b_whole)
  (a_parts, b_parts) = lowest_terms(nat(a_weight), nat(b_weight))
  a = Side { whole: a_whole, weight: a_weight, factor: b_reduced.mul(a_parts) }
  b = Side { whole: b_whole, weight: b_weight, factor: a_reduced.mul(b_parts) }
  Mixer { a, b, whole: a_whole.mul(a.factor).add(b_whole.mul(b.factor)) }
}

pub fn Mixer.mix(self, a: Proportion, b: Proportion) -> Proportion {
  proved require a.whole == @a.whole and b.whole == @b.whole
  claim result.whole == @whole
  claim @gives(result, a, b)
  claim is_mix(result, a, @a.weight, b, @b.weight)
  claim result.is_zero() == (a.is_zero() and b.is_zero())

  Proportion { part: a.part.mul(@a.factor).add(b.part.mul(@b.factor)), whole: @whole }
}

pub spec fn Mixer.gives(self, mixed: Proportion, a: Proportion, b: Proportion) -> Bool {
  mixed.part.value() == @mixed_part(a.part.value(), b.part.value())
}

pub spec fn Mixer.mixed_part(self, a_part: Int, b_part: Int) -> Int {
  a_part * @a.factor.value() + b_part * @b.factor.value()
}

pub proof fn mixing_keeps_order(
  mixer: Mixer,
  a: Proportion,
  b: Proportion,
  more_a: Proportion,
  more_b: Proportion,
) {
  require a.part.value() <= more_a.part.value(), b.part.value() <= more_b.part.value()
  claim mixer.mixed_part(a.part.value(), b.part.value())
    <= mixer.mixed_part(more_a.part.value(), more_b.part.value())
}

pub proof fn mixing_keeps_limit(
  mixer: Mixer,
  mixed: Proportion,
  a: Proportion,
  b: Proportion,
  steps: Int,
  scale: Int,
) {
  require a.whole == mixer.a.whole, b.whole == mixer.b.whole, mixed.whole == mixer.whole
  require mixer.gives(mixed, a, b), a.is_at_most(steps, scale), b.is_at_most(steps, scale)
  claim mixed.is_at_most(steps, scale)

  mul_monotonic(a.part.value() * scale, steps * a.whole.value(), mixer.a.factor.value())
  mul_monotonic(b.part.value() * scale, steps * b.whole.value(), mixer.b.factor.value())
}

pub proof fn mixing_keeps_weight(mixer: Mixer, a: Fraction, b: Fraction, mixed: Fraction) {
  require a.bottom == mixer.a.whole.value(), b.bottom == mixer.b.whole.value()
  require mixed.top == mixer.mixed_part(a.top, b.top), mixed.bottom == mixer.whole.value()
  claim mixed.times(mixer.a.weight + mixer.b.weight)
    .equals(a.times(mixer.a.weight).plus(b.times(mixer.b.weight)))
}

// Whether `mixed` of the two weights together is exactly `a` of one plus `b` of the other.
pub spec fn is_mix(
  mixed: Proportion,
  a: Proportion,
  a_weight: Int,
  b: Proportion,
  b_weight: Int,
) -> Bool {
  from_a = a_weight * a.part.value() * b.whole.value()
  from_b = b_weight * b.part.value() * a.whole.value()
  mixed.part.value() * (a_weight + b_weight) * a.whole.value() * b.whole.value()
    == (from_a + from_b) * mixed.whole.value()
}

pub fn Proportion.round_down(self, scale: Scale) -> Int {
  claim 0 <= result <= scale
  claim is_rounded_down(result, self, scale)

  Int(@divide_into(scale).quotient.to_u64() else panic("a proportion is at most the whole"))
}

pub fn Proportion.round_up(self, scale: Scale) -> Int {
  claim 0 <= result <= scale
  claim is_rounded_up(result, self, scale)

  @round_down(scale) + if @divide_into(scale).remainder.is_zero() { 0 } else { 1 }
}

// Whether rounding one way or the other gives this many steps.
pub fn Proportion.may_round_to(self, steps: Int, scale: Scale) -> Bool {
  claim result
    == ((steps - 1) * @whole.value() < scale * @part.value() < (steps + 1) * @whole.value())

  @round_down(scale) <= steps <= @round_up(scale)
}

pub spec fn Proportion.is_at_most(self, steps: Int, scale: Int) -> Bool {
  @part.value() * scale <= steps * @whole.value()
}

pub spec fn is_rounded_down(steps: Int, proportion: Proportion, scale: Int) -> Bool {
  steps * proportion.whole.value()
    <= proportion.part.value() * scale
    < (steps + 1) * proportion.whole.value()
}

pub spec fn is_rounded_up(steps: Int, proportion: Proportion, scale: Int) -> Bool {
  (steps - 1) * proportion.whole.value()
    < proportion.part.value() * scale
    <= steps * proportion.whole.value()
}

fn Proportion.divide_into(self, scale: Scale) -> big.NatDivision {
  @part.mul(nat(scale)).div_rem(@whole) else panic("the whole isn't zero")
}

// Returns the smallest two numbers that are in the same ratio as `a` and `b`.
fn lowest_terms(a: Nat, b: Nat) -> (Nat, Nat) {
  proved require a.value() >= 1 and b.value() >= 1
  claim result.0.value() >= 1 and result.1.value() >= 1
  claim a.value() * result.1.value() == b.value() * result.0.value()

  divisor = a.gcd(b)
  (divide_exactly(a, divisor), divide_exactly(b, divisor))
}

fn divide_exactly(dividend: Nat, divisor: Nat) -> Nat {
  claim result.value() * divisor.value() == dividend.value()

  division = dividend.div_rem(divisor) else panic("a common divisor isn't zero")
  if not division.remainder.is_zero() { panic("a common divisor leaves no remainder") }
  division.quotient
}

fn nat(number: Amount) -> Nat { Nat.from_u64(u64(number)) }
