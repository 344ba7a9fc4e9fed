// Some weight of fiber, with the money and the time that have gone into it.
import ./tally { Tally, nearest }
import ./units { Cents, Seconds, Weight }

pub data Holding { weight: Tally = Tally(), cents: Tally = Tally(), seconds: Tally = Tally() }

// Money paid and time worked.
pub data Effort { cents: Cents = 0, seconds: Seconds = 0 }

pub fn Effort.plus(self, other: Effort) -> Effort {
  Effort { cents: @cents + other.cents, seconds: @seconds + other.seconds }
}

// Returns none if that's too much to count.
pub fn Effort.checked_plus(self, other: Effort) -> Effort? {
  Effort {
    cents: try @cents.checked_add(other.cents),
    seconds: try @seconds.checked_add(other.seconds),
  }
}

pub fn Holding.from_source(source: Str, weight: Weight) -> Holding {
  claim result.weight.total == weight and result.cents.total == 0 and result.seconds.total == 0

  Holding { weight: Tally.of(source, weight) }
}

// Money and time that went into no fiber.
pub fn Holding.weightless(source: Str, effort: Effort) -> Holding {
  Holding { cents: Tally.of(source, effort.cents), seconds: Tally.of(source, effort.seconds) }
}

pub fn Holding.add(edit self, other: Holding) {
  claim @weight.total == old @weight.total + other.weight.total
  claim @cents.total == old @cents.total + other.cents.total
  claim @seconds.total == old @seconds.total + other.seconds.total

  @weight.add(other.weight)
  @cents.add(other.cents)
  @seconds.add(other.seconds)
}

// Each source bears the effort in proportion to its weight.
pub fn Holding.charge(edit self, effort: Effort) {
  require @weight.total >= 1
  claim @weight.total == old @weight.total
  claim @cents.total == old @cents.total + effort.cents
  claim @seconds.total == old @seconds.total + effort.seconds

  @cents.add(@weight.apportion(effort.cents))
  @seconds.add(@weight.apportion(effort.seconds))
}

// The weight that's left carries all of the money and the time.
pub fn Holding.shrink_to(edit self, weight: Weight) {
  require weight <= @weight.total
  claim @weight.total == weight
  claim @cents.total == old @cents.total and @seconds.total == old @seconds.total

  @weight = @weight.apportion(weight)
}

// Removes some of the weight, with its part of the money and the time.
pub fn Holding.remove(edit self, weight: Weight) -> Holding {
  require weight <= @weight.total
  claim result.weight.total == weight and @weight.total == old @weight.total - weight
  claim result.cents.total + @cents.total == old @cents.total
  claim result.seconds.total + @seconds.total == old @seconds.total
  claim result.cents.total == nearest(old @cents.total, weight, old @weight.total)
  claim result.seconds.total == nearest(old @seconds.total, weight, old @weight.total)
  claim if @weight.total == 0 { @cents.total == 0 and @seconds.total == 0 }

  whole = @weight.total
  Holding {
    weight: @weight.remove_part(weight, whole),
    cents: @cents.remove_part(weight, whole),
    seconds: @seconds.remove_part(weight, whole),
  }
}

pub fn Holding.effort(self) -> Effort {
  claim result.cents == @cents.total and result.seconds == @seconds.total

  Effort { cents: @cents.total, seconds: @seconds.total }
}

pub fn Holding.effort_from(self, source: Str) -> Effort {
  Effort { cents: @cents.from(source), seconds: @seconds.from(source) }
}
