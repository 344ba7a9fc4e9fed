// Works out which sources repay the effort. A source is judged on what has left the shelf: what its
// fiber sold for, against the money and the time in all of it that was sold or written off.
import ./books { Books, Source }
import ./holding { Effort }
import ./pricing { seconds_per_hour }
import ./units { Cents, Milligrams, whole_grams }

pub data Payback {
  source: Source,
  sold: Milligrams,
  in_stock: Milligrams,
  received: Cents,
  cost: Effort,
}

// The cases are in the order that the report lists them.
pub table Verdict | text: Str {
  repays          | "repays the effort"
  covers_cost     | "covers its cost"
  underpays       | "pays less than your rate"
  loses_money     | "loses money"
  all_wasted      | "all written off"
  unsold          | "nothing sold yet"
}

// Returns the best first.
pub fn paybacks(played: Books, hourly_rate: Cents?) -> List<Payback> {
  earnings = played.sold.earnings(played.yarns)
  on_shelf = played.stock.holding()
  var found = played.named_sources().map((key, source) => Payback {
    source,
    sold: earnings.outlay.weight.from(key),
    in_stock: on_shelf.weight.from(key),
    received: earnings.received.from(key),
    cost: earnings.outlay.effort_from(key).plus(played.waste.effort_from(key)),
  })

  found.sort_by(each => (Int(each.verdict(hourly_rate)), -(each.per_hour() else each.margin())))
  found
}

pub fn Payback.margin(self) -> Int { @received - @cost.cents }

// What an hour of work earned, in cents. It's rounded down, so that it reaches the hourly rate only
// if the source repays the effort.
pub fn Payback.per_hour(self) -> i128? {
  claim (result is none) == (@cost.seconds == 0)
  claim if result is some(cents) {
    cents * @cost.seconds <= (@received - @cost.cents) * 3600 < (cents + 1) * @cost.seconds
  }

  if @cost.seconds == 0 { return none }
  earned = i128(@margin()) * seconds_per_hour
  earned / @cost.seconds - if earned % @cost.seconds < 0 { 1 } else { 0 }
}

pub fn Payback.verdict(self, hourly_rate: Cents?) -> Verdict {
  // A source isn't judged while some of it is in stock, and what it has sold rounds to 0g.
  claim (result is :unsold) == (@sold < 500 and @in_stock > 0)
  claim (result is :all_wasted) == (@sold == 0 and @in_stock == 0)

  // Otherwise it repays the effort just when its sales cover its money, and its time at the rate.
  claim (result is :repays)
    == (@sold > 0
      and result is not :unsold
      and hourly_rate is some(cents)
      and @received * 3600 >= @cost.cents * 3600 + @cost.seconds * cents)
  claim (result is :loses_money)
    == (@sold > 0 and result is not :unsold and @received < @cost.cents)

  if whole_grams(@sold) == 0 and @in_stock > 0 { return :unsold }
  if @sold == 0 { return :all_wasted }
  if @margin() < 0 { return :loses_money }
  rate = hourly_rate else return :covers_cost
  if @per_hour() is some(earned) and earned < rate { :underpays } else { :repays }
}
