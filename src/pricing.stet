// Puts a price on the spinner's time, to get a true cost.
import ./holding { Effort }
import ./entry { Skeins }
import ./tally { is_nearest }
import ./units { Cents, Seconds, divide_rounded }

pub const seconds_per_hour = 3600

// The true cost is `paid + labor`. Each is in cents, rounded to the nearest.
pub data SkeinCost { paid: i128, labor: i128, seconds: Seconds }

pub fn cost_per_skein(cost: Effort, skeins: Skeins, hourly_rate: Cents) -> SkeinCost {
  claim -skeins <= 2 * (result.paid * skeins - cost.cents) <= skeins
  claim is_nearest(result.labor, cost.seconds, hourly_rate, skeins * 3600)
  claim result.seconds * skeins <= cost.seconds < (result.seconds + 1) * skeins

  SkeinCost {
    paid: divide_rounded(cost.cents, skeins),
    labor: divide_rounded(i128(cost.seconds) * hourly_rate, i128(skeins) * seconds_per_hour),
    seconds: cost.seconds / skeins,
  }
}

pub fn true_cost(cost: Effort, hourly_rate: Cents) -> i128 {
  claim is_nearest(result - cost.cents, cost.seconds, hourly_rate, 3600)

  cost.cents + divide_rounded(i128(cost.seconds) * hourly_rate, seconds_per_hour)
}

expect cost_per_skein(Effort { cents: 1000, seconds: 7200 }, 3, 1250)
  == SkeinCost { paid: 333, labor: 833, seconds: 2400 }

expect true_cost(Effort { cents: 1000, seconds: 7200 }, 1250) == 3500
