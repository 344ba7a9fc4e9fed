// A yarn as it was when it was made, with all of its sales since then added up as one.
import time
import ./entry { Name, Skeins }
import ./holding { Effort }
import ./label { Label }
import ./sales { Sale }
import ./tally { Tally }
import ./units { Amount, Weight }

pub data Yarn {
  name: Name,
  date: time.Date,
  skeins: Skeins,
  weight: Weight,
  weight_by_source: Tally,
  cost: Effort,
  label: Label,
  sale: Sale = Sale {},
}

// Each source's weight in some of the skeins, were they all taken at once.
pub fn Yarn.weight_in(self, skeins: Amount) -> Tally {
  weight = @weight.mul_div(skeins, @skeins, :floor) else panic("a part is at most the whole")
  @weight_by_source.apportion(weight)
}
