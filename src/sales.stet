// Keeps account of what was sold, and of what each source earned by it.
import ./holding { Effort, Holding }
import ./stock { Lot }
import ./supply { Supply }
import ./tally { Tally }
import ./units { Amount, Cents }
import ./yarn { Yarn }

// One sale, or several of one yarn added up. `making` is what had gone into the goods by then, and
// `selling` is the sale's own fees and hours. A lot that's sold by weight has no skeins.
pub data Sale {
  skeins: Amount = 0,
  received: Cents = 0,
  making: Effort = Effort {},
  selling: Effort = Effort {},
}

fn Sale.add(edit self, other: Sale) {
  @skeins += other.skeins
  @received += other.received
  @making = @making.plus(other.making)
  @selling = @selling.plus(other.selling)
}

pub fn Sale.cost(self) -> Effort { @making.plus(@selling) }

// Each source's part of what was received, and of the weight, money and time that went for it.
pub data Earnings { received: Tally = Tally(), outlay: Holding = Holding {} }

// Divides a sale's price, fees and hours among its sources, by their weights in it.
fn Earnings.credit(edit self, sale: Sale, weight: Tally) {
  @received.add(weight.apportion(sale.received))
  @outlay.cents.add(weight.apportion(sale.selling.cents))
  @outlay.seconds.add(weight.apportion(sale.selling.seconds))
}

// `goods` is all that was sold, as it came off the shelf. `selling` is all the fees and hours.
// `credited` has the price, fees and hours of each sale that has been divided among its sources.
pub type Sales {
  goods: Holding = Holding {},
  selling: Effort = Effort {},
  credited: Earnings = Earnings {},
}

pub fn Sales.new() -> Sales { Sales {} }

pub fn Sales.record(
  edit self,
  edit yarns: Map<Text, Yarn>,
  lot: Lot,
  price: Cents,
  effort: Effort,
) {
  claim @supply().weight == (old self).supply().weight + lot.material.weight()
  claim @supply().cents == (old self).supply().cents + lot.material.cents() + effort.cents
  claim @supply().seconds == (old self).supply().seconds + lot.material.seconds() + effort.seconds
  claim if (old self).agrees_with(old yarns) { @agrees_with(yarns) }

  held = lot.material.holding
  sale = Sale { received: price, making: held.effort(), selling: effort }
  @goods.add(held)
  @selling = @selling.plus(effort)

  // All of a yarn's sales count as one, or their odd cents would pile up. So that sale is credited
  // only in `earnings`, when it's complete. A sale by weight is complete already.
  if lot.form is :yarn(skeins) {
    yarns[lot.name.key].sale.add(Sale { ..sale, skeins })
  } else {
    @credited.credit(sale, held.weight)
  }
}

pub fn Sales.earnings(self, yarns: Map<Text, Yarn>) -> Earnings {
  proved require @agrees_with(yarns)

  // Between them, the sources bear each cent and each second once.
  claim result.outlay.cents.total == @supply().cents
  claim result.outlay.seconds.total == @supply().seconds

  var earnings = copy @credited
  for _, yarn in yarns {
    invariant @selling.cents
      == earnings.outlay.cents.total + _rest.entry_list().sum(each => each.value.sale.selling.cents)
    invariant @selling.seconds
      == earnings.outlay.seconds.total
        + _rest.entry_list().sum(each => each.value.sale.selling.seconds)

    has_sold = yarn.sale != Sale {}
    if has_sold { earnings.credit(yarn.sale, yarn.weight_in(yarn.sale.skeins)) }
  }

  earnings.outlay.add(@goods)
  earnings
}

// What it all cost to make and to sell.
pub fn Sales.cost(self) -> Effort {
  claim result.cents == @supply().cents and result.seconds == @supply().seconds

  @goods.effort().plus(@selling)
}

pub spec fn Sales.supply(self) -> Supply {
  Supply {
    weight: @goods.weight.total,
    cents: @goods.cents.total + @selling.cents,
    seconds: @goods.seconds.total + @selling.seconds,
  }
}

// Whether each sale's fees and hours have either been credited, or are in its yarn's `sale`.
pub spec fn Sales.agrees_with(self, yarns: Map<Text, Yarn>) -> Bool {
  cents = yarns.values().sum(yarn => yarn.sale.selling.cents)
  seconds = yarns.values().sum(yarn => yarn.sale.selling.seconds)
  @selling.cents == @credited.outlay.cents.total + cents
    and @selling.seconds == @credited.outlay.seconds.total + seconds
}
