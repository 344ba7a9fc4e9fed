// For claims: what the books look like after each kind of entry.
part of books

// Whether the purchase is on the shelf just as it was described, and no other lot has changed.
spec fn has_bought(shelf: Stock, before: Stock, purchase: Purchase, effort: Effort) -> Bool {
  lot = shelf.lots.get(purchase.name.key) else return false
  lot.material.content.is_as_described(purchase.description)
    and lot.form is :loose
    and lot.material.weight() == purchase.weight
    and lot.material.holding.effort() == effort
    and not before.lots.has(purchase.name.key)
    and every other: Text {
      other == purchase.name.key or identical(shelf.lots.get(other), before.lots.get(other))
    }
}

// Whether each earlier yarn still has its label, its size and its cost.
spec fn Books.keeps_yarns(self, before: Books) -> Bool {
  every key, was in before.yarns {
    @yarns.get(key) is some(yarn) and identical(Yarn { ..yarn, sale: was.sale }, was)
  }
}

// Whether an output that's a yarn is on record, with a label that's true of `mixture`.
spec fn Books.has_labeled(self, output: Output, mixture: Content) -> Bool {
  :stock(name, :yarn(skeins)) = output.destination else return true
  yarn = @yarns.get(name.key) else return false
  yarn.skeins == skeins and yarn.weight == output.weight and yarn.label.describes(mixture)
}

// Whether a lot or a yarn that a batch made has its weight's part of the pot's money and time.
spec fn Books.has_costed(self, output: Output, pot: Supply, roundings: Int) -> Bool {
  :stock(name, form) = output.destination else return true
  if form is :bin { return true }
  lot = @stock.lots.get(name.key) else return false
  lot.form == form
    and lot.supply().weight == output.weight
    and lot.supply().is_fair_part(pot, roundings)
    and (form is :loose
      or (@yarns.get(name.key) is some(yarn) and yarn.cost == lot.material.holding.effort()))
}

// What comes out of a batch bears the money and the time in all that it used, and its own.
spec fn pot_for(before: Stock, batch: Batch, effort: Effort) -> Supply {
  Supply {
    weight: batch.outputs.sum(each => each.weight),
    cents: before.used(batch.draws).cents + effort.cents,
    seconds: before.used(batch.draws).seconds + effort.seconds,
  }
}

// Whether an account has grown by just what a line takes from the shelf, and the entry's own
// effort.
spec fn has_received(
  account: Supply,
  was: Supply,
  shelf: Stock,
  draw: Draw,
  effort: Effort,
) -> Bool {
  taken = shelf.supply(draw.name.key).asked(draw.quantity)
  account.weight == was.weight + taken.weight
    and account.cents == was.cents + taken.cents + effort.cents
    and account.seconds == was.seconds + taken.seconds + effort.seconds
}

// Whether no lot and no label claims more than `limit` recycled, in hundredths of a percent.
pub spec fn Books.claims_at_most(self, limit: Int) -> Bool {
  @stock.claims_at_most(limit) and every _, yarn in @yarns { yarn.label.recycled * 100 <= limit }
}

pub spec fn supports_at_most(next: Entry, limit: Int) -> Bool {
  if next.event is :purchase(purchase) { purchase.description.recycled.low <= limit } else { true }
}

// Whether an output that's kept has unknown fiber, which a yarn's label shows.
spec fn Books.shows_unknown(self, output: Output) -> Bool {
  :stock(name, form) = output.destination else return true
  @stock.has_unknown(name.key)
    and (form is not :yarn(_) or (@yarns.get(name.key) is some(yarn) and yarn.label.unknown >= 1))
}

spec fn weight_made(outputs: [Output], key: Text) -> Int {
  outputs.sum(output => if output.destination is :stock(name, _) and name.key == key {
    output.weight
  } else {
    0
  })
}

// Whether a lot is `start` plus some more of `mixture`, in one kind of its weight.
spec fn has_added(
  shelf: Stock,
  key: Text,
  kind: Kind,
  start: Fraction,
  mixture: Content,
  more: Int,
) -> Bool {
  shelf.weight_of(key, kind).equals(start.plus(mixture.proportion(kind).times(more)))
}

// Whether `mixture` is the blend of all that the batch used, each yarn that it made has that
// blend's label, and each lot is what the batch left of it plus what the batch added of the blend.
spec fn Books.has_worked(self, before: Stock, batch: Batch, mixture: Content) -> Bool {
  before.blends_to(batch.draws, mixture)
    and (every output in batch.outputs { @has_labeled(output, mixture) })
    and (every key: Text {
      @stock.supply(key).weight
        == before.left_after(batch.draws, key).weight + weight_made(batch.outputs, key)
    })
    and every key: Text {
      every kind: Kind {
        has_added(
          @stock,
          key,
          kind,
          before.proportion(key, kind).times(before.left_after(batch.draws, key).weight),
          mixture,
          weight_made(batch.outputs, key),
        )
      }
    }
}

// Whether each lot is what it was, plus the outputs under its name, which are all of `mixture`.
spec fn has_stocked(shelf: Stock, before: Stock, outputs: [Output], mixture: Content) -> Bool {
  (every key: Text {
    shelf.supply(key).weight == before.supply(key).weight + weight_made(outputs, key)
  })
    and every key: Text {
      every kind: Kind {
        has_added(shelf, key, kind, before.weight_of(key, kind), mixture, weight_made(outputs, key))
      }
    }
}

// These two keep the proof of `divide_pot` quick.
proof fn line_is_ignored(shelf: Stock, before: Stock, a: Output, b: Output, mixture: Content) {
  require a.weight == b.weight, a.destination == b.destination
  require has_stocked(shelf, before, [a], mixture)
  claim has_stocked(shelf, before, [b], mixture)
}

proof fn waste_stocks_nothing(shelf: Stock, output: Output, mixture: Content) {
  require output.destination is :waste
  claim has_stocked(shelf, shelf, [output], mixture)
}

proof fn stocking_adds_up(
  first: Stock,
  second: Stock,
  third: Stock,
  earlier: [Output],
  output: Output,
  mixture: Content,
) {
  require has_stocked(second, first, earlier, mixture),
    has_stocked(third, second, [output], mixture)
  claim has_stocked(third, first, earlier + [output], mixture)

  prove every key: Text {
    every kind: Kind {
      has_added(
        third,
        key,
        kind,
        first.weight_of(key, kind),
        mixture,
        weight_made(earlier + [output], key),
      )
    }
  } by {
    collect(
      third.weight_of(key, kind),
      second.weight_of(key, kind),
      first.weight_of(key, kind),
      mixture.proportion(kind),
      weight_made(earlier, key),
      weight_made([output], key),
    )
  }
}

spec fn as_output(lot: Lot) -> Output {
  Output {
    line: 0,
    weight: max(lot.material.holding.weight.total, 1),
    destination: :stock(lot.name, lot.form),
  }
}
