// Plays the entries through the stock, and keeps account of where the money and the time went.
part outcomes

import time
import ./content { Content, Kind, Percentage, Spellings }
import ./entry { Batch, Draw, Entry, Name, Output, Purchase }
import ./fraction { Fraction, collect, substitute }
import ./holding { Effort, Holding }
import ./label { GroupLimit, Label }
import ./refusal { Refusal, Refused }
import ./sales { Sales }
import ./sharing { SharedCost, Spread, is_covered, keeps_what_it_should }
import ./stock { Lot, Material, Stock }
import ./supply { Supply, cutting_is_fair, supply_in }
import ./units { Cents, Milligrams, Seconds }
import ./yarn { Yarn }

pub data Source { name: Name, bought: Milligrams = 0 }

// Every other sum in the books is part of one of these. So if they fit in an Int, all do.
pub data Totals {
  spent: Cents = 0,
  worked: Seconds = 0,
  bought: Milligrams = 0,
  received: Cents = 0,
}

pub type Books {
  pub readonly totals: Totals = Totals {},
  pub readonly stock: Stock = Stock(),
  pub readonly sold: Sales = Sales(),
  pub readonly waste: Holding = Holding {},
  pub readonly yarns: Map<Text, Yarn> = Map(),
  pub readonly sources: Map<Text, Source> = Map(),
  pub readonly spellings: Spellings = Map(),
  pub readonly shares: List<SharedCost> = [],
  group_limit: GroupLimit? = none,
}
  claim @sold.agrees_with(@yarns)
  // Yarn on the shelf has a label under its name, which is true of it.
  claim every key, lot in @stock.lots {
    if lot.form is :yarn(_) {
      @yarns.get(key) is some(yarn) and yarn.label.describes(lot.material.content)
    }
  }

// Bears a share that covers nothing and names no source. No name is empty, so it has no row.
const no_source = ""

// Takes the entries by date, and those of one day in the order given. One refusal refuses them all,
// since every later figure could depend on it.
pub fn replay(entries: [Entry], group_limit: GroupLimit? = none) -> Books {
  // No entry is skipped, even one that cost nothing, and none is recorded twice.
  claim if succeeds { Books.record.calls.size == entries.size }
  claim if succeeds {
    every each in entries { Books.record(next: each) returned _ }
  }

  // Nothing is recorded after something with a later date.
  claim before Books.record(_, later, _) {
    every Books.record(_, earlier, _) returned _ { earlier.date <= later.date }
  }

  // An entry that no share covers is recorded with just its own money and time. A share is recorded
  // with all of its own if it covers nothing, and otherwise with none.
  claim before Books.record(_, next, effort) {
    if next.event is not :share(_) and not is_covered(next, entries) { effort == next.effort }
  }

  claim before Books.record(_, next, effort) { keeps_what_it_should(next, effort, entries) }

  // Every cent spent, shared or not, ends up in stock, sold yarn or written-off waste.
  claim if succeeds { result.cents() == entries.sum(each => each.effort.cents) }
  claim if succeeds { result.totals.spent == result.cents() }

  // So does every second worked.
  claim if succeeds { result.seconds() == entries.sum(each => each.effort.seconds) }
  claim if succeeds { result.totals.worked == result.seconds() }

  // No weight comes from nowhere.
  claim if succeeds { result.weight() <= entries.sum(each => weight_bought(each)) }

  // No run of batches makes a label claim more recycled fiber than the best purchase had.
  claim if succeeds {
    every limit: Percentage {
      if entries.all(each => supports_at_most(each, limit)) { result.claims_at_most(limit) }
    }
  }

  in_order = entries.sorted_by(each => each.date)
  Spread { efforts, shares } = sharing.spread(in_order)
  var books = Books { shares, group_limit }
  for done, next in in_order {
    invariant Books.record.calls.size == done
    invariant every each in in_order[..done] { Books.record(next: each) returned _ }
    invariant every Books.record(_, earlier, _) returned _ {
      every each in in_order[done..] { earlier.date <= each.date }
    }

    invariant books.cents() == efforts[..done].sum(each => each.cents)
    invariant books.seconds() == efforts[..done].sum(each => each.seconds)
    invariant books.weight() <= in_order[..done].sum(each => weight_bought(each))
    invariant every limit: Percentage {
      if entries.all(each => supports_at_most(each, limit)) { books.claims_at_most(limit) }
    }

    invariant books.totals.spent == books.cents() and books.totals.worked == books.seconds()

    books.record(next, efforts[done]) catch refusal { fail Refused { file: next.file, refusal } }
  }

  books
}

// The sources that were bought from, and then any that only a share names.
pub fn Books.named_sources(self) -> Map<Text, Source> {
  var named = copy @sources
  for share in @shares {
    if share.scope.source is some(name) and not named.has(name.key) {
      named[name.key] = Source { name }
    }
  }

  named
}

pub spec fn Books.cents(self) -> Int { @stock.cents() + @sold.supply().cents + @waste.cents.total }

pub spec fn Books.seconds(self) -> Int {
  @stock.seconds() + @sold.supply().seconds + @waste.seconds.total
}

pub spec fn Books.weight(self) -> Int {
  @stock.weight() + @sold.supply().weight + @waste.weight.total
}

pub spec fn weight_bought(next: Entry) -> Int {
  if next.event is :purchase(purchase) { purchase.weight } else { 0 }
}

// Whether the accounts together have grown by just this much money and time.
spec fn Books.has_gained(self, before: Books, cents: Int, seconds: Int) -> Bool {
  @cents() == before.cents() + cents and @seconds() == before.seconds() + seconds
}

// `effort` is what the entry bears once the shares are spread, and stands in for its own. A refusal
// can leave the entry half recorded, so the books mustn't be used after one.
fn Books.record(edit self, next: Entry, effort: Effort) {
  claim if succeeds { @has_gained(old self, effort.cents, effort.seconds) }

  claim if succeeds { @totals.spent == old @totals.spent + effort.cents }
  claim if succeeds { @totals.worked == old @totals.worked + effort.seconds }
  claim if succeeds { @weight() <= (old self).weight() + weight_bought(next) }

  // Only a sale adds to what was sold, and a purchase or a sale writes nothing off.
  claim if succeeds and next.event is not :sale(_, _) { identical(@sold, old @sold) }
  claim if succeeds and next.event is :purchase(_) | :sale(_, _) { identical(@waste, old @waste) }

  claim if succeeds and next.event is :sale(draw, _) {
    has_received(@sold.supply(), (old @sold).supply(), old @stock, draw, effort)
  }

  claim if succeeds and next.event is :discard(draw) {
    has_received(supply_in(@waste), supply_in(old @waste), old @stock, draw, effort)
  }

  // What's left with a share is written off, and it touches no lot, no label and no weight.
  claim if succeeds and next.event is :share(_) {
    identical(@stock, old @stock)
      and identical(@yarns, old @yarns)
      and @waste.weight.total == old @waste.weight.total
      and @waste.cents.total == old @waste.cents.total + effort.cents
      and @waste.seconds.total == old @waste.seconds.total + effort.seconds
  }

  // Only a batch changes what a lot is made of, and nothing changes a yarn's label or its cost.
  claim if succeeds { @keeps_yarns(old self) }
  claim if succeeds and next.event is :purchase(purchase) {
    has_bought(@stock, old @stock, purchase, effort)
  }

  claim if succeeds and next.event is :batch(batch) {
    any mixture: Content { @has_worked(old @stock, batch, mixture) }
  }

  claim if next.event is :sale(_, _) | :discard(_) { @stock.is_left_of(old @stock) }

  claim if succeeds {
    every limit: Percentage {
      if (old self).claims_at_most(limit) and supports_at_most(next, limit) {
        @claims_at_most(limit)
      }
    }
  }

  @totals = @totals.after(next, effort)
    else fail Refusal { line: next.line, reason: :total_too_large }
  match next.event {
    :purchase(purchase) => @buy(next, purchase, effort)
    :batch(batch) => @work(next, batch, effort)
    :sale(draw, price) => @sell(draw, price, effort)
    :discard(draw) => @discard(draw, effort)
    :share(scope) => @waste.add(Holding.weightless(scope.source?.key else no_source, effort))
  }
}

fn Totals.after(self, next: Entry, effort: Effort) -> Totals? {
  bought = if next.event is :purchase(purchase) { purchase.weight } else { 0 }
  received = if next.event is :sale(_, price) { price } else { 0 }
  Totals {
    spent: try @spent.checked_add(effort.cents),
    worked: try @worked.checked_add(effort.seconds),
    bought: try @bought.checked_add(bought),
    received: try @received.checked_add(received),
  }
}

fn Books.buy(edit self, next: Entry, purchase: Purchase, effort: Effort) {
  claim if succeeds { @has_gained(old self, effort.cents, effort.seconds) }

  claim if succeeds { has_bought(@stock, old @stock, purchase, effort) }

  var held = Holding.from_source(purchase.source.key, purchase.weight)
  held.charge(effort)
  material = Material { holding: held, content: Content(purchase.description) }
  @shelve(next.line, next.date, Lot { name: purchase.name, form: :loose, material })
  edit source = @sources.get_or_insert(purchase.source.key, Source { name: purchase.source })
  source.bought += purchase.weight
  for fiber, spelling in purchase.description.spellings {
    if not @spellings.has(fiber) { @spellings[fiber] = spelling }
  }
}

fn Books.work(edit self, next: Entry, batch: Batch, effort: Effort) {
  claim if succeeds { @has_gained(old self, effort.cents, effort.seconds) }

  // A batch is refused if it uses more of any lot than there was, over all of its lines, or if it
  // makes more than it used.
  claim if succeeds { (old @stock).can_supply(batch.draws) }
  claim if succeeds {
    every key: Text {
      (old @stock).weight_asked(batch.draws, key) <= (old @stock).supply(key).weight
    }
  }

  claim if succeeds {
    batch.outputs.sum(each => each.weight) <= (old @stock).used(batch.draws).weight
  }

  claim if succeeds { @weight() <= (old self).weight() }

  claim if succeeds { @keeps_yarns(old self) }
  claim if succeeds {
    any mixture: Content { @has_worked(old @stock, batch, mixture) }
  }

  // What it makes costs its weight's part of all that went in, to half a unit for each output.
  claim if succeeds {
    every output in batch.outputs {
      @has_costed(output, pot_for(old @stock, batch, effort), batch.outputs.size)
    }
  }

  // If anything that it uses has unknown fiber, so does everything that it makes.
  claim if succeeds and batch.draws.any(draw => (old @stock).has_unknown(draw.name.key)) {
    every output in batch.outputs { @shows_unknown(output) }
  }

  claim if succeeds {
    every limit: Percentage {
      if (old self).claims_at_most(limit) { @claims_at_most(limit) }
    }
  }

  var pot = gather(edit @stock, batch.draws)
  pot.holding.charge(effort)
  pot.holding.shrink_to(weight_out(batch.outputs, pot.weight()))
  spec left = @stock
  spec mixture = pot.content
  @divide_pot(next.date, pot, batch.outputs)
  prove every key: Text {
    every kind: Kind {
      has_added(
        @stock,
        key,
        kind,
        (old @stock).proportion(key, kind).times(left.supply(key).weight),
        mixture,
        weight_made(batch.outputs, key),
      )
    }
  } by {
    was = (old @stock).proportion(key, kind).times(left.supply(key).weight)
    prove left.weight_of(key, kind).equals(was)
    substitute(
      @stock.weight_of(key, kind),
      left.weight_of(key, kind),
      was,
      mixture.proportion(kind).times(weight_made(batch.outputs, key)),
    )
  }

  // The mixture that the claim speaks of is the pot's.
  prove @has_worked(old @stock, batch, mixture)
}

// Divides the pot among a batch's outputs.
fn Books.divide_pot(edit self, date: time.Date, take pot: Material, outputs: [Output]) {
  proved require pot.weight() == outputs.sum(each => each.weight) and pot.weight() >= 1
  claim if succeeds {
    @has_gained(old self, (old pot).cents(), (old pot).seconds())
  }

  claim if succeeds { @weight() == (old self).weight() + (old pot).weight() }
  claim if succeeds { @keeps_yarns(old self) }
  claim if succeeds {
    every output in outputs { @has_labeled(output, (old pot).content) }
  }

  claim if succeeds { has_stocked(@stock, old @stock, outputs, (old pot).content) }

  claim if succeeds {
    every output in outputs { @has_costed(output, (old pot).supply(), outputs.size) }
  }

  claim if succeeds and not (old pot).content.unknown.is_zero() {
    every output in outputs { @shows_unknown(output) }
  }

  claim if succeeds {
    every limit: Percentage {
      if (old self).claims_at_most(limit) and (old pot).content.claims_at_most(limit) {
        @claims_at_most(limit)
      }
    }
  }

  for done, output in outputs {
    invariant if not pot.content.unknown.is_zero() {
      every each in outputs[..done] { @shows_unknown(each) }
    }

    invariant every limit: Percentage {
      if (old self).claims_at_most(limit) and pot.content.claims_at_most(limit) {
        @claims_at_most(limit)
      }
    }

    invariant pot.supply().is_fair_part((old pot).supply(), done)
    invariant every each in outputs[..done] { @has_costed(each, (old pot).supply(), outputs.size) }
    invariant @cents() + pot.cents() == (old self).cents() + (old pot).cents()
    invariant @seconds() + pot.seconds() == (old self).seconds() + (old pot).seconds()
    invariant @weight() + pot.weight() == (old self).weight() + (old pot).weight()
    invariant pot.weight() == outputs[done..].sum(each => each.weight)
    invariant if pot.weight() == 0 { pot.cents() == 0 and pot.seconds() == 0 }
    invariant identical(pot.content, (old pot).content) and @keeps_yarns(old self)
    invariant every each in outputs[..done] { @has_labeled(each, pot.content) }
    invariant has_stocked(@stock, old @stock, outputs[..done], pot.content)

    spec before = @stock
    spec left = pot.supply()
    material = pot.remove(output.weight)
    proof cutting_is_fair((old pot).supply(), left, material.supply(), done)
    prove material.supply().is_fair_part((old pot).supply(), outputs.size)
    match output.destination {
      :stock(name, form) => {
        spec shelved = as_output(Lot { name, form, material })
        @shelve(output.line, date, Lot { name, form, material })
        proof line_is_ignored(@stock, before, shelved, output, pot.content)
      }
      :waste => {
        @waste.add(material.holding)
        proof waste_stocks_nothing(@stock, output, pot.content)
      }
    }

    proof stocking_adds_up(old @stock, before, @stock, outputs[..done], output, pot.content)
    prove outputs[..done + 1] == outputs[..done] + [output]
  }
}

// Takes a batch's ingredients off the shelf, and mixes them.
fn gather(edit shelf: Stock, draws: [Draw]) -> Material {
  require draws.size >= 1
  claim if succeeds { shelf.cents() + result.cents() == (old shelf).cents() }
  claim if succeeds { shelf.seconds() + result.seconds() == (old shelf).seconds() }
  claim if succeeds { shelf.weight() + result.weight() == (old shelf).weight() }
  claim succeeds == (old shelf).can_supply(draws)
  claim if succeeds {
    result.supply() == Supply { ..(old shelf).used(draws), skeins: 0 } and result.weight() >= 1
  }

  claim if succeeds {
    every key: Text { shelf.supply(key) == (old shelf).left_after(draws, key) }
  }

  claim if succeeds {
    every key: Text {
      (old shelf).weight_asked(draws, key) <= (old shelf).supply(key).weight
    }
  }

  // The pot has the content of all that went into it.
  claim if succeeds { (old shelf).blends_to(draws, result.content) }
  claim shelf.is_left_of(old shelf)
  claim if succeeds and draws.any(draw => (old shelf).has_unknown(draw.name.key)) {
    not result.content.unknown.is_zero()
  }

  claim if succeeds {
    every limit: Percentage {
      if (old shelf).claims_at_most(limit) { result.content.claims_at_most(limit) }
    }
  }

  var pot = shelf.remove(draws[0]).material
  for done in 1..draws.size {
    invariant every key: Text {
      shelf.supply(key) == (old shelf).left_after(draws[..done], key)
    }

    invariant every key: Text {
      (old shelf).weight_asked(draws[..done], key) + shelf.supply(key).weight
        == (old shelf).supply(key).weight
    }

    invariant pot.supply() == Supply { ..(old shelf).used(draws[..done]), skeins: 0 }
      and pot.weight() >= 1
    invariant (old shelf).blends_to(draws[..done], pot.content)
    invariant shelf.is_left_of(old shelf)
    invariant every at in 0..done {
      if (old shelf).has_unknown(draws[at].name.key) { not pot.content.unknown.is_zero() }
    }

    invariant every limit: Percentage {
      if (old shelf).claims_at_most(limit) { pot.content.claims_at_most(limit) }
    }

    spec before = pot
    piece = shelf.remove(draws[done]).material
    pot.mix_in(piece)
    prove piece.weight() == (old shelf).asked_by(draws[..done + 1], done).weight
    prove every kind: Kind {
      pot.weight_of(kind).equals((old shelf).weight_used_of(draws[..done + 1], kind))
    } by {
      so_far = (old shelf).weight_used_of(draws[..done], kind)
      prove (old shelf).proportion(draws[done].name.key, kind) == piece.content.proportion(kind)
      substitute(pot.weight_of(kind), before.weight_of(kind), so_far, piece.weight_of(kind))
    }
  }

  pot
}

fn weight_out(outputs: [Output], used: Milligrams) -> Milligrams {
  // A batch can't make more than it used.
  claim succeeds == (outputs.sum(each => each.weight) <= used)
  claim if succeeds { result == outputs.sum(each => each.weight) }

  var total = 0
  for output in outputs {
    if output.weight > used - total {
      fail Refusal { line: output.line, reason: :more_out_than_in(used) }
    }

    total += output.weight
  }

  total
}

fn Books.shelve(edit self, line: Int, date: time.Date, take lot: Lot) {
  proved require lot.material.weight() >= 1
  claim if succeeds {
    @weight() == (old self).weight() + (old lot).material.weight()
  }

  claim if succeeds {
    @has_gained(old self, (old lot).material.cents(), (old lot).material.seconds())
  }

  claim if succeeds { @keeps_yarns(old self) }
  claim if succeeds { @has_labeled(as_output(old lot), (old lot).material.content) }
  claim if succeeds {
    has_stocked(@stock, old @stock, [as_output(old lot)], (old lot).material.content)
  }

  claim if succeeds {
    every limit: Percentage {
      if (old self).claims_at_most(limit) and (old lot).material.content.claims_at_most(limit) {
        @claims_at_most(limit)
      }
    }
  }

  // A yarn keeps its name for good, so that its label and its sales are never another batch's.
  if @yarns.has(lot.name.key) {
    fail Refusal { line, reason: :yarn_name_taken(lot.name.text) }
  }

  if lot.form is :yarn(skeins) {
    @yarns[lot.name.key] = Yarn {
      name: lot.name,
      date,
      skeins,
      weight: lot.material.weight(),
      weight_by_source: lot.material.holding.weight,
      cost: lot.material.holding.effort(),
      label: Label(lot.material.content, @group_limit),
    }
  }

  @stock.add(line, lot)
}

fn Books.sell(edit self, draw: Draw, price: Cents, effort: Effort) {
  claim if succeeds { @has_gained(old self, effort.cents, effort.seconds) }

  lot = @stock.remove(draw)

  // What's left of a yarn is still the yarn that was labeled.
  prove every key, left in @stock.lots {
    if left.form is :yarn(_) {
      @yarns.get(key) is some(yarn) and yarn.label.describes(left.material.content)
    }
  }

  @sold.record(edit @yarns, lot, price, effort)
}

fn Books.discard(edit self, draw: Draw, effort: Effort) {
  claim if succeeds { @has_gained(old self, effort.cents, effort.seconds) }

  var held = @stock.remove(draw).material.holding
  held.charge(effort)
  @waste.add(held)
}
