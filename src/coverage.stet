// For claims: which entries a share covers, and what each of them shares by.
part of sharing

spec fn covers(scope: Scope, next: Entry) -> Bool {
  is_of_kind = match scope.activity {
    :purchases => next.event is :purchase(_)
    :batches => next.event is :batch(_)
    :sales => next.event is :sale(_, _)
  }

  is_from_elsewhere = scope.source is some(source)
    and next.event is :purchase(purchase)
    and purchase.source.key != source.key
  is_of_kind
    and scope.first_day <= next.date <= scope.last_day
    and not is_from_elsewhere
    and (scope.lots.is_empty() or any key, _ in scope.lots { has_lot(next, key) })
}

// Whether an entry buys, makes or sells a lot.
spec fn has_lot(next: Entry, key: Text) -> Bool {
  if next.event is :batch(batch) {
    return any output in batch.outputs {
      output.destination is :stock(name, form) and form is not :bin and name.key == key
    }
  }

  (next.event is :purchase(purchase) and purchase.name.key == key)
    or (next.event is :sale(draw, _) and draw.name.key == key)
}

spec fn own_figure(next: Entry) -> Int {
  if next.event is :purchase(purchase) { return purchase.weight }
  if next.event is :sale(_, received) { return received }
  if next.event is :batch(_) { next.effort.seconds } else { 0 }
}

// Whether these are the positions of just the covered entries, each once and in the order taken.
spec fn lists_covered(positions: [Size], entries: [Entry], scope: Scope) -> Bool {
  is_rising(positions)
    and (every at in positions { at < entries.size and covers(scope, entries[at]) })
    and every at in 0..entries.size {
      if covers(scope, entries[at]) { positions.has(at) }
    }
}

// Whether any share covers this entry.
pub spec fn is_covered(next: Entry, entries: [Entry]) -> Bool {
  any share in entries { share.event is :share(scope) and covers(scope, next) }
}

pub spec fn keeps_what_it_should(share: Entry, kept: Effort, entries: [Entry]) -> Bool {
  :share(scope) = share.event else return true
  if any next in entries { covers(scope, next) } { kept == Effort {} } else { kept == share.effort }
}

pub spec fn is_in_order(entries: [Entry]) -> Bool {
  every j in 0..entries.size {
    every i in 0..j { entries[i].date <= entries[j].date }
  }
}

spec fn is_rising(positions: [Size]) -> Bool {
  every j in 0..positions.size {
    every i in 0..j { positions[i] < positions[j] }
  }
}
