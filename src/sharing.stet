// Spreads each share's money and time over the entries that it covers.
part coverage

import time
import ./entry { Activity, Entry, Mention, Scope }
import ./holding { Effort }
import ./parts { is_fair }
import ./refusal { Refusal, Refused }
import ./units { Amount }

// A share as it was written, and how many entries it covers.
pub data SharedCost { date: time.Date, effort: Effort, scope: Scope, covered: Size }

// `efforts` has what each entry bears, which is its own and its parts of any shares. A share itself
// is left with none, unless it covers nothing.
pub data Spread { efforts: List<Effort>, shares: List<SharedCost> }

// A `for` line whose lot no covered entry buys, makes or sells.
pub data StrayLot { file: Size, activity: Activity, mention: Mention }

pub fn StrayLot.message(self) -> Text {
  "no {@activity.singular} that this share covers {@activity.verb} \"{@mention.name.text}\""
}

pub fn spread(entries: [Entry]) -> Spread {
  proved require is_in_order(entries)

  // No cent and no second is lost, or counted twice.
  claim if succeeds { result.efforts.size == entries.size }
  claim if succeeds {
    result.efforts.sum(each => each.cents) == entries.sum(each => each.effort.cents)
  }

  claim if succeeds {
    result.efforts.sum(each => each.seconds) == entries.sum(each => each.effort.seconds)
  }

  // An entry that no share covers bears just its own effort.
  claim if succeeds {
    every at, next in entries {
      if next.event is not :share(_) and not is_covered(next, entries) {
        result.efforts[at] == next.effort
      }
    }
  }

  // A share keeps all of its effort if it covers nothing, and otherwise none.
  claim if succeeds {
    every at, share in entries { keeps_what_it_should(share, result.efforts[at], entries) }
  }

  // As with any mistake, the one that's reported is the first in the files.
  strays = entries.filter_map(each => stray_lot(entries, each))
  if strays.min_by(stray => (stray.file, stray.mention.line)) is some(first) { fail first }

  var efforts = entries.map(each => each.effort), shares = List<SharedCost>()
  for at, share in entries {
    invariant efforts.size == entries.size
    invariant efforts.sum(each => each.cents) == entries.sum(each => each.effort.cents)
    invariant efforts.sum(each => each.seconds) == entries.sum(each => each.effort.seconds)
    invariant every other, next in entries {
      if next.event is not :share(_) and not is_covered(next, entries) {
        efforts[other] == next.effort
      }
    }

    invariant every other in 0..at {
      keeps_what_it_should(entries[other], efforts[other], entries)
    }

    invariant every other in at..entries.size {
      if entries[other].event is :share(_) { efforts[other] == entries[other].effort }
    }

    :share(scope) = share.event else continue
    covered = covered_by(entries, scope)
    shares.push(SharedCost { date: share.date, effort: share.effort, scope, covered: covered.size })
    if covered.is_empty() { continue }
    hand_out(edit efforts, entries, share, covered)
    efforts[at] = Effort {}
  }

  Spread { efforts, shares }
}

fn stray_lot(entries: [Entry], share: Entry) -> StrayLot? {
  proved require is_in_order(entries)

  :share(scope) = share.event else return none
  if scope.lots.is_empty() { return none }
  var found = Set<Text>()
  for at in covered_by(entries, scope) {
    for key in lots_of(entries[at]) { found.add(key) }
  }

  for key, mention in scope.lots {
    if not found.has(key) {
      return StrayLot { file: share.file, activity: scope.activity, mention }
    }
  }

  none
}

// Returns the positions of the entries that are covered.
fn covered_by(entries: [Entry], scope: Scope) -> List<Size> {
  proved require is_in_order(entries)
  claim lists_covered(result, entries, scope)

  start = entries.partition_point(each => each.date < scope.first_day)
  end = entries.partition_point(each => each.date <= scope.last_day)
  var covered = List<Size>()
  for at in start..end {
    invariant every each in covered { start <= each < at and covers(scope, entries[each]) }
    invariant every each in start..at {
      if covers(scope, entries[each]) { covered.has(each) }
    }

    invariant is_rising(covered)

    if fits(entries[at], scope) { covered.push(at) }
  }

  covered
}

// Whether an entry is one that the share is for, leaving its date aside.
fn fits(next: Entry, scope: Scope) -> Bool {
  claim if scope.first_day <= next.date <= scope.last_day { result == covers(scope, next) }

  is_right_kind = match (scope.activity, next.event) {
    (:purchases, :purchase(purchase)) => {
      if scope.source is some(source) { source.key == purchase.source.key } else { true }
    }
    (:batches, :batch(_)) | (:sales, :sale(_, _)) => true
    else => false
  }

  is_right_kind and (scope.lots.is_empty() or lots_of(next).any(key => scope.lots.has(key)))
}

// The keys of the lots that an entry buys, makes or sells. Adding scraps to a bin isn't making it.
fn lots_of(next: Entry) -> List<Str> {
  claim every key: Text { result.has(key) == has_lot(next, key) }

  match next.event {
    :purchase(purchase) => [purchase.name.key]
    :batch(batch) => batch.outputs.filter_map(output => {
      if output.destination is :stock(name, :loose | :yarn(_)) { name.key[..] } else { none }
    })
    :sale(draw, _) => [draw.name.key]
    :discard(_) | :share(_) => []
  }
}

// What an entry shares by. A batch's hours are those on its own lines.
fn figure(next: Entry) -> Amount {
  claim result == own_figure(next)

  match next.event {
    :purchase(purchase) => purchase.weight
    :batch(_) => next.effort.seconds
    :sale(_, price) => price
    :discard(_) | :share(_) => 0
  }
}

// Adds one share's parts to the entries that it covers.
fn hand_out(edit efforts: List<Effort>, entries: [Entry], share: Entry, covered: [Size]) {
  proved require efforts.size == entries.size and covered.size >= 1
  proved require share.event is :share(scope) and lists_covered(covered, entries, scope)
  claim efforts.size == entries.size

  // The parts add up to exactly the share's money and time.
  claim if succeeds {
    efforts.sum(each => each.cents) == (old efforts).sum(each => each.cents) + share.effort.cents
  }

  claim if succeeds {
    efforts.sum(each => each.seconds)
      == (old efforts).sum(each => each.seconds) + share.effort.seconds
  }

  // Each is less than a cent, and a second, from its exact part, and no other entry gets any.
  spec whole = covered.sum(at => own_figure(entries[at]))
  claim if succeeds {
    every at in covered {
      is_fair(
        efforts[at].cents - (old efforts)[at].cents,
        share.effort.cents,
        own_figure(entries[at]),
        whole,
        covered.size,
      )
        and is_fair(
          efforts[at].seconds - (old efforts)[at].seconds,
          share.effort.seconds,
          own_figure(entries[at]),
          whole,
          covered.size,
        )
    }
  }

  claim every at in 0..entries.size { covered.has(at) or efforts[at] == (old efforts)[at] }

  figures = covered.map(at => figure(entries[at]))
  cents = parts.divide(share.effort.cents, figures)
  seconds = parts.divide(share.effort.seconds, figures)
  for done, at in covered {
    invariant efforts.sum(each => each.cents)
      == (old efforts).sum(each => each.cents) + cents[..done].sum()

    // The time adds up just as the money does.
    invariant efforts.sum(each => each.seconds)
      == (old efforts).sum(each => each.seconds) + seconds[..done].sum()
    invariant every rank in 0..done {
      efforts[covered[rank]].cents == (old efforts)[covered[rank]].cents + cents[rank]
        and efforts[covered[rank]].seconds == (old efforts)[covered[rank]].seconds + seconds[rank]
    }

    invariant every other in 0..entries.size {
      covered[..done].has(other) or efforts[other] == (old efforts)[other]
    }

    efforts[at] = efforts[at].checked_plus(Effort { cents: cents[done], seconds: seconds[done] })
      else fail Refused {
        file: share.file,
        refusal: Refusal { line: share.line, reason: :total_too_large },
      }
  }
}
