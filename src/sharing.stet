// Spreads each share's money and time over the entries that it covers.
import time
import ./entry { Activity, Entry, Mention, Scope }
import ./holding { Effort }
import ./parts
import ./refusal { Refusal, Refused }
import ./units { Amount }

// A share as it was written, and how many entries it covers.
pub data SharedCost { date: time.Date, effort: Effort, scope: Scope, covered: Size }

// `efforts` has what each entry bears, which is its own and its parts of any shares. A share itself
// is left with none, unless it covers nothing.
pub data Spread { efforts: List<Effort>, shares: List<SharedCost> }

// A `for` line whose lot no covered entry buys, makes or sells.
pub data StrayLot { file: Size, activity: Activity, mention: Mention }

pub fn StrayLot.message(self) -> Text {
  "no {@activity.singular} that this share covers {@activity.verb} \"{@mention.name.text}\""
}

// `entries` has to be in the order that they're taken.
pub fn spread(entries: [Entry]) -> Spread {
  // As with any mistake, the one that's reported is the first in the files.
  strays = entries.filter_map(each => stray_lot(entries, each))
  if strays.min_by(stray => (stray.file, stray.mention.line)) is some(first) { fail first }

  var efforts = entries.map(each => each.effort), shares = List<SharedCost>()
  for at, share in entries {
    :share(scope) = share.event else continue
    covered = covered_by(entries, scope)
    shares.push(SharedCost { date: share.date, effort: share.effort, scope, covered: covered.size })
    if covered.is_empty() { continue }
    hand_out(edit efforts, share, covered, covered.map(each => figure(entries[each])))
    efforts[at] = Effort {}
  }

  Spread { efforts, shares }
}

fn stray_lot(entries: [Entry], share: Entry) -> StrayLot? {
  :share(scope) = share.event else return none
  if scope.lots.is_empty() { return none }
  var found = Set<Text>()
  for at in covered_by(entries, scope) {
    for key in lots_of(entries[at]) { found.add(key) }
  }

  for key, mention in scope.lots {
    if not found.has(key) {
      return StrayLot { file: share.file, activity: scope.activity, mention }
    }
  }

  none
}

// Returns the positions of the entries that are covered.
fn covered_by(entries: [Entry], scope: Scope) -> List<Size> {
  start = entries.partition_point(each => each.date < scope.first_day)
  end = entries.partition_point(each => each.date <= scope.last_day)
  var covered = List<Size>()
  for at in start..end {
    if fits(entries[at], scope) { covered.push(at) }
  }

  covered
}

// Whether an entry is one that the share is for, leaving its date aside.
fn fits(next: Entry, scope: Scope) -> Bool {
  is_right_kind = match (scope.activity, next.event) {
    (:purchases, :purchase(purchase)) => {
      if scope.source is some(source) { source.key == purchase.source.key } else { true }
    }
    (:batches, :batch(_)) | (:sales, :sale(_, _)) => true
    else => false
  }

  is_right_kind and (scope.lots.is_empty() or lots_of(next).any(key => scope.lots.has(key)))
}

// The keys of the lots that an entry buys, makes or sells. Adding scraps to a bin isn't making it.
fn lots_of(next: Entry) -> List<Str> {
  match next.event {
    :purchase(purchase) => [purchase.name.key]
    :batch(batch) => batch.outputs.filter_map(output => {
      if output.destination is :stock(name, :loose | :yarn(_)) { name.key[..] } else { none }
    })
    :sale(draw, _) => [draw.name.key]
    :discard(_) | :share(_) => []
  }
}

// What an entry shares by. A batch's hours are those on its own lines.
fn figure(next: Entry) -> Amount {
  match next.event {
    :purchase(purchase) => purchase.weight
    :batch(_) => next.effort.seconds
    :sale(_, price) => price
    :discard(_) | :share(_) => 0
  }
}

fn hand_out(edit efforts: List<Effort>, share: Entry, covered: [Size], figures: [Amount]) {
  cents = parts.divide(share.effort.cents, figures)
  seconds = parts.divide(share.effort.seconds, figures)
  for done, at in covered {
    efforts[at] = efforts[at].plus(Effort { cents: cents[done], seconds: seconds[done] })
      else fail Refused {
        file: share.file,
        refusal: Refusal { line: share.line, reason: :total_too_large },
      }
  }
}
