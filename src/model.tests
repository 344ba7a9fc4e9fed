// A plain model of the spinner's shelf. It writes a notebook from generated steps, and works out
// the report on it without calling any of the program's code.
import big { Nat }
import ./entry { Activity }

pub type Garment = labeled | unlabeled | mill_end | new_wool | mystery | tweed

// Returns what the spinner writes of a purchase, and the percentages that it stands for. "surely"
// and "possibly" are the ends of its recycled share.
fn Garment.details(self) -> (Text, List<(Text, Int)>) {
  match self {
    :labeled => (
      "from A\nfiber 80% wool, 20% nylon\nrecycled yes",
      [("wool", 80), ("nylon", 20), ("surely", 100), ("possibly", 100)],
    )
    :unlabeled => ("from A\nrecycled yes", [("unknown", 100), ("surely", 100), ("possibly", 100)])
    :mill_end => (
      "from B\nfiber 75% silk, 25% unknown\nrecycled 30-60%",
      [("silk", 75), ("unknown", 25), ("surely", 30), ("possibly", 60)],
    )
    :new_wool => ("from C\nfiber 100% wool\nrecycled no", [("wool", 100)])
    :mystery => ("", [("unknown", 100), ("possibly", 100)])
    :tweed => (
      "from B\nfiber 33% wool, 33% alpaca, 33% silk, 1% nylon\nrecycled 7%",
      [("wool", 33), ("alpaca", 33), ("silk", 33), ("nylon", 1), ("surely", 7), ("possibly", 7)],
    )
  }
}

const fiber_names: List<Text> = ["alpaca", "nylon", "silk", "wool"]

// A lot, counted back from the newest, and how many grams or skeins of it. None means all of it.
pub data Pick { lot: u8, amount: u8? }

pub data Work { cents: u16, minutes: u8 }

// What comes out of a batch. With no skeins, what it makes is loose.
pub data Yield { lost: u8, scrap: u8, waste: u8, skeins: u8 }

pub type Step =
  | buy(Garment, grams: u8, Work)
  | spin(Pick, Pick, Yield, Work)
  | sell(Pick, price: u16, Work)
  | discard(Pick, Work)

pub type Steps = List<Step> where it.size <= 16

// The weight is in milligrams. Each of the `parts` is over `whole`.
pub data Pile {
  name: Text = "",
  skeins: Int = 0,
  weight: Int = 0,
  cents: Int = 0,
  seconds: Int = 0,
  parts: Map<Text, Nat>,
  whole: Nat,
  from: Origins,
}

// How much of a pile's weight, money and time each source accounts for.
pub type BySource = Map<Text, Int>
pub data Origins { weight: BySource, cents: BySource = Map(), seconds: BySource = Map() }

// Divides an amount in the proportions of `like`. It's the running total that's rounded.
fn divided(amount: Int, like: BySource) -> BySource {
  var parts = Map<Text, Int>(), counted = 0
  if amount == 0 { return parts }
  for source, own in like {
    counted += own
    part = nearest(amount * counted, like.values().sum()) - parts.values().sum()
    if part > 0 { parts[source] = part }
  }

  parts
}

fn taken_from(edit all: BySource, amount: Int) -> BySource {
  parts = divided(amount, all)
  for source, part in parts { all[source] -= part }
  parts
}

fn joined(take all: BySource, more: BySource) -> BySource {
  for source, part in more {
    if part > 0 { all.get_or_insert(source, 0) += part }
  }

  all
}

fn nat(number: Int) -> Nat { Nat.from_u64(u64(number)) }

fn divide(a: Nat, b: Nat) -> big.NatDivision { a.div_rem(b) else panic("b isn't zero") }

fn nearest(dividend: Int, divisor: Int) -> Int { (2 * dividend + divisor) / (2 * divisor) }

fn Pile.cut(edit self, weight: Int) -> Pile {
  cents = nearest(@cents * weight, @weight)
  seconds = nearest(@seconds * weight, @weight)
  @weight -= weight
  @cents -= cents
  @seconds -= seconds
  from = Origins {
    weight: taken_from(edit @from.weight, weight),
    cents: taken_from(edit @from.cents, cents),
    seconds: taken_from(edit @from.seconds, seconds),
  }

  Pile { ..self, skeins: 0, weight, cents, seconds, from }
}

fn Pile.part(self, name: Str) -> Nat { @parts.get(name) else nat(0) }

fn Pile.plus(self, other: Pile) -> Pile {
  var parts = Map<Text, Nat>()
  var whole = @whole.mul(other.whole).mul(nat(@weight + other.weight)), divisor = copy whole
  for name in @parts.keys() + other.parts.keys() {
    mine = @part(name).mul(other.whole).mul(nat(@weight))
    parts[name] = mine.add(other.part(name).mul(@whole).mul(nat(other.weight)))
    divisor = divisor.gcd(parts[name])
  }

  Pile {
    name: @name,
    weight: @weight + other.weight,
    cents: @cents + other.cents,
    seconds: @seconds + other.seconds,
    parts: Map.of_pairs(parts.map((name, part) => (name, divide(part, divisor).quotient))),
    whole: divide(whole, divisor).quotient,
    from: Origins {
      weight: joined(@from.weight, other.from.weight),
      cents: joined(@from.cents, other.from.cents),
      seconds: joined(@from.seconds, other.from.seconds),
    },
  }
}

// Returns the sum of some parts, in steps of `1 / scale`, rounded down and rounded up.
fn Pile.bounds(self, names: [Str], scale: Int) -> (Int, Int) {
  var part = nat(0)
  for name in names { part = part.add(@part(name)) }
  division = divide(part.mul(nat(scale)), @whole)
  down = Int(division.quotient.to_u64() else panic("it's a proportion"))
  (down, if division.remainder.is_zero() { down } else { down + 1 })
}

fn Pile.billionths(self, fiber: Str) -> Int { @bounds([fiber], 1_000_000_000).0 }

fn Pile.fibers(self) -> List<Text> {
  fiber_names.filter(name => @parts.has(name)).sorted_by(name => -@billionths(name))
}

// Hands out one point at a time, to the fiber that's the furthest below its proportion.
fn Pile.percents(self, fibers: [Text]) -> Map<Text, Int> {
  names = fibers.sorted().sorted_by(name => -@billionths(name))
  var percents = Map.of(names, name => (name, @bounds([name], 100).0))
  while percents.values().sum() + @bounds(["unknown"], 100).1 < 100 {
    var best = -1, most = -1
    for at, name in names {
      short = @billionths(name) - percents[name] * 10_000_000
      if percents[name] < @bounds([name], 100).1 and short > most { (best, most) = (at, short) }
    }

    percents[names[best]] += 1
  }

  percents
}

fn Pile.label(self, group_under: Int = 0) -> Text {
  var names = @fibers(), percents = @percents(names)
  small = names.filter(name => percents[name] < group_under)
  if small.size > 1 {
    names.retain(name => not small.has(name))
    var merged = copy self
    for name in small {
      merged.parts["other fibers"] = merged.part("other fibers").add(@part(name))
    }

    sum = small.sum(name => percents[name])
    (least, most) = merged.bounds(["other fibers"], 100)
    percents["other fibers"] = sum
    if sum != least and sum != most { percents = merged.percents(names + ["other fibers"]) }
  }

  percents["unknown fiber"] = @bounds(["unknown"], 100).1
  if percents["unknown fiber"] > 0 { names.push("unknown fiber") }
  if small.size > 1 { names.push("other fibers") }
  names
    .map(name => if percents[name] == 0 { "<1% {name}" } else { "{percents[name]}% {name}" })
    .join(", ")
}

fn Pile.content_lines(self, group_under: Int) -> List<Text> {
  var lines: List<Text> = ["Label {@label(group_under)}"]
  ranges = @fibers().map(name => {
    "{name} {tenths(@bounds([name], 1000).0)}-{tenths(@bounds([name, "unknown"], 1000).1)}%"
  })

  if @parts.has("unknown") and ranges.size > 0 { lines.push("Fiber ranges {ranges.join(", ")}") }
  (least, most) = (@bounds(["surely"], 100).0, @bounds(["possibly"], 100).1)
  figure = if least == most { "{least}%" } else { "at least {least}% (at most {most}%)" }
  lines + ["Recycled {figure}"]
}

// `drawn` is what came off the shelf, and `piece` is that with the sale's fees and hours.
pub data Sale { drawn: Pile, piece: Pile, price: Int }

// What a share goes by in an entry. A discard has no activity.
pub data Noted { activity: Activity?, figure: Int = 0, source: Text = "", lot: Text = "" }

// `yarns` has each yarn as it was made, and `piles` has what's on the shelf now. `extra_cents` and
// `extra_seconds` have each entry's parts of the shares, by its position in `noted`.
pub data Model {
  text: Text = "",
  rate: Int? = none,
  piles: List<Pile> = [],
  yarns: List<Pile> = [],
  sales: List<Sale> = [],
  wasted: List<Pile> = [],
  bought: BySource = Map(),
  spent: Int = 0,
  worked: Int = 0,
  noted: List<Noted> = [],
  extra_cents: Map<Int, Int> = Map(),
  extra_seconds: Map<Int, Int> = Map(),
  share_rows: List<Text> = [],
}

// There are four entries a day.
fn day_of(position: Int) -> Int { 1 + position / 4 }

fn date_on(day: Int) -> Text { "2026-01-{day.zero_pad(2)}" }

fn Model.today(self) -> Text { date_on(day_of(@noted.size)) }

pub fn Work.written(self) -> Text {
  minutes = Int(@minutes)
  "paid {dollars(@cents)}\nhours {minutes / 60}:{(minutes % 60).zero_pad(2)}\n"
}

fn Model.charge(edit self, take pile: Pile, work: Work) -> Pile {
  @text.add(work.written())
  cents = Int(work.cents) + (@extra_cents.get(@noted.size) else 0)
  seconds = Int(work.minutes) * 60 + (@extra_seconds.get(@noted.size) else 0)
  @spent += cents
  @worked += seconds
  pile.cents += cents
  pile.seconds += seconds
  pile.from.cents = joined(pile.from.cents, divided(cents, pile.from.weight))
  pile.from.seconds = joined(pile.from.seconds, divided(seconds, pile.from.weight))
  pile
}

fn Model.buy(edit self, garment: Garment, weight: Int, work: Work) {
  name = "lot {@text.size}"
  (details, percentages) = garment.details()
  @text.add("{@today()} buy {grams(weight)} {name}\n")
  if not details.is_empty() { @text.add("{details}\n") }
  parts = Map.of(percentages, ((part, percent)) => (part, nat(percent)))
  source = if details.starts_with("from ") { details[5..6] } else { name[..] }
  @bought.get_or_insert(source, 0) += weight
  from = Origins { weight: Map.of_pairs([(source, weight)]) }
  pile = @charge(Pile { name, weight, parts, whole: nat(100), from }, work)
  @piles.push(pile)
  @noted.push(Noted { activity: :purchases, figure: weight, source, lot: name })
}

// Takes from one of the piles, and writes the line that says so.
fn Model.draw(edit self, verb: Str, pick: Pick) -> Pile {
  edit pile = @piles[@piles.size - 1 - Int(pick.lot) % @piles.size]
  var weight = pile.weight, skeins = pile.skeins, quantity = "all"
  if pick.amount is some(amount) {
    if pile.skeins > 0 {
      skeins = 1 + Int(amount) % pile.skeins
      weight = pile.weight * skeins / pile.skeins
      quantity = skeins.with_noun("skein", "skeins")
    } else {
      weight = min(1000 * (1 + Int(amount) % pile.weight.ceil_div(1000)), pile.weight)
      quantity = grams(weight)
    }
  }

  piece = Pile { ..pile.cut(weight), skeins }
  pile.skeins -= skeins
  @piles.retain(left => left.weight > 0)
  @text.add("{verb} {quantity} {piece.name}\n")
  piece
}

// Whole grams, which leave some of the pile behind.
fn Pile.some_grams(self, amount: u8) -> Int { 1000 * (Int(amount) % @weight.ceil_div(1000)) }

fn Model.spin(edit self, picks: [Pick], yield: Yield, work: Work) {
  @text.add("{@today()} spin\n")
  var pot = @draw("use", picks[0])
  pot = pot.plus(@draw("use", picks[1]))
  pot = @charge(pot, work)
  pot.weight -= pot.some_grams(yield.lost)
  pot.from.weight = divided(pot.weight, pot.from.weight)
  if pot.some_grams(yield.scrap) > 0 {
    piece = Pile { ..pot.cut(pot.some_grams(yield.scrap)), name: "bin" }
    @text.add("scrap {grams(piece.weight)} bin\n")
    if @piles.find_where(pile => pile.name == "bin") is some(at) {
      @piles[at] = @piles[at].plus(piece)
    } else {
      @piles.push(piece)
    }
  }

  if pot.some_grams(yield.waste) > 0 {
    piece = pot.cut(pot.some_grams(yield.waste))
    @text.add("waste {grams(piece.weight)}\n")
    @wasted.push(piece)
  }

  pot.name = "made {@text.size}"
  pot.skeins = min((Int(yield.skeins) + 3) % 8, pot.weight)
  count = if pot.skeins > 0 { ", {pot.skeins.with_noun("skein", "skeins")}" } else { "" }
  @text.add("make {grams(pot.weight)} {pot.name}{count}\n")
  if pot.skeins > 0 { @yarns.push(pot) }
  @piles.push(pot)
  @noted.push(Noted { activity: :batches, figure: Int(work.minutes), lot: pot.name })
}

pub fn model_of(steps: [Step], rate: u16?, take model: Model = Model {}) -> Model {
  model.rate = rate.map(cents => Int(cents))
  if rate is some(cents) { model.text.add("rate {dollars(cents)}\n") }
  for step in steps {
    while model.piles.size < 2 {
      garment = Garment.all[model.text.size % Garment.all.size]
      model.buy(garment, 300_000, Work { cents: 700, minutes: 25 })
    }

    match step {
      :buy(garment, amount, work) => model.buy(garment, 1000 * (Int(amount) + 1), work)
      :spin(a, b, yield, work) => model.spin([a, b], yield, work)
      :sell(pick, price, work) => {
        drawn = model.draw("{model.today()} sell", pick)
        piece = model.charge(drawn, work)
        model.sales.push(Sale { drawn, piece, price })
        model.text.add("received {dollars(price)}\n")
        model.noted.push(Noted { activity: :sales, figure: price, lot: piece.name })
      }
      :discard(pick, work) => {
        drawn = model.draw("{model.today()} discard", pick)
        piece = model.charge(drawn, work)
        model.wasted.push(piece)
        model.noted.push(Noted { activity: none })
      }
    }
  }

  model
}

// A share. Its numbers choose among the days, the sources and the lots that there are.
pub data Sharing {
  activity: Activity,
  day: u8,
  since: u8?,
  source: u8?,
  lots: List<u8>,
  work: Work,
  is_at_top: Bool,
}

pub type Sharings = List<Sharing> where it.size <= 5

// Nothing is ever bought from the last.
const source_names: List<Text> = ["A", "B", "C", "Z"]

// It may be the day after the last entry.
fn Sharing.last_day(self, noted: [Noted]) -> Int { 1 + Int(@day) % (day_of(noted.size) + 1) }

fn Sharing.source_name(self) -> Text? {
  if @activity is :purchases and @source is some(pick) { source_names[Int(pick) % 4] } else { none }
}

// Returns what the spinner writes, and the positions of the entries that it covers.
fn Sharing.resolve(self, noted: [Noted]) -> (Text, List<Int>) {
  last = @last_day(noted)
  first = last - Int(@since else 0) % last
  var text = "{date_on(last)} share {@activity.name}\n{@work.written()}", covered = List<Int>()
  if @since is not none { text.add("since {date_on(first)}\n") }
  if @source_name() is some(name) { text.add("from {name}\n") }
  for at, entry in noted {
    is_from_source = @source_name() is none or @source_name() == entry.source
    if entry.activity == @activity and first <= day_of(at) <= last and is_from_source {
      covered.push(at)
    }
  }

  if covered.is_empty() or @lots.is_empty() { return (text, covered) }
  names = @lots.first_items(3).map(pick => noted[covered[Int(pick) % covered.size]].lot)
  for name in names { text.add("for {name}\n") }
  (text, covered.filter(at => names.has(noted[at].lot)))
}

// Rounds down, and then hands out one unit at a time, to the entry that's furthest below its part.
fn hand_out(edit extra: Map<Int, Int>, amount: Int, covered: [Int], noted: [Noted]) {
  is_equal = covered.all(at => noted[at].figure == 0)
  figures = covered.map(at => if is_equal { 1 } else { noted[at].figure })
  var parts = figures.map(figure => amount * figure / figures.sum())
  while parts.sum() < amount {
    var best = -1, most = 0
    for at, figure in figures {
      short = amount * figure - parts[at] * figures.sum()
      if short > most { (best, most) = (at, short) }
    }

    parts[best] += 1
  }

  for done, at in covered { extra.get_or_insert(at, 0) += parts[done] }
}

fn Model.write_off(edit self, source: Text?, cents: Int, seconds: Int) {
  var from = Origins { weight: Map() }
  if source is some(name) {
    from.cents[name] = cents
    from.seconds[name] = seconds
    if not @bought.has(name) { @bought[name] = 0 }
  }

  @wasted.push(Pile { cents, seconds, parts: Map(), whole: nat(1), from })
  @spent += cents
  @worked += seconds
}

// Plays the steps once to see what each share covers, and again with the parts added by hand.
pub fn model_with_shares(steps: [Step], rate: u16?, shares: [Sharing]) -> Model {
  noted = model_of(steps, rate).noted
  in_order = shares.sorted_by(share => (share.last_day(noted), not share.is_at_top))
  var start = Model {}
  for share in in_order {
    (_, covered) = share.resolve(noted)
    if covered.is_empty() { continue }
    hand_out(edit start.extra_cents, share.work.cents, covered, noted)
    hand_out(edit start.extra_seconds, Int(share.work.minutes) * 60, covered, noted)
  }

  var model = model_of(steps, rate, start)
  for share in in_order {
    count = share.resolve(noted).1.size
    seconds = Int(share.work.minutes) * 60
    if count == 0 {
      model.write_off(share.source_name(), share.work.cents, seconds)
    }

    among = match share.activity {
      _ if count == 0 => "nothing, so written off"
      :purchases => count.with_noun("purchase", "purchases")
      :batches => count.with_noun("batch", "batches")
      :sales => count.with_noun("sale", "sales")
    }

    figures = "{dollars(share.work.cents)} {hours(seconds)}"
    model.share_rows.push("{date_on(share.last_day(noted))} {figures} {among}")
  }

  top = shares.filter(share => share.is_at_top).map(share => share.resolve(noted).0)
  bottom = shares.filter(share => not share.is_at_top).map(share => share.resolve(noted).0)
  model.text = "{top.join("")}{model.text}{bottom.join("")}"
  model
}

fn Model.cost_line(self, yarn: Pile) -> Text {
  paid = nearest(yarn.cents, yarn.skeins)
  time = dollars(nearest(yarn.seconds, 36 * yarn.skeins))
  rate = @rate else return "Cost per skein {dollars(paid)} paid, and {time} hours that have no rate"
  labor = nearest(yarn.seconds * rate, 3600 * yarn.skeins)
  parts = "{dollars(paid)} paid, and {dollars(labor)} for {time} hours"
  "Cost per skein {dollars(paid + labor)} ({parts})"
}

fn Model.sold_line(self, yarn: Pile) -> Text? {
  sales = @sales.filter(sale => sale.piece.name == yarn.name)
  if sales.is_empty() { return none }
  skeins = sales.sum(sale => sale.piece.skeins).with_noun("skein", "skeins")
  received = sales.sum(sale => sale.price)
  labor = nearest(sales.sum(sale => sale.piece.seconds) * (@rate else 0), 3600)
  gain = received - sales.sum(sale => sale.piece.cents) - labor
  side = if gain < 0 { "below" } else { "above" }
  "Sold {skeins} for {dollars(received)}, {dollars(gain.abs())} {side} cost"
}

pub fn Model.yarn_lines(self, group_under: Int = 0) -> List<Text> {
  var lines = List<Text>()
  for yarn in @yarns {
    size = "{yarn.skeins.with_noun("skein", "skeins")}, {grams(yarn.weight)} in all"
    made = @noted.find_where(each => each.lot == yarn.name) else panic("a batch made it")
    lines += ["{yarn.name} ({date_on(day_of(made))}): {size}", @cost_line(yarn)]
    lines += yarn.content_lines(group_under)
    if @sold_line(yarn) is some(line) { lines.push(line) }
  }

  if lines.is_empty() { ["None."] } else { lines }
}

// A source's part of one figure of all the sales. Those of one yarn count as a single sale.
fn Model.part_of_sales(self, source: Str, figure: fn(Sale) -> Int) -> Int {
  var part = 0
  for sale in @sales.filter(sale => sale.piece.skeins == 0) {
    part += divided(figure(sale), sale.piece.from.weight).get(source) else 0
  }

  for yarn in @yarns {
    sales = @sales.filter(sale => sale.piece.name == yarn.name)
    weight = yarn.weight * sales.sum(sale => sale.piece.skeins) / yarn.skeins
    part += divided(sales.sum(figure), divided(weight, yarn.from.weight)).get(source) else 0
  }

  part
}

// Returns the source's place in the table, and its row.
fn Model.source_row(self, source: Str) -> ((Int, Int), Text) {
  gone = @sales.map(sale => sale.drawn) + @wasted
  sold = @sales.sum(sale => sale.piece.from.weight.get(source) else 0)
  received = @part_of_sales(source, sale => sale.price)
  cents = gone.sum(pile => pile.from.cents.get(source) else 0)
    + @part_of_sales(source, sale => sale.piece.cents - sale.drawn.cents)
  seconds = gone.sum(pile => pile.from.seconds.get(source) else 0)
    + @part_of_sales(source, sale => sale.piece.seconds - sale.drawn.seconds)
  is_left = @piles.any(pile => (pile.from.weight.get(source) else 0) > 0)
  margin = received - cents
  (rank, verdict) = match @rate {
    _ if nearest(sold, 1000) == 0 and is_left => (5, "nothing sold yet")
    _ if sold == 0 => (4, "all written off")
    _ if margin < 0 => (3, "loses money")
    some(rate) if margin * 3600 < rate * seconds => (2, "pays less than your rate")
    none => (1, "covers its cost")
    else => (0, "repays the effort")
  }

  earned = if seconds == 0 { margin } else { (margin * 3600).floor_div(seconds) }
  sign = if earned < 0 { "-" } else { "" }
  per_hour = if seconds == 0 { "-" } else { "{sign}{dollars(earned.abs())}" }
  weights = "{nearest(@bought[source], 1000)}g {nearest(sold, 1000)}g"
  figures = "{dollars(received)} {dollars(cents)} {hours(seconds)} {per_hour}"
  ((rank, -earned), "{source} {weights} {figures} {verdict}")
}

fn Model.source_lines(self) -> List<Text> {
  if @bought.is_empty() { return ["None."] }
  var lines: List<Text> = ["Source Bought Sold Received Cost Hours Per hour Verdict"]
  rows = @bought.keys().map(source => @source_row(source))
  lines += rows.sorted_by(row => row.0).map(row => row.1)
  lines.push("Cost and hours are for what was sold or written off.")
  lines.push(match @rate {
    some(rate) => "Your rate is {dollars(rate)} an hour."
    none => `Add a line such as "rate 15.00" to see which sources repay your time.`
  })

  lines
}

fn Model.stock_lines(self) -> List<Text> {
  if @piles.is_empty() { return ["None."] }
  var lines: List<Text> = ["Lot Skeins Weight Paid Hours Recycled Fiber"]
  for pile in @piles.sorted_by(pile => pile.name) {
    skeins = if pile.skeins > 0 { " {pile.skeins}" } else { "" }
    content = "{pile.bounds(["surely"], 100).0}% {pile.label()}"
    lines.push("{pile.name}{skeins} {grams(pile.weight)} {effort_cells([pile])} {content}")
  }

  lines
}

fn Model.money_lines(self) -> List<Text> {
  [
    "Paid Hours",
    "In stock {effort_cells(@piles)}",
    "Sold {effort_cells(@sales.map(sale => sale.piece))}",
    "Written off {effort_cells(@wasted)}",
    "Total {dollars(@spent)} {hours(@worked)}",
    "Sales brought in {dollars(@sales.sum(sale => sale.price))}.",
  ]
}

// Every line of the report that isn't blank, with its words one space apart.
pub fn Model.report_lines(self) -> List<Text> {
  var lines = section("YARNS", @yarn_lines())
  lines += section("SOURCES", @source_lines())
  lines += section("STOCK", @stock_lines())
  if not @share_rows.is_empty() {
    lines += section("SHARED COSTS", ["Date Paid Hours Shared among"]) + @share_rows
  }

  lines + section("WHERE THE MONEY WENT", @money_lines())
}

fn section(title: Text, lines: [Text]) -> List<Text> { [title] + lines }

fn effort_cells(piles: [Pile]) -> Text {
  "{dollars(piles.sum(pile => pile.cents))} {hours(piles.sum(pile => pile.seconds))}"
}

pub fn dollars(cents: Int) -> Text { "{cents / 100}.{(cents % 100).zero_pad(2)}" }

fn tenths(count: Int) -> Text { "{count / 10}.{count % 10}".trim_suffix(".0") }

fn hours(seconds: Int) -> Text { dollars(nearest(seconds, 36)) }

pub fn grams(weight: Int) -> Text {
  var digits = "{weight / 1000}.{(weight % 1000).zero_pad(3)}"
  while digits.ends_with("0") { _ = digits.pop() }
  "{digits.trim_suffix(".")}g"
}
