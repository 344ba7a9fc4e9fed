// Compares the report with a plain model of the spinner's shelf, on generated notebooks.
import big { Integer }
import tasks
import ./notebook { Notebook }
import ./refusal

table Garment | details: Str                           | unknown: Int       | recycled: Int {
  labeled     | "from A\nfiber 80% wool, 20% nylon\nrecycled yes" | 0       | 100
  unlabeled   | "from A\nrecycled yes"                 | 100                | 100
  mill_end    | "from B\nfiber 75% silk, 25% unknown\nrecycled 30-60%" | 25 | 30
  new_wool    | "from C\nfiber 100% wool\nrecycled no" | 0                  | 0
  mystery     | ""                                     | 100                | 0
}

data Pick { lot: u8, grams: u8 }

type Step =
  | buy(Garment, grams: u8, cents: u16)
  | spin(Pick, Pick, lost: u8, scrap: u8, waste: u8, cents: u16)
  | sell(Pick, cents: u16)
  | discard(Pick)

// Fractions are never reduced here, so their length can double with each step.
type Steps = List<Step> where it.size <= 12

// The unknown and the recycled percentage are over `whole`.
data Pile {
  name: Text,
  grams: Int,
  cents: Int,
  unknown: Integer,
  recycled: Integer,
  whole: Integer,
}

fn Pile.cut(edit self, grams: Int) -> Pile {
  cents = (2 * @cents * grams + @grams) / (2 * @grams)
  @grams -= grams
  @cents -= cents
  Pile { ..self, grams, cents }
}

fn Pile.plus(self, other: Pile) -> Pile {
  mine = other.whole.mul_int(@grams)
  theirs = @whole.mul_int(other.grams)
  Pile {
    name: @name,
    grams: @grams + other.grams,
    cents: @cents + other.cents,
    unknown: @unknown.mul(mine).add(other.unknown.mul(theirs)),
    recycled: @recycled.mul(mine).add(other.recycled.mul(theirs)),
    whole: @whole.mul(other.whole).mul_int(@grams + other.grams),
  }
}

fn Pile.percent(self, part: Integer, rounding: Round) -> Int {
  part.div_rounded(@whole, rounding)?.to_int() else panic("it's a percentage")
}

data Model {
  text: Text = "",
  piles: List<Pile> = [],
  yarns: List<Pile> = [],
  spent: Int = 0,
  sold: Int = 0,
  wasted: Int = 0,
}

fn Model.pay(edit self, cents: Int) {
  @text.add("paid {cents / 100}.{(cents % 100).zero_pad(2)}\n")
  @spent += cents
}

fn Model.buy(edit self, garment: Garment, grams: Int, cents: Int) {
  name = "lot {@text.size}"
  @text.add("2026-01-01 buy {grams}g {name}\n{garment.details}\n")
  @pay(cents)
  unknown = Integer.from_int(garment.unknown)
  recycled = Integer.from_int(garment.recycled)
  @piles.push(Pile { name, grams, cents, unknown, recycled, whole: Integer.from_int(1) })
}

// Takes from one of the piles, and writes the line that says so.
fn Model.draw(edit self, verb: Str, pick: Pick) -> Pile {
  index = Int(pick.lot) % @piles.size
  piece = @piles[index].cut(1 + Int(pick.grams) % @piles[index].grams)
  @piles.retain(pile => pile.grams > 0)
  @text.add("{verb} {piece.grams}g {piece.name}\n")
  piece
}

fn Model.spin(edit self, picks: [Pick], lost: Int, scrap: Int, waste: Int, cents: Int) {
  @text.add("2026-01-01 spin\n")
  var pot = @draw("use", picks[0])
  pot = pot.plus(@draw("use", picks[1]))
  @pay(cents)
  pot.cents += cents
  pot.grams -= lost % pot.grams
  if scrap % pot.grams > 0 {
    piece = Pile { ..pot.cut(scrap % pot.grams), name: "bin" }
    @text.add("scrap {piece.grams}g bin\n")
    if @piles.find_where(pile => pile.name == "bin") is some(at) {
      @piles[at] = @piles[at].plus(piece)
    } else {
      @piles.push(piece)
    }
  }

  if waste % pot.grams > 0 {
    piece = pot.cut(waste % pot.grams)
    @text.add("waste {piece.grams}g\n")
    @wasted += piece.cents
  }

  pot.name = "yarn {@yarns.size}"
  @text.add("make {pot.grams}g {pot.name}, 1 skein\n")
  @yarns.push(pot)
}

fn model_of(steps: [Step]) -> Model {
  var model = Model {}
  for step in steps {
    while model.piles.size < 2 { model.buy(Garment.all[model.text.size % 5], 300, 700) }
    match step {
      :buy(garment, grams, cents) => model.buy(garment, Int(grams) + 1, cents)
      :spin(a, b, lost, scrap, waste, cents) => model.spin([a, b], lost, scrap, waste, cents)
      :sell(pick, fee) => {
        model.sold += model.draw("2026-01-01 sell", pick).cents + fee
        model.pay(fee)
        model.text.add("received 9.99\n")
      }
      :discard(pick) => model.wasted += model.draw("2026-01-01 discard", pick).cents
    }
  }

  model
}

fn report_of(text: Str) -> Text {
  var notes = Notebook {}
  notes.add_file(0, text)
  report(books.replay(notes.entries), notes.hourly_rate)
}

// The report's lines, with their words one space apart.
fn lines_of(text: Str) -> List<Text> {
  report_of(text).lines().map(line => line.words().list().join(" "))
}

fn dollars(cents: Int) -> Text { "{cents / 100}.{(cents % 100).zero_pad(2)}" }

test "the report agrees with the model" (steps: Steps) {
  model = model_of(steps)
  lines = lines_of(model.text)
  for yarn in model.yarns {
    at = lines.find("{yarn.name} (2026-01-01): 1 skein, {yarn.grams}g in all")
      else panic("{yarn.name} is missing")
    expect lines[at + 1].starts_with("Cost per skein {dollars(yarn.cents)} paid")

    unknown = yarn.percent(yarn.unknown, :ceiling)
    expect lines[at + 2].ends_with(" {unknown}% unknown fiber") == (unknown > 0)
    expect lines[at + 2].contains("unknown") == (unknown > 0)

    recycled = lines[at..].first_where(line => line.starts_with("Recycled")) else panic("no share")
    expect recycled.replace("at least ", "")
      .starts_with("Recycled {yarn.percent(yarn.recycled, :floor)}%")
  }

  for pile in model.piles {
    recycled = pile.percent(pile.recycled, :floor)
    row = "{pile.name} {pile.grams}g {dollars(pile.cents)} 0.00 {recycled}% "
    expect lines.any(line => line.starts_with(row))
  }

  expect lines.has("In stock {dollars((model.piles + model.yarns).sum(pile => pile.cents))} 0.00")
  expect lines.has("Sold {dollars(model.sold)} 0.00")
  expect lines.has("Written off {dollars(model.wasted)} 0.00")
  expect lines.has("Total {dollars(model.spent)} 0.00")
}

test "whatever came before, a batch can use all of a lot and no more" (steps: Steps) {
  model = model_of(steps)
  for pile in model.piles {
    batch = "{model.text}2026-01-02 blend\nwaste 1g\nuse {pile.grams}"
    expect not report_of("{batch}g {pile.name}").is_empty()
    expect report_of("{batch}.001g {pile.name}") fails books.Refused {
      refusal: refusal.Refusal { reason: :too_much(_, _, _), .. },
      ..,
    }
  }
}

const purchases: [u8] = embed "../example/purchases.txt"
const batches: [u8] = embed "../example/batches.txt"

test "a damaged notebook is reported on or refused, and never crashes" (position: u16, byte: u8?) {
  var input = concat([purchases, batches])
  index = Int(position) % input.size
  if byte is some(new) { input[index] = new } else { input.truncate(index) }
  _ = tasks.isolated(
    limits: tasks.Limits { cpu: :total(1s), memory: 1 << 28 },
    () => report_of(input.utf8_lossy()).size catch _ { 0 },
  )
}

test "the largest amounts are reported in full" {
  most = "92233720368547758.07"
  lines = lines_of("""
    rate {most}
    2026-01-01 buy 9223372036854775.807g Top
      paid {most}
      hours 2562047788015215
    2026-01-01 spin
      use all Top
      make 0.001g Thread, 1 skein
    2026-01-01 sell all Thread
      received {most}
    """)
  expect lines.has("Total {most} 2562047788015215.00")
  expect lines.has(
    "Top 9223372036854776g 0g {most} {most} 2562047788015215.00 0.00 pays less than your rate"
  )
}
