// Lays the books out for the spinner to read.
import unicode
import ./books { Books }
import ./content { Spellings }
import ./holding { Effort }
import ./label { Label }
import ./label_text
import ./payback { paybacks }
import ./pricing { cost_per_skein, true_cost }
import ./sales { Sale }
import ./units { Cents, Milligrams, hours_text, money_text, weight_text, whole_grams }
import ./yarn { Yarn }

pub fn report(played: Books, hourly_rate: Cents?) -> Text {
  yarns = played.yarns.map((_, yarn) => yarn_text(yarn, hourly_rate, played.spellings))
  var sections: List<Text> = [
    section("YARNS", yarns.join("\n")),
    section("SOURCES", sources_text(played, hourly_rate)),
    section("STOCK", stock_text(played)),
  ]

  if not played.shares.is_empty() { sections.push(section("SHARED COSTS", shares_text(played))) }
  sections.push(section("WHERE THE MONEY WENT", money_went_text(played)))
  sections.join("\n")
}

fn section(title: Str, body: Str) -> Text {
  "{title}\n\n{if body.is_empty() { "None.\n" } else { body }}"
}

fn yarn_text(yarn: Yarn, hourly_rate: Cents?, spellings: Spellings) -> Text {
  var rows: List<List<Text>> = [
    ["  Cost per skein", skein_cost_text(yarn, hourly_rate)],
    ["  Label", label_text.fibers(yarn.label, spellings)],
  ]

  if label_text.ranges(yarn.label, spellings) is some(ranges) {
    rows.push(["  Fiber ranges", ranges])
  }

  rows.push(["  Recycled", label_text.recycled(yarn.label)])
  if yarn.sale.skeins > 0 { rows.push(["  Sold", sale_text(yarn.sale, hourly_rate)]) }
  size = "{yarn.skeins.with_noun("skein", "skeins")}, {weight_text(yarn.weight)} in all"
  "{yarn.name.text} ({yarn.date}): {size}\n{unicode.format_table(rows, [])}"
}

fn skein_cost_text(yarn: Yarn, hourly_rate: Cents?) -> Text {
  cost = cost_per_skein(yarn.cost, yarn.skeins, hourly_rate else 0)
  paid = money_text(cost.paid)
  hours = hours_text(cost.seconds)
  if hourly_rate is none { return "{paid} paid, and {hours} hours that have no rate" }
  labor = money_text(cost.labor)
  "{money_text(cost.paid + cost.labor)} ({paid} paid, and {labor} for {hours} hours)"
}

fn sale_text(sale: Sale, hourly_rate: Cents?) -> Text {
  gain = sale.received - true_cost(sale.cost(), hourly_rate else 0)
  outcome = if gain < 0 { "{money_text(-gain)} below" } else { "{money_text(gain)} above" }
  "{sale.skeins.with_noun("skein", "skeins")} for {money_text(sale.received)}, {outcome} cost"
}

fn sources_text(played: Books, hourly_rate: Cents?) -> Text {
  sources = paybacks(played, hourly_rate)
  if sources.is_empty() { return "" }

  var rows: List<List<Text>> = [
    ["Source", "Bought", "Sold", "Received", "Cost", "Hours", "Per hour", "Verdict"],
  ]

  for each in sources {
    rows.push([
      each.source.name.text,
      grams_text(each.source.bought),
      grams_text(each.sold),
      money_text(each.received),
      money_text(each.cost.cents),
      hours_text(each.cost.seconds),
      each.per_hour().map(earned => money_text(earned)) else "-",
      each.verdict(hourly_rate).text,
    ])
  }

  columns = unicode.format_table(rows, [:left, :right, :right, :right, :right, :right, :right])
  rate = if hourly_rate is some(cents) {
    "Your rate is {money_text(cents)} an hour."
  } else {
    "Add a line such as \"rate 15.00\" to see which sources repay your time."
  }

  "{columns}\nCost and hours are for what was sold or written off.\n{rate}\n"
}

// A source's part of a blend is worked out and not weighed, so whole grams are enough.
fn grams_text(weight: Milligrams) -> Text { "{whole_grams(weight)}g" }

fn stock_text(played: Books) -> Text {
  if played.stock.lots.is_empty() { return "" }
  var rows: List<List<Text>> = [["Lot", "Skeins", "Weight", "Paid", "Hours", "Recycled", "Fiber"]]
  for lot in played.stock.lots.values().sorted_by(lot => lot.name.key) {
    held = lot.material.holding
    figures = Label(lot.material.content)
    rows.push([
      lot.name.text,
      if lot.form is :yarn(skeins) { "{skeins}" } else { "" },
      weight_text(held.weight.total),
      money_text(held.cents.total),
      hours_text(held.seconds.total),
      "{figures.recycled}%",
      label_text.fibers(figures, played.spellings),
    ])
  }

  unicode.format_table(rows, [:left, :right, :right, :right, :right, :right])
}

fn shares_text(played: Books) -> Text {
  var rows: List<List<Text>> = [["Date", "Paid", "Hours", "Shared among"]]
  for share in played.shares {
    activity = share.scope.activity
    rows.push([
      "{share.date}",
      money_text(share.effort.cents),
      hours_text(share.effort.seconds),
      if share.covered == 0 {
        "nothing, so written off"
      } else {
        share.covered.with_noun(activity.singular, activity.name)
      },
    ])
  }

  unicode.format_table(rows, [:left, :right, :right])
}

fn money_went_text(played: Books) -> Text {
  totals = played.totals
  rows: List<List<Text>> = [
    ["", "Paid", "Hours"],
    account_row("In stock", played.stock.holding().effort()),
    account_row("Sold", played.sold.cost()),
    account_row("Written off", played.waste.effort()),
    ["Total", money_text(totals.spent), hours_text(totals.worked)],
  ]

  columns = unicode.format_table(rows, [:left, :right, :right])
  "{columns}\nSales brought in {money_text(totals.received)}.\n"
}

fn account_row(title: Str, effort: Effort) -> List<Text> {
  [title, money_text(effort.cents), hours_text(effort.seconds)]
}
