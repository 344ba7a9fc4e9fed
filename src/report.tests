// Tries the report on the notebooks that the model generates.
import ./helpers { books_of, lines_of, report_of }
import ./label { GroupLimit }
import ./model { Model, Sharing, Sharings, Steps, grams, model_of, model_with_shares }
import ./refusal

test "the report agrees with the model, with shares and without" (
  steps: Steps,
  rate: u16?,
  first: Sharing,
  more: Sharings,
) {
  for model in [model_of(steps, rate), model_with_shares(steps, rate, [first] + more)] {
    expect lines_of(model.text).filter(line => not line.is_empty()) == model.report_lines()
  }
}

test "the yarns in notes with a group line agree with the model" (
  steps: Steps,
  rate: u16?,
  limit: GroupLimit,
) {
  model = model_of(steps, rate)
  lines = lines_of("{model.text}group under {limit}%").filter(line => not line.is_empty())
  expect lines.split_where(line => line is "YARNS" | "SOURCES")[1] == model.yarn_lines(limit)
}

test "grouping changes nothing but the Label lines" (
  steps: Steps,
  rate: u16?,
  shares: Sharings,
  limit: GroupLimit,
) {
  notes = model_with_shares(steps, rate, shares).text
  plain = report_of(notes).lines()
  grouped = report_of("group under {limit}%\n{notes}").lines()
  expect grouped.size == plain.size
  for at, line in plain {
    if line.starts_with("  Label  ") {
      expect grouped[at].starts_with("  Label  ")
    } else {
      expect grouped[at] == line
    }
  }
}

// All of the books' weights and labels, and none of their money or time.
fn weights_and_labels(text: Str) -> List<Text> {
  played = books_of(text)
  yarns = played.yarns.map((key, yarn) => "{key} {yarn.weight} {yarn.skeins} {yarn.label}")
  lots = played.stock.lots.map(
    (key, lot) => "{key} {lot.material.weight()} {lot.form} {Label(lot.material.content)}"
  )
  sold = played.sold.earnings(played.yarns).outlay
  sources = played.sources.map(
    (key, source) => "{source} {sold.weight.from(key)} {played.waste.weight.from(key)}"
  )
  yarns + lots + sources
}

test "shares change no weight and no label" (steps: Steps, shares: Sharings) {
  expect weights_and_labels(model_with_shares(steps, none, shares).text)
    == weights_and_labels(model_of(steps, none).text)
}

test "whatever came before, a batch can use all of a lot and no more" (steps: Steps) {
  model = model_of(steps, none)
  for pile in model.piles {
    if pile.skeins > 0 {
      expect not report_of(model.then_using("{pile.skeins} skeins {pile.name}")).is_empty()
      expect reason_for(model.then_using("{pile.skeins + 1} skeins {pile.name}"))
        is :too_many_skeins(_, _, _)
    } else {
      expect not report_of(model.then_using("{grams(pile.weight)} {pile.name}")).is_empty()
      expect reason_for(model.then_using("{grams(pile.weight + 1)} {pile.name}"))
        is :too_much(_, _, _)
    }

    expect reason_for(model.then_using("all {pile.name}\nuse all {pile.name}")) is :not_in_stock(_)
  }
}

fn Model.then_using(self, drawn: Str) -> Text {
  "{@text}2026-02-01 blend\nuse {drawn}\nwaste 0.001g"
}

fn reason_for(text: Str) -> refusal.Reason? {
  _ = report_of(text) catch refusal.Refused(refused) { return refused.refusal.reason }
  none
}
