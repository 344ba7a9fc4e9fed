// What the spinner writes down. Each `line` is kept so that a refusal can point to it.
import time
import unicode
import ./content { Description }
import ./holding { Effort }
import ./units { Cents, Weight }

// `key` is the same however the name is capitalized.
pub data Name { text: Text, key: Text }

pub fn Name.new(text: Str) -> Name { Name { text, key: unicode.name_key(text) } }

pub type Skeins = Int where it >= 1
pub type Quantity = weight(Weight) | skeins(Skeins) | everything

// Something that's taken from stock.
pub data Draw { line: Int, name: Name, quantity: Quantity }

// How a lot is kept. Only a bin can be added to, and only whole skeins can be taken from yarn.
pub type Form = loose | bin | yarn(Skeins)
pub type Destination = stock(Name, Form) | waste
pub data Output { line: Int, weight: Weight, destination: Destination }

pub data Purchase { name: Name, source: Name, weight: Weight, description: Description }

// Unraveling, blending, spinning and dyeing are all batches.
pub data Batch { draws: List<Draw>, outputs: List<Output> }
  where draws.size >= 1 and outputs.size >= 1

// The kinds of entry that can share a cost.
pub table Activity | singular: Str | verb: Str {
  purchases        | "purchase"    | "buys"
  batches          | "batch"       | "makes"
  sales            | "sale"        | "sells"
}

// A share's `for` line.
pub data Mention { line: Int, name: Name }

// Which entries a share covers. Both days are included. `lots` has the first mention of each, by
// its key, and with none any lot will do.
pub data Scope {
  activity: Activity,
  first_day: time.Date,
  last_day: time.Date,
  source: Name? = none,
  lots: Map<Text, Mention> = Map(),
}

pub type Event =
  | purchase(Purchase)
  | batch(Batch)
  | sale(Draw, Cents)
  | discard(Draw)
  | share(Scope)

// `file` is a position in the list of files that were read.
pub data Entry { file: Size, line: Int, date: time.Date, effort: Effort, event: Event }
