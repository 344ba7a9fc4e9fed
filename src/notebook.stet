// Reads the spinner's files into entries. An entry is a line that starts with a date, and the
// details on the lines below it, as far as a blank line.
import time
import unicode
import ./content { Description, any_percentage }
import ./entry {
  Activity, Batch, Destination, Draw, Entry, Event, Mention, Output, Purchase, Scope,
}
import ./holding { Effort }
import ./label { GroupLimit }
import ./phrases { KnownFibers, Mistake, first_word }
import ./units { Amount, Cents, Weight }

pub data Notebook {
  entries: List<Entry> = [],
  hourly_rate: Cents? = none,
  group_limit: GroupLimit? = none,
}

pub data Unreadable { line: Int, message: Text }

// A line without its comment, and with its words one space apart.
data Line { number: Int, keyword: Text, rest: Text, is_after_blank: Bool }

// A line that belongs to no entry, and is given at most once. Each case is named for its keyword.
table Preference | subject: Str {
  rate           | "the hourly rate"
  group          | "a group line"
}

// Adds one file's entries.
pub fn Notebook.add_file(edit self, file: Size, text: Str) {
  lines = meaningful_lines(text)
  var at = 0
  while at < lines.size {
    first = lines[at]
    if Preference.from_name(first.keyword) is some(preference) {
      @set(preference, first)
      at += 1
    } else {
      details = lines[at + 1..].find_where(starts_something) else (lines.size - at - 1)
      @entries.push(read_entry(file, first, lines[at + 1..][..details]))
      at += 1 + details
    }
  }
}

fn Notebook.set(edit self, preference: Preference, line: Line) {
  if @has(preference) {
    fail line.problem("{preference.subject} has already been given")
  }

  match preference {
    :rate => @hourly_rate = line.parse(phrases.money)
    :group => @group_limit = line.parse(phrases.group_limit)
  }
}

fn Notebook.has(self, preference: Preference) -> Bool {
  match preference {
    :rate => @hourly_rate is not none
    :group => @group_limit is not none
  }
}

fn meaningful_lines(text: Str) -> List<Line> {
  var lines = List<Line>(), is_after_blank = false
  for index, raw in without_invisibles(text).lines() {
    // Names are printed as they're written, so they mustn't be able to drive the terminal.
    if raw.chars.any(char => char != '\t' and char.is_unsafe_to_print()) {
      fail Unreadable { line: index + 1, message: "this line has a control character" }
    }

    // Only a # by itself starts a comment partway along, so that "Sweater #2" can be a name.
    words = unicode.words(raw)
    if words.is_empty() { is_after_blank = true }
    if words.is_empty() or words[0].starts_with("#") { continue }
    end = words.find("#") else words.size
    rest = words[1..end].join(" ")
    lines.push(Line { number: index + 1, keyword: words[0], rest, is_after_blank })
    is_after_blank = false
  }

  lines
}

// Text that's pasted from a web page can have soft hyphens, zero-width spaces and the like. Those
// that are control characters too are left in, to be refused.
fn without_invisibles(text: Str) -> Text {
  if text.is_ascii() { return text }
  var visible = ""
  for char in text.chars {
    if not unicode.is_default_ignorable(char) or char.is_unsafe_to_print() {
      visible.push_char(char)
    }
  }

  visible
}

fn starts_something(line: Line) -> Bool {
  Preference.from_name(line.keyword) is not none or line.keyword[0].is_digit()
}

fn Line.problem(self, message: Str) -> Unreadable { Unreadable { line: @number, message } }

fn Line.parse<T>(self, parser: fn(Str) -> T fails Mistake) -> T {
  parser(@rest) catch mistake { fail @problem(mistake.message) }
}

fn read_entry(file: Size, first: Line, details: [Line]) -> Entry {
  date = time.Date.read(first.keyword)
    else fail first.problem("expected an entry that starts with a date, such as 2026-03-02")

  // This comes first, or an entry that a blank line cut short would be blamed for what it lacks.
  if details.first_where(line => line.is_after_blank) is some(stray) {
    fail stray.problem(
      "a blank line ends an entry, so put a date line above this, or take out the blank line"
    )
  }

  (verb, rest) = first_word(first.rest)
  heading = Line { ..first, keyword: verb, rest }
  event: Event = match verb {
    "buy" => :purchase(read_purchase(heading, details))
    "unravel" | "blend" | "spin" | "batch" => :batch(read_batch(heading, details))
    "sell" => {
      allow_only(["received"], details)
      price =
        at_most_one("received", details) else fail heading.problem("this needs a received line")
      :sale(read_draw(heading), price.parse(phrases.money))
    }
    "discard" => {
      allow_only([], details)
      :discard(read_draw(heading))
    }
    "share" => :share(read_share(heading, date, details))
    else =>
      fail heading.problem("expected buy, unravel, blend, spin, batch, sell, discard or share")
  }

  effort = Effort {
    cents: add_up("paid", details, phrases.money),
    seconds: add_up("hours", details, phrases.hours),
  }

  Entry { file, line: first.number, date, effort, event }
}

fn read_purchase(heading: Line, details: [Line]) -> Purchase {
  (weight, name) = heading.parse(phrases.weight_and_name)
  allow_only(["from", "fiber", "recycled"], details)
  if not details.any(line => line.keyword == "paid") {
    fail heading.problem("this needs a paid line, which is \"paid 0\" for a gift")
  }

  source = parse_detail("from", details, phrases.name) else name
  fibers = parse_detail("fiber", details, phrases.fibers) else KnownFibers {}
  recycled = parse_detail("recycled", details, phrases.recycled) else any_percentage
  description = Description { fibers: fibers.percentages, spellings: fibers.spellings, recycled }
  Purchase { name, source, weight, description }
}

fn read_batch(heading: Line, details: [Line]) -> Batch {
  // The rest of the heading is a remark, which is ignored, so a figure there would be lost.
  if heading.rest.chars.any(unicode.is_digit) {
    fail heading.problem(
      "a remark can't have a digit, so put a figure on a line of its own, such as hours 5, "
        + "or make it a comment, after a # with a space on each side"
    )
  }

  allow_only(["use", "make", "scrap", "waste"], details)
  var draws = List<Draw>(), outputs = List<Output>()
  for line in details {
    match line.keyword {
      "use" if not outputs.is_empty() => {
        fail line.problem(
          "all that one entry uses is mixed, so start a new entry here with a date line, or "
            + "move this above the make, scrap and waste lines"
        )
      }
      "use" => draws.push(read_draw(line))
      "make" => outputs.push(read_output(line, phrases.product))
      "scrap" => outputs.push(read_output(line, phrases.scraps))
      "waste" => outputs.push(read_output(line, phrases.waste))
      else => {}
    }
  }

  if draws.is_empty() { fail heading.problem("this needs a use line") }
  if outputs.is_empty() {
    fail heading.problem("this needs a make, scrap or waste line")
  }

  Batch { draws, outputs }
}

fn read_share(heading: Line, date: time.Date, details: [Line]) -> Scope {
  activity = Activity.from_name(heading.rest)
    else fail heading.problem("expected purchases, batches or sales after share, and nothing else")
  allow_only(
    if activity is :purchases { ["since", "from", "for"][..] } else { ["since", "for"][..] },
    details,
  )
  if not details.any(line => line.keyword is "paid" | "hours") {
    fail heading.problem("this needs a paid or an hours line")
  }

  var scope = Scope { activity, first_day: date, last_day: date }
  if at_most_one("since", details) is some(line) {
    scope.first_day = line.parse(phrases.date)
    if scope.first_day > date { fail line.problem("this is later than the share's own date") }
  }

  scope.source = parse_detail("from", details, phrases.name)
  for line in details {
    if line.keyword != "for" { continue }
    name = line.parse(phrases.lot_name)
    if not scope.lots.has(name.key) { scope.lots[name.key] = Mention { line: line.number, name } }
  }

  scope
}

fn read_draw(line: Line) -> Draw {
  (quantity, name) = line.parse(phrases.quantity_and_name)
  Draw { line: line.number, name, quantity }
}

fn read_output(line: Line, parser: fn(Str) -> (Weight, Destination) fails Mistake) -> Output {
  (weight, destination) = line.parse(parser)
  Output { line: line.number, weight, destination }
}

// Any entry may also have paid and hours lines.
fn allow_only(keywords: [Str], details: [Line]) {
  allowed = keywords + ["paid", "hours"]
  for line in details {
    if not allowed.has(line.keyword) {
      fail line.problem(
        "\"{line.keyword}\" doesn't belong in this entry, which takes {allowed.join(", ")}"
      )
    }
  }
}

fn at_most_one(keyword: Str, details: [Line]) -> Line? {
  found = details.filter(line => line.keyword == keyword)
  if found.get(1) is some(second) {
    fail second.problem("this entry already has a {keyword} line")
  }

  found.first()
}

// Returns none if the entry has no such line.
fn parse_detail<T: Owned>(keyword: Str, details: [Line], parser: fn(Str) -> T fails Mistake) -> T? {
  line = try at_most_one(keyword, details)
  line.parse(parser)
}

fn add_up(keyword: Str, details: [Line], parser: fn(Str) -> Amount fails Mistake) -> Amount {
  var total = 0
  for line in details {
    if line.keyword != keyword { continue }
    total =
      total.checked_add(line.parse(parser)) else fail line.problem("this is too much to count")
  }

  total
}
