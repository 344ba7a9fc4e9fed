// Reads the phrases that follow a line's first word. Their words are one space apart by now.
import time
import unicode
import ./content { PercentRange, Percentage, Spellings, any_percentage, hundred_percent }
import ./entry { Destination, Form, Name, Quantity, Skeins }
import ./label { GroupLimit }
import ./units { Cents, Seconds, Weight, parse_hours, parse_hundredths, parse_money, parse_weight }

pub table Mistake | message: Str {
  bad_money       | "expected an amount of money, such as 6.50"
  bad_hours       | "expected hours, such as 1.5 or 1:30"
  bad_date        | "expected a date, such as 2026-03-02"
  bad_weight      | "expected a weight above zero, such as 520g"
  bad_quantity    | "expected how much and of what, such as 120g NAME, 2 skeins NAME or all NAME"
  bad_skeins      | "expected a count of skeins after the comma, such as 3 skeins"
  no_name         | "a name is missing"
  comma_in_name   | "a lot's name can't have a comma"
  count_in_name   | "a name can't end in a count of skeins, so put a comma between them, as in Slate, 2 skeins"
  bad_fiber       | "expected fibers, such as 80% wool, 20% nylon"
  fiber_total     | "the fibers must add up to 100%, so list any that you can't name as unknown"
  recycled_fiber  | "name just the fiber here, and give the recycled share on a recycled line"
  bad_recycled    | "expected yes, no, unknown, or a share such as 30% or 20-50%"
  bad_group       | "expected under and a whole percent from 1% to 15%, as in group under 5%"
}

const unknown_words: List<Text> = [
  "unknown", "other", "others", "mixed", "unidentified", "unlabeled", "unlabelled", "mystery",
  "various",
]

const recycled_words: List<Text> = ["recycled", "reclaimed", "reused", "salvaged", "upcycled"]

// Returns the first word, and the rest.
pub fn first_word(text: Str) -> (Str, Str) {
  (word, rest) = text.cut(' ')
  (word, rest else "")
}

pub fn money(text: Str) -> Cents { parse_money(text) else fail Mistake.bad_money }

pub fn hours(text: Str) -> Seconds { parse_hours(text) else fail Mistake.bad_hours }

pub fn date(text: Str) -> time.Date { time.Date.read(text) else fail Mistake.bad_date }

pub fn weight(text: Str) -> Weight { parse_weight(text) else fail Mistake.bad_weight }

pub fn name(text: Str) -> Name {
  if text.is_empty() { fail Mistake.no_name }
  Name(text)
}

pub fn lot_name(text: Str) -> Name {
  if text.has(',') { fail Mistake.comma_in_name }
  name(text)
}

// Reads "520g Grey cardigan".
pub fn weight_and_name(text: Str) -> (Weight, Name) {
  (amount, rest) = first_word(text)
  (weight(amount), lot_name(rest))
}

// Reads "120g Grey", "2 skeins Grey" or "all Grey".
pub fn quantity_and_name(text: Str) -> (Quantity, Name) {
  (amount, rest) = first_word(text)
  if amount == "all" { return (:everything, lot_name(rest)) }
  if parse_weight(amount) is some(grams) { return (:weight(grams), lot_name(rest)) }
  (unit, after_unit) = first_word(rest)
  count = parse_skeins(amount, unit) else fail Mistake.bad_quantity
  (:skeins(count), lot_name(after_unit))
}

// Reads what a batch makes: "420g Grey strands", or for a yarn "400g Slate, 4 skeins".
pub fn product(text: Str) -> (Weight, Destination) {
  (before_comma, after_comma) = text.cut_last(',')
  form: Form = if after_comma is some(count) { :yarn(skeins(count.trim())) } else { :loose }
  (grams, lot) = weight_and_name(before_comma.trim())
  if ends_in_skeins(lot) { fail Mistake.count_in_name }
  (grams, :stock(lot, form))
}

// Reads "40g Scrap bin".
pub fn scraps(text: Str) -> (Weight, Destination) {
  (grams, bin) = weight_and_name(text)
  (grams, :stock(bin, :bin))
}

// Reads "20g".
pub fn waste(text: Str) -> (Weight, Destination) { (weight(text), :waste) }

// Reads "3 skeins".
fn skeins(text: Str) -> Skeins {
  (amount, unit) = first_word(text)
  parse_skeins(amount, unit) else fail Mistake.bad_skeins
}

fn parse_skeins(amount: Str, unit: Str) -> Skeins? {
  if not is_skein_word(unit) { return none }
  Skeins.of(try amount.parse_digits(10))
}

fn is_skein_word(word: Str) -> Bool { word is "skein" | "skeins" }

// Whether a name ends as "Slate 2 skeins" does. The number may be one that no count could be.
fn ends_in_skeins(lot: Name) -> Bool {
  [.., amount, unit] = lot.key.words().list() else return false
  amount.bytes.all(byte => byte.is_digit()) and is_skein_word(unit)
}

pub data KnownFibers { percentages: Map<Text, Percentage> = Map(), spellings: Spellings = Map() }

// Reads "60% wool, 40% unknown".
pub fn fibers(text: Str) -> KnownFibers {
  // Content.new needs this, and would panic without it.
  claim if succeeds { result.percentages.values().sum() <= hundred_percent }

  var known = Map<Text, Percentage>(), spellings = Map<Text, Text>(), total = 0
  if is_lone_fiber(text) and is_unknown(unicode.name_key(text)) { return KnownFibers {} }
  for part in text.split(',') {
    invariant known.values().sum() <= total <= hundred_percent

    (amount, words) = first_word(part.trim())
    percentage = parse_percentage(amount) else fail Mistake.bad_fiber
    written = words.trim_end_chars(ascii_set(". "))
    fiber = unicode.name_key(written)
    if words.is_empty() or fiber.has('%') { fail Mistake.bad_fiber }

    // A fiber's name goes on the label, where it would be a claim that nothing had checked.
    if recycled_words.any(word => fiber.contains(word)) { fail Mistake.recycled_fiber }
    total += percentage
    if total > hundred_percent { fail Mistake.fiber_total }
    if is_unknown(fiber) { continue }
    known.get_or_insert(fiber, 0) += percentage
    if not spellings.has(fiber) { spellings[fiber] = unicode.lower(written) }
  }

  if total < hundred_percent { fail Mistake.fiber_total }
  KnownFibers { percentages: known, spellings }
}

// Whether the text is one fiber with no percentage, as in "fiber unknown".
fn is_lone_fiber(text: Str) -> Bool {
  not text.is_empty() and not text.bytes.any(byte => byte.is_digit() or byte == ',')
}

// Any sign of doubt is enough, since a name goes on the label as a fact. Garment labels say "5%
// other fibers", which tells us no more than "unknown" does.
fn is_unknown(fiber: Str) -> Bool {
  words = unicode.split_where(fiber, char => not unicode.is_letter(char))
  fiber.has('?') or words.all(word => word.is_empty()) or words.any(word => unknown_words.has(word))
}

pub fn recycled(text: Str) -> PercentRange {
  match text {
    "yes" => PercentRange { low: hundred_percent, high: hundred_percent }
    "no" => PercentRange { low: 0, high: 0 }
    "unknown" => any_percentage
    else => parse_range(text) else fail Mistake.bad_recycled
  }
}

fn parse_range(text: Str) -> PercentRange? {
  (first, second) = text.cut('-')
  high = try parse_percentage(second else first)
  low = try Percentage.of(try parse_hundredths(first.trim_suffix("%")))
  if low > high { return none }
  PercentRange { low, high }
}

fn parse_percentage(text: Str) -> Percentage? {
  Percentage.of(try parse_hundredths(try text.strip_suffix("%")))
}

// Reads "under 5%".
pub fn group_limit(text: Str) -> GroupLimit { parse_group_limit(text) else fail Mistake.bad_group }

fn parse_group_limit(text: Str) -> GroupLimit? {
  percent = try text.strip_prefix("under ")
  digits = try percent.strip_suffix("%")
  GroupLimit.of(try digits.parse_digits(10))
}
