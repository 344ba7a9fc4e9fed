test "a quantity comes before a name, which may have several words" {
  expect quantity_and_name("12.5g Grey 2 ply") == (:weight(12_500), Name("Grey 2 ply"))
  expect quantity_and_name("1 skein Grey") == (:skeins(1), Name("Grey"))
  expect quantity_and_name("all Grey") == (:everything, Name("Grey"))
  expect quantity_and_name(
    each("", "Grey", "12 Grey", "0g Grey", "0 skeins Grey", "1.5 skeins Grey")
  ) fails :bad_quantity
  expect quantity_and_name(each("all", "5g", "2 skeins")) fails :no_name
  expect weight_and_name("5g Grey, soft") fails :comma_in_name
}

test "fibers are named in lower case, and unknown ones are left out" {
  expect fibers("50% Wool, 12.5% silk,7.5% wool, 25% unknown, 5% other fibers").percentages
    == Map.of_pairs([("wool", 5750), ("silk", 1250)])
  expect fibers(each("unknown", "?", "100% Unknown fiber")).percentages.is_empty()
}

test "a slip in the fibers isn't taken for a fact" {
  expect fibers(each("80% wool", "80% wool, 30% nylon")) fails :fiber_total
  expect fibers(
    each("", "wool", "100%", "100 wool", "101% wool", "80% wool 20% nylon")
  ) fails :bad_fiber
  expect fibers("unknown, 50% wool") fails :bad_fiber
  expect fibers("100% Recycled wool") fails :recycled_fiber
}

test "a recycled share may be a range" {
  expect recycled("30%") == PercentRange { low: 3000, high: 3000 }
  expect recycled(each("20-50%", "20%-50%")) == PercentRange { low: 2000, high: 5000 }
  expect recycled("yes") == recycled("100%") and recycled("no") == recycled("0%")
  expect recycled("unknown") == recycled("0-100%")
  expect recycled(each("", "30", "50-20%", "101%", "-5%", "maybe")) fails :bad_recycled
}

table Doubt    | written: Str {
  unknown      | "unknown"
  capitals     | "UNKNOWN"
  other        | "Other"
  others       | "others"
  query        | "?"
  mixed        | "mixed"
  unidentified | "Unidentified"
  unlabeled    | "unlabeled"
  unlabelled   | "unlabelled"
  mystery      | "MYSTERY"
  various      | "various"
}

// What she might write next to a word. None begins or ends with a letter, which would join it.
table Remark | written: Str {
  space      | " "
  stop       | "."
  bracket    | "("
  quote      | "”"
  dash       | "-"
  invisible  | "\u{200b}"
  noun       | " fibres "
  guess      | " maybe wool "
  aside      | " (no label) "
  tag        | " #faded "
}

fn remarks_text(remarks: [Remark]) -> Text { remarks.map(remark => remark.written).join("") }

test "a fiber that's in doubt is unknown, whatever is written around it" (
  before: List<Remark>,
  doubt: Doubt,
  after: List<Remark>,
) {
  fiber = "{remarks_text(before)}{doubt.written}{remarks_text(after)}"
  expect fibers("60% wool, 40% {fiber}").percentages == Map.of_pairs([("wool", 6000)])
  expect fibers("40% {fiber}, 60% wool").percentages == Map.of_pairs([("wool", 6000)])
  expect fibers(fiber).percentages.is_empty()
}

test "a fiber with no letters has no name, so it's unknown" {
  expect fibers("60% wool, 40% {each("-", "...", "—")}").percentages
    == Map.of_pairs([("wool", 6000)])
}

test "a fiber that's in no doubt keeps its name" {
  name = each(
    "mother-of-pearl",
    "smoother silk",
    "otherworld wool",
    "nylon 6",
    "mérinos",
    "羊毛",
    "unmixed wool",
    "labeled silk",
    "mysteryland alpaca",
  )
  expect fibers("60% {name}, 40% unknown").percentages == Map.of_pairs([(name, 6000)])
}

test "a doubt about one fiber doesn't excuse a slip in the rest" {
  expect fibers("60% wool, 30% unknown") fails :fiber_total
  expect fibers(each("60 wool 40 unknown", "60% wool 40% unknown", "wool, other")) fails :bad_fiber
}

type Reuse = recycled | reclaimed | reused | salvaged | upcycled

test "a fiber's name can't say that it's recycled, whatever is written around it" (
  before: List<Remark>,
  reuse: Reuse,
  is_in_capitals: Bool,
  after: List<Remark>,
) {
  word = if is_in_capitals { unicode.upper(reuse.name) } else { reuse.name }
  for fiber in ["{word}", "post{word}wool", "unknown {word}"] {
    written = "{remarks_text(before)}{fiber}{remarks_text(after)}"
    expect fibers("60% wool, 40% {written}") fails :recycled_fiber
    expect fibers("40% {written}, 60% wool") fails :recycled_fiber
  }
}

test "full stops at the end of a fiber's name are dropped, and no others" (
  spaced_stops: List<Bool>,
) {
  stops = spaced_stops.map(is_spaced => if is_spaced { " ." } else { "." }).join("")
  for name in ["nylon", "nylon 6.6", "st. kilda wool", ".silk", "wool (fine)", "羊毛"] {
    expect fibers("60% {name}{stops}, 40% {name}").percentages == Map.of_pairs([(name, 10_000)])
    expect fibers("60% {name}, 40% {name}{stops}").percentages == Map.of_pairs([(name, 10_000)])
  }

  // With nothing before them, they still stand for a fiber that has no name.
  expect fibers("60% wool, 40% .{stops}").percentages == Map.of_pairs([("wool", 6000)])
}
