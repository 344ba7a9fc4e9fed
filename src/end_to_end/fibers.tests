// How a fiber's name, as the spinner wrote it, comes out on a label.
import /src/helpers { report_of }

// Names with the same `plain` form are one fiber. In a tie, "weit" comes after "weisses".
table Spelling | written: Str  | lower: Str    | plain: Str {
  sharp        | "Weißes"      | "weißes"      | "weisses"
  capital      | "WEIẞES."     | "weißes"      | "weisses"
  doubled      | "WEISSES"     | "weisses"     | "weisses"
  neighbor     | "Weit"        | "weit"        | "weit"
  greek        | "ΠΟΛΥΕΣΤΈΡΑΣ" | "πολυεστέρας" | "πολυεστέρασ"
  medial       | "πολυεστέρασ" | "πολυεστέρασ" | "πολυεστέρασ"
  ligature     | "\u{fb02}ax"  | "\u{fb02}ax"  | "flax"
  flax         | "Flax"        | "flax"        | "flax"
}

data Cone { day: Day, first: Spelling, second: Spelling }

type Day = Int where 1 <= it <= 3
type Cones = List<Cone> where 1 <= it.size <= 6

// Spins a little of each cone, so that its fibers are on a label, in the ranges and in stock.
fn notes_on_cones(cones: [Cone], spell: fn(Spelling) -> Text) -> Text {
  var text = "", uses = ""
  for at, cone in cones {
    text.add("2026-01-0{cone.day} buy 100g Cone {at}\npaid 1\n")
    text.add("fiber 45% {spell(cone.first)}, 45% {spell(cone.second)}, 10% unknown\n")
    uses.add("use 50g Cone {at}\n")
  }

  "{text}group under 15%\n2026-01-09 spin\n{uses}make 50g Slate, 1 skein"
}

test "a fiber is spelled everywhere as its earliest purchase has it, and nothing else changes" (
  cones: Cones,
) {
  mentions = cones.sorted_by(cone => cone.day).flat_map(cone => [cone.first, cone.second])
  var expected = report_of(notes_on_cones(cones, name => name.plain)), seen = Set<Text>()
  for name in mentions {
    if seen.add(name.plain) { expected = expected.replace(name.plain, name.lower) }
  }

  expect report_of(notes_on_cones(cones, name => name.written)) == expected
}
