// How a fiber's name, as the spinner wrote it, comes out on a label.
import server/scenarios { run_command, write_file }
import /src/helpers { report_of }
import /src/main { run_on, with_tool }
import ./reports { saved_report, shows }

test "fiber that's written as unknown, with a remark, is still unknown on the label"
    with scenarios {
  written = each("unknown (label cut off)", "unknown.", "other fibres.", "other materials", "??")
  with_tool(() => {
    write_file(
      "notes",
      """
        2026-03-02 buy 10g Cuffs
          paid 1
          fiber 60% wool, 40% {written}
        2026-03-02 buy 990g Top
          paid 30
          fiber 100% wool
        2026-03-03 spin
          use all Cuffs
          use all Top
          make 1000g Slate, 10 skeins
        """,
    )
    printed = run_command("notes").stdout
    expect printed.contains("Label           99% wool, 1% unknown fiber\n")
    expect printed.contains("Fiber ranges    wool 99.6-100%\n")
  })
}

test "mixed and unidentified fibers are unknown on the label" with scenarios {
  notes = """
    2026-03-02 buy 200g Cardigan
      paid 4.00
      fiber 50% wool, 30% mixed fibers, 20% Unidentified

    2026-03-07 spin
      use all Cardigan
      make 200g Slate, 2 skeins
    """
  with_tool(() => {
    printed = run_on(notes).stdout
    expect printed.contains("Label           50% wool, 50% unknown fiber\n")
    expect printed.contains("Fiber ranges    wool 50-100%\n")
  })
}

test "nylon with a full stop is listed with nylon" with scenarios {
  notes = """
    rate 10.00

    2026-03-02 buy 200g Cardigan
      paid 4.00
      # copied from the label
      fiber 50% wool, 30% mixed fibers, 20% nylon.
      recycled yes

    2026-03-02 buy 200g Mill ends
      paid 6.00
      fiber 70% wool, 10% nylon, 20% Unidentified

    2026-03-07 spin on the big wheel # 2-ply
      hours 2
      use all Cardigan
      paid 2.00
      use all Mill ends
      make 400g Slate, 4 skeins
    """
  with_tool(() => {
    outcome = run_on(notes)
    expect shows(outcome, "Label 60% wool, 15% nylon, 25% unknown fiber")
    expect outcome == saved_report("full_stop.txt")
  })
}

test "characters that can't be seen don't hide unknown fiber, or make two names of one"
    with scenarios {
  notes = """
    2026-03-02 buy 500g Pullover
      paid 6.00
      fiber 60% wool, 40% unk\u{ad}nown

    2026-03-09 spin
      use all Pullover
      make 400g Slate, 4 skeins

    \u{feff}2026-03-02 buy 500g Cardigan
      paid 9.00
      fiber 60% wool, 40% wool\u{200b}

    2026-03-10 spin
      use all Cardi\u{2060}gan
      make 400g Ink, 4 skeins
    """
  with_tool(() => {
    outcome = run_on(notes)
    expect shows(outcome, "Label 60% wool, 40% unknown fiber")
    expect shows(outcome, "Label 100% wool")
    expect outcome == saved_report("invisible_characters.txt")
  })
}

test "a label keeps the ß and the final ς of a fiber's name" with scenarios {
  notes = """
    2026-03-02 buy 500g Pullover
      paid 6.00
      fiber 60% Weißes Bergschaf, 40% πολυεστέρας

    2026-03-03 buy 200g Top
      paid 8.00
      fiber 100% WEISSES BERGSCHAF

    2026-03-09 spin
      use 100g Top
      use all Pullover
      make 500g Slate, 5 skeins
    """
  with_tool(() => {
    outcome = run_on(notes)
    expect shows(outcome, "Label 67% weißes bergschaf, 33% πολυεστέρας")
    expect outcome == saved_report("spelling.txt")
  })
}

// Names with the same `plain` form are one fiber. In a tie, "weit" comes after "weisses".
table Spelling | written: Str  | lower: Str    | plain: Str {
  sharp        | "Weißes"      | "weißes"      | "weisses"
  capital      | "WEIẞES."     | "weißes"      | "weisses"
  doubled      | "WEISSES"     | "weisses"     | "weisses"
  neighbor     | "Weit"        | "weit"        | "weit"
  greek        | "ΠΟΛΥΕΣΤΈΡΑΣ" | "πολυεστέρας" | "πολυεστέρασ"
  medial       | "πολυεστέρασ" | "πολυεστέρασ" | "πολυεστέρασ"
  ligature     | "\u{fb02}ax"  | "\u{fb02}ax"  | "flax"
  flax         | "Flax"        | "flax"        | "flax"
}

data Cone { day: Day, first: Spelling, second: Spelling }

type Day = Int where 1 <= it <= 3
type Cones = List<Cone> where 1 <= it.size <= 6

// Spins a little of each cone, so that its fibers are on a label, in the ranges and in stock.
fn notes_on_cones(cones: [Cone], spell: fn(Spelling) -> Text) -> Text {
  var text = "", uses = ""
  for at, cone in cones {
    text.add("2026-01-0{cone.day} buy 100g Cone {at}\npaid 1\n")
    text.add("fiber 45% {spell(cone.first)}, 45% {spell(cone.second)}, 10% unknown\n")
    uses.add("use 50g Cone {at}\n")
  }

  "{text}group under 15%\n2026-01-09 spin\n{uses}make 50g Slate, 1 skein"
}

test "a fiber is spelled everywhere as its earliest purchase has it, and nothing else changes" (
  cones: Cones,
) {
  mentions = cones.sorted_by(cone => cone.day).flat_map(cone => [cone.first, cone.second])
  var expected = report_of(notes_on_cones(cones, name => name.plain)), seen = Set<Text>()
  for name in mentions {
    if seen.add(name.plain) { expected = expected.replace(name.plain, name.lower) }
  }

  expect report_of(notes_on_cones(cones, name => name.written)) == expected
}
