import ./entry { Destination, Name }
import ./helpers { notebook_of }

fn complaint(text: Str) -> Text {
  _ = notebook_of(text) catch problem { return "{problem.line}: {problem.message}" }
  "none"
}

test "a purchase that says nothing claims nothing, and is its own source" {
  entries = notebook_of("2026-03-02 buy 520g Sweater #2 # the blue one\n  paid 6").entries
  name = Name("Sweater #2")
  expect entries.map(each => each.event)
    == [:purchase(Purchase { name, source: name, weight: 520_000, description: Description {} })]
}

test "a batch has draws and outputs, and its payments and hours add up" {
  [spun] = notebook_of("""
    2026-03-09 spin on the old wheel
      use all Batt
      make 270g Moor Heather, 3 skeins
      make 10g Sample
      scrap 15g Bin
      waste 5g
      hours 2
      hours 0:30
      paid 0.50
      paid 1
    """).entries
    else panic("there's one entry")
  expect spun.effort == Effort { cents: 150, seconds: 9000 }
  expect spun.event == :batch(Batch {
    draws: [Draw { line: 2, name: Name("Batt"), quantity: :everything }],
    outputs: [
      Output { line: 3, weight: 270_000, destination: :stock(Name("Moor Heather"), :yarn(3)) },
      Output { line: 4, weight: 10_000, destination: :stock(Name("Sample"), :loose) },
      Output { line: 5, weight: 15_000, destination: :stock(Name("Bin"), :bin) },
      Output { line: 6, weight: 5000, destination: :waste },
    ],
  })
}

test "a file from another editor reads the same" {
  plain = notebook_of("rate 15\n2026-03-02 sell 1 skein Moor Heather\n  received 28")
  expect plain.hourly_rate == 1500
  expect notebook_of(
    "\u{feff}rate 15\r\n2026-03-02  sell 1 skein Moor\tHeather \r\nreceived 28\r\n"
  ) == plain
}

test "a mistake is reported at its line" {
  buy = "2026-03-02 buy 5g Top\n"
  expect complaint(each("paid 1", "2026-02-30 buy 5g Top")).starts_with("1: expected an entry")
  expect complaint("{buy}paid 1\nrate 2\npaid 1").starts_with("4: expected an entry")
  expect complaint("rate 1\n\n#note\nrate 2") == "4: the hourly rate has already been given"
  expect complaint("2026-03-02 knit").starts_with("1: expected buy,")
  expect complaint(buy).starts_with("1: this needs a paid line")
  expect complaint("{buy}paid 1 000") == "2: expected an amount of money, such as 6.50"
  expect complaint("{buy}paid 92233720368547758\npaid 1") == "3: this is too much to count"
  expect complaint("{buy}paid 1\nfrom A\nfrom B") == "4: this entry already has a from line"
  expect complaint("{buy}use 5g Top").starts_with("2: \"use\" doesn't belong")
  expect complaint("2026-03-02 sell all Top") == "1: this needs a received line"
  expect complaint("2026-03-02 spin\nwaste 1g") == "1: this needs a use line"
  expect complaint("2026-03-02 spin\nuse 1g Top") == "1: this needs a make, scrap or waste line"
  expect complaint("2026-03-02 spin\nmake 1g Top, soft")
    .starts_with("2: expected a count of skeins")
  expect complaint(each("# old Mac\rrate 1", "\u{1b}[2J")) == "1: this line has a control character"
}

test "a no-break space, as in text pasted from a web page, is a space" {
  typed = """
    2026-03-02 buy 520g Grey cardigan
      from Church sale # the spring one
      paid 6
      fiber 80% merino wool, 20% other fibers
    """
  (before, after) = each(
    ("Church", "sale"),
    ("sale", "#"),
    ("Grey", "cardigan"),
    ("merino", "wool"),
    ("other", "fibers"),
    ("80%", "merino"),
    (" ", "paid"),
  )

  space = each("\u{a0}", "\u{202f}", "\u{3000}")
  pasted = typed.replace("{before} {after}", "{before}{space}{after}")
  expect pasted != typed and notebook_of(pasted) == notebook_of(typed)
}

table Sample | heading: Str        | details: Str {
  unlabeled  | "buy 400g Pullover" | "paid 9"
  labeled    | "buy 300g Vest"     | "from Shop\npaid 5\nfiber 100% wool\nrecycled yes"
  spun       | "spin"              | "use all Vest\nmake 200g Slate, 2 skeins\nhours 2"
  unraveled  | "unravel"           | "hours 1\nuse 9g Pullover\nscrap 5g Bin\nwaste 4g"
  sale       | "sell all Slate"    | "paid 1\nreceived 56"
  discard    | "discard all Bin"   | "hours 1"
  share      | "share sales"       | "paid 30\nhours 6"
}

fn Sample.written(self) -> Text { "2026-03-02 {@heading}\n{@details}\n" }

// A line that records nothing.
table Filler | written: Str         | is_blank: Bool {
  empty      | "\n"                 | true
  windows    | "\r\n"               | true
  spaces     | "  \t\n"             | true
  pasted     | "\u{a0}\n"           | true
  comment    | "  # a remark\n"     | false
  bare_mark  | "#\n"                | false
  old_date   | "#2026-03-08 spin\n" | false
}

fn fillers_text(fillers: [Filler]) -> Text { fillers.map(filler => filler.written).join("") }

test "after a blank line, what has lost its date line never joins the entry above" (
  above: Sample,
  before: List<Filler>,
  after: List<Filler>,
  lost: Sample,
) {
  start = "{above.written()}{fillers_text(before)}\n{fillers_text(after)}"
  expect notebook_of(start + lost.written()).entries.size == 2
  expect complaint(start + lost.details).starts_with("{start.count("\n") + 1}: a blank line ends")
}

test "a blank line ends an entry wherever it is, and a comment never does" (
  sample: Sample,
  position: u8,
  gap: List<Filler>,
) {
  lines = sample.written().lines()
  at = 1 + Int(position) % (lines.size - 1)
  text = "{lines[..at].join("\n")}\n{fillers_text(gap)}{lines[at..].join("\n")}"
  if gap.any(filler => filler.is_blank) {
    expect complaint(text).starts_with("{at + gap.size + 1}: a blank line ends")
  } else {
    expect notebook_of(text).entries.map(each => each.effort)
      == notebook_of(sample.written()).entries.map(each => each.effort)
  }
}

table BatchLine | written: Str     | is_output: Bool {
  draw          | "use 9g Top\n"   | false
  make          | "make 1g Batt\n" | true
  scrap         | "scrap 1g Bin\n" | true
  waste         | "waste 1g\n"     | true
  paid          | "paid 1\n"       | false
  hours         | "hours 1\n"      | false
  comment       | "# next\n"       | false
}

fn batch_text(lines: [BatchLine]) -> Text { lines.map(line => line.written).join("") }

test "a batch's lines may come in any order, so long as nothing goes in once something is out" (
  lines: List<BatchLine>,
) {
  text = "2026-03-02 spin\n{batch_text(lines)}"
  first_out = lines.find_where(line => line.is_output) else lines.size
  if lines[first_out..].find(:draw) is some(late) {
    expect complaint(text).starts_with("{first_out + late + 2}: all that one entry uses is mixed")
  } else if lines.has(:draw) and first_out < lines.size {
    expect notebook_of(text).entries.map(each => each.effort) == [
      Effort {
        cents: 100 * lines.count(line => line is :paid),
        seconds: 3600 * lines.count(line => line is :hours),
      },
    ]
  }
}

test "a batch that has lost its date line never joins the entry above, even with no blank" (
  above: Sample,
  gap: List<Filler>,
  before: List<BatchLine>,
  after: List<BatchLine>,
) {
  lost = batch_text(before + [BatchLine.draw] + after)
  expect notebook_of("{above.written()}{fillers_text(gap)}{lost}") fails Unreadable { .. }
}

// Returns where a batch's only output goes.
fn destination_of(output: Str) -> Destination? {
  entries = notebook_of("2026-03-02 spin\nuse all Top\n{output}").entries
  :batch(batch) = entries[0].event else return none
  batch.outputs[0].destination
}

table NameWord | written: Str           | is_count: Bool | is_unit: Bool {
  color        | "Slate"                | false          | false
  ply          | "2-ply"                | false          | false
  numbered     | "#2"                   | false          | false
  fraction     | "1.5"                  | false          | false
  longer       | "skeinwinder"          | false          | false
  two          | "2"                    | true           | false
  zero         | "0"                    | true           | false
  huge         | "99999999999999999999" | true           | false
  skein        | "skein"                | false          | true
  skeins       | "skeins"               | false          | true
  capital      | "Skeins"               | false          | true
}

test "a make line's name is taken as written, unless it ends in a count of skeins" (
  start: List<NameWord>,
) {
  for next_to_last in NameWord.all {
    for last in NameWord.all {
      name = (start + [next_to_last, last]).map(word => word.written).join(" ")
      if next_to_last.is_count and last.is_unit {
        for line in ["make 9g {name}", "make 9g {name} # soft", "make 9g {name}, 3 skeins"] {
          expect complaint("2026-03-02 spin\nuse all Top\n{line}")
            .starts_with("3: a name can't end in a count of skeins")
        }
      } else {
        expect destination_of("make 9g {name}") == :stock(Name(name), :loose)
        expect destination_of("make 9g {name}, 3 skeins") == :stock(Name(name), :yarn(3))
      }

      expect destination_of("scrap 9g {name}") == :stock(Name(name), :bin)
    }
  }
}

table RemarkPiece | written: Str        | has_digit: Bool {
  words           | " on the big wheel" | false
  keyword         | " hours"            | false
  stop            | "."                 | false
  number          | " 5"                | true
  joined          | "2-ply"             | true
  price           | " $0.60"            | true
  numbered        | " #3"               | true
  wide            | " ５"               | true
}

fn pieces_text(pieces: [RemarkPiece]) -> Text { pieces.map(piece => piece.written).join("") }

test "a batch's remark is ignored unless it has a digit, and its comment always is" (
  remark: List<RemarkPiece>,
  comment: List<RemarkPiece>,
) {
  details = "\nuse all Top\nwaste 1g"
  for verb in ["unravel", "blend", "spin", "batch"] {
    text = "2026-03-02 {verb} {pieces_text(remark)} # {pieces_text(comment)}{details}"
    if remark.any(piece => piece.has_digit) {
      expect complaint(text).starts_with("1: a remark can't have a digit")
    } else {
      expect notebook_of(text) == notebook_of("2026-03-02 {verb}{details}")
    }
  }
}

test "a share names one kind of entry and nothing more, and has money or time to share" {
  heading = each("", "discards", "sale", "Sales", "sales at the fair", "purchases from Church sale")
  expect complaint("2026-03-02 share {heading}\npaid 1").starts_with("1: expected purchases,")
  expect complaint("2026-03-02 share sales") == "1: this needs a paid or an hours line"
  expect complaint("2026-03-02 share sales # the fair\n{each("paid 0", "hours 0")}") == "none"
}

test "a share doesn't take another entry's details" {
  keyword = each("received", "use", "make", "scrap", "waste", "fiber", "recycled", "until")
  expect complaint("2026-03-02 share {each(Activity.all).name}\npaid 1\n{keyword} 1")
    .starts_with("3: \"{keyword}\" doesn't belong")
}

test "a share has at most one since line, with a date that's no later than its own" {
  share = "2026-03-02 share batches\npaid 1\n"
  expect complaint("{share}since {each("2026-03-02", "1999-12-31")}") == "none"
  expect complaint("{share}since {each("", "March", "2026-02-30", "2026-03-01 or so")}")
    == "3: expected a date, such as 2026-03-02"
  expect complaint("{share}since {each("2026-03-03", "9999-01-01")}")
    == "3: this is later than the share's own date"
  expect complaint("{share}since 2026-03-01\nsince 2026-03-01")
    == "4: this entry already has a since line"
}

test "only a share of purchases has a from line, and at most one" {
  expect complaint("2026-03-02 share {each("batches", "sales")}\npaid 1\nfrom Shop")
    .starts_with("3: \"from\" doesn't belong")
  share = "2026-03-02 share purchases\npaid 1\n"
  expect complaint("{share}from") == "3: a name is missing"
  expect complaint("{share}from A\nfrom A") == "4: this entry already has a from line"
}

test "a for line names one lot" {
  share = "2026-03-02 share sales\npaid 1\n"
  expect complaint("{share}for") == "3: a name is missing"
  expect complaint("{share}for Slate, Ash") == "3: a lot's name can't have a comma"
}

test "a group line has a whole percent from 1% to 15%" {
  limit = each(1..=15)
  expect notebook_of("group  under {limit}% # for the ball bands").group_limit == limit
}

test "anything else after group is a mistake" {
  rest = each(
    "",
    "under",
    "5%",
    "over 5%",
    "Under 5%",
    "under5%",
    "under %",
    "under 5",
    "under 5 %",
    "under 5%%",
    "under 0%",
    "under 16%",
    "under 2.5%",
    "under 5.0%",
    "under +5%",
    "under -5%",
    "under 5% please",
    "under 99999999999999999999%",
  )

  expect complaint("rate 12\ngroup {rest}")
    == "2: expected under and a whole percent from 1% to 15%, as in group under 5%"
}

test "a second group line is a mistake, even if it's the same" {
  expect complaint("group under 5%\nrate 12\ngroup under {each(5, 6)}%")
    == "3: a group line has already been given"
}

test "a group line may stand just where a rate line may" {
  lines = "{each(Sample.all).written()}\n{Sample.sale.written()}".lines()
  for at in 0..=lines.size {
    (above, below) = (lines[..at].join("\n"), lines[at..].join("\n"))
    with_group = "{above}\ngroup under 5%\n{below}"
    with_rate = "{above}\nrate 12\n{below}"
    expect complaint(with_group) == complaint(with_rate)
    if complaint(with_rate) == "none" {
      expect notebook_of(with_group)
        == Notebook { entries: notebook_of(with_rate).entries, group_limit: 5 }
    }
  }
}

// Unicode's default ignorable characters, less the marks that change the direction of text.
const invisible_ranges: List<(Int, Int)> = [
  (0xad, 0xad),
  (0x34f, 0x34f),
  (0x115f, 0x1160),
  (0x17b4, 0x17b5),
  (0x180b, 0x180f),
  (0x200b, 0x200d),
  (0x2060, 0x2065),
  (0x206a, 0x206f),
  (0x3164, 0x3164),
  (0xfe00, 0xfe0f),
  (0xfeff, 0xfeff),
  (0xffa0, 0xffa0),
  (0xfff0, 0xfff8),
  (0x1bca0, 0x1bca3),
  (0x1d173, 0x1d17a),
  (0xe0000, 0xe0fff),
]

// Every kind of line, and then a purchase with these fibers.
fn notes_with_fibers(fibers: Str) -> Text {
  entries = Sample.all.map(sample => sample.written()).join("\r\n")
  purchase = "2026-03-02 buy 5g Cafe\u{301} #2 # soft\npaid 1\nfiber {fibers}"
  "rate 12\ngroup under 5%\n{entries}{fillers_text(Filler.all)}{purchase}"
}

fn reads_the_same(pasted: Str, typed: Str) -> Bool {
  if complaint(typed) != "none" { return complaint(pasted) == complaint(typed) }
  notebook_of(pasted) == notebook_of(typed)
}

table FiberList | written: Str {
  twice         | "60% wool, 40% wool."
  doubtful      | "60% wool, 40% unknown"
  reused        | "100% recycled wool"
  no_letters    | "60% wool, 40% -"
  nameless      | "60% wool, 40% "
  cut_off       | "100% wool\n\nrecycled yes"
}

test "characters that can't be seen count for nothing, wherever they stand" (
  fibers: FiberList,
  spacing: u8,
  first: u8,
  pick: u16,
) {
  typed = notes_with_fibers(fibers.written)
  var pasted = ""
  for at, char in typed.char_list() {
    (low, high) = invisible_ranges[(at + pick) % invisible_ranges.size]
    invisible = Char.of(u32(low + Int(pick) % (high - low + 1))) else panic("it's a character")
    if (at + first) % (Int(spacing) + 1) == 0 {
      pasted.add("{invisible}{char}{invisible}")
    } else {
      pasted.push_char(char)
    }
  }

  expect reads_the_same(pasted, typed)
}

test "none of them hides a word in a fiber's name" {
  for (low, high) in invisible_ranges {
    for code in low..=high {
      invisible = Char.of(u32(code)) else panic("it's a character")
      expect complaint("2026-03-02 buy 5g Top\npaid 1\nfiber 100% re{invisible}used wool")
        .starts_with("3: name just the fiber here")
    }
  }
}

test "a mark that changes the direction of text is refused, though it can't be seen either" {
  marks = "\u{61c}\u{200e}\u{200f}\u{202a}\u{202b}\u{202c}\u{202d}\u{202e}"
    + "\u{2066}\u{2067}\u{2068}\u{2069}"
  for mark in marks.chars {
    expect complaint("\u{ad}\nrate 1{mark}") == "2: this line has a control character"
  }
}
