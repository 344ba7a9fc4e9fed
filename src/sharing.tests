import ./helpers { books_of, notebook_of }

// The notes have to be in order of date.
fn efforts_borne(text: Str) -> List<Effort> { spread(notebook_of(text).entries).efforts }

fn cents_borne(text: Str) -> List<Int> { efforts_borne(text).map(each => Int(each.cents)) }

const one_day = """
  2026-03-02 buy 300g Vest
    from Church sale
    paid 0
  2026-03-02 buy 100g Top
    paid 0
  2026-03-02 spin
    use all Vest
    make 200g Slate, 2 skeins
    scrap 50g Bin
    hours 1
  2026-03-02 spin
    use all Top
    make 50g Ash, 1 skein
    make 50g Batt
    hours 4
  2026-03-02 sell 1 skein Slate
    received 70
  2026-03-02 sell all Ash
    received 30
  2026-03-02 discard all Bin

  """

test "purchases share by weight, batches by their hours, and sales by what they received" {
  expect cents_borne("{one_day}2026-03-02 share purchases\npaid 1") == [75, 25, 0, 0, 0, 0, 0, 0]
  expect cents_borne("{one_day}2026-03-02 share batches\npaid 1") == [0, 0, 20, 80, 0, 0, 0, 0]
  expect cents_borne("2026-03-02 share sales\npaid 1\n{one_day}") == [0, 0, 0, 0, 0, 70, 30, 0]
}

test "a batch's part of one share's time doesn't count toward its part of the next" {
  efforts = efforts_borne("""
    2026-03-02 spin
      use 1g Top
      waste 1g
    2026-03-02 spin
      use 1g Top
      waste 1g
    2026-03-02 share batches
      hours 0.01
      paid 0.01
    2026-03-02 spin
      use 1g Top
      waste 1g
    2026-03-02 spin
      use 1g Top
      waste 1g
    2026-03-02 spin
      use 1g Top
      waste 1g
    2026-03-02 share batches
      paid 50
    """)
  expect efforts.map(each => each.seconds) == [8, 7, 0, 7, 7, 7, 0]
  expect efforts.map(each => each.cents) == [1001, 1000, 0, 1000, 1000, 1000, 0]
}

test "a share that covers nothing is written off, against no source" {
  played = books_of("{one_day}2026-03-03 share sales\npaid 25\nhours 7")
  expect played.waste.effort() == Effort { cents: 2500, seconds: 7 * 3600 + 720 }
  expect played.sources.keys().map(key => played.waste.cents.from(key)) == [0, 0]
}

test "a part that's too much for its entry to count is refused at the share's line" {
  most = each("paid 92233720368547758.07", "hours 2562047788015215")
  notes = "2026-03-02 buy 1g Top\npaid 1\nhours 1\n2026-03-02 share purchases\n{most}"
  expect efforts_borne(notes) fails Refused {
    file: 0,
    refusal: Refusal { line: 4, reason: :total_too_large },
  }
}

test "since covers each day from that one to the share's own, both included" {
  days = ["2025-12-30", "2025-12-31", "2026-01-01", "2026-01-02", "2026-01-03"]
  [a, b, c, d, e] = days.map(day => "{day} buy 1g Top\npaid 0\n") else panic("there are five")
  share = "2026-01-02 share purchases\nsince 2025-12-31\npaid 1\n"
  expect cents_borne("{a}{b}{c}{share}{d}{e}") == [0, 34, 33, 0, 33, 0]
}

test "from keeps one source's purchases, and a purchase with no from line is its own source" {
  share = "{one_day}2026-03-02 share purchases\npaid 1\n"
  expect cents_borne("{share}from CHURCH sale") == [100, 0, 0, 0, 0, 0, 0, 0]
  expect cents_borne("{share}from top") == [0, 100, 0, 0, 0, 0, 0, 0]
  expect cents_borne("{share}from Vest") == [0, 0, 0, 0, 0, 0, 0, 100]
}

test "for keeps the entries that buy, make or sell one of its lots, and counts each once" {
  share = "{one_day}2026-03-02 share"
  expect cents_borne("{share} purchases\npaid 1\nfor TOP") == [0, 100, 0, 0, 0, 0, 0, 0]
  expect cents_borne("{share} batches\npaid 1\nfor Batt") == [0, 0, 0, 100, 0, 0, 0, 0]
  expect cents_borne("{share} batches\npaid 1\nfor Ash\nfor Batt\nfor Slate\nfor Ash")
    == [0, 0, 20, 80, 0, 0, 0, 0]
  expect cents_borne("{share} sales\npaid 1\nfor Slate") == [0, 0, 0, 0, 100, 0, 0, 0]
}

fn stray_in(text: Str) -> Text {
  _ = books_of(text) catch StrayLot(stray) {
    return "{stray.mention.line - one_day.count("\n")}: {stray.message()}"
  }

  "none"
}

test "a for line is a mistake unless a covered entry buys, makes or sells its lot" {
  (share, complaint) = each(
    ("02 share purchases\nfor Slate", `2: no purchase that this share covers buys "Slate"`),
    (
      "02 share purchases\nfrom Church sale\nfor Vest\nfor Top",
      `4: no purchase that this share covers buys "Top"`,
    ),
    ("02 share batches\nfor Vest", `2: no batch that this share covers makes "Vest"`),
    (
      "02 share batches\nfor Slate\nfor Bin\nfor bin",
      `3: no batch that this share covers makes "Bin"`,
    ),
    ("02 share sales\nfor Bin\nfor Batt", `2: no sale that this share covers sells "Bin"`),
    ("03 share sales\nfor Ash", `2: no sale that this share covers sells "Ash"`),
    ("03 share sales\nfor Ash\nsince 2026-03-02", "none"),
  )

  expect stray_in("{one_day}2026-03-{share}\npaid 1") == complaint
}

test "the first stray lot in the notes is reported, ahead of an earlier one or a refusal" {
  later = "2026-03-09 share sales\nfor Dove\npaid 1\n"
  earlier = each("share sales\nfor Ink\npaid 1", "discard all Ink")
  expect stray_in("{one_day}{later}2026-03-01 {earlier}").starts_with("2: ")
}
