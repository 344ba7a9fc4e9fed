// Slips in writing the notes, which would give a wrong report if they weren't caught.
import server/scenarios { run_command, write_file }
import /src/main { mistake, run_on, with_tool }

// What follows these starts at line 11.
const cardigan_and_top = """
  2026-03-02 buy 200g Cardigan
    paid 4.00
    fiber 100% cotton
    recycled yes

  2026-03-02 buy 200g Top
    paid 10.00
    fiber 100% wool
    recycled no


  """

const after_blank =
  "a blank line ends an entry, so put a date line above this, or take out the blank line"

test "a batch whose date line is commented out doesn't join the batch above" with scenarios {
  batches_text = """
    2026-03-07 spin
      use all Cardigan
      make 200g Slate, 2 skeins

    # 2026-03-08 spin
      use all Top
      make 200g Cream, 2 skeins
    """
  with_tool(() => {
    expect run_on(cardigan_and_top + batches_text) == mistake("notes.txt:16", "{after_blank}")
  })
}

test "a purchase whose date line is commented out doesn't label the one above" with scenarios {
  notes = """
    2026-03-02 buy 400g Red pullover
      paid 9.00

    # 2026-03-02 buy 300g Green vest
      paid 5.00
      fiber 100% wool
      recycled yes
    """
  with_tool(() => {
    expect run_on(notes) == mistake("notes.txt:5", "{after_blank}")
  })
}

test "two garments that are unraveled in one entry aren't taken for a blend" with scenarios {
  entry = """
    2026-03-07 unravel
      use all Cardigan
      make 180g Cotton strands
      use all Top
      make 190g Wool strands
    """
  message = "all that one entry uses is mixed, so start a new entry here with a date line, or "
    + "move this above the make, scrap and waste lines"
  with_tool(() => {
    expect run_on(cardigan_and_top + entry) == mistake("notes.txt:14", message)
  })
}

test "a count of skeins with no comma doesn't make a loose lot" with scenarios {
  entry = """
    2026-03-07 spin
      use 100g Top
      make 100g Slate 2 skeins
    """
  message =
    "a name can't end in a count of skeins, so put a comma between them, " + "as in Slate, 2 skeins"
  with_tool(() => {
    expect run_on(cardigan_and_top + entry) == mistake("notes.txt:13", message)
  })
}

test "scraps can't be counted in skeins" with scenarios {
  notes = """
    2026-03-02 buy 300g Top
      paid 6.00

    2026-03-09 spin
      use all Top
      scrap 200g Bin, 2 skeins
    """
  message = "a lot's name can't have a comma"
  with_tool(() => { expect run_on(notes) == mistake("notes.txt:6", message) })
}

test "hours that are written on a batch's date line aren't lost" with scenarios {
  entry = """
    2026-03-07 spin hours 5
      use 100g Top
      make 100g Slate, 2 skeins
    """
  message = "a remark can't have a digit, so put a figure on a line of its own, such as hours 5, "
    + "or make it a comment, after a # with a space on each side"
  with_tool(() => {
    expect run_on(cardigan_and_top + entry) == mistake("notes.txt:11", message)
  })
}

test "reclaimed wool doesn't go on the label of a lot that isn't recycled" with scenarios {
  notes = """
    2026-03-02 buy 200g Mill ends
      paid 4.00
      fiber 60% Reclaimed wool, 40% nylon
    """
  message = "name just the fiber here, and give the recycled share on a recycled line"
  with_tool(() => { expect run_on(notes) == mistake("notes.txt:3", message) })
}

test "a soft hyphen doesn't get recycled wool onto a label" with scenarios {
  notes = """
    2026-03-02 buy 500g Pullover
      paid 6.00
      fiber 100% recy\u{ad}cled wool

    2026-03-09 spin
      use all Pullover
      make 400g Slate, 4 skeins
    """
  message = "name just the fiber here, and give the recycled share on a recycled line"
  with_tool(() => { expect run_on(notes) == mistake("notes.txt:3", message) })
}

test "a control character is a mistake in a comment too" with scenarios {
  notes = """
    2026-03-02 buy 300g Top
      paid 6.00 # from the\u{200f} fair
    """
  message = "this line has a control character"
  with_tool(() => { expect run_on(notes) == mistake("notes.txt:2", message) })
}

// What follows these starts at line 15.
const cardigan_and_slate = """
  rate 12.00

  2026-03-02 buy 500g Grey cardigan
    from Church sale
    fiber 100% wool
    recycled yes
    paid 6.00

  2026-03-07 spin
    use all Grey cardigan
    make 400g Slate, 4 skeins
    scrap 40g Scrap bin
    hours 5:00


  """

test "a source on a share's date line isn't taken for a remark" with scenarios {
  entry = "2026-03-02 share purchases from Church sale\n  paid 8.00\n"
  message = "expected purchases, batches or sales after share, and nothing else"
  with_tool(() => {
    expect run_on(cardigan_and_slate + entry) == mistake("notes.txt:15", message)
  })
}

test "a share can't start after its own date" with scenarios {
  entry = "2026-03-31 share batches\n  paid 40.00\n  since 2026-04-01\n"
  message = "this is later than the share's own date"
  with_tool(() => {
    expect run_on(cardigan_and_slate + entry) == mistake("notes.txt:17", message)
  })
}

test "a share can't be for a bin that a batch only added scraps to" with scenarios {
  entry = "2026-03-07 share batches\n  for Slate\n  for Scrap bin\n  paid 3.00\n"
  message = `no batch that this share covers makes "Scrap bin"`
  with_tool(() => {
    expect run_on(cardigan_and_slate + entry) == mistake("notes.txt:17", message)
    write_file("notes", cardigan_and_slate)
    write_file("costs", entry)
    expect run_command("notes costs") == mistake("costs:3", message)
  })
}

const cone = """
  2026-03-02 buy 400g Cone
    from Church sale
    fiber 100% wool
    recycled yes
    paid 8.00


  """

test "a limit that isn't whole, or is too high, is a mistake at its line" with scenarios {
  message = "expected under and a whole percent from 1% to 15%, as in group under 5%"
  with_tool(() => {
    expect run_on("rate 12.00\ngroup under 2.5%\n\n{cone}") == mistake("notes.txt:2", message)
    expect run_on("rate 12.00\n\n{cone}group under 16%\n") == mistake("notes.txt:9", message)
  })
}

test "a second group line is a mistake in another file too" with scenarios {
  with_tool(() => {
    write_file("notes.txt", "group under 5%\n\n{cone}")
    write_file("labels.txt", "rate 12.00\n\ngroup under 5%\n")
    expect run_command("notes.txt labels.txt")
      == mistake("labels.txt:3", "a group line has already been given")
  })
}
