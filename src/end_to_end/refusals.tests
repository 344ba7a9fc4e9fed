// Entries that can't be true, given the ones before them.
import server/scenarios { run_command, write_file }
import /src/main { refusal, run_on, with_tool }

test "a refusal says what's wrong" with scenarios {
  (entry, message) = each(
    ("discard all Top", `"Top" is used up, or hasn't been bought or made yet`),
    ("discard 2 skeins Slate", `this takes 2 skeins of "Slate", but there's only 1`),
    ("discard 5g Slate", `"Slate" is in skeins, so take it by the skein`),
    ("buy 5g slate\npaid 1", `an earlier yarn is called "slate", so this needs another name`),
  )

  with_tool(() => {
    write_file("more", "2026-03-04 {entry}")
    expect run_command("small more") == refusal("more:1", message)
  })
}

test "a refusal of what's shelved, or of too much, says what's wrong" with scenarios {
  (entry, line, message) = each(
    ("discard 1 skein Ends", 1, `"Ends" isn't in skeins, so take it by weight`),
    ("buy 5g ends\npaid 1", 1, `there's still some "ends" in stock, so this needs another name`),
    (
      "spin\nuse 1g Ends\nscrap 1g Ends",
      3,
      `"Ends" isn't a scrap bin, so scraps can't be added to it`,
    ),
    (
      "spin\nuse 1g Ends\nmake 0.002g Fine, 3 skeins",
      3,
      "each skein would weigh less than a milligram",
    ),
    (
      "spin\nuse 2g Ends\nmake 1g A\nwaste 1.001g",
      4,
      "more comes out of this batch than the 2g that went in",
    ),
    ("buy 5g Gold\npaid 92233720368547758.07", 1, "the totals have grown too large to count"),
  )

  with_tool(() => {
    write_file("ends", "2026-03-02 buy 10g Ends\npaid 1")
    write_file("more", "2026-03-04 {entry}")
    expect run_command("ends more") == refusal("more:{line}", message)
  })
}

test "a batch is refused at the line that takes more than its others have left" with scenarios {
  notes = """
    2026-03-02 buy 300g Top
      paid 6.00

    2026-03-09 spin
      use 200g Top
      use 100.5g Top
      make 300g Slate, 3 skeins
    """
  message = `this takes 100.5g of "Top", but there's only 100g`
  with_tool(() => { expect run_on(notes) == refusal("notes.txt:6", message) })
}

test "a yarn's name is still taken once it's all sold" with scenarios {
  notes = """
    2026-03-02 buy 300g Top
      paid 6.00

    2026-03-09 spin
      use 100g Top
      make 100g Slate, 1 skein

    2026-04-04 sell all Slate
      received 20.00

    2026-04-09 spin
      use 100g Top
      make 100g SLATE, 1 skein
    """
  message = `an earlier yarn is called "SLATE", so this needs another name`
  with_tool(() => { expect run_on(notes) == refusal("notes.txt:13", message) })
}
