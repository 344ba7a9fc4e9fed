// These tests run the real main on a simulated machine. They cover the command line and its files.
// Those in end_to_end/ use the same helpers, and cover what the notes may say, a subject to a file.
import tasks
import server/scenarios { CommandResult, run_command, start_command, write_file }
import ./helpers { report_of }

const purchases: [u8] = embed "../example/purchases.txt"
const batches: [u8] = embed "../example/batches.txt"
const example_report: [u8] = embed "../example/report.txt"

const small = """
  2026-03-02 buy 100g Top
    paid 6
  2026-03-03 spin
    use all Top
    make 90g Slate, 1 skein
    hours 2
  """

pub fn with_tool(scene: fn()) {
  scenarios.run(main, autostart: false, files: [("small", small)], scene)
}

pub fn run_on(notes: Str) -> CommandResult {
  write_file("notes.txt", notes)
  run_command("notes.txt")
}

// A line of the notes that's written wrongly. `place` is its file and line, as in "notes.txt:3".
pub fn mistake(place: Str, message: Str) -> CommandResult {
  CommandResult { exit_code: 1, stderr: "skein: {place}: {message}\n" }
}

// An entry that can't be true, given the ones before it.
pub fn refusal(place: Str, message: Str) -> CommandResult {
  CommandResult { exit_code: 1, stderr: "skein: {place}: refused: {message}\n" }
}

fn wrong_command_line(message: Str) -> CommandResult {
  CommandResult { exit_code: 2, stderr: "skein: {message}\n" }
}

test "the example gives its report, whichever file comes first" with scenarios {
  with_tool(() => {
    write_file("purchases", purchases)
    write_file("batches", batches)
    expect run_command(each("purchases batches", "batches purchases"))
      == CommandResult { stdout: example_report.utf8_lossy() }
  })
}

test "time is priced only if there's a rate" with scenarios {
  with_tool(() => {
    expect run_command("small").stdout
      .contains("skein  6.00 paid, and 2.00 hours that have no rate")
    write_file("rate", "rate 10")
    expect run_command("small rate").stdout.contains("26.00 (6.00 paid, and 20.00 for 2.00 hours)")
  })
}

test "an empty notebook gives an empty report" with scenarios {
  with_tool(() => {
    write_file("empty", "")
    expect run_command("empty").stdout.starts_with("YARNS\n\nNone.\n")
  })
}

test "a refusal or a mistake names its file and line, and nothing is reported" with scenarios {
  with_tool(() => {
    write_file("more", "2026-03-02 blend\n  use 100.5g Top\n  make 1g Batt")
    expect run_command("small more")
      == refusal("more:2", `this takes 100.5g of "Top", but there's only 100g`)
    write_file("more", "\nrate lots")
    expect run_command("small more")
      == mistake("more:2", "expected an amount of money, such as 6.50")
  })
}

test "a wrong command line exits with 2" with scenarios {
  with_tool(() => {
    expect run_command("missing") == wrong_command_line("missing: no such file or folder")
    expect run_command("small ./small") == wrong_command_line("./small: this file is named twice")
    expect run_command("").exit_code == 2
    expect run_command("--help").stdout.contains("usage")
    expect run_command("--help").stdout.contains("share batches\n")
    expect run_command("--help").stdout.contains("group under 5%\n")
  })
}

test "a reader that goes away ends the tool with 141" with scenarios {
  with_tool(() => {
    process = start_command("small")
    process.close_output()
    expect process.wait_for_exit(1m) == 141
  })
}

test "a damaged notebook is reported on or refused, and never crashes" (position: u16, byte: u8?) {
  var input = concat([purchases, batches])
  index = Int(position) % input.size
  if byte is some(new) { input[index] = new } else { input.truncate(index) }
  _ = tasks.isolated(
    limits: tasks.Limits { cpu: :total(1s), memory: 1 << 28 },
    () => report_of(input.utf8_lossy()).size catch _ { 0 },
  )
}
