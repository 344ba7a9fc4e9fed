// skein FILE...
//
// Reads a spinner's notebooks, and prints her report.
import cli
import io
import system
import ./books
import ./notebook { Notebook }
import ./refusal { Refused }
import ./report
import ./sharing { StrayLot }

// Reports each yarn's true cost, fiber content and recycled share, from files of entries like
// these:
//
//     rate 15.00
//     group under 5%
//
//     2026-03-02 buy 520g Grey cardigan
//       from Church sale
//       paid 6.00
//       fiber 80% wool, 20% nylon
//       recycled yes
//
//     2026-03-09 spin
//       use all Grey cardigan
//       make 400g Slate, 4 skeins
//       scrap 40g Scrap bin
//       hours 5:30
//
//     2026-04-04 sell 2 skeins Slate
//       received 56.00
//
//     2026-04-30 share batches
//       since 2026-03-01
//       paid 40.00
//       hours 2
data Options { files: Files }

type Files = List<cli.File> where it.size >= 1

Options is cli.Cli { files as "FILE" }

data Failure { exit_code: u8, message: Text }

fn mistake_at(file: cli.File, line: Int, message: Str) -> Failure {
  Failure { exit_code: 1, message: "{file.text()}:{line}: {message}" }
}

fn read_notebook(files: [cli.File]) -> Notebook {
  // It goes to the disk just to look at each file once and read it once, however many there are.
  claim never uses files except [io.stat, io.read_text]
  claim io.stat.calls.size <= files.size and io.read_text.calls.size <= files.size

  var found = Notebook {}, seen = Set<(Int, Int)>()
  for index, file in files {
    // A file that was read twice could count its sales twice.
    if io.stat(file.path()) is some(stat) and not seen.add((stat.device, stat.inode)) {
      fail Failure { exit_code: 2, message: "{file.text()}: this file is named twice" }
    }

    text = io.read_text(file.path())
    found.add_file(index, text) catch e { fail mistake_at(file, e.line, e.message) }
  }

  found
}

fn run(files: [cli.File]) {
  notes = read_notebook(files) catch io.Error(e) {
    fail Failure { exit_code: 2, message: e.unquoted() }
  }

  played = books.replay(notes.entries, notes.group_limit) catch e {
    fail match e {
      StrayLot(stray) => mistake_at(files[stray.file], stray.mention.line, stray.message())
      Refused(refused) => mistake_at(
        files[refused.file],
        refused.refusal.line,
        "refused: {refused.refusal.reason.message()}",
      )
    }
  }

  text = report.report(played, notes.hourly_rate)
  io.with_stdout(add => add(text)) catch e {
    fail Failure { exit_code: 3, message: "the report is incomplete: {e.text()}" }
  }
}

fn main() -> u8 {
  options = cli.read<Options>("skein") catch e { return cli.report(e) }
  run(options.files) catch failure {
    return io.report(failure.exit_code, "skein: {system.unquoted_line(failure.message)}")
  }

  0
}
