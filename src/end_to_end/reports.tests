// A test names the lines that it's about with `shows`. It then compares the whole report with one
// that's saved in reports/, so that nothing else can change unseen.
import server/scenarios { CommandResult }
import /src/helpers { squeezed_lines }

const saved = embed "reports/"

// Whether the report has this line, given with its words one space apart.
pub fn shows(outcome: CommandResult, line: Str) -> Bool { squeezed_lines(outcome.stdout).has(line) }

pub fn saved_report(name: Str) -> CommandResult {
  (_, bytes) = saved.first_where(file => file.0 == name) else panic("reports/ has no such file")
  CommandResult { stdout: bytes.utf8_lossy() }
}
