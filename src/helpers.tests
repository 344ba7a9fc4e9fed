// For tests: takes the text of one file of notes through each stage of the program.
import ./books { Books, replay }
import ./notebook { Notebook }
import ./report

pub fn notebook_of(text: Str) -> Notebook {
  var notes = Notebook {}
  notes.add_file(0, text)
  notes
}

pub fn books_of(text: Str) -> Books {
  notes = notebook_of(text)
  replay(notes.entries, notes.group_limit)
}

pub fn report_of(text: Str) -> Text {
  notes = notebook_of(text)
  report.report(replay(notes.entries, notes.group_limit), notes.hourly_rate)
}

pub fn lines_of(text: Str) -> List<Text> { squeezed_lines(report_of(text)) }

// A report's lines, with their words one space apart.
pub fn squeezed_lines(printed: Str) -> List<Text> {
  printed.lines().map(line => line.words().list().join(" "))
}
