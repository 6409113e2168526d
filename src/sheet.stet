// A CSV file whose columns are found by their headings.
import csv

pub data BadRow { line: Int, message: Text }

// A named reader would refuse a repeated heading, even among the columns that are ignored.
pub type Sheet { file: csv.Reader, headings: List<Text> }

pub fn Sheet.new(text: Str) -> Sheet {
  var file = csv.reader(text, ',')
  _ = next_row(edit file)
  headings = file.row.map(heading => heading.trim().lower_ascii())
  Sheet { file, headings }
}

pub fn Sheet.has(self, name: Str) -> Bool { @headings.has(name) }

pub fn Sheet.column(self, name: Str) -> Int {
  if @headings.count(each => each == name) > 1 {
    fail BadRow { line: 1, message: "the header has more than one \"{name}\" column" }
  }

  @headings.find_where(each => each == name)
    else fail BadRow { line: 1, message: "the header has no \"{name}\" column" }
}

// Moves to the next row, if there is one.
pub fn Sheet.next(edit self) -> Bool {
  if not next_row(edit @file) { return false }
  if @file.row.size != @headings.size {
    fail BadRow { line: @file.line, message: "{csv.ErrorKind.wrong_cell_count.message()}" }
  }

  true
}

pub fn Sheet.line(self) -> Int { @file.line }

pub fn Sheet.cell(self, column: Int) -> Str { @file.row[column].trim() }

fn next_row(edit file: csv.Reader) -> Bool {
  file.next() catch e { fail BadRow { line: e.line, message: "{e.kind.message()}" } }
}
