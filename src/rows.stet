// What the two data files share: a row on each line, spaces between its fields, and # for comments.

pub data Row { line: Int, fields: List<Str> }

pub data BadRow { line: Int, message: Text }

pub fn Row.problem(self, message: Str) -> BadRow { BadRow { line: @line, message } }

pub fn lines(text: Str) -> List<Str> { text.trim_prefix("\u{feff}").lines() }

// The row on the line at `index`, unless that's blank or only a comment. Rows are made one at a
// time, since a list of them all makes a large file a tenth slower to read.
pub fn Row.of(index: Size, line: Str) -> Row? {
  claim if result is some(row) { row.line == index + 1 }

  fields = line.cut('#').0.words().list()
  if fields.is_empty() { none } else { Row { line: index + 1, fields } }
}
