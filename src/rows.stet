// What the two data files share: a row on each line, spaces between its fields, and # for comments.

pub data Row { line: Int, fields: List<Str> }

pub data BadRow { line: Int, message: Text }

pub fn Row.problem(self, message: Str) -> BadRow { BadRow { line: @line, message } }

pub fn lines(text: Str) -> List<Str> {
  text.trim_prefix("\u{feff}").lines().flat_map(piece => split_at_returns(piece))
}

// The lines in a piece of text that has no LF. A lone CR ends a line too, or else a comment would
// hide the lines after it. Any CRs at the end of the piece are all part of one ending.
pub fn split_at_returns(piece: Str) -> List<Str> { piece.trim_end_chars("\r").split_in("\r") }

expect lines("a\r\rb\r\r\n\nc\r") == ["a", "", "b", "", "c"]

// The row on the line at `index`, unless that's blank or only a comment. Rows are made one at a
// time, since a list of them all makes a large file a tenth slower to read.
pub fn Row.of(index: Size, line: Str) -> Row? {
  claim if result is some(row) { row.line == index + 1 }

  fields = line.cut('#').0.words().list()
  if fields.is_empty() { none } else { Row { line: index + 1, fields } }
}
