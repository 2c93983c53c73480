// What the two data files share: a row on each line, spaces between its fields, and # for comments.

pub data Row { line: Int, fields: List<Str> }

pub data BadRow { line: Int, message: Text }

pub fn Row.problem(self, message: Str) -> BadRow { BadRow { line: @line, message } }

// Every line that has more than a comment.
pub fn of(text: Str) -> List<Row> {
  var found = List<Row>()
  for index, line in text.trim_prefix("\u{feff}").lines() {
    fields = line.cut('#').0.words().list()
    if not fields.is_empty() { found.push(Row { line: index + 1, fields }) }
  }

  found
}
