// Reads the CSV files that engineers export from a spreadsheet or the tunnel's data system.
import csv
import ./problem { Problem, problem }
import ./quantity { Condition, Label, Number, Value }

pub type Row { reader: csv.Reader, has_decimal_commas: Bool }

// Passes on each row that isn't empty. The header needs all of `columns`, and may have others.
pub fn each_row(source: [u8], columns: [Text], handle: fn(Row) fails Problem) {
  text = source.utf8() else fail problem("it isn't UTF-8 text")
  separator = csv.guess_separator(text)
  var reader = csv.named_reader(text, separator) catch e { fail problem("{e}") }
  reader.rename_columns(name => name.trim()) catch e { fail problem("{e}") }
  for column in columns {
    if not reader.names.has(column) { fail problem("there's no column called {column}") }
  }

  // A spreadsheet in French separates cells with semicolons, and writes 1.5 as 1,5.
  var row = Row { reader, has_decimal_commas: separator == ';' }
  while row.reader.next() catch e { fail problem("{e}") } {
    if row.reader.row.all(cell => cell.is_blank()) { continue }
    handle(row) catch e { fail problem("line {row.reader.line}: {e.message}") }
  }
}

pub fn Row.text(self, column: Str) -> Str {
  (@reader.get(column) else panic("each_row checks the header for every column")).trim()
}

pub fn Row.label(self, column: Str) -> Label {
  Label.of(@text(column)) else fail problem("{column} must be one line of text, and not blank")
}

pub fn Row.value(self, column: Str) -> Value {
  cell = @text(column)
  number = parse_number(if @has_decimal_commas { cell.replace(",", ".") } else { cell })
  if number is some(parsed) and Value.of(parsed) is some(value) { return value }
  fail problem("{column} must be a number within a billion of 0, but is \"{cell}\"")
}

pub fn Row.condition(self) -> Condition {
  Condition { speed: @value("speed"), alpha: @value("alpha"), beta: @value("beta") }
}

// Data systems print floats with more places than a Number has, so those are rounded.
fn parse_number(text: Str) -> Number? {
  Number.read(text) else Number.from_float(try text.to_float(), :half_even)
}
