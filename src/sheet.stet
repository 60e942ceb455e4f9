// Reads the CSV files that engineers export from a spreadsheet or the tunnel's data system.
import csv
import ./problem { Problem, problem }
import ./quantity { Condition, Label, Number, Value }

pub type Row { reader: csv.Reader, positions: Map<Text, Size?>, has_decimal_commas: Bool }

// Passes on each row that isn't empty. The header needs each of `columns` once, and may have any
// others. If it lacks one of `optional_columns`, that one's cells are blank. So a heading that
// differs from one of those only in case is refused, or its values would be lost without a sign.
pub fn each_row(
  source: [u8],
  columns: [Text],
  optional_columns: [Text] = [],
  handle: fn(Row) fails Problem,
) {
  text = source.utf8() else fail problem("it isn't UTF-8 text")
  separator = separator_of(text, columns)
  var reader = csv.reader(text, separator)
  header = read_header(edit reader) catch e { fail problem("{e}") }
  var positions = Map<Text, Size?>()
  for column in columns {
    position = position_of(column, header) else fail problem("there's no column called {column}")
    positions[column] = position
  }

  for column in optional_columns {
    if header.first_where(name => name != column and name.equals_no_case_ascii(column))
        is some(name) {
      fail problem("the heading {name} has to be written {column}")
    }

    positions[column] = position_of(column, header)
  }

  // A spreadsheet in French separates cells with semicolons, and writes 1.5 as 1,5.
  var row = Row { reader, positions, has_decimal_commas: separator == ';' }
  while row.reader.next() catch e { fail problem("{e}") } {
    if row.reader.row.all(cell => cell.is_blank()) { continue }
    if row.reader.row.size != header.size {
      fail problem("line {row.reader.line}: it has a different number of cells than the header")
    }

    handle(row) catch e { fail problem("line {row.reader.line}: {e.message}") }
  }
}

const separators: List<csv.Separator> = [',', ';', '\t', '|']

// Goes by the columns that are needed, since another's heading may have any of these in it.
fn separator_of(text: Str, columns: [Text]) -> csv.Separator {
  separators.min_by(separator => {
    var reader = csv.reader(text, separator)
    header = read_header(edit reader) catch _ { return columns.size }
    columns.count(column => not header.has(column))
  }) else panic("there are separators")
}

fn read_header(edit reader: csv.Reader) -> List<Text> {
  if reader.next() { reader.row.map(name => Text(name.trim())) } else { [] }
}

fn position_of(column: Text, header: [Text]) -> Size? {
  if header.count(name => name == column) > 1 { fail problem("two columns are called {column}") }
  header.find(column)
}

pub fn Row.text(self, column: Str) -> Str {
  position = @positions.get(column) else panic("each_row is given every column that's read")
  if position is some(at) { @reader.row[at].trim() } else { "" }
}

pub fn Row.label(self, column: Str) -> Label {
  Label.of(@text(column)) else fail problem("{column} must be one line of text, and not blank")
}

pub fn Row.value(self, column: Str) -> Value {
  cell = @text(column)
  number = parse_number(if @has_decimal_commas { cell.replace(",", ".") } else { cell })
  if number is some(parsed) and Value.of(parsed) is some(value) { return value }
  fail problem("{column} must be a number within a billion of 0, but is \"{cell}\"")
}

pub fn Row.condition(self) -> Condition {
  Condition { speed: @value("speed"), alpha: @value("alpha"), beta: @value("beta") }
}

// Data systems print floats with more places than a Number has, so those are rounded.
fn parse_number(text: Str) -> Number? {
  Number.read(text) else Number.from_float(try text.to_float(), :half_even)
}
