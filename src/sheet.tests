import csv

type Position = Int where 0 <= it <= 9
type Choice = Int where 0 <= it <= 7

// A column that isn't needed. Its heading and its cells are chosen from `odd_texts`.
data Other { position: Position, heading: Choice, cell: Choice }

const needed: List<Text> = ["id", "speed"]

const odd_texts: List<Text> = [
  "", "unit", " unit ", "lift, N, mean", "a;b;c;d", "a|b|c|d", "a\tb\tc\td", "2\" trip\nstrip",
]

// Writes the rows as a spreadsheet would.
fn exported(rows: [List<Text>], separator: csv.Separator) -> Text {
  var writer = csv.Writer.for_programs(separator)
  for row in rows { writer.write_row(row) }
  writer.take_text()
}

test "other columns make no difference to what's read" (others: List<Other>) {
  separator: csv.Separator = each(',', ';', '\t', '|')
  var rows: List<List<Text>> = [needed, ["A", if separator == ';' { "2,5" } else { "2.5" }]]
  for other in others {
    for at, edit row in rows {
      text = odd_texts[if at == 0 { other.heading } else { other.cell }]
      row.insert(other.position % (row.size + 1), text)
    }
  }

  var found = List<(Text, Value)>()
  each_row(
    exported(rows, separator),
    needed,
    row => found.push((row.text("id"), row.value("speed"))),
  )
  expect found == [("A", 2.5)]
}
