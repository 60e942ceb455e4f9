import csv

type Position = Int where 0 <= it <= 9
type Choice = Int where 0 <= it <= 7

// A column that isn't needed. Its heading and its cells are chosen from `odd_texts`.
data Other { position: Position, heading: Choice, cell: Choice }

const needed: List<Text> = ["id", "speed"]

const odd_texts: List<Text> = [
  "", "unit", " unit ", "lift, N, mean", "a;b;c;d", "a|b|c|d", "a\tb\tc\td", "2\" trip\nstrip",
]

// Writes the rows as a spreadsheet would.
fn exported(rows: [List<Text>], separator: csv.Separator) -> Text {
  var writer = csv.Writer.for_programs(separator)
  for row in rows { writer.write_row(row) }
  writer.take_text()
}

test "other columns make no difference to what's read" (others: List<Other>) {
  separator: csv.Separator = each(',', ';', '\t', '|')
  var rows: List<List<Text>> = [needed, ["A", if separator == ';' { "2,5" } else { "2.5" }]]
  for other in others {
    for at, edit row in rows {
      text = odd_texts[if at == 0 { other.heading } else { other.cell }]
      row.insert(other.position % (row.size + 1), text)
    }
  }

  var found = List<(Text, Value)>()
  each_row(
    exported(rows, separator),
    needed,
    row => found.push((row.text("id"), row.value("speed"))),
  )
  expect found == [("A", 2.5)]
}

test "an optional column is read or refused, whatever its heading's case" (
  capitals: [Bool; 8],
  position: Position,
) {
  var heading = ""
  for at, is_capital in capitals {
    heading.add((if is_capital { "PRIORITY" } else { "priority" })[at..at + 1])
  }

  // Nor may another column that's headed rightly take its place.
  var rows: List<List<Text>> = [needed + [each("priority note", "priority")], ["A", "2", "1"]]
  at = position % 4
  rows[0].insert(at, each(heading, " {heading} "))
  rows[1].insert(at, "3")

  var outcome = ""
  source = exported(rows, each(',', ';', '\t', '|'))
  each_row(source, needed, ["priority"], row => outcome.add(row.text("priority"))) catch e {
    outcome = e.message
  }

  expect outcome
    == if heading != "priority" {
      "the heading {heading} has to be written priority"
    } else if rows[0].has("priority note") {
      "3"
    } else {
      "two columns are called priority"
    }
}
