// The points that the campaign has to measure.
import ./problem { problem }
import ./quantity { Condition, Label }
import ./setup { Setup }
import ./sheet { Row }

// 1 is the most important.
pub type Priority = Int where 1 <= it <= last_priority
pub const last_priority = 9

pub data Request { id: Label, configuration: Label, condition: Condition, priority: Priority = 1 }

// Says whether two requests differ in nothing but their priorities.
pub fn Request.is_same_point(self, other: Request) -> Bool {
  @id == other.id and @configuration == other.configuration and @condition == other.condition
}

// What a file asks for. The priorities that it gives are apart from its points, by id, since a
// known point that's given none keeps its own.
pub data RequestFile { points: List<Request>, priorities: Map<Label, Priority> }

const columns: List<Text> = ["id", "configuration", "speed", "alpha", "beta"]
const optional_columns: List<Text> = ["priority"]

pub fn parse(source: [u8], setup: Setup) -> RequestFile {
  var points = List<Request>(), priorities = Map<Label, Priority>()
  sheet.each_row(source, columns, optional_columns, row => {
    configuration = row.label("configuration")
    setup.check_has(configuration)
    id = row.label("id")
    points.push(Request { id, configuration, condition: row.condition() })
    if priority_in(row) is some(priority) {
      if priorities.get(id) is some(earlier) and earlier != priority {
        fail problem("point {id} is given priority {priority}, but also {earlier}")
      }

      priorities[id] = priority
    }
  })

  RequestFile { points, priorities }
}

fn priority_in(row: Row) -> Priority? {
  cell = row.text("priority")
  if cell.is_empty() { return none }
  if cell.parse_digits(10) is some(number) and Priority.of(number) is some(priority) {
    return priority
  }

  fail problem("priority must be a whole number from 1 to {last_priority}, but is \"{cell}\"")
}
