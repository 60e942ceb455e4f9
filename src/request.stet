// The points that the campaign has to measure.
import ./quantity { Condition, Label }
import ./setup { Setup }
import ./sheet

pub data Request { id: Label, configuration: Label, condition: Condition }

const columns: List<Text> = ["id", "configuration", "speed", "alpha", "beta"]

pub fn parse(source: [u8], setup: Setup) -> List<Request> {
  var requests = List<Request>()
  sheet.each_row(source, columns, row => {
    configuration = row.label("configuration")
    setup.check_has(configuration)
    requests.push(Request { id: row.label("id"), configuration, condition: row.condition() })
  })

  requests
}
