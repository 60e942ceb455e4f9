// What the tests share.
import ./setup { Setup }

pub const setup_json: [u8] = embed "../example/setup.json"
pub const points_csv: [u8] = embed "../example/points.csv"
pub const monday_csv: [u8] = embed "../example/monday.csv"

pub fn sample_setup() -> Setup {
  setup.parse(setup_json) catch e { panic("{e.message}") }
}

// Returns the sample setup's JSON with one piece of it replaced.
pub fn setup_json_with(from: Str, to: Str) -> List<u8> {
  require setup_json.contains(from)

  setup_json.replace(from, to)
}
