// What was logged in the tunnel: measured points, and zero readings.
import ./log_time { LogTime }
import ./problem { problem }
import ./quantity { Condition, Label, Value }
import ./setup { Setup }
import ./sheet { Row }

pub data Reading { time: LogTime, shift: Label, configuration: Label, kind: Kind }
pub type Kind = point(Condition) | zero(Zero)
pub data Zero { speed: Value, channels: Map<Label, Value> }

// The readings of every shift. No two have the same time, so it's clear what lies between what.
pub type Log = List<Reading> where every i in 1..it.size { it[i - 1].time.at < it[i].time.at }

// The reason for each strike, by its time. It applies to whichever reading has that time, if any.
pub type Strikes = Map<Moment, Label>

pub fn in_order(take readings: List<Reading>) -> Log {
  claim if succeeds { is_permutation(result, old readings) }

  readings.sort_by(reading => reading.time.at)
  for i in 1..readings.size {
    earlier = readings[i - 1]
    later = readings[i]
    if earlier.time.at == later.time.at {
      fail problem(
        "two readings have the time {later.time}, in shifts {earlier.shift} and {later.shift}"
      )
    }
  }

  readings
}

const cut_short =
  "the file doesn't end with a line break, so it may be cut short: add a line break if it's whole"

// A log that's copied while it's being written can end partway through a number, which would still
// read as one.
pub fn parse_shift(source: [u8], shift: Label, setup: Setup) -> Log {
  claim if succeeds { result.is_empty() or source.ends_with("\n") }

  is_ended = source.ends_with("\n")
  readings = parse_readings(source, shift, setup) catch e {
    // A cut can also be what's wrong with a row. A file of one line has only a header.
    fail if is_ended or not source.has('\n') { e } else { problem("{e.message}; {cut_short}") }
  }

  if not (is_ended or readings.is_empty()) { fail problem(cut_short) }
  readings
}

fn parse_readings(source: [u8], shift: Label, setup: Setup) -> Log {
  var readings = List<Reading>()
  sheet.each_row(source, setup.log_columns(), row => {
    time = LogTime.parse(row.text("time")) else fail problem("time {log_time.expected}")
    configuration = row.label("configuration")
    setup.check_has(configuration)
    readings.push(Reading { time, shift, configuration, kind: parse_kind(row, setup) })
  })

  in_order(readings)
}

fn parse_kind(row: Row, setup: Setup) -> Kind {
  match row.text("kind") {
    "point" => :point(row.condition())
    "zero" => {
      var zero = Zero { speed: row.value("speed"), channels: Map() }
      for name, _ in setup.channels { zero.channels[name] = row.value(name) }
      :zero(zero)
    }
    else => fail problem("kind must be point or zero")
  }
}

// Fails if the setup lacks the reading's configuration, or asks for a channel that it lacks.
pub fn Reading.check(self, setup: Setup) {
  setup.check_has(@configuration)
  :zero(zero) = @kind else return
  for name, _ in setup.channels {
    if not zero.channels.has(name) { fail problem("the zero has no reading of {name}") }
  }
}
