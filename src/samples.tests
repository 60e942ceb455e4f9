// What the tests share.
import random
import time
import ./booking { Booking }
import ./log_time { LogTime }
import ./problem { Problem }
import ./quantity { Condition, Label, Span, Value }
import ./reading { Kind, Log, Reading, Zero }
import ./campaign { Campaign }
import ./request { Request }
import ./setup { Part, Setup }

pub const setup_json: [u8] = embed "../example/setup.json"
pub const points_csv: [u8] = embed "../example/points.csv"
pub const monday_csv: [u8] = embed "../example/monday.csv"

// Returns the message that `attempt` fails with, or else "accepted".
pub fn refusal<T: Owned>(attempt: fn() -> T fails Problem) -> Text {
  _ = attempt() catch e { return e.message }
  "accepted"
}

pub fn sample_setup() -> Setup {
  setup.parse(setup_json) catch e { panic("{e.message}") }
}

// Returns the sample setup's JSON with one piece of it replaced.
pub fn setup_json_with(from: Str, to: Str) -> List<u8> {
  require setup_json.contains(from)

  setup_json.replace(from, to)
}

// Returns the sample setup's JSON with a limit on how far apart zeros may be.
pub fn setup_json_with_zeros_apart(minutes: Str) -> List<u8> {
  setup_json_with(`"between_zeros"`, `"zeros_apart": ` + minutes + `, "between_zeros"`)
}

// Returns the sample setup with these parts, and with `count` of the builds that they allow. Each
// part's times are drawn from `times`.
pub fn drawn_setup(edit rng: random.Rng, parts: [Label], count: Size, times: [Span]) -> Setup {
  var setup = Setup { ..sample_setup(), parts: Map(), configurations: Map() }
  for name in parts {
    setup.parts[name] = Part {
      fit: times[rng.below(times.size)],
      remove: times[rng.below(times.size)],
    }
  }

  while setup.configurations.size < count {
    build = drawn_build(edit rng, parts)
    setup.configurations["with {build.join("+")}"] = build
  }

  setup
}

pub fn drawn_build(edit rng: random.Rng, parts: [Label]) -> List<Label> {
  parts.filter(_ => rng.below(2) == 0)
}

// Returns the time that's this many minutes into a test's campaign.
pub fn minute(count: Int) -> LogTime {
  LogTime.parse(time.format(Moment.epoch() + 1m * count)) else panic("that's a time")
}

fn untimed(configuration: Label, take kind: Kind) -> Reading {
  Reading { time: minute(0), shift: "day", configuration, kind }
}

pub fn point(
  configuration: Label = "cruise",
  speed: Value = 40,
  alpha: Value = 0,
  beta: Value = 0,
) -> Reading {
  untimed(configuration, :point(Condition { speed, alpha, beta }))
}

pub fn zero(
  configuration: Label = "cruise",
  speed: Value = 0,
  lift: Value = 0,
  drag: Value = 0,
) -> Reading {
  var channels = Map<Label, Value>()
  channels["lift"] = lift
  channels["drag"] = drag
  untimed(configuration, :zero(Zero { speed, channels }))
}

// Returns a log in which the readings are ten minutes apart, from minute 0.
pub fn log_of(readings: [Reading]) -> Log {
  List.filled_by(readings.size, at => Reading { ..readings[at], time: minute(10 * at) })
}

pub fn request(
  id: Label,
  configuration: Label = "cruise",
  speed: Value = 40,
  alpha: Value = 0,
  beta: Value = 0,
) -> Request {
  Request { id, configuration, condition: Condition { speed, alpha, beta } }
}

pub fn campaign_of(requests: [Request], readings: [Reading]) -> Campaign {
  var campaign = Campaign(sample_setup())
  campaign.add_requests(requests)
  campaign.load_shift("day", log_of(readings), false)
  campaign
}

pub fn booking_of(
  shifts: [Span],
  fitted: Label = "cruise",
  setup: Setup = sample_setup(),
) -> Booking {
  Booking { shifts, fitted: setup.parts_of(fitted), setup }
}
