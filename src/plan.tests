import random
import ./quantity { Number, show }
import ./progress
import ./reading { Reading }
import ./samples { campaign_of, drawn_setup, point, request, sample_setup, zero }
import ./setup { Part }

// Writes a plan as "configuration+changeover", and then Z for a zero, @speed or a point's id.
fn outline(
  remaining: [Request],
  fitted: Label,
  available: Span,
  setup: Setup = sample_setup(),
) -> Text {
  var words = List<Text>()
  for visit in next_shift(remaining, setup.parts_of(fitted), available, setup) {
    words.push("{visit.configuration}+{visit.changeover.text().without_trailing_zeros()}")
    for step in visit.steps {
      words.push(match step {
        :zero => "Z"
        :speed(speed) => "@{show(speed)}"
        :measure(point) => Text(point.id)
      })
    }
  }

  words.join(" ")
}

test "points are swept by speed, beta and alpha" {
  points = [
    request("d", speed: 60),
    request("c", beta: 5),
    request("b", alpha: 4),
    request("a", alpha: -4),
  ]
  expect outline(points, "cruise", 480) == "cruise+0 Z @40 a b c @60 d Z"
  expect outline([], "cruise", 480) == ""
}

test "a shift may be exactly full, and keeps time for its last zero" {
  points = [request("a"), request("b", alpha: 4)]
  expect outline(points, "cruise", 16) == "cruise+0 Z @40 a b Z"
  expect outline(points, "cruise", 15.9) == "cruise+0 Z @40 a Z"
  expect outline(points, "cruise", 14.4) == ""
  expect outline(points, "takeoff", 74.5) == "cruise+60 Z @40 a Z"
  expect outline(points, "takeoff", 74.4) == ""
}

test "a long run is broken by a zero, and the speed is set again" {
  var setup = sample_setup()
  setup.minutes.between_zeros = 6
  points = [request("a"), request("b", alpha: 1), request("c", alpha: 2), request("d", speed: 60)]
  expect outline(points, "cruise", 480, setup) == "cruise+0 Z @40 a b Z @40 c Z @60 d Z"
}

test "a run may take just zeros_apart, with both of its zeros" {
  var setup = sample_setup()
  points = [request("a"), request("b", alpha: 1), request("c", alpha: 2)]
  setup.minutes.zeros_apart = 16
  expect outline(points, "cruise", 480, setup) == "cruise+0 Z @40 a b Z @40 c Z"
  setup.minutes.zeros_apart = 15.9
  expect outline(points, "cruise", 480, setup) == "cruise+0 Z @40 a Z @40 b Z @40 c Z"
}

test "with no limits in the setup, a run takes at most 720 minutes" {
  var setup = sample_setup()
  points = [request("a"), request("b", alpha: 1)]
  setup.minutes = Timing { zero: 5, speed: 10, point: 350 }
  expect outline(points, "cruise", 2000, setup) == "cruise+0 Z @40 a b Z"
  setup.minutes.speed = 10.1
  expect outline(points, "cruise", 2000, setup) == "cruise+0 Z @40 a Z @40 b Z"
}

test "the fitted configuration comes first, and the flap is changed only once" {
  points = [
    request("c"),
    request("t", "takeoff"),
    request("l", "landing"),
    request("g", "gear-down"),
  ]
  expect outline(points, "landing", 480)
    == "landing+0 Z @40 l Z takeoff+10 Z @40 t Z cruise+60 Z @40 c Z gear-down+15 Z @40 g Z"
}

test "the route looks past the nearest configuration" {
  var setup = sample_setup()
  setup.configurations["bare"] = []
  points = [request("b", "bare"), request("l", "landing"), request("g", "gear-down")]
  expect outline(points, "cruise", 480, setup).starts_with("gear-down+15")
  setup.parts["gear"].remove = 50
  expect outline(points, "cruise", 480, setup).starts_with("bare+25")
}

test "a shift that's too short for the route's next stop takes a later one" {
  var setup = sample_setup()
  setup.parts["gear"].remove = 90
  points = [request("t", "takeoff"), request("g", "gear-down")]
  expect outline(points, "cruise", 480, setup).starts_with("takeoff+60")
  expect outline(points, "cruise", 60, setup) == "gear-down+15 Z @40 g Z"
}

test "of the stops that a short shift has time for, it takes the one that costs least" {
  var setup = Setup { ..sample_setup(), parts: Map(), configurations: Map() }
  setup.parts["flap"] = Part { fit: 30, remove: 60 }
  setup.parts["gear"] = Part { fit: 60, remove: 15 }
  setup.parts["slat"] = Part { fit: 15, remove: 15 }
  for name, _ in copy setup.parts { setup.configurations[name] = [name] }
  setup.configurations["both"] = ["flap", "slat"]
  points = [request("f", "flap"), request("g", "gear"), request("b", "both")]
  expect outline(points, "slat", 480, setup).starts_with("gear+75")
  expect outline(points, "slat", 80, setup) == "both+30 Z @40 b Z flap+15 Z @40 f Z"
}

fn change_time(setup: Setup, from: Label, to: Label) -> Minutes {
  setup.changeover(setup.parts_of(from), setup.parts_of(to))
}

// The least changeover time in which all of `to_do` can be built, if `next` comes first.
fn least_by_way_of(setup: Setup, from: Label, next: Label, to_do: [Label]) -> Minutes {
  rest = to_do.filter(name => name != next)
  change_time(setup, from, next)
    + (rest.map(name => least_by_way_of(setup, next, name, rest)).min() else 0)
}

test "however short the shift, no change that it has time for leaves less rebuilding" (seed: u64) {
  var rng = random.new(seed)
  times = List.filled_by(60, minutes => Span(Minutes(minutes)))
  setup = drawn_setup(edit rng, ["flap", "gear", "slat", "tail"], 6, times)
  all = setup.configurations.keys()
  points = all[1..].map(name => request(name, name))
  one_point: Minutes = 14.5  // With its two zeros and its speed, at the sample's times.
  for length in 15..=240 by 15 {
    var fitted = copy all[0], to_do = copy all[1..], time_left = Minutes(length)
    for visit in next_shift(points, setup.parts_of(fitted), time_left, setup) {
      choices = to_do.filter(name => change_time(setup, fitted, name) + one_point <= time_left)
      expect choices.map(name => least_by_way_of(setup, fitted, name, to_do)).min()
        == least_by_way_of(setup, fitted, visit.configuration, to_do)
      time_left -= visit.changeover + one_point
      to_do.retain(name => name != visit.configuration)
      fitted = visit.configuration
    }
  }
}

type Choice = Int where 0 <= it <= 3
type Short = Int where 0 <= it <= 60
data Wanted { configuration: Choice, speed: Choice, alpha: Choice }

const names: List<Label> = ["cruise", "takeoff", "landing", "gear-down"]

// The sample setup's times, written out again.
fn rebuild_minutes(from: Str, to: Str) -> Minutes {
  has_gear = (from is "landing" | "gear-down", to is "landing" | "gear-down")
  flap = if (from is "takeoff" | "landing") == (to is "takeoff" | "landing") { 0 } else { 60 }
  Minutes(
    flap + match has_gear {
      (false, true) => 15
      (true, false) => 10
      else => 0
    }
  )
}

test "following each plan finishes the campaign, in time and with nothing built twice" (
  wanted: List<Wanted>,
  start: Choice,
  spare: Short,
  zero_gap: Short,
) {
  var setup = sample_setup()
  setup.minutes.between_zeros = Minutes(zero_gap) + 4.5
  available = Minutes(spare) + 89.5  // Enough for the longest changeover and one point.
  requests = List.filled_by(min(wanted.size, 30), at => {
    request(
      "P{at}",
      names[wanted[at].configuration],
      Number(wanted[at].speed),
      Number(wanted[at].alpha),
    )
  })

  var readings = List<Reading>(), built: List<Label> = [names[start]]
  loop {
    remaining = progress.remaining(campaign_of(requests, readings))
    if remaining.is_empty() { break }
    var clock: Minutes = 0, planned = List<Label>()
    for visit in next_shift(remaining, setup.parts_of(built[built.size - 1]), available, setup) {
      name = visit.configuration
      if name != built[built.size - 1] {
        expect not built.has(name)
        clock += rebuild_minutes(built[built.size - 1], name)
        built.push(name)
      }

      var wind: Value? = none, zeroed_at = clock
      for step in visit.steps {
        match step {
          :zero => {
            expect clock - zeroed_at <= Minutes(zero_gap) + 4.5
            readings.push(zero(name))
            wind = none
            clock += 5
            zeroed_at = clock
          }
          :speed(speed) => {
            wind = speed
            clock += 3
          }
          :measure(target) => {
            readings.push(point(name, wind else panic("the wind is off"), target.condition.alpha))
            planned.push(target.id)
            clock += 1.5
          }
        }
      }
    }

    expect clock <= available and not planned.is_empty()
    expect planned.size == Set.of(planned).size
      and planned.all(id => remaining.any(each => each.id == id))
    expect progress.remaining(campaign_of(requests, readings)).all(each => not planned.has(each.id))
  }
}
