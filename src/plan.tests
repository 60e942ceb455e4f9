import ./quantity { show }
import ./samples { request, sample_setup }

// Writes a plan as "configuration+changeover", and then Z for a zero, @speed or a point's id.
fn outline(
  remaining: [Request],
  fitted: Label,
  available: Span,
  setup: Setup = sample_setup(),
) -> Text {
  var words = List<Text>()
  for visit in next_shift(remaining, setup.parts_of(fitted), available, setup) {
    words.push("{visit.configuration}+{visit.changeover.text().without_trailing_zeros()}")
    for step in visit.steps {
      words.push(match step {
        :zero => "Z"
        :speed(speed) => "@{show(speed)}"
        :measure(point) => Text(point.id)
      })
    }
  }

  words.join(" ")
}

test "points are swept by speed, beta and alpha" {
  points = [
    request("d", speed: 60),
    request("c", beta: 5),
    request("b", alpha: 4),
    request("a", alpha: -4),
  ]
  expect outline(points, "cruise", 480) == "cruise+0 Z @40 a b c @60 d Z"
  expect outline([], "cruise", 480) == ""
}

test "a shift may be exactly full, and keeps time for its last zero" {
  points = [request("a"), request("b", alpha: 4)]
  expect outline(points, "cruise", 16) == "cruise+0 Z @40 a b Z"
  expect outline(points, "cruise", 15.9) == "cruise+0 Z @40 a Z"
  expect outline(points, "cruise", 14.4) == ""
  expect outline(points, "takeoff", 74.5) == "cruise+60 Z @40 a Z"
  expect outline(points, "takeoff", 74.4) == ""
}

test "a long run is broken by a zero, and the speed is set again" {
  var setup = sample_setup()
  setup.minutes.between_zeros = 6
  points = [request("a"), request("b", alpha: 1), request("c", alpha: 2), request("d", speed: 60)]
  expect outline(points, "cruise", 480, setup) == "cruise+0 Z @40 a b Z @40 c Z @60 d Z"
}

test "the fitted configuration comes first, and the flap is changed only once" {
  points = [
    request("c"),
    request("t", "takeoff"),
    request("l", "landing"),
    request("g", "gear-down"),
  ]
  expect outline(points, "landing", 480)
    == "landing+0 Z @40 l Z takeoff+10 Z @40 t Z cruise+60 Z @40 c Z gear-down+15 Z @40 g Z"
}

test "the route looks past the nearest configuration" {
  var setup = sample_setup()
  setup.configurations["bare"] = []
  points = [request("b", "bare"), request("l", "landing"), request("g", "gear-down")]
  expect outline(points, "cruise", 480, setup).starts_with("gear-down+15")
  setup.parts["gear"].remove = 50
  expect outline(points, "cruise", 480, setup).starts_with("bare+25")
}

test "a shift that's too short for the route's next stop takes a later one" {
  var setup = sample_setup()
  setup.parts["gear"].remove = 90
  points = [request("t", "takeoff"), request("g", "gear-down")]
  expect outline(points, "cruise", 480, setup).starts_with("takeoff+60")
  expect outline(points, "cruise", 60, setup) == "gear-down+15 Z @40 g Z"
}
