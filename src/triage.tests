import random
import ./quantity { Minutes, Number }
import ./request { Priority }
import ./samples { booking_of, drawn_build, drawn_setup, sample_setup }

fn ranked(priority: Priority, id: Label, configuration: Label, alpha: Int = 0) -> Request {
  Request { ..samples.request(id, configuration, alpha: Number(alpha)), priority }
}

fn kept_ids(points: [Request], booking: Booking) -> Text {
  kept_points(points, booking).map(point => point.id).join(" ")
}

test "a more important point is kept, even at the cost of several others" {
  points = [ranked(2, "c1", "cruise"), ranked(2, "c2", "cruise", 4), ranked(1, "t", "takeoff")]
  expect kept_ids(points, booking_of([90.5])) == "c1 c2 t"
  expect kept_ids(points, booking_of([89])) == "c1 t"
  expect kept_ids(points, booking_of([74.5])) == "t"
  expect kept_ids(points, booking_of([74.4])) == "c1 c2"
  expect kept_ids(points, booking_of([14.4])) == "" and kept_ids([], booking_of([0])) == ""
}

test "an important point that fits only by way of a less important one is kept" {
  points = [ranked(1, "l", "landing"), ranked(2, "t", "takeoff"), ranked(3, "g", "gear-down")]
  expect kept_ids(points[..1], booking_of([74.5, 29.5])) == ""
  expect kept_ids(points[..2], booking_of([74.5, 29.5])) == "l t"
  expect kept_ids(points, booking_of([74.5, 29.5])) == "l t"
}

test "a configuration is cut short in the order that it's measured" {
  points = [ranked(1, "c", "cruise", 8), ranked(1, "b", "cruise", 4), ranked(1, "a", "cruise")]
  expect kept_ids(points, booking_of([16])) == "b a"
}

test "a configuration that's near one with kept points is tried before the others" {
  var setup = sample_setup()
  setup.configurations["bare"] = []
  points = [ranked(2, "b", "bare"), ranked(2, "l", "landing"), ranked(1, "t", "takeoff")]
  expect kept_ids(points, booking_of([104], "cruise", setup)) == "l t"
}

test "configurations that are equally near are tried in the setup's order" {
  points = [ranked(1, "t", "takeoff"), ranked(1, "c", "cruise")]
  expect kept_ids(points, Booking { ..booking_of([60]), fitted: [] }) == "c"
}

// A campaign with five of the builds that three parts allow, and a few short shifts. The parts'
// times are coarse, so that changeovers often tie, and some points are repeated.
fn drawn_campaign(edit rng: random.Rng) -> (List<Request>, Booking) {
  between_zeros = Minutes(5 + rng.below(10))
  parts: List<Label> = ["flap", "gear", "slat"]
  var setup = drawn_setup(edit rng, parts, 5, [0, 10, 20, 30, 40])
  setup.minutes.between_zeros = between_zeros
  names = setup.configurations.keys()
  points = List.filled_by(rng.below(25), at => Request {
    ..samples.request("P{at}", names[rng.below(5)], Number(rng.below(2)), Number(rng.below(3))),
    priority: [1, 2, 4, 9][rng.below(4)],
  })

  shifts = List.filled_by(1 + rng.below(4), _ => Span(Minutes(rng.below(110))))
  (points, Booking { shifts, fitted: drawn_build(edit rng, parts), setup })
}

// The rule for keeping points, step by step, with the kept points known by their ids.
type Model { points: List<Request>, booking: Booking, kept: List<Label> = [] }

fn Model.fits_with(self, more: [Request]) -> Bool {
  var to_do = @points.filter(point => @kept.has(point.id) or more.has(point))
  var parts = copy @booking.fitted
  for minutes in @booking.shifts {
    for visit in plan.next_shift(to_do, parts, minutes, @booking.setup) {
      to_do.retain(point => not visit.steps.has(:measure(point)))
      parts = copy @booking.setup.parts_of(visit.configuration)
    }
  }

  to_do.is_empty()
}

fn Model.keep(edit self, more: [Request]) { @kept += more.map(point => point.id) }

fn Model.distance(self, name: Label) -> Minutes {
  setup = @booking.setup
  var least = setup.changeover(@booking.fitted, setup.parts_of(name))
  for point in @points.filter(each => @kept.has(each.id)) {
    least = min(least, setup.changeover(setup.parts_of(point.configuration), setup.parts_of(name)))
  }

  least
}

// The cut may be at any place where one more wouldn't fit, so this checks the one in `answer`.
fn Model.try_configuration(edit self, own: [Request], answer: [Request]) {
  if @fits_with(own) { return @keep(own) }
  sweep = own.sorted_by(each => (each.condition.speed, each.condition.beta, each.condition.alpha))
  count = own.count(point => answer.has(point))
  expect count < own.size and @fits_with(sweep[..count]) and not @fits_with(sweep[..count + 1])
  @keep(sweep[..count])
}

fn Model.choose(edit self, answer: [Request]) {
  var whole = 0
  for limit in 1..=9 {
    if @fits_with(@points.filter(point => point.priority <= limit)) { whole = limit }
  }

  @keep(@points.filter(point => point.priority <= whole))
  for priority in whole + 1..=9 {
    tier = @points.filter(point => point.priority == priority)
    if @fits_with(tier) {
      @keep(tier)
      continue
    }

    var untried = @booking.setup.configurations.keys()
    untried.retain(name => tier.any(point => point.configuration == name))
    while not untried.is_empty() {
      next = copy untried.sorted_by(name => @distance(name))[0]
      untried.retain(name => name != next)
      @try_configuration(tier.filter(point => point.configuration == next), answer)
    }
  }
}

test "the points that are kept are those of the rule, taken step by step" (seed: u64) {
  var rng = random.new(seed)
  for _ in 0..10 {
    (points, booking) = drawn_campaign(edit rng)
    kept = kept_points(points, booking)
    var model = Model { points, booking }
    model.choose(kept)
    expect kept == points.filter(point => model.kept.has(point.id))
  }
}

test "less important points never cost a more important one" (seed: u64) {
  var rng = random.new(seed)
  (points, booking) = drawn_campaign(edit rng)
  kept = kept_points(points, booking)
  for limit in 1..=9 {
    without = kept_points(points.filter(point => point.priority <= limit), booking)
    expect without.all(point => kept.has(point))
  }
}
