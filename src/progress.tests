import ./quantity { Minutes, Number }
import ./setup { Setup }
import ./reading { Reading }
import ./misfit { Misfit }
import ./samples { campaign_of, log_of, minute, point, request, zero }
import ./start { Start }

fn state_after(readings: [Reading]) -> State {
  statuses(campaign_of([request("P")], readings))[0].state()
}

test "a point may be exactly on its tolerance, but no further" {
  sign = each(1, -1)
  on_limit = point(speed: 40 + Number(0.5) * sign, alpha: Number(0.1) * sign, beta: 0.1)
  expect state_after([zero(), on_limit, zero()]) == :done
}

test "a point that's out on any one axis doesn't count" {
  outside = each(
    point(speed: 40.500000001),
    point(speed: 39.499999999),
    point(alpha: 0.100000001),
    point(alpha: -0.100000001),
    point(beta: -0.100000001),
  )

  expect state_after([zero(), outside, zero()]) == :remaining
  expect wasted(campaign_of([request("P")], [zero(), outside, point(), zero()]), "day")
      .map(waste => waste.measured.at)
    == [1]
}

test "another configuration's measurement doesn't count" {
  expect state_after([zero("landing"), point("landing"), zero("landing")]) == :remaining
}

test "one good measurement is enough, before or after a spoiled one" {
  expect state_after([zero(), point(), zero(), point(), zero(lift: 1)]) == :done
  expect state_after([zero(lift: 1), point(), zero(), point(), zero()]) == :done
}

test "a point that remains has its latest attempt" {
  campaign = campaign_of([request("P")], [point(alpha: 0.1), zero(), point(alpha: -0.1)])
  expect statuses(campaign) is [:remaining(some(attempt))] and attempt.at == 2
}

test "a point that's done has its earliest good measurement" {
  good = [point(alpha: 0.1), point(alpha: -0.1), zero()]
  campaign = campaign_of([request("P")], [point(), zero()] + good)
  expect statuses(campaign) is [:done(measured)] and measured.at == 2
}

test "a struck point satisfies nothing, and that's the reason ahead of any other" {
  var campaign = campaign_of([request("P")], [point(), zero(), point(), point(alpha: 9), zero()])
  for at in [0, 20, 30] { _ = campaign.strike(minute(at), "tape") }
  expect statuses(campaign) is [:remaining(some(attempt))] and attempt.at == 2
  struck: Reason = :spoiled(:struck("tape"))
  expect wasted(campaign, "day").map(waste => waste.reason) == [struck, struck, struck]
}

test "a repeat takes the place of a struck point" {
  var campaign = campaign_of([request("P")], [zero(), point(), point(), zero()])
  _ = campaign.strike(minute(10), "tape")
  expect statuses(campaign) is [:done(measured)] and measured.at == 2
}

// The measurements are on and just beyond each limit, wherever the grid's cells happen to end.
test "a match is found at any condition and tolerance" (wanted: [i32; 3], limits: [u8; 3]) {
  value = wanted.map(units => Number.units(units))
  limit = limits.map(units => Number.units(units))
  var campaign = campaign_of([request("P", "cruise", value[0], value[1], value[2])], [])
  campaign.replace_setup(Setup {
    ..campaign.setup,
    tolerance: Tolerance { speed: limit[0], alpha: limit[1], beta: limit[2] },
  })

  var actual = copy value
  sign = each(1, -1)
  axis = each(0..3)
  excess = each(0, 1)
  actual[axis] += (limit[axis] + Number.units(excess)) * sign
  readings = [zero(), point("cruise", actual[0], actual[1], actual[2]), zero()]
  campaign.load_shift("day", log_of(readings), false)
  expect (statuses(campaign)[0] is :done(_)) == (excess == 0)
  expect wasted(campaign, "day").size == excess
}

// The generated campaigns have so few values that readings often meet, on and around each limit.
type Level = Int where 0 <= it <= 2

type Event =
  | measure(has_gear: Bool, speed: Level, alpha: Level)
  | take_zero(has_gear: Bool, lift: Level)
  | early_zero(has_gear: Bool)
  | struck(Event)

fn Event.has_gear(self) -> Bool {
  match self {
    :measure(has_gear, _, _) | :take_zero(has_gear, _) | :early_zero(has_gear) => has_gear
    :struck(taken) => taken.has_gear()
  }
}

type Moments = Int where 0 <= it <= 40
type Gap = Int where 2 <= it <= 6  // How many readings later the next zero may be.
type Blame = model | gear | gear_only
data Wrong { from: Moments, length: Level, blame: Blame }

fn name_for(has_gear: Bool) -> Label {
  if has_gear { "gear-down" } else { "cruise" }
}

// Counts in tenths, and takes its limits from the sample setup.
fn model_is_done(
  events: [Event],
  wrongs: [Wrong],
  gap: Gap?,
  gear: Bool,
  speed: Int,
  alpha: Int,
) -> Bool {
  for first, opening in events {
    :take_zero(opening_gear, before) = opening else continue
    if opening_gear != gear { continue }
    var is_measured = false
    for last in first + 1..events.size {
      if last - first > (if gap is some(most) { Int(most) } else { 72 }) { break }
      match events[last] {
        :struck(taken) => if taken.has_gear() != gear { break }
        :early_zero(has_gear) => if has_gear != gear { break }
        :measure(has_gear, actual_speed, actual_alpha) => {
          if has_gear != gear { break }
          if (5 * actual_speed - 5 * speed).abs() <= 5 and (actual_alpha - alpha).abs() <= 1 {
            is_measured = true
          }
        }
        :take_zero(has_gear, after) => {
          is_steady =
            (lifts[before] - lifts[after]).abs() <= 5 and max(lifts[before], lifts[after]) <= 50
          is_wrong = wrongs.any(wrong => {
            (gear or wrong.blame is not :gear_only)
              and wrong.from <= 2 * last
              and 2 * first <= wrong.from + wrong.length
          })

          if is_measured and has_gear == gear and is_steady and not is_wrong { return true }
          break
        }
      }
    }
  }

  false
}

const lifts = [45, 50, 51]

fn tenths(count: Int) -> Number { Number(0.1) * count }

fn reading_for(event: Event) -> Reading {
  match event {
    :measure(has_gear, speed, alpha) => point(name_for(has_gear), tenths(5 * speed), tenths(alpha))
    :take_zero(has_gear, lift) => zero(name_for(has_gear), lift: tenths(lifts[lift]))
    :early_zero(has_gear) => zero(name_for(has_gear), speed: 1)
    :struck(taken) => reading_for(taken)
  }
}

// A struck reading shows the model and nothing else, just as a zero with the wind on does.
fn compare_with_wind_on(campaign: Campaign) {
  var unstruck = copy campaign
  for reading in campaign.log {
    if campaign.strikes.has(reading.time.at) { unstruck.unstrike(reading.time) }
  }

  expect starting_model(campaign) == starting_model(unstruck)
  readings = campaign.log.map(reading => {
    is_struck = campaign.strikes.has(reading.time.at)
    Reading { ..reading, kind: if is_struck { zero(speed: 1).kind } else { reading.kind } }
  })

  unstruck.load_shift("day", readings, true)
  expect remaining(campaign) == remaining(unstruck)
}

fn starting_model(campaign: Campaign) -> Text {
  start = Start.of_last_reading(campaign) catch e { return e.message }
  start.description
}

fn compare_with_model(events: [Event], wrongs: [Wrong], gap: Gap?) {
  var requests = List<Request>(), expected = List<State>()
  for gear in [false, true] {
    for speed in 0..3 {
      for alpha in 0..3 {
        requests.push(request("P{requests.size}", name_for(gear), tenths(5 * speed), tenths(alpha)))
        expected.push(
          if model_is_done(events, wrongs, gap, gear, speed, alpha) { :done } else { :remaining }
        )
      }
    }
  }

  var campaign = campaign_of(requests, events.map(reading_for))
  if gap is some(most) {
    var setup = copy campaign.setup
    setup.minutes.zeros_apart = Minutes(10 * most)
    campaign.replace_setup(setup)
  }

  for at, event in events {
    if event is :struck(_) { _ = campaign.strike(minute(10 * at), "tape") }
  }

  for wrong in wrongs {
    _ = campaign.record_misfit(Misfit {
      from: minute(5 * wrong.from),
      to: minute(5 * (wrong.from + wrong.length)),
      part: if wrong.blame is :model { none } else { "gear" },
      spares_others: wrong.blame is :gear_only,
      reason: "loose",
    })
  }

  expect statuses(campaign).map(status => status.state()) == expected
  compare_with_wind_on(campaign)
}

test "the points that are done match a slow model" (
  events: List<Event>,
  wrongs: List<Wrong>,
  gap: Gap?,
) {
  compare_with_model(events, wrongs.first_items(2), gap)
}

// Generated readings seldom make a good run, so this starts from two and disturbs them.
test "the model agrees on good runs with readings slipped in" (
  extras: List<(Moments, Event)>,
  strike: Moments?,
  wrong: Wrong?,
  gap: Gap?,
) {
  var events = List<Event>()
  for gear in [false, true] {
    events.extend([
      :take_zero(gear, 0),
      :measure(gear, 0, 1),
      :measure(gear, 2, 2),
      :take_zero(gear, 1),
    ])
  }

  for (at, event) in extras.first_items(3) { events.insert(at % (events.size + 1), event) }
  if strike is some(at) and at < events.size { events[at] = :struck(events[at]) }
  compare_with_model(events, if wrong is some(only) { [only] } else { [] }, gap)
}
