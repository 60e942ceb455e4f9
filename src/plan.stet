// Plans a shift: the zeros, speeds and points of each configuration that there's time for.
import ./itinerary { Itinerary }
import ./plan_rules {
  are_charged, builds_none_twice, fresh_point_time, has_right_speeds, has_short_runs,
  has_work_as_built, has_zeros_in_time, is_built, is_needed, is_out_of_reach, is_sweep_of,
  measures_all, measures_only, model_after, points_of, repeats_none, time_since_zero, total_time,
  wind_after, work_time,
}
import ./quantity { Label, Minutes, Span, Value }
import ./request { Request }
import ./setup { Setup, Timing }

// A changeover, and all the work that's done before the next one.
pub data Visit { configuration: Label, changeover: Minutes, steps: List<Step> }
pub type Step = zero | speed(Value) | measure(Request)

pub fn Step.minutes(self, timing: Timing) -> Minutes {
  match self {
    :zero => timing.zero
    :speed(_) => timing.speed
    :measure(_) => timing.point
  }
}

pub fn Visit.minutes(self, timing: Timing) -> Minutes {
  claim result.units == @changeover.units + work_time(@steps, timing)

  @changeover + @steps.sum(step => step.minutes(timing))
}

pub fn point_count(steps: [Step]) -> Int { steps.count(step => step is :measure(_)) }

// Returns how long the wind may be on between two zeros. A zero may be logged at any moment of its
// step, so both of them count in full toward `zeros_apart`.
fn longest_wind(timing: Timing) -> Minutes {
  longest = timing.most_zeros_apart() - timing.zero - timing.zero
  if timing.between_zeros is some(limit) { min(longest, limit) } else { longest }
}

// `fitted` is the parts that are on the model as the shift starts.
pub fn next_shift(
  remaining: [Request],
  fitted: [Label],
  available: Span,
  setup: Setup,
) -> List<Visit> {
  // The work and the changeovers fit in the shift, and no changeover is left out.
  claim total_time(result, setup.minutes) <= available.units
  claim are_charged(result, fitted, setup)

  // Each point that's planned is one that remains, between zeros of its own configuration, and is
  // planned only once.
  claim every visit in result { is_sweep_of(visit.steps, points_of(visit, remaining)) }
  claim every visit in result { repeats_none(visit.steps, remaining) }

  // It's measured with the wind at its own speed, and its zeros are never too far apart.
  claim every visit in result { has_right_speeds(visit.steps) }
  claim every visit in result { has_zeros_in_time(visit.steps, setup.minutes) }
  claim every visit in result { has_short_runs(visit.steps, setup.minutes) }

  // A configuration is finished before the model changes, even the one that the shift starts with,
  // and isn't built again.
  claim if result.size > 0 and has_work_as_built(remaining, fitted, setup) {
    is_built(result[0].configuration, fitted, setup)
  }

  claim every at in 0..result.size - 1 {
    measures_all(result[at].steps, points_of(result[at], remaining))
  }

  claim builds_none_twice(result)

  // Work is left out only for lack of time, so the plan isn't empty if any point fits.
  spec spare = available.units - total_time(result, setup.minutes)
  claim every request in remaining {
    (any visit in result { visit.configuration == request.configuration })
      or is_out_of_reach(request.configuration, model_after(result, fitted, setup), spare, setup)
  }

  claim every visit in result {
    measures_all(visit.steps, points_of(visit, remaining))
      or spare < fresh_point_time(setup.minutes)
  }

  var visits = List<Visit>(), minutes_left: Minutes = available
  var itinerary = Itinerary(remaining, fitted, setup)
  loop {
    invariant 0 <= minutes_left.units == available.units - total_time(visits, setup.minutes)
    invariant every name in itinerary.waiting { is_needed(name, remaining) }
    invariant every visit in visits { not itinerary.waiting.has(visit.configuration) }
    invariant every request in remaining {
      not setup.configurations.has(request.configuration)
        or itinerary.waiting.has(request.configuration)
        or any visit in visits { visit.configuration == request.configuration }
    }

    invariant builds_none_twice(visits)
    invariant if has_work_as_built(remaining, fitted, setup) {
      if visits.size > 0 {
        is_built(visits[0].configuration, fitted, setup)
      } else {
        itinerary.starts_as_built(fitted, setup)
      }
    }

    invariant every visit in visits { is_sweep_of(visit.steps, points_of(visit, remaining)) }
    invariant every visit in visits { measures_all(visit.steps, points_of(visit, remaining)) }

    on_model = if visits.last() is some(last) { setup.parts_of(last.configuration) } else { fitted }

    // A changeover is only worth making if there's time for a point after it.
    longest_change = minutes_left - setup.minutes.shortest_run()
    configuration = itinerary.choose_next(on_model, longest_change, setup) else break
    itinerary.cross_off(configuration)

    changeover = setup.changeover(on_model, setup.parts_of(configuration))
    (visit, is_finished) =
      plan_visit(configuration, changeover, remaining, minutes_left, setup.minutes)
    minutes_left -= visit.minutes(setup.minutes)
    visits.push(visit)
    if not is_finished { break }
  }

  visits
}

// Returns as much of a configuration's work as there's time for, and whether that's all of it.
fn plan_visit(
  configuration: Label,
  changeover: Minutes,
  remaining: [Request],
  available: Minutes,
  timing: Timing,
) -> (Visit, Bool) {
  proved require is_needed(configuration, remaining)
  proved require changeover.units + timing.shortest_run().units <= available.units
  claim result.0.configuration == configuration and result.0.changeover == changeover
  claim changeover.units + work_time(result.0.steps, timing) <= available.units
  claim is_sweep_of(result.0.steps, points_of(result.0, remaining))
  claim repeats_none(result.0.steps, remaining)
  claim has_right_speeds(result.0.steps) and has_zeros_in_time(result.0.steps, timing)
  claim has_short_runs(result.0.steps, timing)
  claim if result.1 {
    measures_all(result.0.steps, points_of(result.0, remaining))
  } else {
    available.units - changeover.units - work_time(result.0.steps, timing)
      < fresh_point_time(timing)
  }

  points = in_sweep_order(remaining.filter(request => request.configuration == configuration))
  steps = sweep(points, available - changeover, timing)
  (Visit { configuration, changeover, steps }, point_count(steps) == points.size)
}

// Each speed is set only once, and alpha is swept upward at each beta.
pub fn in_sweep_order(points: [Request]) -> List<Request> {
  points.sorted_by(point => (point.condition.speed, point.condition.beta, point.condition.alpha))
}

// Measures the points in order, between zeros, for as long as there's time.
fn sweep(points: [Request], available: Minutes, timing: Timing) -> List<Step> {
  proved require points.size > 0 and timing.shortest_run() <= available
  claim work_time(result, timing) <= available.units
  claim is_sweep_of(result, points) and repeats_none(result, points)
  claim has_right_speeds(result) and has_zeros_in_time(result, timing)
  claim has_short_runs(result, timing)
  claim if point_count(result) == points.size {
    measures_all(result, points)
  } else {
    available.units - work_time(result, timing) < fresh_point_time(timing)
  }

  var steps: List<Step> = [:zero], used: Minutes = timing.zero
  var wind: Value? = none, since_zero: Minutes = 0
  for at, point in points {
    invariant used.units == work_time(steps, timing) <= available.units - timing.zero.units
    invariant point_count(steps) == at and steps.size > 0 and steps[0] is :zero
    invariant measures_only(steps, points) and measures_all(steps, points[..at])
    invariant repeats_none(steps, points[..at])
    invariant wind == wind_after(steps) and has_right_speeds(steps)
    invariant since_zero.units == time_since_zero(steps, timing)
      and has_zeros_in_time(steps, timing)
      and has_short_runs(steps, timing)
    invariant if wind is none { since_zero == 0 }
    invariant if at == 0 { wind is none and used == timing.zero }

    speed = point.condition.speed
    running = if wind == speed { Minutes(timing.point) } else { timing.speed + timing.point }
    is_zero_due = wind is not none and since_zero + running > longest_wind(timing)
    needed = if is_zero_due { timing.zero + timing.speed + timing.point } else { running }
    if used + needed + timing.zero > available { break }

    if is_zero_due { steps.push(:zero) }
    if is_zero_due or wind != speed { steps.push(:speed(speed)) }
    steps.push(:measure(point))
    used += needed
    since_zero = if is_zero_due { timing.speed + timing.point } else { since_zero + running }
    wind = speed
  }

  steps.push(:zero)
  steps
}
