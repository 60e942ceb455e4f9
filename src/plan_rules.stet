// What a plan has to be, said plainly for the claims. None of this runs, and it calls none of the
// code that it judges.
import ./plan { Step, Visit }
import ./quantity { Label, Value }
import ./request { Request }
import ./rules { allowed_zero_gap, are_same_parts, least_run_time, parts_in }
import ./setup { Setup, Timing }

// The steps start and end with a zero, and measure some of these points and no others.
pub spec fn is_sweep_of(steps: [Step], points: [Request]) -> Bool {
  steps.size >= 2
    and steps[0] is :zero
    and steps[steps.size - 1] is :zero
    and steps.count(step => step is :measure(_)) > 0
    and measures_only(steps, points)
}

pub spec fn measures_only(steps: [Step], points: [Request]) -> Bool {
  every step in steps {
    if step is :measure(point) { points.has(point) }
  }
}

pub spec fn measures_all(steps: [Step], points: [Request]) -> Bool {
  every point in points { steps.has(:measure(point)) }
}

pub spec fn repeats_none(steps: [Step], points: [Request]) -> Bool {
  every point: Request { steps.count_of(:measure(point)) <= points.count_of(point) }
}

pub spec fn points_of(visit: Visit, remaining: [Request]) -> [Request] {
  remaining.filter(request => request.configuration == visit.configuration)
}

// Times in claims are in tenths of a minute.
pub spec fn work_time(steps: [Step], timing: Timing) -> Int {
  steps.sum(step => match step {
    :zero => timing.zero.units
    :speed(_) => timing.speed.units
    :measure(_) => timing.point.units
  })
}

// The speed that the wind has after these steps. A zero stops it.
pub spec fn wind_after(steps: [Step]) -> Value? {
  match try steps.last() {
    :zero => none
    :speed(speed) => speed
    :measure(_) => wind_after(steps[..steps.size - 1])
  }
}

pub spec fn has_right_speeds(steps: [Step]) -> Bool {
  every at, step in steps {
    if step is :measure(point) { wind_after(steps[..at]) == point.condition.speed }
  }
}

pub spec fn time_since_zero(steps: [Step], timing: Timing) -> Int {
  last = steps.last() else return 0
  match last {
    :zero => 0
    :speed(_) => time_since_zero(steps[..steps.size - 1], timing) + timing.speed.units
    :measure(_) => time_since_zero(steps[..steps.size - 1], timing) + timing.point.units
  }
}

// A setup whose limit leaves no time for even one point is refused.
pub spec fn has_zeros_in_time(steps: [Step], timing: Timing) -> Bool {
  if timing.between_zeros is some(longest)
      and timing.speed.units + timing.point.units <= longest.units {
    every end in 0..=steps.size { time_since_zero(steps[..end], timing) <= longest.units }
  }
}

// From the start of one zero to the end of the next is within `zeros_apart`. Here too, a setup
// whose limit leaves no time for even one point is refused.
pub spec fn has_short_runs(steps: [Step], timing: Timing) -> Bool {
  if least_run_time(timing) <= allowed_zero_gap(timing) {
    every end in 0..=steps.size {
      2 * timing.zero.units + time_since_zero(steps[..end], timing) <= allowed_zero_gap(timing)
    }
  }
}

pub spec fn total_time(visits: [Visit], timing: Timing) -> Int {
  visits.sum(visit => visit.changeover.units + work_time(visit.steps, timing))
}

pub spec fn builds_none_twice(visits: [Visit]) -> Bool {
  every at, visit in visits {
    every earlier in 0..at { visits[earlier].configuration != visit.configuration }
  }
}

pub spec fn is_needed(configuration: Label, remaining: [Request]) -> Bool {
  any request in remaining { request.configuration == configuration }
}

// The parts that are on the model after these visits.
pub spec fn model_after(visits: [Visit], fitted: [Label], setup: Setup) -> [Label] {
  if visits.size == 0 { fitted } else { parts_in(visits[visits.size - 1].configuration, setup) }
}

// Each part that has to come off is removed, and each that's missing is fitted.
pub spec fn rebuild_time(from: [Label], to: [Label], setup: Setup) -> Int {
  jobs_time(from.filter(part => not to.has(part)), to.filter(part => not from.has(part)), setup)
}

pub spec fn time_to_build(on_model: [Label], configuration: Label, setup: Setup) -> Int {
  rebuild_time(on_model, parts_in(configuration, setup), setup)
}

pub spec fn jobs_time(to_remove: [Label], to_fit: [Label], setup: Setup) -> Int {
  to_remove.sum(name => if setup.parts.get(name) is some(part) { part.remove.units } else { 0 })
    + to_fit.sum(name => if setup.parts.get(name) is some(part) { part.fit.units } else { 0 })
}

pub spec fn are_charged(visits: [Visit], fitted: [Label], setup: Setup) -> Bool {
  every at, visit in visits {
    setup.configurations.get(visit.configuration) is some(parts)
      and visit.changeover.units
        == rebuild_time(model_after(visits[..at], fitted, setup), parts, setup)
  }
}

// The configuration has just these parts.
pub spec fn is_built(configuration: Label, on_model: [Label], setup: Setup) -> Bool {
  setup.configurations.get(configuration) is some(parts) and are_same_parts(parts, on_model)
}

pub spec fn has_work_as_built(remaining: [Request], on_model: [Label], setup: Setup) -> Bool {
  any request in remaining { is_built(request.configuration, on_model, setup) }
}

// There's no time to build this configuration, and measure one point between two zeros.
pub spec fn is_out_of_reach(
  configuration: Label,
  on_model: [Label],
  spare: Int,
  setup: Setup,
) -> Bool {
  if setup.configurations.get(configuration) is some(parts) {
    spare
      < rebuild_time(on_model, parts, setup)
        + setup.minutes.zero.units
        + fresh_point_time(setup.minutes)
  }
}

// The most that one more point can add to a configuration's work.
pub spec fn fresh_point_time(timing: Timing) -> Int {
  timing.zero.units + timing.speed.units + timing.point.units
}
