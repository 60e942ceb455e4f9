// What a plan has to be, said plainly for the claims. None of this runs, and it calls none of the
// code that it judges.
import ./plan { Step, Visit }
import ./quantity { Label }
import ./request { Request }
import ./setup { Timing }

// The steps start and end with a zero, and measure some of these points and no others.
pub spec fn is_sweep_of(steps: [Step], points: [Request]) -> Bool {
  steps.size >= 2
    and steps[0] is :zero
    and steps[steps.size - 1] is :zero
    and steps.count(step => step is :measure(_)) > 0
    and measures_only(steps, points)
}

pub spec fn measures_only(steps: [Step], points: [Request]) -> Bool {
  every step in steps {
    if step is :measure(point) { points.has(point) }
  }
}

pub spec fn measures_all(steps: [Step], points: [Request]) -> Bool {
  every point in points { steps.has(:measure(point)) }
}

pub spec fn points_of(visit: Visit, remaining: [Request]) -> [Request] {
  remaining.filter(request => request.configuration == visit.configuration)
}

// Times in claims are in tenths of a minute.
pub spec fn work_time(steps: [Step], timing: Timing) -> Int {
  steps.sum(step => match step {
    :zero => timing.zero.units
    :speed(_) => timing.speed.units
    :measure(_) => timing.point.units
  })
}

pub spec fn total_time(visits: [Visit], timing: Timing) -> Int {
  visits.sum(visit => visit.changeover.units + work_time(visit.steps, timing))
}

pub spec fn builds_none_twice(visits: [Visit]) -> Bool {
  every at, visit in visits {
    every earlier in 0..at { visits[earlier].configuration != visit.configuration }
  }
}

pub spec fn is_needed(configuration: Label, remaining: [Request]) -> Bool {
  any request in remaining { request.configuration == configuration }
}
