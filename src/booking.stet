// The shifts that are left, and what the planner does with some points in them.
import ./booking_rules { model_left, points_left, times_in_shift, times_measured }
import ./plan { Visit }
import ./plan_rules {
  are_charged, builds_none_twice, is_sweep_of, points_of, repeats_none, total_time,
}
import ./quantity { Label, Span }
import ./request { Request }
import ./setup { Setup }

// `fitted` is the parts that are on the model as the first shift starts.
pub data Booking { shifts: List<Span>, fitted: List<Label>, setup: Setup }

// A plan for each shift, and the points that none of them measures.
pub data Schedule { plans: List<List<Visit>>, unmeasured: List<Request> }

// Plans each shift in turn, with the model and the points as the one before has left them.
pub fn Booking.schedule(self, points: [Request]) -> Schedule {
  claim result.plans.size == @shifts.size and result.unmeasured == points_left(points, result.plans)

  // Each shift has the usual plan, so all that's proved of one holds of it.
  claim every at, visits in result.plans {
    visits == plan.next_shift(
      points_left(points, result.plans[..at]),
      model_left(result.plans[..at], @fitted, @setup),
      @shifts[at],
      @setup,
    )
  }

  // No shift overruns, and no changeover is lost between two of them.
  claim every at, visits in result.plans {
    total_time(visits, @setup.minutes) <= @shifts[at].units
      and are_charged(visits, model_left(result.plans[..at], @fitted, @setup), @setup)
  }

  // Nothing is measured twice, or without being asked for.
  claim every point: Request {
    times_measured(point, result.plans) <= points.count_of(point)
  }

  var plans = List<List<Visit>>(), unmeasured = copy points, on_model = copy @fitted
  for minutes in @shifts {
    invariant unmeasured == points_left(points, plans)
    invariant on_model == model_left(plans, @fitted, @setup)
    invariant every point: Request { times_measured(point, plans) <= points.count_of(point) }

    visits = plan.next_shift(unmeasured, on_model, minutes, @setup)
    prove every point: Request { times_in_shift(point, visits) <= unmeasured.count_of(point) } by {
      shift_repeats_none(visits, unmeasured, point)
    }

    measured = measured_in(visits)
    proof left_after_shift(points, plans, visits, measured)
    unmeasured.retain(point => not measured.has(point))
    if visits.last() is some(last) { on_model = copy @setup.parts_of(last.configuration) }
    plans.push(visits)
  }

  Schedule { plans, unmeasured }
}

// Fewer points may not fit where more do, since the route depends on which there are.
pub fn Booking.fits(self, points: [Request]) -> Bool { @schedule(points).unmeasured.is_empty() }

fn measured_in(visits: [Visit]) -> Set<Request> {
  claim every point: Request { result.has(point) == (times_in_shift(point, visits) > 0) }

  var measured = Set<Request>()
  for visit in visits {
    for step in visit.steps {
      if step is :measure(point) { measured.add(point) }
    }
  }

  measured
}

// Only one visit can measure a point, since only one has its configuration.
proof fn shift_repeats_none(visits: [Visit], points: [Request], point: Request) {
  require builds_none_twice(visits)
  require every visit in visits {
    is_sweep_of(visit.steps, points_of(visit, points)) and repeats_none(visit.steps, points)
  }

  claim times_in_shift(point, visits) <= points.count_of(point)
  claim times_in_shift(point, visits) == 0
    or any visit in visits { visit.configuration == point.configuration }

  if visits.size > 0 { shift_repeats_none(visits[..visits.size - 1], points, point) }
}

proof fn left_after_shift(
  points: [Request],
  plans: [List<Visit>],
  visits: List<Visit>,
  measured: Set<Request>,
) {
  require every point: Request { measured.has(point) == (times_in_shift(point, visits) > 0) }
  claim points_left(points, plans + [visits])
    == points_left(points, plans).filter(point => not measured.has(point))

  if points.size > 0 {
    left_after_shift(points[..points.size - 1], plans, visits, measured)
  }
}
