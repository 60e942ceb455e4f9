// The shifts that are left, and what the planner does with some points in them.
import ./plan { Visit }
import ./quantity { Label, Span }
import ./request { Request }
import ./setup { Setup }

// `fitted` is the parts that are on the model as the first shift starts.
pub data Booking { shifts: List<Span>, fitted: List<Label>, setup: Setup }

// A plan for each shift, and the points that none of them measures.
pub data Schedule { plans: List<List<Visit>>, unmeasured: List<Request> }

// Plans each shift in turn, with the model and the points as the one before has left them.
pub fn Booking.schedule(self, points: [Request]) -> Schedule {
  var plans = List<List<Visit>>(), unmeasured = copy points, on_model = copy @fitted
  for minutes in @shifts {
    visits = plan.next_shift(unmeasured, on_model, minutes, @setup)
    measured = measured_in(visits)
    unmeasured.retain(point => not measured.has(point))
    if visits.last() is some(last) { on_model = copy @setup.parts_of(last.configuration) }
    plans.push(visits)
  }

  Schedule { plans, unmeasured }
}

// Fewer points may not fit where more do, since the route depends on which there are.
pub fn Booking.fits(self, points: [Request]) -> Bool { @schedule(points).unmeasured.is_empty() }

fn measured_in(visits: [Visit]) -> Set<Request> {
  var measured = Set<Request>()
  for visit in visits {
    for step in visit.steps {
      if step is :measure(point) { measured.add(point) }
    }
  }

  measured
}
