// Plans a shift. It finishes the configuration that's on the model, and then takes the others in
// the order that needs the least rebuilding, until the time runs out.
import ./quantity { Label, Minutes, Span, Value }
import ./request { Request }
import ./route { Costs }
import ./setup { Setup, Timing }

// A changeover, and all the work that's done before the next one.
pub data Visit { configuration: Label, changeover: Minutes, steps: List<Step> }
pub type Step = zero | speed(Value) | measure(Request)

pub fn Step.minutes(self, timing: Timing) -> Minutes {
  match self {
    :zero => timing.zero
    :speed(_) => timing.speed
    :measure(_) => timing.point
  }
}

pub fn Visit.minutes(self, timing: Timing) -> Minutes {
  @changeover + @steps.sum(step => step.minutes(timing))
}

pub fn point_count(steps: [Step]) -> Int { steps.count(step => step is :measure(_)) }

// Returns the time for one point and its zeros, without a changeover.
pub fn shortest_visit(timing: Timing) -> Minutes {
  timing.zero + timing.speed + timing.point + timing.zero
}

// `fitted` is the parts that are on the model as the shift starts.
pub fn next_shift(
  remaining: [Request],
  fitted: [Label],
  available: Span,
  setup: Setup,
) -> List<Visit> {
  var visits = List<Visit>(), minutes_left: Minutes = available
  var waiting = configurations_in_order(remaining, fitted, setup)
  loop {
    on_model = if visits.last() is some(last) { setup.parts_of(last.configuration) } else { fitted }

    // A changeover is only worth making if there's time for a point after it.
    next = waiting.find_where(name => {
      setup.changeover(on_model, setup.parts_of(name)) + shortest_visit(setup.minutes)
        <= minutes_left
    }) else break

    configuration = waiting.remove(next)
    changeover = setup.changeover(on_model, setup.parts_of(configuration))
    points = remaining.filter(request => request.configuration == configuration)
    steps = sweep(in_sweep_order(points), minutes_left - changeover, setup.minutes)
    visit = Visit { configuration, changeover, steps }
    minutes_left -= visit.minutes(setup.minutes)
    visits.push(visit)
    if point_count(steps) < points.size { break }
  }

  visits
}

fn configurations_in_order(remaining: [Request], fitted: [Label], setup: Setup) -> List<Label> {
  needed = Set.of(remaining.map(request => request.configuration))
  var order = List<Label>(), others = List<Label>()
  for name, parts in setup.configurations {
    if not needed.has(name) { continue }
    if parts.sorted() == fitted.sorted() { order.push(name) } else { others.push(name) }
  }

  costs = Costs(others.size, (from, to) => {
    before = if from == others.size { fitted } else { setup.parts_of(others[from]) }
    setup.changeover(before, setup.parts_of(others[to]))
  })

  order + costs.route().map(stop => others[stop])
}

// Each speed is set only once, and alpha is swept upward at each beta.
fn in_sweep_order(points: [Request]) -> List<Request> {
  points.sorted_by(point => (point.condition.speed, point.condition.beta, point.condition.alpha))
}

// Measures the points in order, between zeros, for as long as there's time.
fn sweep(points: [Request], available: Minutes, timing: Timing) -> List<Step> {
  var steps: List<Step> = [:zero], used: Minutes = timing.zero
  var wind: Value? = none, since_zero: Minutes = 0
  for point in points {
    speed = point.condition.speed
    running = if wind == speed { Minutes(timing.point) } else { timing.speed + timing.point }
    is_zero_due = timing.between_zeros is some(longest) and since_zero + running > longest
    needed = if is_zero_due { timing.zero + timing.speed + timing.point } else { running }
    if used + needed + timing.zero > available { break }

    if is_zero_due { steps.push(:zero) }
    if is_zero_due or wind != speed { steps.push(:speed(speed)) }
    steps.push(:measure(point))
    used += needed
    since_zero = if is_zero_due { timing.speed + timing.point } else { since_zero + running }
    wind = speed
  }

  steps.push(:zero)
  steps
}
