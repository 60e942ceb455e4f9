// Chooses which points to keep when the booked shifts are too short for all of them.
import ./booking { Booking }
import ./booking_rules { is_among }
import ./campaign { Campaign }
import ./plan
import ./progress
import ./quantity { Label, Span }
import ./request { Priority, Request, last_priority }

// Of the points that remain, those that are kept for the booked shifts.
pub data Choice { booking: Booking, remaining: List<Request>, kept: List<Request> }

// `fitted` is the parts that are on the model as the first shift starts.
pub fn choose(campaign: Campaign, fitted: [Label], shifts: [Span]) -> Choice {
  booking = Booking { shifts, fitted, setup: campaign.setup }
  remaining = progress.remaining(campaign)
  kept = kept_points(remaining, booking)
  Choice { booking, remaining, kept }
}

// Returns the points to keep, in the order given.
pub fn kept_points(points: [Request], booking: Booking) -> List<Request> {
  claim is_among(result, points) and (result.is_empty() or booking.fits(result))

  kept_by_stage(points, booking)[last_priority]
}

// Returns what's kept at first, and then after each priority's turn. A turn doesn't see the less
// important points, so they can't affect it.
fn kept_by_stage(points: [Request], booking: Booking) -> List<List<Request>> {
  claim result.size == last_priority + 1 and result[0] == [] and are_stages(result, points)
  claim every priority in 1..last_priority + 1 {
    take_turn(priority, result[priority - 1], up_to(priority, points), booking) returns _
      and result[priority]
        == take_turn(priority, result[priority - 1], up_to(priority, points), booking)
  }

  claim result[last_priority].is_empty() or booking.fits(result[last_priority])

  var stages: List<List<Request>> = [[]]
  for priority in 1..last_priority + 1 {
    invariant stages.size == priority and are_stages(stages, points)
    invariant stages[priority - 1].is_empty() or booking.fits(stages[priority - 1])

    stages.push(take_turn(priority, stages[priority - 1], up_to(priority, points), booking))
  }

  stages
}

fn up_to(limit: Int, points: [Request]) -> List<Request> {
  points.filter(point => point.priority <= limit)
}

// Returns the points that were kept so far, and those of this priority that fit too. `points` has
// this priority and the more important ones. If all of those fit, even any that were left out are
// kept.
fn take_turn(
  priority: Int,
  so_far: [Request],
  points: [Request],
  booking: Booking,
) -> List<Request> {
  claim result == so_far or (is_among(result, points) and booking.fits(result))
  claim every point in so_far { result.has(point) or not points.has(point) }
  claim if every point in points { point.priority != priority } {
    result == so_far
  } else {
    if booking.fits(points) { result == points }
  }

  own = points.filter(point => point.priority == priority)
  if own.is_empty() { return copy so_far }
  if booking.fits(points) { return copy points }
  with_all = joined(so_far, own, points)
  if booking.fits(with_all) { return with_all }

  by_configuration = own.group_by(point => point.configuration)
  var untried = booking.setup.configurations.keys().filter(name => by_configuration.has(name))
  var kept = copy so_far
  while find_nearest(untried, kept, booking) is some(at) {
    group = by_configuration.get(untried.remove(at)) else panic("only these are tried")
    candidates = plan.in_sweep_order(group)
    count = count_that_fit(candidates, kept, points, booking)
    if count > 0 { kept = joined(kept, candidates[..count], points) }
  }

  kept
}

// Keeps to the order of `all`, since a plan takes repeated points in the order that it's given.
fn joined(kept: [Request], added: [Request], all: [Request]) -> List<Request> {
  claim is_among(result, all)
  claim every point in all { result.has(point) == (kept.has(point) or added.has(point)) }

  chosen = Set.of(kept + added)
  all.filter(point => chosen.has(point))
}

// Finds the first of the configurations that are quickest to build, from the starting model or from
// one that has kept points.
fn find_nearest(names: [Label], kept: [Request], booking: Booking) -> Size? {
  setup = booking.setup
  built = Set.of(kept.map(point => point.configuration))
  models = built.map(name => copy setup.parts_of(name)) + [booking.fitted]
  names.find_min_by(name => {
    changeovers = models.map(model => setup.changeover(model, setup.parts_of(name)))
    changeovers.min() else panic("there's a starting model")
  })
}

// Returns how many of the first candidates fit along with the kept points. That's all of them, or
// else a number at which one more wouldn't fit.
fn count_that_fit(candidates: [Request], kept: [Request], all: [Request], booking: Booking) -> Int {
  claim 0 <= result <= candidates.size
  claim result == 0 or booking.fits(joined(kept, candidates[..result], all))
  claim if result < candidates.size {
    not booking.fits(joined(kept, candidates, all))
      and not booking.fits(joined(kept, candidates[..result + 1], all))
  }

  if booking.fits(joined(kept, candidates, all)) { return candidates.size }

  var enough = 0, too_many = candidates.size
  while enough + 1 < too_many {
    // The two ends meet at such a place, even if more points fit somewhere beyond it.
    invariant enough == 0 or booking.fits(joined(kept, candidates[..enough], all))

    // The upper end never fits.
    invariant not booking.fits(joined(kept, candidates[..too_many], all))

    count = (enough + too_many) / 2
    if booking.fits(joined(kept, candidates[..count], all)) {
      enough = count
    } else {
      too_many = count
    }
  }

  enough
}

// Each stage has only points that have had their turn, and all that the one before it had.
spec fn are_stages(stages: [List<Request>], points: [Request]) -> Bool {
  every at, stage in stages {
    is_among(stage, points)
      and (every point in stage { point.priority <= at })
      and (at == 0 or every point in stages[at - 1] { stage.has(point) })
  }
}

// Whatever would be kept if all the points past some priority were waived is still kept.
pub proof fn less_important_points_cost_nothing(
  points: [Request],
  booking: Booking,
  limit: Priority,
) {
  require kept_points(points, booking) returns _
  require kept_points(points.filter(each => each.priority <= limit), booking) returns _
  claim every point in kept_points(points.filter(each => each.priority <= limit), booking) {
    kept_points(points, booking).has(point)
  }

  stages_agree(points, booking, limit, last_priority)
  stages_grow(kept_by_stage(points, booking), points, limit, last_priority)
}

// If all the points up to some point's priority fit, they're all kept.
pub proof fn whole_priorities_are_kept(points: [Request], booking: Booking, last: Request) {
  require kept_points(points, booking) returns _
  require points.has(last) and booking.fits(points.filter(each => each.priority <= last.priority))
  claim every point in points {
    if point.priority <= last.priority { kept_points(points, booking).has(point) }
  }

  prove kept_by_stage(points, booking)[last.priority] == up_to(last.priority, points)
}

proof fn stages_grow(stages: [List<Request>], points: [Request], from: Int, to: Int) {
  require are_stages(stages, points) and 0 <= from <= to < stages.size
  claim every point in stages[from] { stages[to].has(point) }

  if from < to { stages_grow(stages, points, from, to - 1) }
}

proof fn stages_agree(points: [Request], booking: Booking, limit: Priority, at: Int) {
  require 0 <= at <= last_priority
  require kept_by_stage(points, booking) returns _
  require kept_by_stage(up_to(limit, points), booking) returns _
  claim kept_by_stage(up_to(limit, points), booking)[at]
    == kept_by_stage(points, booking)[min(at, limit)]

  if at > 0 {
    stages_agree(points, booking, limit, at - 1)
    if at <= limit { filters_nest(points, limit, at) }
  }
}

proof fn filters_nest(points: [Request], outer: Int, inner: Int) {
  require inner <= outer
  claim points.filter(point => point.priority <= outer).filter(point => point.priority <= inner)
    == points.filter(point => point.priority <= inner)

  if points.size > 0 { filters_nest(points[..points.size - 1], outer, inner) }
}
