// Chooses which points to keep when the booked shifts are too short for all of them.
import ./booking { Booking }
import ./plan
import ./quantity { Label }
import ./request { Request }

// Returns the points to keep, in the order given. The least important are set aside until the rest
// are settled, so they can't affect that choice.
pub fn kept_points(points: [Request], booking: Booking) -> List<Request> {
  if booking.fits(points) { return copy points }

  last = points.map(point => point.priority).max() else panic("an empty list always fits")
  var kept = kept_points(points.filter(point => point.priority < last), booking)
  least_important = points.filter(point => point.priority == last)
  with_all = joined(kept, least_important, points)
  if booking.fits(with_all) { return with_all }

  by_configuration = least_important.group_by(point => point.configuration)
  var untried = booking.setup.configurations.keys().filter(name => by_configuration.has(name))
  while find_nearest(untried, kept, booking) is some(at) {
    own = by_configuration.get(untried.remove(at)) else panic("only these are tried")
    candidates = plan.in_sweep_order(own)
    kept = joined(kept, candidates[..count_that_fit(candidates, kept, points, booking)], points)
  }

  kept
}

// Keeps to the order of `all`, since a plan takes repeated points in the order that it's given.
fn joined(kept: [Request], added: [Request], all: [Request]) -> List<Request> {
  chosen = Set.of(kept + added)
  all.filter(point => chosen.has(point))
}

// Finds the first of the configurations that are quickest to build, from the starting model or from
// one that has kept points.
fn find_nearest(names: [Label], kept: [Request], booking: Booking) -> Size? {
  setup = booking.setup
  built = Set.of(kept.map(point => point.configuration))
  models = built.map(name => copy setup.parts_of(name)) + [booking.fitted]
  names.find_min_by(name => {
    changeovers = models.map(model => setup.changeover(model, setup.parts_of(name)))
    changeovers.min() else panic("there's a starting model")
  })
}

// Returns how many of the first candidates fit along with the kept points. That's all of them, or
// else a number at which one more wouldn't fit.
fn count_that_fit(candidates: [Request], kept: [Request], all: [Request], booking: Booking) -> Int {
  if booking.fits(joined(kept, candidates, all)) { return candidates.size }

  var enough = 0, too_many = candidates.size
  while enough + 1 < too_many {
    count = (enough + too_many) / 2
    if booking.fits(joined(kept, candidates[..count], all)) {
      enough = count
    } else {
      too_many = count
    }
  }

  enough
}
