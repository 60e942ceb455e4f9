import random

// `cost` is from a stop or the start to a stop. It knows the start by the number after the stops'.
fn costs_by(stop_count: Size, cost: fn(Size, Size) -> Minutes) -> Costs {
  stops = all_stops(stop_count)
  legs = stops.map(from => stops.map(to => cost(from, to)))
  Costs(stops.map(to => cost(stop_count, to)), legs)
}

fn random_costs(stop_count: Size, seed: u64) -> Costs {
  var rng = random.new(seed)
  costs_by(stop_count, (_, _) => Minutes(rng.below(9)))
}

// Each stop is a set of parts, as bits, and the model starts bare.
fn part_costs(stops: [u8]) -> Costs {
  costs_by(stops.size, (from, to) => {
    before = stops.get(from) else 0
    Minutes(all_stops(8)
      .sum(bit => if (((before ^ stops[to]) >> bit) & 1) == 1 { 10 + 7 * bit } else { 0 }))
  })
}

fn total(costs: Costs, route: [Size]) -> Minutes {
  var sum: Minutes = 0, from = costs.start()
  for to in route {
    sum += costs.minutes[from][to]
    from = to
  }

  sum
}

fn least_by_trying_all(costs: Costs, from: Size, left: [Size]) -> Minutes {
  totals = left.map(to => {
    costs.minutes[from][to] + least_by_trying_all(costs, to, left.filter(stop => stop != to))
  })

  totals.min() else 0
}

fn all_stops(count: Size) -> List<Size> { List.filled_by(count, stop => Size(stop)) }

test "no order is quicker than the route" (seed: u64) {
  count = Size(each(0..7))
  costs = random_costs(count, seed)
  expect costs.route().sorted() == all_stops(count)
  expect total(costs, costs.route()) == least_by_trying_all(costs, costs.start(), all_stops(count))
}

test "each leg is the first that leaves the least time, of those that aren't too long" (seed: u64) {
  costs = Costs { ..random_costs(6, seed), longest_first_leg: each(none, Minutes(2)) }
  var from = costs.start(), left = all_stops(6)
  for stop in costs.route() {
    best = left.min_by(to => {
      rest = least_by_trying_all(costs, to, left.filter(other => other != to))
      (costs.is_too_far(from, to), costs.minutes[from][to] + rest)
    })

    expect best == stop
    left.retain(other => other != stop)
    from = stop
  }
}

test "a long route has every stop once" (seed: u64) {
  count = Size(each(17, 40))
  expect random_costs(count, seed).route().sorted() == all_stops(count)
}

test "a route starts with a stop that's near enough, if there is one" (seed: u64) {
  count = Size(each(5, 20))
  costs = Costs { ..random_costs(count, seed), longest_first_leg: Minutes(each(0, 2)) }
  expect costs.route().sorted() == all_stops(count)
  first_legs = costs.minutes[costs.start()]
  limit = costs.longest_first_leg else panic("it was just set")
  expect (first_legs[costs.route()[0]] <= limit) == first_legs.any(leg => leg <= limit)
}

test "ties keep the stops in their order" {
  count = Size(each(5, 20))
  expect costs_by(count, (_, _) => 1).route() == all_stops(count)
}

test "over many campaigns, the quick search is within 5% of the best" {
  var rng = random.new(1), good: Minutes = 0, best: Minutes = 0
  for _ in 0..40 {
    costs = part_costs(List.filled_by(10, _ => u8(rng.below(256))))
    good += total(costs, costs.good_route())
    best += total(costs, costs.exact_route())
  }

  expect best <= good and good * 100 <= best * 105
}
