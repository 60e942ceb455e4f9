import random
import ./samples { drawn_setup, request }

// There are too many stops here for the exact search, so a limit could change the route.
test "a shift that has just time for the route's first stop keeps to that route" (seed: u64) {
  var rng = random.new(seed)
  setup = drawn_setup(edit rng, ["flap", "gear", "slat", "tail", "fin"], 20, [5, 10, 25, 40, 60])
  names = setup.configurations.keys()
  fitted = setup.parts_of(names[0])
  points = names[1..].map(name => request(name, name))

  var unhurried = Itinerary(points, fitted, setup), hurried = copy unhurried
  first = unhurried.choose_next(fitted, 1000, setup) else panic("there's time for any change")
  just_enough = setup.changeover(fitted, setup.parts_of(first))
  expect hurried.choose_next(fitted, just_enough, setup) == first
  expect hurried.route == unhurried.route
}
