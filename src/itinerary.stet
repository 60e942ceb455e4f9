// Chooses which configuration a shift works on next. It finishes the one that's on the model, and
// then follows the route that needs the least rebuilding, as far as there's time to.
import ./plan_rules { has_work_as_built, is_built, is_needed, time_to_build }
import ./quantity { Label, Minutes }
import ./request { Request }
import ./route { Costs }
import ./setup { Setup, has_same_parts }

pub type Itinerary {
  // The configurations that have points and haven't been visited, in the setup's order.
  pub readonly waiting: List<Label>,
  // The next of those to visit, in turn. A whole route is slow to find, so at first this has just
  // the one that's on the model, if that's waiting.
  pub readonly route: List<Label>,
}
  claim every name in @route { @waiting.has(name) }

// The route begins with a configuration that needs no changeover.
pub spec fn Itinerary.starts_as_built(self, on_model: [Label], setup: Setup) -> Bool {
  @route.size > 0 and is_built(@route[0], on_model, setup)
}

// `fitted` is the parts that are on the model as the shift starts.
pub fn Itinerary.new(remaining: [Request], fitted: [Label], setup: Setup) -> Itinerary {
  claim every name in result.waiting { is_needed(name, remaining) }
  claim every request in remaining {
    if setup.configurations.has(request.configuration) { result.waiting.has(request.configuration) }
  }

  claim if has_work_as_built(remaining, fitted, setup) { result.starts_as_built(fitted, setup) }

  var needed = Set<Label>()
  for request in remaining { needed.add(request.configuration) }
  waiting = setup.configurations.keys().filter(name => needed.has(name))
  route = waiting.filter(name => has_same_parts(setup.parts_of(name), fitted))
  Itinerary { waiting, route }
}

// Returns the configuration to work on next, or none if every changeover would take too long.
pub fn Itinerary.choose_next(
  edit self,
  on_model: [Label],
  longest_change: Minutes,
  setup: Setup,
) -> Label? {
  claim @waiting == old @waiting
  claim match result {
    some(name) =>
      @waiting.has(name) and time_to_build(on_model, name, setup) <= longest_change.units
    none => every name in @waiting { longest_change.units < time_to_build(on_model, name, setup) }
  }

  claim if (old self).starts_as_built(on_model, setup) and result is some(name) {
    is_built(name, on_model, setup)
  }

  if not @waiting.any(name => is_in_reach(name, on_model, longest_change, setup)) { return none }
  if @route.is_empty() { @route = find_route(@waiting, on_model, none, setup) }

  // If there's no time for the route's next stop, its order is no good from anywhere else, so a
  // detour needs a search of its own. That can't take the place of the first search, since with
  // very many stops a limit can change the route even if its first stop was in reach.
  if not is_in_reach(@route[0], on_model, longest_change, setup) {
    @route = find_route(@waiting, on_model, longest_change, setup)
  }

  copy try @route.first_where(name => is_in_reach(name, on_model, longest_change, setup))
}

pub fn Itinerary.cross_off(edit self, visited: Label) {
  claim @waiting == (old @waiting).filter(name => name != visited)

  @route.retain(name => name != visited)
  @waiting.retain(name => name != visited)
}

fn is_in_reach(name: Label, on_model: [Label], longest_change: Minutes, setup: Setup) -> Bool {
  setup.changeover(on_model, setup.parts_of(name)) <= longest_change
}

// Orders the configurations so that they need little rebuilding. Ties keep their order.
fn find_route(
  names: [Label],
  on_model: [Label],
  longest_first_change: Minutes?,
  setup: Setup,
) -> List<Label> {
  claim every name in result { names.has(name) }
  claim every name in names { result.has(name) }

  builds = names.map(name => copy setup.parts_of(name))
  first_changes = builds.map(parts => setup.changeover(on_model, parts))
  costs = Costs(first_changes, setup.changeovers(builds), longest_first_change)
  costs.route().map(stop => names[stop])
}
