// What the engineers decide about a campaign: its limits, how long each job takes, and the ways to
// build the model.
import json { Json }
import ./plan_rules { rebuild_time }
import ./problem { problem }
import ./quantity { Label, Limit, Minutes, Span }
import ./rules { allowed_zero_gap, are_same_parts }

pub data Setup {
  tolerance: Tolerance,
  wind_off_speed: Limit,  // The highest speed at which a zero reading can be taken.
  channels: Map<Label, Channel>,
  minutes: Timing,
  parts: Map<Label, Part>,
  configurations: Map<Label, List<Label>>,  // The parts that each has on the model.
}

// How far a measurement may be from the requested point, either way.
pub data Tolerance { speed: Limit, alpha: Limit, beta: Limit }

// One of the balance's outputs, such as lift.
pub data Channel {
  drift: Limit,           // How far apart the zeros around a point may be.
  offset: Limit? = none,  // How far from 0 each of them may be.
}

pub data Timing {
  zero: Span,   // This includes stopping the wind.
  speed: Span,  // To bring the wind to a new speed.
  point: Span,
  between_zeros: Span? = none,  // The longest that a plan keeps the wind on.
  zeros_apart: Span? = none,    // How long after the zero before a point the one after it may be.
}

const usual_zeros_apart: Minutes = 720

// Returns the time for one point and its zeros.
pub fn Timing.shortest_run(self) -> Minutes { @zero + @speed + @point + @zero }

// Returns the limit that's in force, whether or not the setup gives one.
pub fn Timing.most_zeros_apart(self) -> Minutes {
  claim result.units == allowed_zero_gap(self)

  if @zeros_apart is some(limit) { limit } else { max(usual_zeros_apart, @shortest_run()) }
}

pub data Part { fit: Span, remove: Span }

pub Setup is Json

const fixed_columns: List<Text> = ["time", "kind", "configuration", "speed", "alpha", "beta"]

// Returns the columns that a shift's log needs.
pub fn Setup.log_columns(self) -> List<Text> {
  fixed_columns + @channels.map((name, _) => Text(name))
}

pub fn parse(source: [u8]) -> Setup {
  setup = json.decode_strict<Setup>(source) catch e { fail problem("{e}") }
  setup.check()
  setup
}

// Fails if the setup contradicts itself.
pub fn Setup.check(self) {
  if @channels.is_empty() {
    fail problem("there are no channels, so no zero could be judged")
  }

  for name, _ in @channels {
    if fixed_columns.has(name) { fail problem("a channel can't be called {name}") }
  }

  if @minutes.between_zeros is some(longest) and longest < @minutes.speed + @minutes.point {
    fail problem("between_zeros leaves no time to set a speed and measure a point")
  }

  if @minutes.most_zeros_apart() < @minutes.shortest_run() {
    fail problem("zeros_apart leaves no time for two zeros, a speed change and a point")
  }

  for name, _ in @parts {
    if name.contains(",") { fail problem("part {name} can't have a comma in its name") }
  }

  @check_configurations()
}

fn Setup.check_configurations(self) {
  var names_by_parts = Map<List<Label>, Label>()
  for name, parts in @configurations {
    for part in parts {
      if not @parts.has(part) {
        fail problem("configuration {name} has an unknown part, {part}")
      }

      if parts.count(other => other == part) > 1 {
        fail problem("configuration {name} lists {part} twice")
      }
    }

    sorted = parts.sorted()
    if names_by_parts.get(sorted) is some(twin) {
      fail problem("configurations {twin} and {name} have the same parts")
    }

    names_by_parts[sorted] = name
  }
}

pub fn Setup.check_has(self, configuration: Label) {
  if not @configurations.has(configuration) {
    fail problem("the setup has no configuration called {configuration}")
  }
}

pub fn Setup.parts_of(self, configuration: Label) -> [Label] {
  @configurations.get(configuration) else panic("a configuration is checked where it comes in")
}

pub fn Setup.check_has_part(self, part: Label) {
  if not @parts.has(part) { fail problem("the setup has no part called {part}") }
}

pub fn has_same_parts(a: [Label], b: [Label]) -> Bool {
  claim result == are_same_parts(a, b)

  a.all(part => b.has(part)) and b.all(part => a.has(part))
}

// Returns the time to rebuild the model from one set of parts to another.
pub fn Setup.changeover(self, from: [Label], to: [Label]) -> Minutes {
  claim result.units == rebuild_time(from, to, self)
  claim result >= 0 and if are_same_parts(to, from) { result == 0 }

  // However the total is worked out, there's time for the work on each part that differs.
  claim every name, part in @parts {
    (if from.has(name) and not to.has(name) { result >= part.remove })
      and (if to.has(name) and not from.has(name) { result >= part.fit })
  }

  from.sum(name => if to.has(name) { Minutes(0) } else { @part(name).remove })
    + to.sum(name => if from.has(name) { Minutes(0) } else { @part(name).fit })
}

// Returns the changeover from each of the builds to each. It's much quicker than taking them in
// pairs, since it compares the parts' names only once for each build.
pub fn Setup.changeovers(self, builds: [List<Label>]) -> List<List<Minutes>> {
  var minutes = List.filled(builds.size, List.filled(builds.size, Minutes(0)))
  for name, part in @parts {
    var having = List<Size>(), lacking = List<Size>()
    for at, build in builds {
      if build.has(name) { having.push(at) } else { lacking.push(at) }
    }

    for from in having {
      for to in lacking { minutes[from][to] += part.remove }
    }

    for from in lacking {
      for to in having { minutes[from][to] += part.fit }
    }
  }

  minutes
}

fn Setup.part(self, name: Label) -> Part {
  @parts.get(name) else panic("a part is checked where it comes in")
}
