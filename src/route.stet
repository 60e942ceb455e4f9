// Orders a set of stops so that little time goes into getting from each to the next.
import ./quantity { Minutes }

// The exact search doubles in time and memory with each stop.
const max_exact_stops = 16

// The minutes from each place to each stop. Stops count from 0, and the start comes after them.
pub type Costs {
  pub readonly stop_count: Size,
  minutes: List<List<Minutes>>,
  longest_first_leg: Minutes?,  // A route keeps to this, unless no stop is that near the start.
}

// `first_legs` has the minutes from the start to each stop, and `legs` from each stop to each.
pub fn Costs.new(
  take first_legs: List<Minutes>,
  take legs: List<List<Minutes>>,
  longest_first_leg: Minutes? = none,
) -> Costs {
  claim result.stop_count == (old first_legs).size

  stop_count = first_legs.size
  legs.push(first_legs)
  Costs { stop_count, minutes: legs, longest_first_leg }
}

fn Costs.start(self) -> Size { @stop_count }

fn Costs.is_too_far(self, from: Size, to: Size) -> Bool {
  from == @start() and @longest_first_leg is some(longest) and @minutes[from][to] > longest
}

// Returns every stop once. The order is the quickest whose first leg isn't too long, unless there
// are very many stops.
pub fn Costs.route(self) -> List<Size> {
  claim every stop in 0..@stop_count { result.has(stop) }

  if @stop_count <= max_exact_stops { @exact_route() } else { @good_route() }
}

// How good a stop is as the next one. The lowest is best, and the fields are compared in order.
data Rank { is_too_far: Bool, tenths_to_finish: Int, stop: Size }

Rank is Ordered

// Goes each time to the stop with the best rank. A set of stops is a number, with a bit for each.
fn Costs.exact_route(self) -> List<Size> {
  proved require @stop_count <= max_exact_stops
  claim every stop in 0..@stop_count { result.has(stop) }

  to_finish = @times_to_finish()
  var route = List<Size>(), left = (1 << @stop_count) - 1
  while left != 0 {
    invariant every stop in 0..@stop_count { route.has(stop) or ((left >> stop) & 1) == 1 }

    from = route.last() else @start()
    var best: Rank? = none, untried = left
    while untried != 0 {
      stop = take_lowest(edit untried)
      rank = Rank {
        is_too_far: @is_too_far(from, stop),
        tenths_to_finish: @minutes[from][stop].units + to_finish[left ^ (1 << stop)][stop],
        stop,
      }

      if best is not some(least) or rank < least { best = rank }
    }

    next = best?.stop else panic("the set isn't empty")
    route.push(next)
    left ^= 1 << next
  }

  route
}

// A time in tenths of a minute. Any two can be added with no guard, so a loop can add many at once.
type Tenths = Int where 0 <= it <= max_tenths
const max_tenths = Int.max_value() / 2

// This is the Held-Karp algorithm. For each set of stops that's left, it returns the least time to
// finish from each stop. The innermost loop always has the same length, so that it's vectorized.
simd fn Costs.times_to_finish(self) -> List<[Tenths; max_exact_stops]> {
  proved require @stop_count <= max_exact_stops

  var legs_to = List.filled(@stop_count, [Tenths(0); max_exact_stops])
  for from in 0..@stop_count {
    for to in 0..@stop_count { legs_to[to][from] = @minutes[from][to].units }
  }

  var times = List.filled(1, [Tenths(0); max_exact_stops])
  times.reserve(1 << @stop_count)
  for left in 1..1 << @stop_count {
    var least = [Tenths(max_tenths); max_exact_stops], untried = left
    while untried != 0 {
      to = take_lowest(edit untried)
      rest = times[left ^ (1 << to)][to]
      for from in 0..max_exact_stops { least[from] = min(least[from], legs_to[to][from] + rest) }
    }

    times.push(least)
  }

  times
}

// Removes the lowest place from a set that isn't empty, and returns it.
fn take_lowest(edit set: Int) -> Size {
  lowest = set.trailing_zeros()
  set &= set - 1
  lowest
}

// Goes to the nearest stop each time, and then moves short stretches for as long as that helps.
fn Costs.good_route(self) -> List<Size> {
  claim every stop in 0..@stop_count { result.has(stop) }

  var path: List<Size> = [@start()]
  var unvisited = List.filled_by(@stop_count, stop => Size(stop))
  while unvisited.find_min_by(stop => @minutes[path[path.size - 1]][stop]) is some(nearest) {
    invariant every stop in 0..@stop_count { path.has(stop) or unvisited.has(stop) }

    path.push(unvisited.remove(nearest))
  }

  while @improve(edit path) {
    invariant path.size > 0 and path[0] == @stop_count
  }

  copy path[1..]
}

// The path still begins at the start, and has every stop that it had.
spec fn loses_no_stop(path: [Size], earlier: [Size]) -> Bool {
  path.get(0) == earlier.get(0) and every stop in earlier { path.has(stop) }
}

// Tries each stretch of up to three stops in every other place. Returns whether any was moved.
fn Costs.improve(self, edit path: List<Size>) -> Bool {
  claim loses_no_stop(path, old path)

  var has_moved = false
  for length in 1..=3 {
    for first in 1..=path.size - length {
      end = first + length
      after = @better_place(path, first, end) else continue
      move_stretch(
        edit path,
        first,
        end,
        if after < first { after + 1 } else { after + 1 - length },
      )
      has_moved = true
    }
  }

  has_moved
}

// Takes out `path[first..end]`, and puts it back at position `at` of what's left.
fn move_stretch(edit path: List<Size>, first: Int, end: Int, at: Int) {
  proved require 1 <= first <= end <= path.size and at >= 1
  claim loses_no_stop(path, old path)

  stretch = copy path[first..end]
  path.remove_range(first, end)
  for offset, stop in stretch { path.insert(at + offset, stop) }
}

// Returns a position after which `path[first..end]` would take less time than where it is.
fn Costs.better_place(self, path: [Size], first: Int, end: Int) -> Int? {
  claim if result is some(after) { after >= 0 and not first - 1 <= after < end }

  saved = @leg(path, first - 1, first) + @leg(path, end - 1, end) - @leg(path, first - 1, end)
  for after in 0..path.size {
    if first - 1 <= after < end { continue }
    added = @leg(path, after, first) + @leg(path, end - 1, after + 1) - @leg(path, after, after + 1)
    if added >= saved { continue }
    first_stop = if after == 0 { path[first] } else if first == 1 { path[end] } else { path[1] }
    if not @is_too_far(@start(), first_stop) { return after }
  }

  none
}

// The time between two positions on a path. A path doesn't return, so its end is free.
fn Costs.leg(self, path: [Size], from: Int, to: Int) -> Minutes {
  if to == path.size { 0 } else { @minutes[path[from]][path[to]] }
}
