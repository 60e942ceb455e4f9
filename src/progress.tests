import ./quantity { Number }
import ./reading { Reading }
import ./samples { campaign_of, point, request, zero }

fn state_after(readings: [Reading]) -> State {
  statuses(campaign_of([request("P")], readings))[0].state()
}

test "a point may be exactly on its tolerance, but no further" {
  sign = each(1, -1)
  on_limit = point(speed: 40 + Number(0.5) * sign, alpha: Number(0.1) * sign, beta: 0.1)
  expect state_after([zero(), on_limit, zero()]) == :done
}

test "a point that's out on any one axis doesn't count" {
  outside = each(
    point(speed: 40.500000001),
    point(speed: 39.499999999),
    point(alpha: 0.100000001),
    point(alpha: -0.100000001),
    point(beta: -0.100000001),
  )

  expect state_after([zero(), outside, zero()]) == :remaining
  expect wasted(campaign_of([request("P")], [zero(), outside, point(), zero()]), "day")
      .map(m => m.at)
    == [1]
}

test "another configuration's measurement doesn't count" {
  expect state_after([zero("landing"), point("landing"), zero("landing")]) == :remaining
}

test "one good measurement is enough, before or after a spoiled one" {
  expect state_after([zero(), point(), zero(), point(), zero(lift: 1)]) == :done
  expect state_after([zero(lift: 1), point(), zero(), point(), zero()]) == :done
}

test "a point that remains has its latest attempt" {
  campaign = campaign_of([request("P")], [point(alpha: 0.1), zero(), point(alpha: -0.1)])
  expect statuses(campaign) is [:remaining(some(attempt))] and attempt.at == 2
}
