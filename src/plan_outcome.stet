// Joins the planner to the rules on what's done: following a plan gets its points done. None of
// this runs.
import ./booking { Booking }
import ./booking_rules { model_left, points_left }
import ./campaign { Campaign }
import ./plan { Step, Visit }
import ./plan_rules { has_right_speeds, has_short_runs, time_since_zero, wind_after, work_time }
import ./quantity { Condition, Label, Span }
import ./reading { Reading }
import ./request { Request }
import ./rules {
  allowed_zero_gap, applies_to, are_acceptable, is_close, is_done, is_good_run, is_struck,
  is_wind_off_zero, least_run_time, micros_in, satisfies,
}
import ./setup { Setup, Timing }

// What the crew means to log. A zero has the start of its step, in tenths of a minute.
pub spec type Aim = zero(Int) | point(Condition)

// A point is taken at whatever speed the steps before it have left the wind.
pub spec fn aims_of(steps: [Step], timing: Timing) -> [Aim] {
  last = steps.last() else return []
  before = steps[..steps.size - 1]
  match last {
    :zero => aims_of(before, timing) + [:zero(work_time(before, timing))]
    :speed(_) => aims_of(before, timing)
    :measure(point) => aims_of(before, timing)
      + [:point(Condition { ..point.condition, speed: wind_after(before) else 0 })]
  }
}

// The work began at `began`, and a zero is on time if it's logged at any moment of its step.
pub spec fn is_as_aimed(reading: Reading, aim: Aim, began: Moment, setup: Setup) -> Bool {
  match aim {
    :zero(from) => is_wind_off_zero(reading, setup)
      and micros_in(from)
        <= reading.time.at.micros() - began.micros()
        <= micros_in(from + setup.minutes.zero.units)
    :point(wanted) => reading.kind is :point(actual) and is_close(actual, wanted, setup.tolerance)
  }
}

// From position `start`, the log has a reading for each aim, none is struck, the zeros among them
// agree, and no part was wrongly fitted meanwhile.
pub spec fn went_well(
  aims: [Aim],
  configuration: Label,
  campaign: Campaign,
  start: Int,
  began: Moment,
) -> Bool {
  log = campaign.log
  end = start + aims.size
  0 <= start < end <= log.size
    and (every at in start..end {
      log[at].configuration == configuration
        and not is_struck(log[at], campaign)
        and is_as_aimed(log[at], aims[at - start], began, campaign.setup)
    })
    and (every first in start..end {
      every second in first + 1..end {
        if log[first].kind is :zero(before) and log[second].kind is :zero(after) {
          are_acceptable(before, after, campaign.setup)
        }
      }
    })
    and every misfit in campaign.misfits {
      if applies_to(misfit, configuration, campaign.setup) {
        misfit.to.at < log[start].time.at or log[end - 1].time.at < misfit.from.at
      }
    }
}

// `later` is the campaign once the shift has been loaded.
pub proof fn planned_points_get_done(
  remaining: [Request],
  fitted: [Label],
  available: Span,
  setup: Setup,
  visit: Visit,
  later: Campaign,
  start: Int,
  began: Moment,
) {
  require least_run_time(setup.minutes) <= allowed_zero_gap(setup.minutes)
  require later.setup.minutes == setup.minutes
  require plan.next_shift(remaining, fitted, available, setup).has(visit)
  require went_well(aims_of(visit.steps, setup.minutes), visit.configuration, later, start, began)
  claim every step in visit.steps {
    if step is :measure(point) { is_done(later, point) }
  }

  aims_follow_steps(visit.steps, setup.minutes)
  aimed_zeros_are_near(visit.steps, setup.minutes)
  prove every step in visit.steps {
    if step is :measure(point) { is_done(later, point) }
  } by {
    if step is :measure(point) {
      aimed_point_is_done(aims_of(visit.steps, setup.minutes), point, later, start, began)
    }
  }
}

// The same holds in each booked shift, which is the one at position `at`.
pub proof fn booked_points_get_done(
  booking: Booking,
  points: [Request],
  at: Int,
  visit: Visit,
  later: Campaign,
  start: Int,
  began: Moment,
) {
  spec timing = booking.setup.minutes

  require least_run_time(timing) <= allowed_zero_gap(timing) and later.setup.minutes == timing
  require booking.schedule(points).plans.get(at) is some(visits) and visits.has(visit)
  require went_well(aims_of(visit.steps, timing), visit.configuration, later, start, began)

  claim every step in visit.steps {
    if step is :measure(point) { is_done(later, point) }
  }

  earlier = booking.schedule(points).plans[..at]
  planned_points_get_done(
    points_left(points, earlier),
    model_left(earlier, booking.fitted, booking.setup),
    booking.shifts[at],
    booking.setup,
    visit,
    later,
    start,
    began,
  )
}

proof fn aims_follow_steps(steps: [Step], timing: Timing) {
  claim if steps.size > 0 and steps[0] is :zero {
    aims_of(steps, timing).size > 0 and aims_of(steps, timing)[0] is :zero(_)
  }

  claim if has_right_speeds(steps) {
    every step in steps {
      if step is :measure(point) { aims_of(steps, timing).has(:point(point.condition)) }
    }
  }

  if steps.size > 0 { aims_follow_steps(steps[..steps.size - 1], timing) }
}

// From the start of each zero to the end of the next is within the limit.
spec fn has_near_zeros(aims: [Aim], timing: Timing) -> Bool {
  every closing in 0..aims.size {
    every opening in 0..closing {
      if aims[opening] is :zero(first)
          and aims[closing] is :zero(second)
          and has_no_zero(aims, opening + 1, closing) {
        second + timing.zero.units - first <= allowed_zero_gap(timing)
      }
    }
  }
}

spec fn has_no_zero(aims: [Aim], from: Int, to: Int) -> Bool {
  every at, aim in aims {
    if from <= at < to { aim is :point(_) }
  }
}

proof fn aimed_zeros_are_near(steps: [Step], timing: Timing) {
  require least_run_time(timing) <= allowed_zero_gap(timing) and has_short_runs(steps, timing)

  spec aims = aims_of(steps, timing)
  claim has_near_zeros(aims, timing)
  claim every at, aim in aims {
    if aim is :zero(from) and has_no_zero(aims, at + 1, aims.size) {
      from + timing.zero.units + time_since_zero(steps, timing) == work_time(steps, timing)
    }
  }

  if steps.size > 0 { aimed_zeros_are_near(steps[..steps.size - 1], timing) }
}

proof fn aimed_point_is_done(
  aims: [Aim],
  point: Request,
  campaign: Campaign,
  start: Int,
  began: Moment,
) {
  require went_well(aims, point.configuration, campaign, start, began)
  require has_near_zeros(aims, campaign.setup.minutes)
  require aims[0] is :zero(_)
    and aims[aims.size - 1] is :zero(_)
    and aims.has(:point(point.condition))
  claim is_done(campaign, point)

  at = aims.find(:point(point.condition)) else return
  opening = aims[..at].find_last_where(aim => aim is :zero(_)) else return
  ahead = aims[at..].find_where(aim => aim is :zero(_)) else return
  closing = at + ahead
  prove campaign.log[start].time.at <= campaign.log[start + opening].time.at
  prove campaign.log[start + closing].time.at <= campaign.log[start + aims.size - 1].time.at
  prove is_good_run(campaign, start + opening, start + closing)
  prove satisfies(campaign, start + at, point)
}
