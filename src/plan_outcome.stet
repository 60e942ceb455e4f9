// Joins the planner to the rules on what's done: following a plan gets its points done. None of
// this runs.
import ./campaign { Campaign }
import ./plan { Step, Visit }
import ./plan_rules { has_right_speeds, wind_after }
import ./quantity { Condition, Label, Span }
import ./reading { Reading }
import ./request { Request }
import ./rules {
  applies_to, are_acceptable, is_close, is_done, is_good_run, is_wind_off_zero, satisfies,
}
import ./setup { Setup }

// What the crew means to log.
pub type Aim = zero | point(Condition)

// A point is taken at whatever speed the steps before it have left the wind.
pub spec fn aims_of(steps: [Step]) -> [Aim] {
  last = steps.last() else return []
  before = steps[..steps.size - 1]
  match last {
    :zero => aims_of(before) + [:zero]
    :speed(_) => aims_of(before)
    :measure(point) =>
      aims_of(before) + [:point(Condition { ..point.condition, speed: wind_after(before) else 0 })]
  }
}

pub spec fn is_as_aimed(reading: Reading, aim: Aim, setup: Setup) -> Bool {
  match aim {
    :zero => is_wind_off_zero(reading, setup)
    :point(wanted) => reading.kind is :point(actual) and is_close(actual, wanted, setup.tolerance)
  }
}

// From position `start`, the log has a reading for each aim, the zeros among them agree, and no
// part was wrongly fitted meanwhile.
pub spec fn went_well(aims: [Aim], configuration: Label, campaign: Campaign, start: Int) -> Bool {
  log = campaign.log
  end = start + aims.size
  0 <= start < end <= log.size
    and (every at in start..end {
      log[at].configuration == configuration
        and is_as_aimed(log[at], aims[at - start], campaign.setup)
    })
    and (every first in start..end {
      every second in first + 1..end {
        if log[first].kind is :zero(before) and log[second].kind is :zero(after) {
          are_acceptable(before, after, campaign.setup)
        }
      }
    })
    and every misfit in campaign.misfits {
      if applies_to(misfit, configuration, campaign.setup) {
        misfit.to.at < log[start].time.at or log[end - 1].time.at < misfit.from.at
      }
    }
}

// `later` is the campaign once the shift has been loaded.
pub proof fn planned_points_get_done(
  remaining: [Request],
  fitted: [Label],
  available: Span,
  setup: Setup,
  visit: Visit,
  later: Campaign,
  start: Int,
) {
  require plan.next_shift(remaining, fitted, available, setup).has(visit)
  require went_well(aims_of(visit.steps), visit.configuration, later, start)
  claim every step in visit.steps {
    if step is :measure(point) { is_done(later, point) }
  }

  aims_follow_steps(visit.steps)
  prove every step in visit.steps {
    if step is :measure(point) { is_done(later, point) }
  } by {
    if step is :measure(point) {
      aimed_point_is_done(aims_of(visit.steps), point, later, start)
    }
  }
}

proof fn aims_follow_steps(steps: [Step]) {
  claim if steps.size > 0 and steps[0] is :zero {
    aims_of(steps).size > 0 and aims_of(steps)[0] is :zero
  }

  claim if has_right_speeds(steps) {
    every step in steps {
      if step is :measure(point) { aims_of(steps).has(:point(point.condition)) }
    }
  }

  if steps.size > 0 { aims_follow_steps(steps[..steps.size - 1]) }
}

proof fn aimed_point_is_done(aims: [Aim], point: Request, campaign: Campaign, start: Int) {
  require went_well(aims, point.configuration, campaign, start)
  require aims[0] is :zero and aims[aims.size - 1] is :zero and aims.has(:point(point.condition))
  claim is_done(campaign, point)

  at = aims.find(:point(point.condition)) else return
  opening = aims[..at].find_last_where(aim => aim is :zero) else return
  ahead = aims[at..].find_where(aim => aim is :zero) else return
  closing = at + ahead
  prove campaign.log[start].time.at <= campaign.log[start + opening].time.at
  prove campaign.log[start + closing].time.at <= campaign.log[start + aims.size - 1].time.at
  prove is_good_run(
    campaign.log,
    start + opening,
    start + closing,
    campaign.setup,
    campaign.misfits,
  )
  prove satisfies(campaign, start + at, point)
}
