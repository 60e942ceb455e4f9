// When a measurement counts, said plainly for the claims. None of this runs, and it calls none of
// the code that it judges.
import ./campaign { Campaign }
import ./misfit { Misfit }
import ./quantity { Condition, Label, Number }
import ./reading { Reading, Zero }
import ./request { Request }
import ./setup { Channel, Setup, Timing, Tolerance }

pub spec fn is_within(a: Number, b: Number, limit: Number) -> Bool {
  -limit.units <= a.units - b.units <= limit.units
}

pub spec fn is_wind_off_zero(reading: Reading, setup: Setup) -> Bool {
  reading.kind is :zero(zero) and is_within(zero.speed, 0, setup.wind_off_speed)
}

pub spec fn is_struck(reading: Reading, campaign: Campaign) -> Bool {
  campaign.strikes.has(reading.time.at)
}

pub spec fn is_usable_zero(reading: Reading, campaign: Campaign) -> Bool {
  is_wind_off_zero(reading, campaign.setup) and not is_struck(reading, campaign)
}

pub spec fn is_steady(before: Zero, after: Zero, name: Label, channel: Channel) -> Bool {
  before.channels.get(name) is some(first)
    and after.channels.get(name) is some(second)
    and is_within(first, second, channel.drift)
    and if channel.offset is some(limit) {
      is_within(first, 0, limit) and is_within(second, 0, limit)
    }
}

pub spec fn are_acceptable(before: Zero, after: Zero, setup: Setup) -> Bool {
  every name, channel in setup.channels { is_steady(before, after, name, channel) }
}

// These two times are in tenths of a minute.
pub spec fn least_run_time(timing: Timing) -> Int {
  2 * timing.zero.units + timing.speed.units + timing.point.units
}

pub spec fn allowed_zero_gap(timing: Timing) -> Int {
  if timing.zeros_apart is some(limit) { limit.units } else { max(7200, least_run_time(timing)) }
}

pub spec fn micros_in(tenths: Int) -> Int { tenths * 6_000_000 }

pub spec fn parts_in(configuration: Label, setup: Setup) -> [Label] {
  setup.configurations.get(configuration) else []
}

pub spec fn are_same_parts(a: [Label], b: [Label]) -> Bool {
  opaque
  (every part in a { b.has(part) }) and (every part in b { a.has(part) })
}

pub spec fn applies_to(misfit: Misfit, configuration: Label, setup: Setup) -> Bool {
  not misfit.is_withdrawn
    and if misfit.spares_others and misfit.part is some(part) {
      setup.configurations.get(configuration) is some(parts) and parts.has(part)
    }
}

pub spec fn are_near_in_time(before: Reading, after: Reading, timing: Timing) -> Bool {
  after.time.at.micros() - before.time.at.micros() <= micros_in(allowed_zero_gap(timing))
}

// The readings at `opening` and `closing` are acceptable zeros, near enough in time and with no
// other between them, and the model was rightly built in one configuration from one to the other.
// A struck reading isn't a zero, but still shows what was on the model.
pub spec fn is_good_run(campaign: Campaign, opening: Int, closing: Int) -> Bool {
  log = campaign.log
  setup = campaign.setup
  0 <= opening < closing < log.size
    and is_usable_zero(log[opening], campaign)
    and is_usable_zero(log[closing], campaign)
    and (every at in opening + 1..closing { not is_usable_zero(log[at], campaign) })
    and (every at in opening..closing { log[at].configuration == log[closing].configuration })
    and log[opening].kind is :zero(before)
    and log[closing].kind is :zero(after)
    and are_acceptable(before, after, setup)
    and are_near_in_time(log[opening], log[closing], setup.minutes)
    and every misfit in campaign.misfits {
      if applies_to(misfit, log[closing].configuration, setup) {
        misfit.to.at < log[opening].time.at or log[closing].time.at < misfit.from.at
      }
    }
}

pub spec fn is_in_good_run(campaign: Campaign, at: Int) -> Bool {
  not is_struck(campaign.log[at], campaign) and any opening in 0..at {
    any closing in at..campaign.log.size { is_good_run(campaign, opening, closing) }
  }
}

pub spec fn is_close(actual: Condition, wanted: Condition, tolerance: Tolerance) -> Bool {
  is_within(actual.speed, wanted.speed, tolerance.speed)
    and is_within(actual.alpha, wanted.alpha, tolerance.alpha)
    and is_within(actual.beta, wanted.beta, tolerance.beta)
}

// The reading at this position in the log is a measurement of the request that counts.
pub spec fn satisfies(campaign: Campaign, at: Int, request: Request) -> Bool {
  0 <= at < campaign.log.size
    and campaign.log[at].configuration == request.configuration
    and campaign.log[at].kind is :point(actual)
    and is_close(actual, request.condition, campaign.setup.tolerance)
    and is_in_good_run(campaign, at)
}

pub spec fn is_done(campaign: Campaign, request: Request) -> Bool {
  any at in 0..campaign.log.size { satisfies(campaign, at, request) }
}

// The requests that are neither done nor waived, in their order.
pub spec fn remaining_points(campaign: Campaign) -> [Request] {
  campaign.requests.filter(
    request => not is_done(campaign, request) and not campaign.waivers.has(request.id)
  )
}

// Whatever the rules above say of positions, a measurement that counts has a zero earlier and later
// by the clock, no further apart than the limit. No other configuration was logged between them,
// whatever is struck. It wasn't made during a misfit, unless the user asked to spare its
// configuration. Neither it nor those zeros are struck.
pub proof fn bad_data_never_counts(campaign: Campaign, at: Int, request: Request) {
  require satisfies(campaign, at, request)

  spec when = campaign.log[at].time.at
  claim not campaign.strikes.has(when)
  claim any before in campaign.log {
    any after in campaign.log {
      is_zero_of(before, request.configuration)
        and is_zero_of(after, request.configuration)
        and not campaign.strikes.has(before.time.at)
        and not campaign.strikes.has(after.time.at)
        and before.time.at < when < after.time.at
        and after.time.at.micros() - before.time.at.micros()
          <= micros_in(allowed_zero_gap(campaign.setup.minutes))
        and every reading in campaign.log {
          if before.time.at <= reading.time.at <= after.time.at {
            reading.configuration == request.configuration
          }
        }
    }
  }

  claim every misfit in campaign.misfits {
    if not misfit.is_withdrawn and misfit.from.at <= when <= misfit.to.at {
      misfit.spares_others
        and misfit.part is some(part)
        and not parts_in(request.configuration, campaign.setup).has(part)
    }
  }
}

spec fn is_zero_of(reading: Reading, configuration: Label) -> Bool {
  reading.kind is :zero(_) and reading.configuration == configuration
}
