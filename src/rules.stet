// When a measurement counts, said plainly for the claims. None of this runs, and it calls none of
// the code that it judges.
import ./misfit { Misfit }
import ./quantity { Label, Number }
import ./reading { Reading, Zero }
import ./setup { Channel, Setup }

pub spec fn is_within(a: Number, b: Number, limit: Number) -> Bool {
  -limit.units <= a.units - b.units <= limit.units
}

pub spec fn is_wind_off_zero(reading: Reading, setup: Setup) -> Bool {
  reading.kind is :zero(zero) and is_within(zero.speed, 0, setup.wind_off_speed)
}

pub spec fn is_steady(before: Zero, after: Zero, name: Label, channel: Channel) -> Bool {
  before.channels.get(name) is some(first)
    and after.channels.get(name) is some(second)
    and is_within(first, second, channel.drift)
    and if channel.offset is some(limit) {
      is_within(first, 0, limit) and is_within(second, 0, limit)
    }
}

pub spec fn are_acceptable(before: Zero, after: Zero, setup: Setup) -> Bool {
  every name, channel in setup.channels { is_steady(before, after, name, channel) }
}

pub spec fn applies_to(misfit: Misfit, configuration: Label, setup: Setup) -> Bool {
  not misfit.is_withdrawn
    and if misfit.part is some(part) {
      setup.configurations.get(configuration) is some(parts) and parts.has(part)
    }
}

// The readings at `opening` and `closing` are acceptable zeros with no other between them, and the
// model was rightly built in one configuration from the first to the second.
pub spec fn is_good_run(
  log: [Reading],
  opening: Int,
  closing: Int,
  setup: Setup,
  misfits: [Misfit],
) -> Bool {
  0 <= opening < closing < log.size
    and is_wind_off_zero(log[opening], setup)
    and is_wind_off_zero(log[closing], setup)
    and (every at in opening + 1..closing { not is_wind_off_zero(log[at], setup) })
    and (every at in opening..closing { log[at].configuration == log[closing].configuration })
    and log[opening].kind is :zero(before)
    and log[closing].kind is :zero(after)
    and are_acceptable(before, after, setup)
    and every misfit in misfits {
      if applies_to(misfit, log[closing].configuration, setup) {
        misfit.to.at < log[opening].time.at or log[closing].time.at < misfit.from.at
      }
    }
}
