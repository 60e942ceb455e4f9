// Decides which measurements can be trusted. The log is cut into runs at its zeros, and all the
// points of a run stand or fall together.
import ./misfit { Misfit }
import ./quantity { Label, Minutes, Number, duration_of, show }
import ./reading { Log, Reading, Strikes, Zero }
import ./rules { are_acceptable, is_good_run, is_usable_zero, is_wind_off_zero }
import ./setup { Setup }

// A good run has the positions in the log of the zeros around it.
pub type Verdict = good(opening: Size, closing: Size) | spoiled(Fault)

pub type Fault =
  | struck(reason: Label)
  | no_zero_before
  | no_zero_after
  | model_changed
  | misfit(reason: Label)
  | offset(channel: Label, value: Number)
  | drift(channel: Label, amount: Number)
  | zeros_apart(limit: Minutes)

pub fn Fault.describe(self) -> Text {
  match self {
    :struck(reason) => "it was struck ({reason})"
    :no_zero_before => "no zero before it"
    :no_zero_after => "no zero after it"
    :model_changed => "the model changed between its zeros"
    :misfit(reason) => "a part was wrongly fitted ({reason})"
    :offset(channel, value) => "the {channel} zero read {show(value)}"
    :drift(channel, amount) => "the {channel} zero drifted by {show(amount)}"
    :zeros_apart(limit) => "its zeros are more than {limit} minutes apart"
  }
}

// A reading that's logged as a zero is one only if the wind was off.
pub fn is_zero(reading: Reading, setup: Setup) -> Bool {
  claim result == is_wind_off_zero(reading, setup)

  reading.kind is :zero(zero) and zero.speed.abs() <= setup.wind_off_speed
}

// A verdict is good just if its reading is in a good run, and then it names that run.
pub spec fn is_right(
  verdict: Verdict,
  at: Int,
  log: [Reading],
  setup: Setup,
  misfits: [Misfit],
  strikes: Strikes,
) -> Bool {
  match verdict {
    :good(opening, closing) =>
      opening < at <= closing and is_good_run(log, opening, closing, setup, misfits, strikes)
    :spoiled(_) => every opening in 0..at {
      every closing in at..log.size {
        not is_good_run(log, opening, closing, setup, misfits, strikes)
      }
    }
  }
}

spec fn are_right(
  verdicts: [Verdict],
  log: [Reading],
  setup: Setup,
  misfits: [Misfit],
  strikes: Strikes,
) -> Bool {
  every at, verdict in verdicts { is_right(verdict, at, log, setup, misfits, strikes) }
}

// Returns, for each reading, the verdict on its run. A zero is part of the run that it closes.
// A struck zero neither opens nor closes one, but like any reading it shows what was on the model.
pub fn judge(log: Log, setup: Setup, misfits: [Misfit], strikes: Strikes) -> List<Verdict> {
  claim are_right(result, log, setup, misfits, strikes) and result.size == log.size

  var verdicts = List<Verdict>(), last_zero: Size? = none
  for at, reading in log {
    invariant match last_zero {
      some(zero) => verdicts.size == zero + 1 and is_usable_zero(log[zero], setup, strikes)
      none => verdicts.size == 0
    }

    invariant every later in verdicts.size..at { not is_usable_zero(log[later], setup, strikes) }

    if not is_zero(reading, setup) or strikes.has(reading.time.at) { continue }
    verdict: Verdict = if last_zero is some(opening) {
      judge_run(log, opening, at, setup, misfits, strikes)
    } else {
      :spoiled(:no_zero_before)
    }

    verdicts.grow_to(at + 1, verdict)
    last_zero = at
  }

  verdicts.grow_to(
    log.size,
    :spoiled(if last_zero is none { :no_zero_before } else { :no_zero_after }),
  )
  verdicts
}

fn judge_run(
  log: Log,
  opening: Size,
  closing: Size,
  setup: Setup,
  misfits: [Misfit],
  strikes: Strikes,
) -> Verdict {
  require opening < closing < log.size
  proved require is_usable_zero(log[opening], setup, strikes)
    and is_usable_zero(log[closing], setup, strikes)
  proved require every at in opening + 1..closing { not is_usable_zero(log[at], setup, strikes) }
  claim if is_good_run(log, opening, closing, setup, misfits, strikes) {
    result == :good(opening, closing)
  } else {
    result is :spoiled(_)
  }

  configuration = log[closing].configuration
  for at in opening..closing {
    if log[at].configuration != configuration { return :spoiled(:model_changed) }
  }

  // Even a misfit that misses the points means that the model changed between their zeros.
  for misfit in misfits {
    if misfit.touches(configuration, log[opening].time.at, log[closing].time.at, setup) {
      return :spoiled(:misfit(misfit.reason))
    }
  }

  (:zero(before), :zero(after)) =
    (log[opening].kind, log[closing].kind) else panic("a run is between two zeros")
  if balance_fault(before, after, setup) is some(fault) { return :spoiled(fault) }

  // This comes last, since it's the reason only if there's no other.
  limit = setup.minutes.most_zeros_apart()
  if log[closing].time.at - log[opening].time.at > duration_of(limit) {
    return :spoiled(:zeros_apart(limit))
  }

  :good(opening, closing)
}

fn balance_fault(before: Zero, after: Zero, setup: Setup) -> Fault? {
  claim (result is none) == are_acceptable(before, after, setup)

  for name, channel in setup.channels {
    first = before.channels.get(name) else panic("a zero has every channel")
    second = after.channels.get(name) else panic("a zero has every channel")
    if (second - first).abs() > channel.drift { return :drift(name, second - first) }
    limit = channel.offset else continue
    if first.abs() > limit { return :offset(name, first) }
    if second.abs() > limit { return :offset(name, second) }
  }

  none
}
