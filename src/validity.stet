// Decides which measurements can be trusted. The log is cut into runs at its usable zeros. A
// reading stands or falls with its run, unless it's struck, which spoils it whatever its run is
// like.
import ./campaign { Campaign }
import ./quantity { Label, Minutes, Number, duration_of, show }
import ./reading { Reading, Zero }
import ./rules {
  are_acceptable, is_good_run, is_in_good_run, is_struck, is_usable_zero, is_wind_off_zero,
}
import ./setup { Setup }

// A good verdict has the positions in the log of the zeros around the run.
pub type Verdict = good(opening: Size, closing: Size) | spoiled(Fault)

pub type Fault =
  | struck(reason: Label)
  | no_zero_before
  | no_zero_after
  | model_changed
  | misfit(reason: Label)
  | offset(channel: Label, value: Number)
  | drift(channel: Label, amount: Number)
  | zeros_apart(limit: Minutes)

pub fn Fault.describe(self) -> Text {
  match self {
    :struck(reason) => "it was struck ({reason})"
    :no_zero_before => "no zero before it"
    :no_zero_after => "no zero after it"
    :model_changed => "the model changed between its zeros"
    :misfit(reason) => "a part was wrongly fitted ({reason})"
    :offset(channel, value) => "the {channel} zero read {show(value)}"
    :drift(channel, amount) => "the {channel} zero drifted by {show(amount)}"
    :zeros_apart(limit) => "its zeros are more than {limit} minutes apart"
  }
}

// A reading that's logged as a zero is ignored if the wind was on.
pub fn is_wind_on_zero(reading: Reading, setup: Setup) -> Bool {
  claim result == (reading.kind is :zero(_) and not is_wind_off_zero(reading, setup))

  reading.kind is :zero(zero) and zero.speed.abs() > setup.wind_off_speed
}

// Only such a zero opens or closes a run. Any other reading still shows what was on the model.
fn can_use_as_zero(reading: Reading, campaign: Campaign) -> Bool {
  claim result == is_usable_zero(reading, campaign)

  reading.kind is :zero(_)
    and not is_wind_on_zero(reading, campaign.setup)
    and not campaign.strikes.has(reading.time.at)
}

// A verdict is good just if its reading isn't struck and is in a good run, which it then names.
spec fn is_right(verdict: Verdict, at: Int, campaign: Campaign) -> Bool {
  match verdict {
    :good(opening, closing) => opening < at <= closing
      and is_good_run(campaign, opening, closing)
      and not is_struck(campaign.log[at], campaign)
    :spoiled(_) => not is_in_good_run(campaign, at)
  }
}

// Returns the verdict on each reading in the log. A zero is part of the run that it closes.
pub fn judge(campaign: Campaign) -> List<Verdict> {
  claim result.size == campaign.log.size
  claim every at, verdict in result { is_right(verdict, at, campaign) }

  log = campaign.log
  var verdicts = List<Verdict>(), last_zero: Size? = none
  for at, reading in log {
    invariant match last_zero {
      some(zero) => verdicts.size == zero + 1 and is_usable_zero(log[zero], campaign)
      none => verdicts.size == 0
    }

    invariant every later in verdicts.size..at { not is_usable_zero(log[later], campaign) }

    if not can_use_as_zero(reading, campaign) { continue }
    run: Verdict = if last_zero is some(opening) {
      judge_run(campaign, opening, at)
    } else {
      :spoiled(:no_zero_before)
    }

    for member in log[verdicts.size..at + 1] { verdicts.push(judge_reading(member, run, campaign)) }
    last_zero = at
  }

  open_run: Verdict = :spoiled(if last_zero is none { :no_zero_before } else { :no_zero_after })
  for member in log[verdicts.size..] { verdicts.push(judge_reading(member, open_run, campaign)) }
  verdicts
}

// A strike is the reason ahead of any that the reading's run has.
fn judge_reading(reading: Reading, run: Verdict, campaign: Campaign) -> Verdict {
  if campaign.strikes.get(reading.time.at) is some(reason) {
    :spoiled(:struck(reason))
  } else {
    run
  }
}

fn judge_run(campaign: Campaign, opening: Size, closing: Size) -> Verdict {
  require opening < closing < campaign.log.size
  proved require is_usable_zero(campaign.log[opening], campaign)
    and is_usable_zero(campaign.log[closing], campaign)
  proved require every at in opening + 1..closing { not is_usable_zero(campaign.log[at], campaign) }
  claim if is_good_run(campaign, opening, closing) {
    result == :good(opening, closing)
  } else {
    result is :spoiled(_)
  }

  log = campaign.log
  setup = campaign.setup
  configuration = log[closing].configuration
  for at in opening..closing {
    if log[at].configuration != configuration { return :spoiled(:model_changed) }
  }

  // Even a misfit that misses the points means that the model changed between their zeros.
  for misfit in campaign.misfits {
    if misfit.touches(configuration, log[opening].time.at, log[closing].time.at, setup) {
      return :spoiled(:misfit(misfit.reason))
    }
  }

  (:zero(before), :zero(after)) =
    (log[opening].kind, log[closing].kind) else panic("a run is between two zeros")
  if balance_fault(before, after, setup) is some(fault) { return :spoiled(fault) }

  // This comes last, since it's the reason only if there's no other.
  limit = setup.minutes.most_zeros_apart()
  if log[closing].time.at - log[opening].time.at > duration_of(limit) {
    return :spoiled(:zeros_apart(limit))
  }

  :good(opening, closing)
}

fn balance_fault(before: Zero, after: Zero, setup: Setup) -> Fault? {
  claim (result is none) == are_acceptable(before, after, setup)

  for name, channel in setup.channels {
    first = before.channels.get(name) else panic("a zero has every channel")
    second = after.channels.get(name) else panic("a zero has every channel")
    if (second - first).abs() > channel.drift { return :drift(name, second - first) }
    limit = channel.offset else continue
    if first.abs() > limit { return :offset(name, first) }
    if second.abs() > limit { return :offset(name, second) }
  }

  none
}
