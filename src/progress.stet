// Works out where each requested point stands.
import ./campaign { Campaign }
import ./quantity { Condition, Label }
import ./request { Request }
import ./rules { is_close, is_done, is_in_good_run, satisfies }
import ./setup { Tolerance }
import ./validity { Verdict }

// A measured point. `at` is its position in the log.
pub data Measurement { at: Size, configuration: Label, condition: Condition, verdict: Verdict }

// A point that remains has its latest measurement within tolerance, to say what spoiled it.
pub type Status = done(Measurement) | remaining(Measurement?) | waived(reason: Label)

pub type State = done | remaining | waived

pub fn Status.state(self) -> State {
  match self {
    :done(_) => :done
    :remaining(_) => :remaining
    :waived(_) => :waived
  }
}

pub spec fn is_status_of(status: Status, request: Request, campaign: Campaign) -> Bool {
  match status {
    :done(measured) => satisfies(campaign, measured.at, request)
    :waived(_) => not is_done(campaign, request) and campaign.waivers.has(request.id)
    :remaining(_) => not is_done(campaign, request) and not campaign.waivers.has(request.id)
  }
}

// Returns the status of each of the campaign's requests, in their order.
pub fn statuses(campaign: Campaign) -> List<Status> {
  claim result.size == campaign.requests.size
  claim every at, request in campaign.requests { is_status_of(result[at], request, campaign) }

  by_alpha = measurements(campaign).sorted_by(measured => measured.condition.alpha)
  campaign.requests.map(request => status_of(request, by_alpha, campaign))
}

pub fn remaining(campaign: Campaign) -> List<Request> {
  claim result == campaign.requests.filter(
    request => not is_done(campaign, request) and not campaign.waivers.has(request.id)
  )

  var points = List<Request>()
  for at, status in statuses(campaign) {
    if status is :remaining(_) { points.push(campaign.requests[at]) }
  }

  points
}

// Returns the measurements of a shift that satisfy no request, in order of time.
pub fn wasted(campaign: Campaign, shift: Label) -> List<Measurement> {
  tolerance = campaign.setup.tolerance
  by_alpha = campaign.requests.sorted_by(request => request.condition.alpha)
  measurements(campaign).filter(measured => {
    if campaign.log[measured.at].shift != shift { return false }
    if measured.verdict is :spoiled(_) { return true }
    alpha = measured.condition.alpha
    from = by_alpha.partition_point(request => alpha - request.condition.alpha > tolerance.alpha)
    to = by_alpha.partition_point(request => request.condition.alpha - alpha <= tolerance.alpha)
    not by_alpha[from..to].any(request => is_match(measured, request, tolerance))
  })
}

// The list has every point in the log, each as it was logged and with the right verdict.
spec fn are_all_measurements(all: [Measurement], campaign: Campaign) -> Bool {
  (every measured in all { is_from_log(measured, campaign) })
    and every at, reading in campaign.log {
      if reading.kind is :point(_) {
        any measured in all { measured.at == at }
      }
    }
}

spec fn is_from_log(measured: Measurement, campaign: Campaign) -> Bool {
  measured.at < campaign.log.size
    and campaign.log[measured.at].configuration == measured.configuration
    and campaign.log[measured.at].kind == :point(measured.condition)
    and (measured.verdict is :good(_, _)) == is_in_good_run(campaign, measured.at)
}

fn measurements(campaign: Campaign) -> List<Measurement> {
  claim are_all_measurements(result, campaign)

  verdicts = validity.judge(campaign.log, campaign.setup, campaign.misfits)
  var all = List<Measurement>()
  for at, reading in campaign.log {
    :point(condition) = reading.kind else continue
    all.push(Measurement {
      at,
      configuration: reading.configuration,
      condition,
      verdict: verdicts[at],
    })
  }

  all
}

spec fn is_by_alpha(all: [Measurement]) -> Bool {
  every i in 0..all.size {
    every j in i..all.size { all[i].condition.alpha <= all[j].condition.alpha }
  }
}

fn status_of(request: Request, by_alpha: [Measurement], campaign: Campaign) -> Status {
  proved require are_all_measurements(by_alpha, campaign) and is_by_alpha(by_alpha)
  claim is_status_of(result, request, campaign)

  best = best_match(request, by_alpha, campaign.setup.tolerance)
  if best is some(measured) and measured.verdict is :good(_, _) { return :done(measured) }
  if campaign.waivers.get(request.id) is some(reason) { :waived(reason) } else { :remaining(best) }
}

// Returns a good measurement of the request, or failing that, the latest spoiled one. Only those
// near the request's alpha have to be tried.
fn best_match(request: Request, by_alpha: [Measurement], tolerance: Tolerance) -> Measurement? {
  proved require is_by_alpha(by_alpha)
  claim if result is some(best) { by_alpha.has(best) and is_match(best, request, tolerance) }
  claim (result is some(best) and best.verdict is :good(_, _)) or every measured in by_alpha {
    if is_match(measured, request, tolerance) { measured.verdict is :spoiled(_) }
  }

  alpha = request.condition.alpha
  from = by_alpha.partition_point(measured => alpha - measured.condition.alpha > tolerance.alpha)
  var latest: Measurement? = none
  for at in from..by_alpha.size {
    invariant every i in 0..at {
      if is_match(by_alpha[i], request, tolerance) { by_alpha[i].verdict is :spoiled(_) }
    }

    measured = by_alpha[at]
    if measured.condition.alpha - alpha > tolerance.alpha { break }
    if not is_match(measured, request, tolerance) { continue }
    if measured.verdict is :good(_, _) { return measured }
    if latest is not some(other) or other.at < measured.at { latest = measured }
  }

  latest
}

fn is_match(measured: Measurement, request: Request, tolerance: Tolerance) -> Bool {
  claim result
    == (measured.configuration == request.configuration
      and is_close(measured.condition, request.condition, tolerance))

  (measured.condition.speed - request.condition.speed).abs() <= tolerance.speed
    and (measured.condition.alpha - request.condition.alpha).abs() <= tolerance.alpha
    and (measured.condition.beta - request.condition.beta).abs() <= tolerance.beta
    and measured.configuration == request.configuration
}
