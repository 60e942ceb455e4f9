// Works out where each requested point stands.
import ./campaign { Campaign }
import ./quantity { Condition, Label }
import ./request { Request }
import ./setup { Tolerance }
import ./validity { Verdict }

// A measured point. `at` is its position in the log.
pub data Measurement { at: Size, configuration: Label, condition: Condition, verdict: Verdict }

// A point that remains has its latest measurement within tolerance, to say what spoiled it.
pub type Status = done(Measurement) | remaining(Measurement?) | waived(reason: Label)

pub type State = done | remaining | waived

pub fn Status.state(self) -> State {
  match self {
    :done(_) => :done
    :remaining(_) => :remaining
    :waived(_) => :waived
  }
}

// Returns the status of each of the campaign's requests, in their order. A good measurement
// outranks a waiver.
pub fn statuses(campaign: Campaign) -> List<Status> {
  by_alpha = measurements(campaign).sorted_by(measured => measured.condition.alpha)
  campaign.requests.map(request => {
    status = status_of(request, by_alpha, campaign.setup.tolerance)
    if status is :remaining(_) and campaign.waivers.get(request.id) is some(reason) {
      return :waived(reason)
    }

    status
  })
}

pub fn remaining(campaign: Campaign) -> List<Request> {
  var points = List<Request>()
  for at, status in statuses(campaign) {
    if status is :remaining(_) { points.push(campaign.requests[at]) }
  }

  points
}

// Returns the measurements of a shift that satisfy no request, in order of time.
pub fn wasted(campaign: Campaign, shift: Label) -> List<Measurement> {
  tolerance = campaign.setup.tolerance
  by_alpha = campaign.requests.sorted_by(request => request.condition.alpha)
  measurements(campaign).filter(measured => {
    if campaign.log[measured.at].shift != shift { return false }
    if measured.verdict is :spoiled(_) { return true }
    alpha = measured.condition.alpha
    from = by_alpha.partition_point(request => alpha - request.condition.alpha > tolerance.alpha)
    to = by_alpha.partition_point(request => request.condition.alpha - alpha <= tolerance.alpha)
    not by_alpha[from..to].any(request => is_match(measured, request, tolerance))
  })
}

fn measurements(campaign: Campaign) -> List<Measurement> {
  verdicts = validity.judge(campaign.log, campaign.setup, campaign.misfits)
  var all = List<Measurement>()
  for at, reading in campaign.log {
    :point(condition) = reading.kind else continue
    all.push(Measurement {
      at,
      configuration: reading.configuration,
      condition,
      verdict: verdicts[at],
    })
  }

  all
}

// The measurements are sorted by alpha, so that only those near the request's have to be tried.
fn status_of(request: Request, by_alpha: [Measurement], tolerance: Tolerance) -> Status {
  alpha = request.condition.alpha
  from = by_alpha.partition_point(measured => alpha - measured.condition.alpha > tolerance.alpha)
  var latest: Measurement? = none
  for at in from..by_alpha.size {
    measured = by_alpha[at]
    if measured.condition.alpha - alpha > tolerance.alpha { break }
    if not is_match(measured, request, tolerance) { continue }
    if measured.verdict is :good(_, _) { return :done(measured) }
    if latest is not some(other) or other.at < measured.at { latest = measured }
  }

  :remaining(latest)
}

fn is_match(measured: Measurement, request: Request, tolerance: Tolerance) -> Bool {
  (measured.condition.speed - request.condition.speed).abs() <= tolerance.speed
    and (measured.condition.alpha - request.condition.alpha).abs() <= tolerance.alpha
    and (measured.condition.beta - request.condition.beta).abs() <= tolerance.beta
    and measured.configuration == request.configuration
}
