// Works out where each requested point stands.
import ./campaign { Campaign }
import ./grid { Cell, cell_of, cells_near }
import ./quantity { Condition, Label }
import ./request { Request }
import ./rules { is_close, is_done, is_in_good_run, remaining_points, satisfies }
import ./setup { Tolerance }
import ./validity { Fault, Verdict }

// A measured point. `at` is its position in the log.
pub data Measurement { at: Size, configuration: Label, condition: Condition, verdict: Verdict }

// A point that's done has its earliest good measurement. One that remains has its latest within
// tolerance, to say what spoiled it.
pub type Status = done(Measurement) | remaining(Measurement?) | waived(reason: Label)

pub type State = done | remaining | waived

pub fn Status.state(self) -> State {
  match self {
    :done(_) => :done
    :remaining(_) => :remaining
    :waived(_) => :waived
  }
}

pub spec fn is_status_of(status: Status, request: Request, campaign: Campaign) -> Bool {
  match status {
    :done(measured) => satisfies(campaign, measured.at, request)
    :waived(_) => not is_done(campaign, request) and campaign.waivers.has(request.id)
    :remaining(_) => not is_done(campaign, request) and not campaign.waivers.has(request.id)
  }
}

// Returns the status of each of the campaign's requests, in their order.
pub fn statuses(campaign: Campaign) -> List<Status> {
  claim result.size == campaign.requests.size
  claim every at, request in campaign.requests { is_status_of(result[at], request, campaign) }

  by_cell = measurements_by_cell(campaign)
  campaign.requests.map(request => status_of(request, by_cell, campaign))
}

pub fn remaining(campaign: Campaign) -> List<Request> {
  claim result == remaining_points(campaign)

  var points = List<Request>()
  for at, status in statuses(campaign) {
    if status is :remaining(_) { points.push(campaign.requests[at]) }
  }

  points
}

// A measurement that satisfies no request, and why.
pub data Waste { measured: Measurement, reason: Reason }
pub type Reason = spoiled(Fault) | not_requested

// Returns what a shift wasted, in order of time.
pub fn wasted(campaign: Campaign, shift: Label) -> List<Waste> {
  tolerance = campaign.setup.tolerance
  by_cell = campaign.requests.group_by(
    request => cell_of(request.configuration, request.condition, tolerance)
  )
  measurements(campaign).filter_map(measured => {
    if campaign.log[measured.at].shift != shift { return none }
    reason: Reason = match measured.verdict {
      // Zeros that are too far apart are the reason only if there's no other.
      :good(_, _) | :spoiled(:zeros_apart(_)) if not is_requested(measured, by_cell, tolerance) =>
        :not_requested
      :good(_, _) => return none
      :spoiled(fault) => :spoiled(fault)
    }

    Waste { measured, reason }
  })
}

fn is_requested(
  measured: Measurement,
  by_cell: Map<Cell, List<Request>>,
  tolerance: Tolerance,
) -> Bool {
  cells_near(measured.configuration, measured.condition, tolerance).any(cell => {
    by_cell.get(cell) is some(near) and near.any(request => is_match(measured, request, tolerance))
  })
}

// The list has every point in the log, each as it was logged and with the right verdict.
spec fn are_all_measurements(all: [Measurement], campaign: Campaign) -> Bool {
  (every measured in all { is_from_log(measured, campaign) })
    and every at, reading in campaign.log {
      if reading.kind is :point(_) {
        any measured in all { measured.at == at }
      }
    }
}

spec fn is_from_log(measured: Measurement, campaign: Campaign) -> Bool {
  measured.at < campaign.log.size
    and campaign.log[measured.at].configuration == measured.configuration
    and campaign.log[measured.at].kind == :point(measured.condition)
    and (measured.verdict is :good(_, _)) == is_in_good_run(campaign, measured.at)
}

fn measurements(campaign: Campaign) -> List<Measurement> {
  claim are_all_measurements(result, campaign)

  var all = List<Measurement>()
  for at, verdict in take validity.judge(campaign) {
    reading = campaign.log[at]
    :point(condition) = reading.kind else continue
    all.push(Measurement { at, configuration: reading.configuration, condition, verdict })
  }

  all
}

// Each measurement is in its own cell, and the cells have nothing else.
spec fn is_grid_of(by_cell: Map<Cell, List<Measurement>>, campaign: Campaign) -> Bool {
  (every _, near in by_cell {
    every measured in near { is_from_log(measured, campaign) }
  })
    and every at, reading in campaign.log {
      if reading.kind is :point(condition) {
        by_cell.get(cell_of(reading.configuration, condition, campaign.setup.tolerance))
            is some(near)
          and any measured in near { measured.at == at }
      }
    }
}

fn measurements_by_cell(campaign: Campaign) -> Map<Cell, List<Measurement>> {
  claim is_grid_of(result, campaign)

  tolerance = campaign.setup.tolerance
  all = measurements(campaign)
  all.group_by(measured => cell_of(measured.configuration, measured.condition, tolerance))
}

fn status_of(
  request: Request,
  by_cell: Map<Cell, List<Measurement>>,
  campaign: Campaign,
) -> Status {
  proved require is_grid_of(by_cell, campaign)
  claim is_status_of(result, request, campaign)

  matches = matches_of(request, by_cell, campaign)
  good = matches.filter(measured => measured.verdict is :good(_, _))
  if good.min_by(measured => measured.at) is some(earliest) { return :done(earliest) }
  if campaign.waivers.get(request.id) is some(reason) { return :waived(reason) }
  :remaining(matches.max_by(measured => measured.at))
}

fn matches_of(
  request: Request,
  by_cell: Map<Cell, List<Measurement>>,
  campaign: Campaign,
) -> List<Measurement> {
  proved require is_grid_of(by_cell, campaign)
  claim every measured in result {
    is_from_log(measured, campaign) and is_match(measured, request, campaign.setup.tolerance)
  }

  claim every at in 0..campaign.log.size {
    if satisfies(campaign, at, request) {
      any measured in result { measured.at == at }
    }
  }

  tolerance = campaign.setup.tolerance
  cells_near(request.configuration, request.condition, tolerance).flat_map(cell => {
    if by_cell.get(cell) is some(near) {
      near.filter(measured => is_match(measured, request, tolerance))
    } else {
      []
    }
  })
}

fn is_match(measured: Measurement, request: Request, tolerance: Tolerance) -> Bool {
  claim result
    == (measured.configuration == request.configuration
      and is_close(measured.condition, request.condition, tolerance))

  (measured.condition.speed - request.condition.speed).abs() <= tolerance.speed
    and (measured.condition.alpha - request.condition.alpha).abs() <= tolerance.alpha
    and (measured.condition.beta - request.condition.beta).abs() <= tolerance.beta
    and measured.configuration == request.configuration
}
