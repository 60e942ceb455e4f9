// The reports on a campaign's progress.
import time
import unicode
import ./campaign { Campaign }
import ./progress { Measurement, State, Status }
import ./quantity { Condition, Label, show }
import ./reading { Reading }
import ./request { Priority }
import ./validity

// A plan or a forecast says only this, if there's nothing to measure.
pub const nothing_remains = "No points remain.\n"

// Counts the points of each configuration, and lists the misfits and the strikes.
pub fn status(campaign: Campaign) -> Text {
  var states = Map<Label, List<State>>()
  for name, _ in campaign.setup.configurations { states[name] = [] }
  statuses = progress.statuses(campaign)
  for at, request in campaign.requests {
    states.get_or_insert(request.configuration, []).push(statuses[at].state())
  }

  heading: List<Text> = ["configuration", "requested"]
  var rows: List<List<Text>> = [heading + State.all.map(state => Text(state.name))]
  for name, own_states in states { rows.push(count_row(name, own_states)) }
  rows.push(count_row("total", statuses.map(each => each.state())))
  var text = unicode.format_table(rows, [:left, :right, :right, :right, :right])
  for at, recorded in campaign.misfits {
    if not recorded.is_withdrawn { text += misfit(campaign, at + 1) }
  }

  for reading in campaign.log {
    if campaign.strikes.get(reading.time.at) is some(reason) { text += strike(reading, reason) }
  }

  text + unmatched_strikes(campaign)
}

// A bad reading whose time has been corrected counts again, and only these lines show it.
pub fn unmatched_strikes(campaign: Campaign) -> Text {
  var text = ""
  for moment in campaign.unmatched_strikes() {
    reason = campaign.strikes.get(moment) else panic("that time is struck")
    text += "No reading has the struck time {time.Timestamp.of(moment)} ({reason}).\n"
  }

  text
}

pub fn strike(reading: Reading, reason: Label) -> Text {
  kind = if reading.kind is :zero(_) { "zero" } else { "point" }
  "Struck the {kind} at {reading.time} in {reading.shift} ({reason}).\n"
}

// The count of readings helps to show a mistake in the times or the part.
pub fn misfit(campaign: Campaign, number: Int) -> Text {
  recorded = campaign.misfits[number - 1]
  count = campaign.log.count(reading => {
    recorded.touches(reading.configuration, reading.time.at, reading.time.at, campaign.setup)
  })

  subject = if recorded.part is some(part) { Text(part) } else { "the model" }
  period = "from {recorded.from} to {recorded.to}, for {count.with_noun("reading", "readings")}"
  sparing = if recorded.spares_others { ", sparing configurations without it" } else { "" }
  "Misfit {number}: {subject} was wrong {period} ({recorded.reason}){sparing}.\n"
}

fn count_row(name: Str, states: [State]) -> List<Text> {
  start: List<Text> = [name, "{states.size}"]
  start + State.all.map(state => "{states.count(each => each == state)}")
}

// Lists the points, or only those in one state.
pub fn list(campaign: Campaign, only: State?) -> Text {
  has_priorities = campaign.requests.any(request => request.priority != 1)
  var numbers: List<Text> = ["speed", "alpha", "beta"]
  if has_priorities { numbers.push("priority") }
  var rows: List<List<Text>> = [["id", "configuration"] + numbers + ["state", "note"]]
  for at, standing in progress.statuses(campaign) {
    if only is some(state) and standing.state() != state { continue }
    request = campaign.requests[at]
    var row: List<Text> = [request.id, request.configuration]
    row += cells(request.condition)
    if has_priorities { row.push("{request.priority}") }
    row.push(standing.state().name)
    row.push(note(campaign, standing))
    rows.push(row)
  }

  unicode.format_table(rows, [:left, :left] + numbers.map(_ => unicode.Align.right))
}

fn cells(condition: Condition) -> List<Text> {
  [show(condition.speed), show(condition.alpha), show(condition.beta)]
}

fn note(campaign: Campaign, standing: Status) -> Text {
  match standing {
    :done(measured) | :remaining(some(measured)) => describe(campaign, measured)
    :remaining(none) => "not measured within tolerance"
    :waived(reason) => reason
  }
}

fn describe(campaign: Campaign, measured: Measurement) -> Text {
  reading = campaign.log[measured.at]
  when = "measured {reading.time} in {reading.shift}"
  if measured.verdict is :spoiled(fault) { "{when}, but {fault.describe()}" } else { when }
}

// Says what a file of requests has done. `before` has the priorities of the points that were known.
pub fn requests(campaign: Campaign, before: [Priority]) -> Text {
  var changed = 0
  for at, priority in before {
    if campaign.requests[at].priority != priority { changed += 1 }
  }

  added = "Added {(campaign.requests.size - before.size).with_noun("point", "points")}.\n"
  if changed == 0 { return added }
  added + "Changed the priority of {changed.with_noun("point", "points")}.\n"
}

// Says which of a shift's readings were of no use, and why.
pub fn shift(campaign: Campaign, name: Label) -> Text {
  readings = campaign.log.filter(reading => reading.shift == name)
  var text = "Shift {name} has {readings.size.with_noun("reading", "readings")}.\n"
  for reading in readings {
    if validity.is_wind_on_zero(reading, campaign.setup) {
      text += "The zero at {reading.time} is ignored, since the wind was on.\n"
    }
  }

  wasted = progress.wasted(campaign, name)
  if wasted.is_empty() { return text }
  var rows: List<List<Text>> = [
    ["time", "configuration", "speed", "alpha", "beta", "not counted because"],
  ]
  for waste in wasted {
    measured = waste.measured
    var row: List<Text> = ["{campaign.log[measured.at].time}", measured.configuration]
    row += cells(measured.condition)
    row.push(match waste.reason {
      :spoiled(fault) => fault.describe()
      :not_requested => "no requested point is within tolerance"
    })

    rows.push(row)
  }

  text + unicode.format_table(rows, [:left, :left, :right, :right, :right])
}

// Says which points a change has reopened, and how they all stand now. `before` has the statuses
// from before the change, which may have added requests after them.
pub fn change(campaign: Campaign, before: [Status]) -> Text {
  after = progress.statuses(campaign)
  var text = ""
  for at, earlier in before {
    id = campaign.requests[at].id
    match (earlier.state(), after[at].state()) {
      (:done | :waived, :remaining) => text += "Reopened {id}: {note(campaign, after[at])}.\n"
      (:done, :waived) => text += "{id} is no longer done, but is waived.\n"
      else => {}
    }
  }

  counts = State.all.map(state => "{after.count(each => each.state() == state)} {state.name}")
  text + "Points: {counts.join(", ")}.\n"
}
