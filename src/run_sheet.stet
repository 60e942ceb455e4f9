// The sheet that the next shift works from.
import unicode
import ./booking_rules { is_choice_for }
import ./campaign { Campaign }
import ./plan
import ./progress
import ./quantity { Minutes, Span, show }
import ./report
import ./request { Request }
import ./rules { remaining_points }
import ./setup { Setup }
import ./start { Start }
import ./timetable { Job, Line }
import ./timetable_rules { is_timetable_of, time_of }
import ./triage { Choice }

// Writes the sheet for a shift of these minutes, whatever the points' priorities.
pub fn write(campaign: Campaign, start: Start, available: Span) -> Text {
  // The planner is given just the points that remain, and this shift's model and minutes.
  claim before plan.next_shift(points, fitted, minutes, given_setup) {
    points == remaining_points(campaign)
      and fitted == start.parts
      and minutes == available
      and identical(given_setup, campaign.setup)
  }

  // The lines that are printed are that plan's.
  claim before table_of(printed) {
    last plan.next_shift returned planned
      and is_timetable_of(printed, planned, start.parts, available, campaign.setup)
  }

  remaining = progress.remaining(campaign)
  if remaining.is_empty() { return report.nothing_remains }

  lines = plan_lines(remaining, start, available, campaign.setup)
  if lines.is_empty() {
    return too_short(remaining, start, available, campaign.setup)
  }

  assemble(start, lines, available, remaining.size)
}

// Writes the sheet for the first of the booked shifts, with only the points that are kept.
pub fn write_booked(campaign: Campaign, start: Start, shifts: [Span]) -> Text {
  require shifts.size > 0
  claim before triage.kept_points(points, booking) {
    is_choice_for(points, booking, campaign, start.parts, shifts)
  }

  // The lines that are printed are the first shift's plan for the kept points.
  claim before table_of(printed) {
    last triage.kept_points returned chosen
      and is_timetable_of(
        printed,
        plan.next_shift(chosen, start.parts, shifts[0], campaign.setup),
        start.parts,
        shifts[0],
        campaign.setup,
      )
  }

  Choice { remaining, kept, .. } = triage.choose(campaign, start.parts, shifts)
  if remaining.is_empty() { return report.nothing_remains }

  lines = plan_lines(kept, start, shifts[0], campaign.setup)
  assemble(start, lines, shifts[0], kept.size, left_out: remaining.size - kept.size)
}

fn plan_lines(points: [Request], start: Start, available: Span, setup: Setup) -> List<Line> {
  timetable.lay_out(plan.next_shift(points, start.parts, available, setup), start.parts, setup)
}

fn too_short(points: [Request], start: Start, available: Span, setup: Setup) -> Text {
  changeovers =
    points.map(point => setup.changeover(start.parts, setup.parts_of(point.configuration)))
  needed = (changeovers.min() else panic("some point remains")) + setup.minutes.shortest_run()
  start.heading() + "No point fits in {available} minutes. The shortest useful shift is {needed}.\n"
}

// `to_measure` counts the points for this shift and the later ones together.
fn assemble(
  start: Start,
  lines: [Line],
  available: Span,
  to_measure: Int,
  left_out: Int? = none,
) -> Text {
  proved require timetable.end_of(lines).units == time_of(lines) <= available.units

  work = if lines.is_empty() {
    "Nothing is planned for this shift.\n"
  } else {
    table_of(lines) + total(lines, timetable.end_of(lines), available)
  }

  start.heading() + work + point_counts(lines, to_measure, left_out)
}

fn total(lines: [Line], used: Minutes, available: Span) -> Text {
  proved require used.units == time_of(lines) <= available.units

  changing = lines.filter(line => line.job is :change(_)).sum(line => line.minutes)
  "This takes {used} of {available} minutes, with {changing} in changeovers.\n"
}

fn point_counts(lines: [Line], to_measure: Int, left_out: Int?) -> Text {
  planned = lines.count(line => line.job is :step(:measure(_)))
  ending = if left_out is some(count) { ", {count} left out" } else { "" }
  "Points: {planned} planned, {to_measure - planned} left for later shifts{ending}.\n"
}

fn table_of(lines: [Line]) -> Text {
  var rows: List<List<Text>> = [["start", "minutes", "configuration", "step"]]
  for line in lines {
    rows.push(["{line.start}", "{line.minutes}", line.configuration, instruction(line.job)])
  }

  unicode.format_table(rows, [:right, :right])
}

fn instruction(job: Job) -> Text {
  match job {
    :change(change) => {
      orders =
        change.to_remove.map(part => "remove {part}") + change.to_fit.map(part => "fit {part}")
      "change: {orders.join(", ")}"
    }
    :step(:zero) => "zero, wind off"
    :step(:speed(speed)) => "set speed {show(speed)}"
    :step(:measure(point)) => {
      "measure {point.id}: alpha {show(point.condition.alpha)}, beta {show(point.condition.beta)}"
    }
  }
}
