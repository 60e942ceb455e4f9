// The sheet that the next shift works from.
import unicode
import ./booking_rules { is_choice_for }
import ./campaign { Campaign }
import ./plan
import ./progress
import ./quantity { Minutes, Span, show }
import ./report
import ./rules { remaining_points }
import ./start { Start }
import ./timetable { Job, Line }
import ./timetable_rules { are_timed, can_be_followed, planned_work, time_of, work_in }
import ./triage { Choice }

pub fn write(campaign: Campaign, start: Start, available: Span) -> Text {
  // The planner is given just the points that remain, and this shift's model and minutes.
  claim before plan.next_shift(points, fitted, minutes, given_setup) {
    points == remaining_points(campaign)
      and fitted == start.parts
      and minutes == available
      and identical(given_setup, campaign.setup)
  }

  // The lines that are printed are that plan's.
  claim before table_of(printed) {
    last plan.next_shift returned planned
      and work_in(printed) == planned_work(planned)
      and are_timed(printed, campaign.setup)
      and can_be_followed(printed, start.parts, campaign.setup)
      and time_of(printed) <= available.units
  }

  remaining = progress.remaining(campaign)
  if remaining.is_empty() { return report.nothing_remains }

  setup = campaign.setup
  visits = plan.next_shift(remaining, start.parts, available, setup)
  if visits.is_empty() {
    changeover = remaining
        .map(point => setup.changeover(start.parts, setup.parts_of(point.configuration)))
        .min()
      else panic("some point remains")
    needed = changeover + setup.minutes.shortest_run()
    return start.heading()
      + "No point fits in {available} minutes. The shortest useful shift is {needed}.\n"
  }

  lines = timetable.lay_out(visits, start.parts, setup)
  start.heading()
    + table_of(lines)
    + total(lines, timetable.end_of(lines), available)
    + "Points: {point_counts(lines, remaining.size)}.\n"
}

// Writes the sheet for the first of the booked shifts, with only the points that are kept.
pub fn write_booked(campaign: Campaign, start: Start, shifts: [Span]) -> Text {
  require shifts.size > 0
  claim before triage.kept_points(points, booking) {
    is_choice_for(points, booking, campaign, start.parts, shifts)
  }

  // The lines that are printed are the first shift's plan for the kept points.
  claim before table_of(printed) {
    last triage.kept_points returned chosen
      and work_in(printed)
        == planned_work(plan.next_shift(chosen, start.parts, shifts[0], campaign.setup))
      and are_timed(printed, campaign.setup)
      and can_be_followed(printed, start.parts, campaign.setup)
      and time_of(printed) <= shifts[0].units
  }

  Choice { remaining, kept, .. } = triage.choose(campaign, start.parts, shifts)
  if remaining.is_empty() { return report.nothing_remains }

  setup = campaign.setup
  lines =
    timetable.lay_out(plan.next_shift(kept, start.parts, shifts[0], setup), start.parts, setup)
  work = if lines.is_empty() {
    "Nothing is planned for this shift.\n"
  } else {
    table_of(lines) + total(lines, timetable.end_of(lines), shifts[0])
  }

  start.heading()
    + work
    + "Points: {point_counts(lines, kept.size)}, {remaining.size - kept.size} left out.\n"
}

fn total(lines: [Line], used: Minutes, available: Span) -> Text {
  proved require used.units == time_of(lines) <= available.units

  changing = lines.filter(line => line.job is :change(_)).sum(line => line.minutes)
  "This takes {used} of {available} minutes, with {changing} in changeovers.\n"
}

fn point_counts(lines: [Line], to_measure: Int) -> Text {
  planned = lines.count(line => line.job is :step(:measure(_)))
  "{planned} planned, {to_measure - planned} left for later shifts"
}

fn table_of(lines: [Line]) -> Text {
  var rows: List<List<Text>> = [["start", "minutes", "configuration", "step"]]
  for line in lines {
    rows.push(["{line.start}", "{line.minutes}", line.configuration, instruction(line.job)])
  }

  unicode.format_table(rows, [:right, :right])
}

fn instruction(job: Job) -> Text {
  match job {
    :change(change) => {
      orders =
        change.to_remove.map(part => "remove {part}") + change.to_fit.map(part => "fit {part}")
      "change: {orders.join(", ")}"
    }
    :step(:zero) => "zero, wind off"
    :step(:speed(speed)) => "set speed {show(speed)}"
    :step(:measure(point)) => {
      "measure {point.id}: alpha {show(point.condition.alpha)}, beta {show(point.condition.beta)}"
    }
  }
}
