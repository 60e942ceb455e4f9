// The sheet that the next shift works from.
import unicode
import ./booking { Booking }
import ./campaign { Campaign }
import ./plan
import ./problem { problem }
import ./progress
import ./quantity { Label, Minutes, Span, show }
import ./reading { Reading }
import ./request { Request }
import ./rules
import ./setup { Setup }
import ./timetable { Job, Line }
import ./timetable_rules { are_timed, can_be_followed, planned_work, time_of, work_in }
import ./triage

// What's on the model as the shift starts, and the words for it.
pub data Start { parts: List<Label>, description: Text }

pub fn Start.of_configuration(name: Label, setup: Setup) -> Start {
  claim succeeds == setup.configurations.has(name)
  claim if succeeds { setup.configurations.get(name) == result.parts }

  setup.check_has(name)
  Start { parts: copy setup.parts_of(name), description: name }
}

pub fn Start.of_parts(list: Str, setup: Setup) -> Start {
  // The parts are just those in the list, each once, and the setup has them.
  claim if succeeds {
    every word in list.split(',') {
      word.is_blank() or any part in result.parts { part == word.trim() }
    }
  }

  claim if succeeds {
    every part in result.parts {
      setup.parts.has(part)
        and result.parts.count_of(part) == 1
        and any word in list.split(',') { part == word.trim() }
    }
  }

  var parts = List<Label>()
  for word in list.split(',') {
    if word.is_blank() { continue }
    part = Label.of(word.trim()) else fail problem("a part's name must be one line of text")
    setup.check_has_part(part)
    parts.push_unique(part)
  }

  Start { parts, description: if parts.is_empty() { "no parts" } else { parts.join(", ") } }
}

// The model was right at this reading, and no misfit has begun since.
spec fn is_still_built(reading: Reading, campaign: Campaign) -> Bool {
  campaign.setup.configurations.has(reading.configuration) and every misfit in campaign.misfits {
    misfit.is_withdrawn
      or misfit.to.at < reading.time.at
      or (misfit.from.at <= reading.time.at
        and not rules.applies_to(misfit, reading.configuration, campaign.setup))
  }
}

// A wrong guess would leave a changeover out of the plan, so this fails if there's any doubt.
pub fn Start.of_last_reading(campaign: Campaign) -> Start {
  claim succeeds == (campaign.log.last() is some(latest) and is_still_built(latest, campaign))
  claim if succeeds {
    campaign.log.last() is some(latest)
      and campaign.setup.configurations.get(latest.configuration) == result.parts
  }

  advice = "so say what's on the model with --fitted or --parts"
  last = campaign.log.last() else fail problem("there are no readings yet, {advice}")
  for misfit in campaign.misfits {
    // A later misfit of any part shows that the model has been worked on since.
    is_later = not misfit.is_withdrawn and misfit.from.at > last.time.at
    if is_later or misfit.touches(last.configuration, last.time.at, last.time.at, campaign.setup) {
      fail problem("there's no reading since a part was wrongly fitted, {advice}")
    }
  }

  start = Start.of_configuration(last.configuration, campaign.setup)
  Start { ..start, description: "{last.configuration}, as it was at {last.time}" }
}

pub fn Start.heading(self) -> Text { "The model starts with {@description}.\n" }

pub const nothing_remains = "No points remain.\n"

pub fn write(campaign: Campaign, start: Start, available: Span) -> Text {
  // The planner is given just the points that remain, and this shift's model and minutes.
  claim before plan.next_shift(points, fitted, minutes, given_setup) {
    points == campaign.requests.filter(
      request => not rules.is_done(campaign, request) and not campaign.waivers.has(request.id)
    )
      and fitted == start.parts
      and minutes == available
      and identical(given_setup, campaign.setup)
  }

  // The lines that are printed are that plan's.
  claim before table_of(printed) {
    last plan.next_shift returned planned
      and work_in(printed) == planned_work(planned)
      and are_timed(printed, campaign.setup)
      and can_be_followed(printed, start.parts, campaign.setup)
      and time_of(printed) <= available.units
  }

  remaining = progress.remaining(campaign)
  if remaining.is_empty() { return nothing_remains }

  setup = campaign.setup
  visits = plan.next_shift(remaining, start.parts, available, setup)
  if visits.is_empty() {
    changeover = remaining
        .map(point => setup.changeover(start.parts, setup.parts_of(point.configuration)))
        .min()
      else panic("some point remains")
    needed = changeover + setup.minutes.shortest_run()
    return start.heading()
      + "No point fits in {available} minutes. The shortest useful shift is {needed}.\n"
  }

  lines = timetable.lay_out(visits, start.parts, setup)
  start.heading()
    + table_of(lines)
    + total(lines, timetable.end_of(lines), available)
    + "Points: {point_counts(lines, remaining.size)}.\n"
}

// The choice is made from just the points that remain, for these shifts and this model.
pub spec fn is_choice_for(
  points: [Request],
  booking: Booking,
  campaign: Campaign,
  start: Start,
  shifts: [Span],
) -> Bool {
  points == campaign.requests.filter(
    request => not rules.is_done(campaign, request) and not campaign.waivers.has(request.id)
  )
    and booking.shifts == shifts
    and booking.fitted == start.parts
    and identical(booking.setup, campaign.setup)
}

// Writes the sheet for the first of the booked shifts, with only the points that are kept.
pub fn write_booked(campaign: Campaign, start: Start, shifts: [Span]) -> Text {
  require shifts.size > 0
  claim before triage.kept_points(points, booking) {
    is_choice_for(points, booking, campaign, start, shifts)
  }

  // The lines that are printed are the first shift's plan for the kept points.
  claim before table_of(printed) {
    last triage.kept_points returned chosen
      and work_in(printed)
        == planned_work(plan.next_shift(chosen, start.parts, shifts[0], campaign.setup))
      and are_timed(printed, campaign.setup)
      and can_be_followed(printed, start.parts, campaign.setup)
      and time_of(printed) <= shifts[0].units
  }

  remaining = progress.remaining(campaign)
  if remaining.is_empty() { return nothing_remains }

  setup = campaign.setup
  kept = triage.kept_points(remaining, Booking { shifts, fitted: start.parts, setup })
  lines =
    timetable.lay_out(plan.next_shift(kept, start.parts, shifts[0], setup), start.parts, setup)
  work = if lines.is_empty() {
    "Nothing is planned for this shift.\n"
  } else {
    table_of(lines) + total(lines, timetable.end_of(lines), shifts[0])
  }

  start.heading()
    + work
    + "Points: {point_counts(lines, kept.size)}, {remaining.size - kept.size} left out.\n"
}

fn total(lines: [Line], used: Minutes, available: Span) -> Text {
  proved require used.units == time_of(lines) <= available.units

  changing = lines.filter(line => line.job is :change(_)).sum(line => line.minutes)
  "This takes {used} of {available} minutes, with {changing} in changeovers.\n"
}

fn point_counts(lines: [Line], to_measure: Int) -> Text {
  planned = lines.count(line => line.job is :step(:measure(_)))
  "{planned} planned, {to_measure - planned} left for later shifts"
}

fn table_of(lines: [Line]) -> Text {
  var rows: List<List<Text>> = [["start", "minutes", "configuration", "step"]]
  for line in lines {
    rows.push(["{line.start}", "{line.minutes}", line.configuration, instruction(line.job)])
  }

  unicode.format_table(rows, [:right, :right])
}

fn instruction(job: Job) -> Text {
  match job {
    :change(change) => {
      orders =
        change.to_remove.map(part => "remove {part}") + change.to_fit.map(part => "fit {part}")
      "change: {orders.join(", ")}"
    }
    :step(:zero) => "zero, wind off"
    :step(:speed(speed)) => "set speed {show(speed)}"
    :step(:measure(point)) => {
      "measure {point.id}: alpha {show(point.condition.alpha)}, beta {show(point.condition.beta)}"
    }
  }
}
