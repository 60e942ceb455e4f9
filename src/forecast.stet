// The report on what the booked shifts will get done, and what they'll leave out.
import unicode
import ./booking { Booking }
import ./booking_rules { is_choice_for, times_measured }
import ./campaign { Campaign }
import ./plan { Visit }
import ./quantity { Span }
import ./report
import ./request { Request, last_priority }
import ./setup { Setup }
import ./start { Start }
import ./triage { Choice }

pub fn write(campaign: Campaign, start: Start, shifts: [Span]) -> Text {
  claim before triage.kept_points(points, given) {
    is_choice_for(points, given, campaign, start.parts, shifts)
  }

  // The shifts that are shown measure every kept point once, and no other.
  claim before shift_table(plans, _) {
    last triage.kept_points returned chosen
      and (every point in chosen { times_measured(point, plans) > 0 })
      and every point: Request { times_measured(point, plans) <= chosen.count_of(point) }
  }

  // They're the booked shifts' plans for those points, and the first is the one on the sheet.
  claim before shift_table(plans, shown) {
    last triage.kept_points(_, given) returned chosen
      and identical(shown, given)
      and plans == given.schedule(chosen).plans
      and if shifts.size > 0 {
        plans[0] == plan.next_shift(chosen, start.parts, shifts[0], campaign.setup)
      }
  }

  Choice { booking, remaining, kept } = triage.choose(campaign, start.parts, shifts)
  if remaining.is_empty() { return report.nothing_remains }

  kept_set = Set.of(kept)
  left_out = remaining.filter(point => not kept_set.has(point))
  start.heading()
    + shift_table(booking.schedule(kept).plans, booking)
    + priority_table(kept, left_out)
    + left_out_lines(left_out, campaign.setup)
}

fn shift_table(plans: [List<Visit>], booking: Booking) -> Text {
  var rows: List<List<Text>> = [["shift", "minutes", "used", "points", "configurations"]]
  for at, visits in plans {
    used = visits.sum(visit => visit.minutes(booking.setup.minutes))
    points = visits.sum(visit => plan.point_count(visit.steps))
    configurations = visits.map(visit => visit.configuration).join(", ")
    rows.push(["{at + 1}", "{booking.shifts[at]}", "{used}", "{points}", configurations])
  }

  unicode.format_table(rows, [:right, :right, :right, :right])
}

fn priority_table(kept: [Request], left_out: [Request]) -> Text {
  var rows: List<List<Text>> = [["priority", "remaining", "kept", "left out"]]
  for priority in 1..=last_priority {
    kept_count = kept.count(point => point.priority == priority)
    left_count = left_out.count(point => point.priority == priority)
    if kept_count + left_count == 0 { continue }
    rows.push(["{priority}", "{kept_count + left_count}", "{kept_count}", "{left_count}"])
  }

  unicode.format_table(rows, [:right, :right, :right, :right])
}

fn left_out_lines(left_out: [Request], setup: Setup) -> Text {
  by_configuration = left_out.group_by(point => point.configuration)
  var text = ""
  for name, _ in setup.configurations {
    points = by_configuration.get(name) else continue
    text += "Left out of {name}: {points.map(point => point.id).join(", ")}.\n"
  }

  text
}
