// What the lines of the crew's sheet have to be, said plainly for the claims. None of this runs,
// and it calls none of the code that it judges.
import ./plan { Step, Visit }
import ./plan_rules { is_built, jobs_time, work_time }
import ./quantity { Label, Span }
import ./setup { Setup }
import ./timetable { Job, Line }

// Each step of a plan in order, with its configuration.
pub spec fn planned_work(visits: [Visit]) -> [(Label, Step)] {
  visits.flat_map(visit => visit.steps.map(step => (visit.configuration, step)))
}

pub spec fn work_in(lines: [Line]) -> [(Label, Step)] {
  lines.flat_map(line => if line.job is :step(step) { [(line.configuration, step)] } else { [] })
}

// Times in claims are in tenths of a minute.
pub spec fn time_of(lines: [Line]) -> Int { lines.sum(line => line.minutes.units) }

spec fn job_time(job: Job, setup: Setup) -> Int {
  match job {
    :change(change) => jobs_time(change.to_remove, change.to_fit, setup)
    :step(step) => work_time([step], setup.minutes)
  }
}

// Each line has the time for what it says to do, and starts when those above it are done.
pub spec fn are_timed(lines: [Line], setup: Setup) -> Bool {
  every at, line in lines {
    line.start.units == time_of(lines[..at]) and line.minutes.units == job_time(line.job, setup)
  }
}

// The parts that are on the model once a crew has done just what these lines say.
pub spec fn parts_after(lines: [Line], fitted: [Label]) -> [Label] {
  last = lines.last() else return fitted
  before = parts_after(lines[..lines.size - 1], fitted)
  match last.job {
    :change(change) => before.filter(part => not change.to_remove.has(part)) + change.to_fit
    :step(_) => before
  }
}

// Each line leaves the model in the configuration that it names. A change removes only parts that
// are on and not wanted, and fits only those that are off.
pub spec fn can_be_followed(lines: [Line], fitted: [Label], setup: Setup) -> Bool {
  last = lines.last() else return true
  above = lines[..lines.size - 1]
  can_be_followed(above, fitted, setup)
    and is_built(last.configuration, parts_after(lines, fitted), setup)
    and if last.job is :change(change) {
      (every part in change.to_remove { parts_after(above, fitted).has(part) })
        and every part in change.to_fit { not parts_after(above, fitted).has(part) }
    }
}

// The lines have just this plan's work, can be followed from the starting model, and fit the shift.
pub spec fn is_timetable_of(
  lines: [Line],
  visits: [Visit],
  fitted: [Label],
  available: Span,
  setup: Setup,
) -> Bool {
  work_in(lines) == planned_work(visits)
    and are_timed(lines, setup)
    and can_be_followed(lines, fitted, setup)
    and time_of(lines) <= available.units
}
