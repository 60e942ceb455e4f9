// Lays a plan out as the lines of the crew's sheet.
import ./plan { Step, Visit }
import ./plan_rules { are_charged, model_after, total_time, work_time }
import ./quantity { Label, Minutes }
import ./rules { are_same_parts }
import ./setup { Setup }
import ./timetable_rules { are_timed, can_be_followed, parts_after, planned_work, time_of, work_in }

pub data Line { start: Minutes, minutes: Minutes, configuration: Label, job: Job }
pub type Job = change(Change) | step(Step)
pub data Change { to_remove: List<Label>, to_fit: List<Label> }

// `fitted` is the parts that are on the model as the shift starts.
pub fn lay_out(visits: [Visit], fitted: [Label], setup: Setup) -> List<Line> {
  proved require are_charged(visits, fitted, setup)
  claim work_in(result) == planned_work(visits)
  claim are_timed(result, setup) and time_of(result) == total_time(visits, setup.minutes)
  claim can_be_followed(result, fitted, setup)

  var lines = List<Line>(), on_model = copy fitted
  for at, visit in visits {
    invariant on_model == model_after(visits[..at], fitted, setup)
    invariant are_same_parts(parts_after(lines, fitted), on_model)
    invariant work_in(lines) == planned_work(visits[..at])
    invariant are_timed(lines, setup) and time_of(lines) == total_time(visits[..at], setup.minutes)
    invariant can_be_followed(lines, fitted, setup)

    parts = setup.parts_of(visit.configuration)
    change = change_between(on_model, parts)
    if not (change.to_remove.is_empty() and change.to_fit.is_empty()) {
      add_line(edit lines, visit.changeover, visit.configuration, :change(change))
    }

    on_model = copy parts
    prove are_same_parts(parts_after(lines, fitted), on_model)
    spec before = lines
    for done, step in visit.steps {
      invariant parts_after(lines, fitted) == parts_after(before, fitted)
      invariant work_in(lines)
        == work_in(before) + visit.steps[..done].map(each => (visit.configuration, each))
      invariant are_timed(lines, setup)
        and time_of(lines) == time_of(before) + work_time(visit.steps[..done], setup.minutes)
      invariant can_be_followed(lines, fitted, setup)

      add_line(edit lines, step.minutes(setup.minutes), visit.configuration, :step(step))
    }
  }

  lines
}

fn change_between(from: [Label], to: [Label]) -> Change {
  Change {
    to_remove: from.filter(part => not to.has(part)),
    to_fit: to.filter(part => not from.has(part)),
  }
}

fn add_line(edit lines: List<Line>, minutes: Minutes, configuration: Label, take job: Job) {
  lines.push(Line { start: end_of(lines), minutes, configuration, job })
}

pub fn end_of(lines: [Line]) -> Minutes {
  if lines.last() is some(last) { last.start + last.minutes } else { 0 }
}
