// Compares every report with a model of a small campaign, after drawn lists of commands.
import server/scenarios { run_command, write_file }
import ../main { output_of, with_files }
import ../samples { setup_json_with }

// Point k has its own configuration, and shift k measures it in hour k.
type Slot = Int where 0 <= it <= 2
type Run = good | drifted | off_target | empty

// The readings of a run.
table Taken | minute: Int {
  opening   | 10
  point     | 20
  closing   | 30
}

table Blame | options: Str {
  model     | ""
  flap      | " --part flap-20"
  flap_only | " --part flap-20 --spare-others"
}

type Action =
  | request(Slot)
  | load(Slot, Run)
  | misfit(Slot, Blame)
  | withdraw(Slot)
  | strike(Slot, Taken)
  | unstrike(Slot, Taken)
  | waive(Slot)
  | unwaive(Slot)
  | allow_drift(Bool)

type Actions = List<Action> where it.size <= 12
data ModelMisfit { hour: Slot, blame: Blame, is_withdrawn: Bool = false }

type Model {
  requested: List<Slot> = [],
  runs: [Run; 3] = [:empty, :empty, :empty],
  misfits: List<ModelMisfit> = [],
  struck: Set<(Slot, Taken)> = Set(),
  is_waived: [Bool; 3] = [false; 3],
  allows_drift: Bool = false,
}

const slot_names: List<Text> = ["cruise", "takeoff", "landing"]  // The last two have flap-20.

fn Model.state(self, slot: Slot) -> Text {
  is_good = @runs[slot] is :good or (@runs[slot] is :drifted and @allows_drift)
  is_spoiled = @misfits.any(
    each => each.hour == slot
      and not each.is_withdrawn
      and (slot > 0 or each.blame is not :flap_only)
  )
  is_struck = Taken.all.any(taken => @struck.has((slot, taken)))
  if is_good and not is_spoiled and not is_struck {
    "done"
  } else if @is_waived[slot] {
    "waived"
  } else {
    "remaining"
  }
}

// Returns whether the action is allowed.
fn Model.apply(edit self, action: Action) -> Bool {
  match action {
    :request(slot) => @requested.push_unique(slot)
    :load(slot, run) => @runs[slot] = run
    :misfit(hour, blame) => @misfits.push_unique(ModelMisfit { hour, blame })
    :withdraw(at) => {
      if at >= @misfits.size { return false }
      @misfits[at].is_withdrawn = true
    }
    :strike(slot, taken) => {
      if @runs[slot] is :empty { return false }
      @struck.add((slot, taken))
    }
    :unstrike(slot, taken) => {
      if not @struck.has((slot, taken)) { return false }
      @struck.swap_remove((slot, taken))
    }
    :waive(slot) => {
      if not @requested.has(slot) { return false }
      @is_waived[slot] = true
    }
    :unwaive(slot) => return replace(edit @is_waived[slot], false)
    :allow_drift(is_allowed) => @allows_drift = is_allowed
  }

  true
}

fn shift_csv(slot: Slot, run: Run) -> Text {
  header = "time,configuration,kind,speed,alpha,beta,lift,drag\n"
  if run is :empty { return header }
  row = "2025-03-03T0{slot}:MM:00Z,{slot_names[slot]}"
  header
    + "{row.replace("MM", "10")},zero,0,,,0,0\n"
    + "{row.replace("MM", "20")},point,40,2,{if run is :off_target { 4 } else { 3 }},,\n"
    + "{row.replace("MM", "30")},zero,0,,,{if run is :drifted { 1 } else { 0 }},0\n"
}

fn time_of(slot: Slot, taken: Taken) -> Text { "2025-03-03T0{slot}:{taken.minute}:00Z" }

// Writes any file that the action needs, and returns its command.
fn prepare(action: Action) -> Text {
  match action {
    :request(slot) => {
      write_file("input", "id,configuration,speed,alpha,beta\nP{slot},{slot_names[slot]},40,2,3\n")
      "request input"
    }
    :load(slot, run) => {
      write_file("input", shift_csv(slot, run))
      "load s{slot} input --replace"
    }
    :misfit(hour, blame) => {
      period = "--from 2025-03-03T0{hour}:15:00Z --to 2025-03-03T0{hour}:25:00Z"
      "misfit {period} --reason bent{blame.options}"
    }
    :withdraw(at) => "withdraw {at + 1}"
    :strike(slot, taken) => "strike {time_of(slot, taken)} --reason tape"
    :unstrike(slot, taken) => "unstrike {time_of(slot, taken)}"
    :waive(slot) => "waive P{slot} --reason optional"
    :unwaive(slot) => "unwaive P{slot}"
    :allow_drift(is_allowed) => {
      write_file(
        "input",
        setup_json_with(`"drift": 0.5`, `"drift": ` + if is_allowed { "1" } else { "0.9" }),
      )
      "setup input"
    }
  }
}

fn Model.counts(self, slots: [Slot]) -> List<Int> {
  ["done", "remaining", "waived"].map(state => slots.count(slot => @state(slot) == state))
}

fn Model.status_row(self, name: Str, slots: [Slot]) -> Text {
  "{name} {slots.size} {@counts(slots).map(count => "{count}").join(" ")}"
}

// The lines for the strikes that have a reading, or for those that don't, in order of time.
fn Model.strike_lines(self, has_reading: Bool) -> List<Text> {
  var lines = List<Text>()
  for slot in 0..3 {
    for taken in Taken.all {
      if not @struck.has((slot, taken)) or (@runs[slot] is :empty) == has_reading { continue }
      kind = if taken is :point { "point" } else { "zero" }
      lines.push(
        if has_reading {
          "Struck the {kind} at {time_of(slot, taken)} in s{slot} (tape)."
        } else {
          "No reading has the struck time {time_of(slot, taken)} (tape)."
        }
      )
    }
  }

  lines
}

fn Model.check_reports(self) {
  listed = output_of("list").lines()[1..].map(line => line.words().list()[..6].join(" "))
  expect listed == @requested.map(slot => "P{slot} {slot_names[slot]} 40 2 3 {@state(slot)}")
  rows = output_of("status").lines().map(line => line.words().list().join(" "))
  for at, name in slot_names {
    expect rows[at + 1] == @status_row(name, @requested.filter(slot => slot == at))
  }

  expect rows[5] == @status_row("total", @requested)
  strikes = rows[6 + @misfits.count(each => not each.is_withdrawn)..]
  expect strikes == @strike_lines(has_reading: true) + @strike_lines(has_reading: false)
  expect strikes.size == @struck.size
  sheet = output_of("plan --minutes 480 --fitted cruise")
  for slot in @requested {
    expect sheet.contains("measure P{slot}:") == (@state(slot) == "remaining")
  }
}

// Starts a campaign, and compares it with the model after each action.
fn compare_with_model(actions: [Action]) {
  opening: List<Action> = [:request(1), :load(1, :good), :request(0), :load(0, :drifted)]
  with_files(() => {
    _ = output_of("setup setup.json")
    var model = Model {}
    for action in opening + actions {
      before = copy model
      result = run_command(prepare(action))
      is_allowed = model.apply(action)
      expect result.exit_code == if is_allowed { 0 } else { 1 }
      if is_allowed {
        counts = model.counts(model.requested)
        expect result.stdout.ends_with(
          "Points: {counts[0]} done, {counts[1]} remaining, {counts[2]} waived.\n"
        )
      }

      for slot in before.requested {
        is_reopened = before.state(slot) != "remaining" and model.state(slot) == "remaining"
        expect result.stdout.contains("Reopened P{slot}:") == is_reopened
      }

      lines = result.stdout.lines().map(line => Text(line))
      expect lines.filter(line => line.starts_with("No reading"))
        == if action is :load(_, _) { model.strike_lines(has_reading: false) } else { [] }
      model.check_reports()
    }
  })
}

test "after any commands, every report agrees with a model" (actions: Actions) with scenarios {
  set_time_limit(120s)
  compare_with_model(actions)
}

// Drawn commands seldom take a strike's reading away, so these start by striking, in any order, and
// emptying a shift.
test "every strike is in status once, whatever becomes of its reading" (
  struck: [(Slot, Taken); 4],
  emptied: Slot,
  more: [Action; 4],
) with scenarios {
  set_time_limit(120s)
  var actions: List<Action> = [:load(2, :good)]
  for (slot, taken) in struck { actions.push(:strike(slot, taken)) }
  actions.push(:load(emptied, :empty))
  compare_with_model(actions + more)
}
