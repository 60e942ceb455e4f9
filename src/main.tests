// These tests run the real main on a simulated machine.
import server/scenarios {
  CommandResult, check_all_or_nothing, check_concurrent, read_file, run_command, write_file,
}
import ./samples {
  monday_csv, points_csv, setup_json, setup_json_with, setup_json_with_zeros_apart,
}

// Runs a test's commands on a machine that has the example's files, and no campaign.
pub fn with_files(scene: fn()) {
  scenarios.run(
    main,
    autostart: false,
    files: [("setup.json", setup_json), ("points.csv", points_csv), ("monday.csv", monday_csv)],
    scene,
  )
}

// The same, with a campaign that has the example's setup, these points and these shifts. The points
// are left in points.csv, and each shift's log in a file that's named for it.
pub fn with_campaign(points: [u8], shifts: [(Str, [u8])], scene: fn()) {
  with_files(() => {
    _ = output_of("setup setup.json")
    write_file("points.csv", points)
    _ = output_of("request points.csv")
    for (name, log) in shifts {
      write_file("{name}.csv", log)
      _ = output_of("load {name} {name}.csv")
    }

    scene()
  })
}

// The example's points are requested, and nothing is measured.
pub fn with_example_requested(scene: fn()) { with_campaign(points_csv, [], scene) }

// The example's log is loaded too, as the shift "monday". Five points are done, and six remain.
pub fn with_example_loaded(scene: fn()) {
  with_campaign(points_csv, [("monday", monday_csv)], scene)
}

// Runs a command that has to work, and returns what it prints.
pub fn output_of(arguments: Str) -> Text {
  result = run_command(arguments)
  expect (result.exit_code, result.stderr) == (0, "")
  result.stdout
}

pub fn saved_campaign() -> Text {
  read_file("campaign.json") else panic("the test has a campaign")
}

// Runs a command that has to be refused and change nothing.
pub fn expect_refusal(arguments: Str, message: Str, exit_code: u8 = 1) {
  before = read_file("campaign.json")
  expect run_command(arguments) == CommandResult { exit_code, stderr: "tunnel: {message}\n" }
  expect read_file("campaign.json") == before
}

pub const all_monday = "--from 2025-03-03T00:00:00-05:00 --to 2025-03-03T23:00:00-05:00"

pub const log_header = "time,kind,configuration,speed,alpha,beta,lift,drag\n"

pub const takeoff_and_landing_points = """
  id,configuration,speed,alpha,beta
  T1,takeoff,40,0,0
  T2,takeoff,40,4,0
  T3,takeoff,40,8,0
  L1,landing,40,0,0
  """

// Of those points, L1 and then T1 are done, each in a run of its own.
pub fn with_two_good_runs(scene: fn()) {
  log = log_header + """
    2027-01-04T08:00:00-05:00,zero,landing,0,,,0,0
    2027-01-04T08:09:00-05:00,point,landing,40,0,0,,
    2027-01-04T08:14:00-05:00,zero,landing,0,,,0,0
    2027-01-04T08:30:00-05:00,zero,takeoff,0,,,0,0
    2027-01-04T08:42:00-05:00,point,takeoff,40,0,0,,
    2027-01-04T08:50:00-05:00,zero,takeoff,0,,,0,0

    """
  with_campaign(takeoff_and_landing_points, [("monday", log)], scene)
}

pub const morning = "--from 2027-01-04T08:05:00-05:00 --to 2027-01-04T09:00:00-05:00"

pub const door_loose =
  "Misfit 1: gear was wrong from 2027-01-04T08:05:00-05:00 to 2027-01-04T09:00:00-05:00, "
    + "for 2 readings (door loose), sparing configurations without it.\n"

pub const priority_header = "id,configuration,speed,alpha,beta,priority\n"

const ranked_points = priority_header + """
  C0,cruise,40,-4,0,2
  C1,cruise,40,0,0,
  C2,cruise,40,4,0,3
  L4,landing,40,20,0,1
  C3,cruise,60,0,0,3
  C4,cruise,60,4,0,3
  T1,takeoff,40,0,0,2
  T2,takeoff,40,8,0,2
  L1,landing,40,0,0,1
  L2,landing,40,8,0,
  L3,landing,40,16,0,2
  G1,gear-down,40,0,0,3
  G2,gear-down,40,0,5,3

  """

// Of those points, C0 is done and L4 is waived. The model is in cruise.
pub fn with_priorities(scene: fn()) {
  log = log_header + """
    2027-01-04T08:00:00-05:00,zero,cruise,0,,,0,0
    2027-01-04T08:09:00-05:00,point,cruise,40,-4,0,,
    2027-01-04T08:14:00-05:00,zero,cruise,0,,,0,0

    """
  with_campaign(ranked_points, [("monday", log)], () => {
    _ = output_of("waive L4 --reason 'model buffets'")
    scene()
  })
}

// Runs a command line that's wrong, and returns the complaint.
pub fn complaint_of(arguments: Str) -> Text {
  result = run_command(arguments)
  expect (result.exit_code, result.stdout) == (2, "")
  result.stderr
}

// C1 is measured twice, and the zero at 09:45 spoils T1 and T2.
pub const bad_zero_csv = log_header + """
  2027-01-04T08:00:00-05:00,zero,cruise,0,,,0.1,0
  2027-01-04T08:09:00-05:00,point,cruise,40,0,0,,
  2027-01-04T08:11:00-05:00,point,cruise,40,4,0,,
  2027-01-04T08:13:00-05:00,point,cruise,40,8,0,,
  2027-01-04T08:15:00-05:00,point,cruise,40,0,0,,
  2027-01-04T08:20:00-05:00,zero,cruise,0,,,0.2,0
  2027-01-04T09:30:00-05:00,zero,takeoff,0,,,0,0
  2027-01-04T09:39:00-05:00,point,takeoff,40,0,0,,
  2027-01-04T09:45:00-05:00,zero,takeoff,0,,,2,0
  2027-01-04T09:54:00-05:00,point,takeoff,40,4,0,,
  2027-01-04T10:00:00-05:00,zero,takeoff,0,,,0.1,0
  2027-01-04T10:09:00-05:00,point,takeoff,40,8,0,,
  2027-01-04T10:15:00-05:00,zero,takeoff,0,,,0.2,0

  """

// Three points of cruise and three of takeoff are requested, and that log is loaded.
pub fn with_bad_zero(scene: fn()) {
  points = """
    id,configuration,speed,alpha,beta
    C1,cruise,40,0,0
    C2,cruise,40,4,0
    C3,cruise,40,8,0
    T1,takeoff,40,0,0
    T2,takeoff,40,4,0
    T3,takeoff,40,8,0
    """
  with_campaign(points, [("monday", bad_zero_csv)], scene)
}

// Every command that saves, and one that reads.
table Use  | arguments: Str {
  setup    | "setup tight.json"
  request  | "request more.csv"
  load     | "load tuesday tuesday.csv"
  misfit   | "misfit --from 2025-03-03T13:00:00Z --to 2025-03-03T14:00:00Z --reason loose"
  withdraw | "withdraw 1"
  strike   | "strike 2025-03-03T08:09:00-05:00 --reason tape"
  unstrike | "unstrike 2025-03-03T08:11:00-05:00"
  waive    | "waive G1 L3 --reason buffet"
  unwaive  | "unwaive G2"
  plan     | "plan --minutes 480"
}

// Runs a test where each Use has something to do.
fn with_every_use_ready(scene: fn()) {
  with_example_loaded(() => {
    write_file("tight.json", setup_json_with(`"drift": 0.5`, `"drift": 0.1`))
    write_file("more.csv", priority_header + "C5,cruise,80,0,0,\nG1,gear-down,40,0,0,2\n")
    write_file("tuesday.csv", monday_csv.replace("03-03", "03-04").replace("1.3,", "0.5,"))
    _ = output_of("misfit --from 2025-03-03T14:35:00Z --to 2025-03-03T14:40:00Z --reason bent")
    _ = output_of("strike 2025-03-03T08:11:00-05:00 --reason gust")
    _ = output_of("waive G2 --reason optional")
    scene()
  })
}

test "two commands at once act as if one ran after the other" (first: Use, second: Use)
    with scenarios {
  set_time_limit(120s)
  with_every_use_ready(() => check_concurrent(first.arguments, second.arguments, reads: [
    "status", "list",
  ]))
}

test "whatever fails, the campaign is the old one or the new one" (use: Use) with scenarios {
  set_time_limit(120s)
  with_every_use_ready(() => check_all_or_nothing(use.arguments, reads: ["status", "list"]))
}

test "a damaged file is read or refused, and never crashes a command" (position: u16, byte: u8?)
    with scenarios {
  (name, command) = each(
    ("campaign.json", "plan --minutes 480"),
    ("setup.json", "setup setup.json"),
    ("points.csv", "request points.csv"),
    ("monday.csv", "load monday monday.csv --replace"),
  )

  with_example_loaded(() => {
    var contents = (read_file(name) else panic("the test has that file")).into_bytes()
    at = Int(position) % contents.size
    if byte is some(new_byte) { contents[at] = new_byte } else { contents.truncate(at) }
    write_file(name, contents)
    expect run_command(command).exit_code <= 2
    if name != "campaign.json" { _ = output_of("plan --minutes 480 --parts ''") }
  })
}

// A model of a small campaign. Point k has its own configuration, and shift k measures it in hour
// k.
type Slot = Int where 0 <= it <= 2
type Run = good | drifted | off_target | empty

// The readings of a run.
table Taken | minute: Int {
  opening   | 10
  point     | 20
  closing   | 30
}

table Blame | options: Str {
  model     | ""
  flap      | " --part flap-20"
  flap_only | " --part flap-20 --spare-others"
}

type Action =
  | request(Slot)
  | load(Slot, Run)
  | misfit(Slot, Blame)
  | withdraw(Slot)
  | strike(Slot, Taken)
  | unstrike(Slot, Taken)
  | waive(Slot)
  | unwaive(Slot)
  | allow_drift(Bool)

type Actions = List<Action> where it.size <= 12
data ModelMisfit { hour: Slot, blame: Blame, is_withdrawn: Bool = false }

type Model {
  requested: List<Slot> = [],
  runs: [Run; 3] = [:empty, :empty, :empty],
  misfits: List<ModelMisfit> = [],
  struck: Set<(Slot, Taken)> = Set(),
  is_waived: [Bool; 3] = [false; 3],
  allows_drift: Bool = false,
}

const slot_names: List<Text> = ["cruise", "takeoff", "landing"]  // The last two have flap-20.

fn Model.state(self, slot: Slot) -> Text {
  is_good = @runs[slot] is :good or (@runs[slot] is :drifted and @allows_drift)
  is_spoiled = @misfits.any(
    each => each.hour == slot
      and not each.is_withdrawn
      and (slot > 0 or each.blame is not :flap_only)
  )
  is_struck = Taken.all.any(taken => @struck.has((slot, taken)))
  if is_good and not is_spoiled and not is_struck {
    "done"
  } else if @is_waived[slot] {
    "waived"
  } else {
    "remaining"
  }
}

// Returns whether the action is allowed.
fn Model.apply(edit self, action: Action) -> Bool {
  match action {
    :request(slot) => @requested.push_unique(slot)
    :load(slot, run) => @runs[slot] = run
    :misfit(hour, blame) => @misfits.push_unique(ModelMisfit { hour, blame })
    :withdraw(at) => {
      if at >= @misfits.size { return false }
      @misfits[at].is_withdrawn = true
    }
    :strike(slot, taken) => {
      if @runs[slot] is :empty { return false }
      @struck.add((slot, taken))
    }
    :unstrike(slot, taken) => {
      if not @struck.has((slot, taken)) { return false }
      @struck.swap_remove((slot, taken))
    }
    :waive(slot) => {
      if not @requested.has(slot) { return false }
      @is_waived[slot] = true
    }
    :unwaive(slot) => return replace(edit @is_waived[slot], false)
    :allow_drift(is_allowed) => @allows_drift = is_allowed
  }

  true
}

fn shift_csv(slot: Slot, run: Run) -> Text {
  header = "time,configuration,kind,speed,alpha,beta,lift,drag\n"
  if run is :empty { return header }
  row = "2025-03-03T0{slot}:MM:00Z,{slot_names[slot]}"
  header
    + "{row.replace("MM", "10")},zero,0,,,0,0\n"
    + "{row.replace("MM", "20")},point,40,2,{if run is :off_target { 4 } else { 3 }},,\n"
    + "{row.replace("MM", "30")},zero,0,,,{if run is :drifted { 1 } else { 0 }},0\n"
}

fn time_of(slot: Slot, taken: Taken) -> Text { "2025-03-03T0{slot}:{taken.minute}:00Z" }

// Writes any file that the action needs, and returns its command.
fn prepare(action: Action) -> Text {
  match action {
    :request(slot) => {
      write_file("input", "id,configuration,speed,alpha,beta\nP{slot},{slot_names[slot]},40,2,3\n")
      "request input"
    }
    :load(slot, run) => {
      write_file("input", shift_csv(slot, run))
      "load s{slot} input --replace"
    }
    :misfit(hour, blame) => {
      period = "--from 2025-03-03T0{hour}:15:00Z --to 2025-03-03T0{hour}:25:00Z"
      "misfit {period} --reason bent{blame.options}"
    }
    :withdraw(at) => "withdraw {at + 1}"
    :strike(slot, taken) => "strike {time_of(slot, taken)} --reason tape"
    :unstrike(slot, taken) => "unstrike {time_of(slot, taken)}"
    :waive(slot) => "waive P{slot} --reason optional"
    :unwaive(slot) => "unwaive P{slot}"
    :allow_drift(is_allowed) => {
      write_file(
        "input",
        setup_json_with(`"drift": 0.5`, `"drift": ` + if is_allowed { "1" } else { "0.9" }),
      )
      "setup input"
    }
  }
}

fn Model.counts(self, slots: [Slot]) -> List<Int> {
  ["done", "remaining", "waived"].map(state => slots.count(slot => @state(slot) == state))
}

fn Model.status_row(self, name: Str, slots: [Slot]) -> Text {
  "{name} {slots.size} {@counts(slots).map(count => "{count}").join(" ")}"
}

// The lines for the strikes that have a reading, or for those that don't, in order of time.
fn Model.strike_lines(self, has_reading: Bool) -> List<Text> {
  var lines = List<Text>()
  for slot in 0..3 {
    for taken in Taken.all {
      if not @struck.has((slot, taken)) or (@runs[slot] is :empty) == has_reading { continue }
      kind = if taken is :point { "point" } else { "zero" }
      lines.push(
        if has_reading {
          "Struck the {kind} at {time_of(slot, taken)} in s{slot} (tape)."
        } else {
          "No reading has the struck time {time_of(slot, taken)} (tape)."
        }
      )
    }
  }

  lines
}

fn Model.check_reports(self) {
  listed = output_of("list").lines()[1..].map(line => line.words().list()[..6].join(" "))
  expect listed == @requested.map(slot => "P{slot} {slot_names[slot]} 40 2 3 {@state(slot)}")
  rows = output_of("status").lines().map(line => line.words().list().join(" "))
  for at, name in slot_names {
    expect rows[at + 1] == @status_row(name, @requested.filter(slot => slot == at))
  }

  expect rows[5] == @status_row("total", @requested)
  strikes = rows[6 + @misfits.count(each => not each.is_withdrawn)..]
  expect strikes == @strike_lines(has_reading: true) + @strike_lines(has_reading: false)
  expect strikes.size == @struck.size
  sheet = output_of("plan --minutes 480 --fitted cruise")
  for slot in @requested {
    expect sheet.contains("measure P{slot}:") == (@state(slot) == "remaining")
  }
}

// Starts a campaign, and compares it with the model after each action.
fn compare_with_model(actions: [Action]) {
  opening: List<Action> = [:request(1), :load(1, :good), :request(0), :load(0, :drifted)]
  with_files(() => {
    _ = output_of("setup setup.json")
    var model = Model {}
    for action in opening + actions {
      before = copy model
      result = run_command(prepare(action))
      is_allowed = model.apply(action)
      expect result.exit_code == if is_allowed { 0 } else { 1 }
      if is_allowed {
        counts = model.counts(model.requested)
        expect result.stdout.ends_with(
          "Points: {counts[0]} done, {counts[1]} remaining, {counts[2]} waived.\n"
        )
      }

      for slot in before.requested {
        is_reopened = before.state(slot) != "remaining" and model.state(slot) == "remaining"
        expect result.stdout.contains("Reopened P{slot}:") == is_reopened
      }

      lines = result.stdout.lines().map(line => Text(line))
      expect lines.filter(line => line.starts_with("No reading"))
        == if action is :load(_, _) { model.strike_lines(has_reading: false) } else { [] }
      model.check_reports()
    }
  })
}

test "after any commands, every report agrees with a model" (actions: Actions) with scenarios {
  set_time_limit(120s)
  compare_with_model(actions)
}

// Drawn commands seldom take a strike's reading away, so these start by striking, in any order, and
// emptying a shift.
test "every strike is in status once, whatever becomes of its reading" (
  struck: [(Slot, Taken); 4],
  emptied: Slot,
  more: [Action; 4],
) with scenarios {
  set_time_limit(120s)
  var actions: List<Action> = [:load(2, :good)]
  for (slot, taken) in struck { actions.push(:strike(slot, taken)) }
  actions.push(:load(emptied, :empty))
  compare_with_model(actions + more)
}
