// What the tests in commands/ share: ways to run the real main on a simulated machine, and a few
// campaigns to run it on.
import server/scenarios { CommandResult, read_file, run_command, write_file }
import ./samples { monday_csv, points_csv, setup_json }

pub const log_header = "time,kind,configuration,speed,alpha,beta,lift,drag\n"
pub const priority_header = "id,configuration,speed,alpha,beta,priority\n"

// Runs a command that has to work, and returns what it prints.
pub fn output_of(arguments: Str) -> Text {
  result = run_command(arguments)
  expect (result.exit_code, result.stderr) == (0, "")
  result.stdout
}

// Runs a command that has to be refused and change nothing.
pub fn expect_refusal(arguments: Str, message: Str, exit_code: u8 = 1) {
  before = read_file("campaign.json")
  expect run_command(arguments) == CommandResult { exit_code, stderr: "tunnel: {message}\n" }
  expect read_file("campaign.json") == before
}

// Runs a command line that's wrong, and returns the complaint.
pub fn complaint_of(arguments: Str) -> Text {
  result = run_command(arguments)
  expect (result.exit_code, result.stdout) == (2, "")
  result.stderr
}

pub fn saved_campaign() -> Text {
  read_file("campaign.json") else panic("the test has a campaign")
}

// Runs a test's commands on a machine that has the example's files, and no campaign.
pub fn with_files(scene: fn()) {
  scenarios.run(
    main,
    autostart: false,
    files: [("setup.json", setup_json), ("points.csv", points_csv), ("monday.csv", monday_csv)],
    scene,
  )
}

// The same, with a campaign that has the example's setup, these points and these shifts. The points
// are left in points.csv, and each shift's log in a file that's named for it.
pub fn with_campaign(points: [u8], shifts: [(Str, [u8])], scene: fn()) {
  with_files(() => {
    _ = output_of("setup setup.json")
    write_file("points.csv", points)
    _ = output_of("request points.csv")
    for (name, log) in shifts {
      write_file("{name}.csv", log)
      _ = output_of("load {name} {name}.csv")
    }

    scene()
  })
}

// The example's points are requested, and nothing is measured.
pub fn with_example_requested(scene: fn()) { with_campaign(points_csv, [], scene) }

// The example's log is loaded too, as the shift "monday". Five points are done, and six remain.
pub fn with_example_loaded(scene: fn()) {
  with_campaign(points_csv, [("monday", monday_csv)], scene)
}

// A misfit's options for the whole day of that log.
pub const all_monday = "--from 2025-03-03T00:00:00-05:00 --to 2025-03-03T23:00:00-05:00"

pub const takeoff_and_landing_points = """
  id,configuration,speed,alpha,beta
  T1,takeoff,40,0,0
  T2,takeoff,40,4,0
  T3,takeoff,40,8,0
  L1,landing,40,0,0
  """

// Of those points, L1 and then T1 are done, each in a run of its own.
pub fn with_two_good_runs(scene: fn()) {
  log = log_header + """
    2027-01-04T08:00:00-05:00,zero,landing,0,,,0,0
    2027-01-04T08:09:00-05:00,point,landing,40,0,0,,
    2027-01-04T08:14:00-05:00,zero,landing,0,,,0,0
    2027-01-04T08:30:00-05:00,zero,takeoff,0,,,0,0
    2027-01-04T08:42:00-05:00,point,takeoff,40,0,0,,
    2027-01-04T08:50:00-05:00,zero,takeoff,0,,,0,0

    """
  with_campaign(takeoff_and_landing_points, [("monday", log)], scene)
}

// A misfit's options for all of that log but its first zero.
pub const morning = "--from 2027-01-04T08:05:00-05:00 --to 2027-01-04T09:00:00-05:00"

// How such a misfit of the gear is reported, if it spares the others.
pub const door_loose =
  "Misfit 1: gear was wrong from 2027-01-04T08:05:00-05:00 to 2027-01-04T09:00:00-05:00, "
    + "for 2 readings (door loose), sparing configurations without it.\n"

const ranked_points = priority_header + """
  C0,cruise,40,-4,0,2
  C1,cruise,40,0,0,
  C2,cruise,40,4,0,3
  L4,landing,40,20,0,1
  C3,cruise,60,0,0,3
  C4,cruise,60,4,0,3
  T1,takeoff,40,0,0,2
  T2,takeoff,40,8,0,2
  L1,landing,40,0,0,1
  L2,landing,40,8,0,
  L3,landing,40,16,0,2
  G1,gear-down,40,0,0,3
  G2,gear-down,40,0,5,3

  """

// Of those points, C0 is done and L4 is waived. The model is in cruise.
pub fn with_priorities(scene: fn()) {
  log = log_header + """
    2027-01-04T08:00:00-05:00,zero,cruise,0,,,0,0
    2027-01-04T08:09:00-05:00,point,cruise,40,-4,0,,
    2027-01-04T08:14:00-05:00,zero,cruise,0,,,0,0

    """
  with_campaign(ranked_points, [("monday", log)], () => {
    _ = output_of("waive L4 --reason 'model buffets'")
    scene()
  })
}

// C1 is measured twice, and the zero at 09:45 spoils T1 and T2.
pub const bad_zero_csv = log_header + """
  2027-01-04T08:00:00-05:00,zero,cruise,0,,,0.1,0
  2027-01-04T08:09:00-05:00,point,cruise,40,0,0,,
  2027-01-04T08:11:00-05:00,point,cruise,40,4,0,,
  2027-01-04T08:13:00-05:00,point,cruise,40,8,0,,
  2027-01-04T08:15:00-05:00,point,cruise,40,0,0,,
  2027-01-04T08:20:00-05:00,zero,cruise,0,,,0.2,0
  2027-01-04T09:30:00-05:00,zero,takeoff,0,,,0,0
  2027-01-04T09:39:00-05:00,point,takeoff,40,0,0,,
  2027-01-04T09:45:00-05:00,zero,takeoff,0,,,2,0
  2027-01-04T09:54:00-05:00,point,takeoff,40,4,0,,
  2027-01-04T10:00:00-05:00,zero,takeoff,0,,,0.1,0
  2027-01-04T10:09:00-05:00,point,takeoff,40,8,0,,
  2027-01-04T10:15:00-05:00,zero,takeoff,0,,,0.2,0

  """

// Three points of cruise and three of takeoff are requested, and that log is loaded.
pub fn with_bad_zero(scene: fn()) {
  points = """
    id,configuration,speed,alpha,beta
    C1,cruise,40,0,0
    C2,cruise,40,4,0
    C3,cruise,40,8,0
    T1,takeoff,40,0,0
    T2,takeoff,40,4,0
    T3,takeoff,40,8,0
    """
  with_campaign(points, [("monday", bad_zero_csv)], scene)
}
