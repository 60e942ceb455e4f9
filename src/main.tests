// These tests run the real main on a simulated machine.
import server/scenarios { CommandResult, read_file, run_command, write_file }
import ./samples { points_csv, setup_json, setup_json_with }

// Runs a test's commands on a machine that has the example's files.
fn with_files(scene: fn()) {
  scenarios.run(
    main,
    autostart: false,
    files: [("setup.json", setup_json), ("points.csv", points_csv)],
    scene,
  )
}

// The same, with the example's points requested.
fn with_campaign(scene: fn()) {
  with_files(() => {
    _ = output_of("setup setup.json")
    _ = output_of("request points.csv")
    scene()
  })
}

// Runs a command that has to work, and returns what it prints.
fn output_of(arguments: Str) -> Text {
  result = run_command(arguments)
  expect (result.exit_code, result.stderr) == (0, "")
  result.stdout
}

// Runs a command that has to be refused and change nothing.
fn expect_refusal(arguments: Str, message: Str, exit_code: u8 = 1) {
  before = read_file("campaign.json")
  expect run_command(arguments) == CommandResult { exit_code, stderr: "tunnel: {message}\n" }
  expect read_file("campaign.json") == before
}

test "setup starts a campaign in the file that's named" with scenarios {
  with_files(() => {
    expect output_of("setup setup.json -c wing.json") == "Set up 4 configurations.\n"
    expect read_file("wing.json") is not none and read_file("campaign.json") is none
    expect_refusal("setup nothing.json", "nothing.json: no such file or folder", exit_code: 2)
  })
}

test "a file that isn't a campaign is never overwritten" with scenarios {
  with_files(() => {
    write_file("campaign.json", "my notes")
    expect run_command("setup setup.json").exit_code == 2
    expect read_file("campaign.json") == "my notes"
  })
}

test "a command needs a campaign" with scenarios {
  with_files(() => {
    expect_refusal("request points.csv", "there's no campaign yet: run tunnel setup first", 2)
  })
}

test "a list of points can grow, but no point in it can change" with scenarios {
  with_campaign(() => {
    write_file("more.csv", concat([points_csv, "C5,cruise,80,0,0\n"]))
    expect output_of("request more.csv").starts_with("Added 1 point.\n")
    write_file("more.csv", concat([points_csv, "C6,cruise,90,0,0\nC5,cruise,85,0,0\n"]))
    expect_refusal("request more.csv", "there's already a different point called C5")
    write_file("more.csv", "id\n")
    expect_refusal("request more.csv", "more.csv: there's no column called configuration")
  })
}

test "a new setup has to keep the configurations that are requested" with scenarios {
  with_campaign(() => {
    write_file("new.json", setup_json_with("cruise", "clean"))
    expect_refusal("setup new.json", "point C1: the setup has no configuration called cruise")
  })
}
