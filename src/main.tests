// These tests run the real main on a simulated machine.
import server/scenarios { CommandResult, read_file, run_command, write_file }
import ./samples { setup_json }

// Runs a test's commands on a machine that has the example's files.
fn with_files(scene: fn()) {
  scenarios.run(main, autostart: false, files: [("setup.json", setup_json)], scene)
}

// Runs a command that has to work, and returns what it prints.
fn output_of(arguments: Str) -> Text {
  result = run_command(arguments)
  expect (result.exit_code, result.stderr) == (0, "")
  result.stdout
}

// Runs a command that has to be refused and change nothing.
fn expect_refusal(arguments: Str, message: Str, exit_code: u8 = 1) {
  before = read_file("campaign.json")
  expect run_command(arguments) == CommandResult { exit_code, stderr: "tunnel: {message}\n" }
  expect read_file("campaign.json") == before
}

test "setup starts a campaign in the file that's named" with scenarios {
  with_files(() => {
    expect output_of("setup setup.json -c wing.json") == "Set up 4 configurations.\n"
    expect read_file("wing.json") is not none and read_file("campaign.json") is none
    expect_refusal("setup nothing.json", "nothing.json: no such file or folder", exit_code: 2)
  })
}

test "a file that isn't a campaign is never overwritten" with scenarios {
  with_files(() => {
    write_file("campaign.json", "my notes")
    expect run_command("setup setup.json").exit_code == 2
    expect read_file("campaign.json") == "my notes"
  })
}
