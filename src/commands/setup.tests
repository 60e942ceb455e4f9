// Starting a campaign, and replacing its setup.
import server/scenarios { read_file, run_command, write_file }
import ../main {
  expect_refusal, output_of, with_example_loaded, with_example_requested, with_files,
  with_two_good_runs,
}
import ../samples { setup_json_with, setup_json_with_zeros_apart }

test "setup starts a campaign in the file that's named" with scenarios {
  with_files(() => {
    expect output_of("setup setup.json -c wing.json")
      == "Set up 4 configurations.\nPoints: 0 done, 0 remaining, 0 waived.\n"
    expect read_file("wing.json") is not none and read_file("campaign.json") is none
    expect_refusal("setup nothing.json", "nothing.json: no such file or folder", exit_code: 2)
  })
}

test "a file that isn't a campaign is never overwritten" with scenarios {
  with_files(() => {
    write_file("campaign.json", "my notes")
    expect run_command("setup setup.json").exit_code == 2
    expect read_file("campaign.json") == "my notes"
  })
}

test "a command needs a campaign" with scenarios {
  with_files(() => {
    expect_refusal("request points.csv", "there's no campaign yet: run tunnel setup first", 2)
  })
}

test "a setup whose zeros_apart is less than the shortest run is refused" with scenarios {
  with_files(() => {
    write_file("new.json", setup_json_with_zeros_apart("14.4"))
    expect_refusal(
      "setup new.json",
      "new.json: zeros_apart leaves no time for two zeros, a speed change and a point",
    )
  })
}

test "a new setup has to keep the configurations that are requested" with scenarios {
  with_example_requested(() => {
    write_file("new.json", setup_json_with("cruise", "clean"))
    expect_refusal("setup new.json", "point C1: the setup has no configuration called cruise")
  })
}

test "a new setup can't change what the readings were of" with scenarios {
  with_example_loaded(() => {
    write_file("new.json", setup_json_with(`["flap-0"]`, `["gear"]`))
    expect_refusal("setup new.json", "configuration cruise has readings, so its parts can't change")
    write_file("new.json", setup_json_with("drag", "roll"))
    expect_refusal(
      "setup new.json",
      "shift monday, 2025-03-03T08:00:00-05:00: the zero has no reading of roll",
    )
  })
}

test "a tighter limit reopens the points that no longer meet it" with scenarios {
  with_example_loaded(() => {
    write_file("new.json", setup_json_with(`"drift": 0.5`, `"drift": 0.1`))
    output = output_of("setup new.json")
    expect output.count("Reopened C") == 3
      and output.ends_with("Points: 2 done, 9 remaining, 0 waived.\n")
  })
}

test "a tighter zeros_apart reopens a point, and the plan keeps to it" with scenarios {
  with_two_good_runs(() => {
    write_file("new.json", setup_json_with_zeros_apart("16"))
    expect output_of("setup new.json") == """
      Set up 4 configurations.
      Reopened T1: measured 2027-01-04T08:42:00-05:00 in monday, but its zeros are more than 16.0 minutes apart.
      Points: 1 done, 3 remaining, 0 waived.

      """
    expect output_of("plan --minutes 60") == """
      The model starts with takeoff, as it was at 2027-01-04T08:50:00-05:00.
      start  minutes  configuration  step
        0.0      5.0  takeoff        zero, wind off
        5.0      3.0  takeoff        set speed 40
        8.0      1.5  takeoff        measure T1: alpha 0, beta 0
        9.5      1.5  takeoff        measure T2: alpha 4, beta 0
       11.0      5.0  takeoff        zero, wind off
       16.0      3.0  takeoff        set speed 40
       19.0      1.5  takeoff        measure T3: alpha 8, beta 0
       20.5      5.0  takeoff        zero, wind off
      This takes 25.5 of 60.0 minutes, with 0.0 in changeovers.
      Points: 3 planned, 0 left for later shifts.

      """
  })
}
