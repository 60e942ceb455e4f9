// Planning a shift by its minutes, and the model that a plan starts with.
import server/scenarios { read_file, run_command, write_file }
import ../main {
  all_monday, expect_refusal, output_of, priority_header, with_example_loaded,
  with_example_requested, with_files,
}

test "the plan starts from the last reading, and leaves out what's done or waived" with scenarios {
  with_example_loaded(() => {
    _ = output_of("waive L3 --reason buffet")
    saved = read_file("campaign.json")
    expect output_of("plan --minutes 100") == """
      The model starts with landing, as it was at 2025-03-03T10:22:00-05:00.
      start  minutes  configuration  step
        0.0      5.0  landing        zero, wind off
        5.0      3.0  landing        set speed 40
        8.0      1.5  landing        measure L1: alpha 0, beta 0
        9.5      1.5  landing        measure L2: alpha 8, beta 0
       11.0      5.0  landing        zero, wind off
       16.0     60.0  gear-down      change: remove flap-20, fit flap-0
       76.0      5.0  gear-down      zero, wind off
       81.0      3.0  gear-down      set speed 40
       84.0      1.5  gear-down      measure G1: alpha 0, beta 0
       85.5      1.5  gear-down      measure G2: alpha 0, beta 5
       87.0      5.0  gear-down      zero, wind off
      This takes 92.0 of 100.0 minutes, with 60.0 in changeovers.
      Points: 4 planned, 1 left for later shifts.

      """

    expect read_file("campaign.json") == saved
  })
}

test "an empty plan says why" with scenarios {
  with_files(() => {
    _ = output_of("setup setup.json")
    expect output_of("plan --minutes 480 --fitted cruise") == "No points remain.\n"
    expect output_of("plan --booked 480 --fitted cruise") == "No points remain.\n"
    expect output_of("forecast --booked 480 --fitted cruise") == "No points remain.\n"
    _ = output_of("request points.csv")
    expect output_of("plan --minutes 49 --parts ''")
      == "The model starts with no parts.\nNo point fits in 49.0 minutes. The shortest useful shift is 49.5.\n"
  })
}

test "a plan by minutes ignores priorities" with scenarios {
  with_example_loaded(() => {
    plain = output_of("plan --minutes 100")
    write_file("more.csv", priority_header + "L1,landing,40,0,0,9\nG1,gear-down,40,0,0,2\n")
    _ = output_of("request more.csv")
    expect output_of("plan --minutes 100") == plain
  })
}

test "the plan doesn't guess what's on the model" with scenarios {
  with_example_requested(() => {
    advice = "so say what's on the model with --fitted or --parts"
    expect_refusal("plan --minutes 480", "there are no readings yet, {advice}")
    _ = output_of("load monday monday.csv")
    _ = output_of("misfit {all_monday} --part flap-0 --spare-others --reason loose")
    _ = output_of("plan --minutes 480")
    _ = output_of("misfit --from 2025-03-04T00:00:00Z --to 2025-03-05T00:00:00Z --reason loose")
    expect_refusal(
      "plan --minutes 480",
      "there's no reading since a part was wrongly fitted, {advice}",
    )
  })
}

test "a later misfit of another part shows that the model was changed" with scenarios {
  with_example_loaded(() => {
    _ = output_of(
      "misfit --from 2025-03-04T00:00:00Z --to 2025-03-05T00:00:00Z --reason bent "
        + "--part flap-0 --spare-others"
    )
    expect_refusal(
      "plan --minutes 480",
      "there's no reading since a part was wrongly fitted, "
        + "so say what's on the model with --fitted or --parts",
    )

    _ = output_of("withdraw 1")
    expect output_of("plan --minutes 480").starts_with("The model starts with landing,")
  })
}

test "the plan can start from any configuration or parts" with scenarios {
  with_example_requested(() => {
    expect output_of("plan --minutes 20 --fitted takeoff").contains("measure T1")
    expect output_of("plan --minutes 20 --parts 'gear, flap-20,gear'").contains("measure L1")
    expect output_of("plan --minutes 50 --parts ''")
      .contains("35.0  cruise         change: fit flap-0")
    expect_refusal("plan --minutes 50 --parts slat", "the setup has no part called slat")
    expect_refusal("plan --minutes 50 --fitted x", "the setup has no configuration called x")
    expect run_command("plan --minutes 50 --fitted cruise --parts gear").exit_code == 2
    expect run_command("plan --minutes -1 --fitted cruise").exit_code == 2
  })
}
