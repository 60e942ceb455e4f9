// Recording a misfit, and withdrawing it.
import server/scenarios { run_command }
import ../main {
  all_monday, door_loose, expect_refusal, morning, output_of, with_bad_zero, with_example_loaded,
  with_example_requested, with_two_good_runs,
}

test "a misfit reopens points until it's withdrawn" with scenarios {
  with_example_loaded(() => {
    status = output_of("status")
    line =
      "Misfit 1: flap-20 was wrong from 2025-03-03T00:00:00-05:00 to 2025-03-03T23:00:00-05:00, "
        + "for 8 readings (upside down), sparing configurations without it.\n"
    command = "misfit {all_monday} --part flap-20 --spare-others --reason 'upside down'"
    expect output_of(command) == line + """
      Reopened T1: measured 2025-03-03T09:39:00-05:00 in monday, but a part was wrongly fitted (upside down).
      Reopened T2: measured 2025-03-03T09:41:00-05:00 in monday, but a part was wrongly fitted (upside down).
      Points: 3 done, 8 remaining, 0 waived.

      """
    expect output_of("status").ends_with(line)
    expect output_of("withdraw 1").starts_with("Misfit 1 is withdrawn.\n")
    expect output_of("status") == status
  })
}

test "a misfit also spoils readings that are loaded after it" with scenarios {
  with_example_requested(() => {
    expect output_of("misfit {all_monday} --reason loose").contains("for 0 readings")
    expect output_of("load monday monday.csv").contains("Points: 0 done")
  })
}

test "a part that was left on spoils a configuration that isn't meant to have it" with scenarios {
  with_two_good_runs(() => {
    period = "--from 2027-01-04T08:20:00-05:00 --to 2027-01-04T09:00:00-05:00"
    expect output_of("misfit --part gear {period} --reason 'left on'") == """
      Misfit 1: gear was wrong from 2027-01-04T08:20:00-05:00 to 2027-01-04T09:00:00-05:00, for 3 readings (left on).
      Reopened T1: measured 2027-01-04T08:42:00-05:00 in monday, but a part was wrongly fitted (left on).
      Points: 1 done, 3 remaining, 0 waived.

      """
    expect_refusal(
      "plan --minutes 60",
      "there's no reading since a part was wrongly fitted, "
        + "so say what's on the model with --fitted or --parts",
    )
  })
}

test "a misfit can spare the configurations without its part" with scenarios {
  with_two_good_runs(() => {
    expect output_of("misfit --part gear --spare-others {morning} --reason 'door loose'")
      == door_loose + """
        Reopened L1: measured 2027-01-04T08:09:00-05:00 in monday, but a part was wrongly fitted (door loose).
        Points: 1 done, 3 remaining, 0 waived.

        """
    expect output_of("plan --minutes 60").starts_with("The model starts with takeoff,")
  })
}

test "a misfit's count of readings includes struck ones" with scenarios {
  with_bad_zero(() => {
    _ = output_of("strike 2027-01-04T08:11:00-05:00 --reason tape")
    expect output_of("misfit {morning} --reason loose").contains("for 5 readings")
  })
}

test "a misfit has to make sense" with scenarios {
  with_example_loaded(() => {
    expect_refusal(
      "misfit {all_monday} --part flap --reason x",
      "the setup has no part called flap",
    )
    expect_refusal("withdraw 1", "there's no misfit 1")
    expect_refusal("withdraw 0", "there's no misfit 0")
    backwards =
      run_command("misfit --from 2025-03-04T00:00:00Z --to 2025-03-03T00:00:00Z --reason x")
    expect backwards.exit_code == 2 and backwards.stderr.contains("--to is before --from")
    partless = run_command("misfit {all_monday} --spare-others --reason x")
    expect partless.exit_code == 2 and partless.stderr.contains("--spare-others needs --part")
  })
}
