// Waiving points, and asking for them again.
import server/scenarios
import ../main { all_monday, expect_refusal, output_of, with_example_loaded }

test "a waived point keeps its reason until it's asked for again" with scenarios {
  with_example_loaded(() => {
    expect output_of("waive L3 G2 --reason 'model buffets'")
      == "Points: 5 done, 4 remaining, 2 waived.\n"
    expect output_of("list --only waived").count("waived  model buffets\n") == 2
    expect output_of("unwaive L3 L3")
      == "Reopened L3: not measured within tolerance.\nPoints: 5 done, 5 remaining, 1 waived.\n"
    expect_refusal("waive L1 L9 --reason x", "there's no point called L9")
    expect_refusal("unwaive G2 L1", "there's no waiver for L1")
  })
}

test "a good measurement outranks a waiver, which applies again if it's spoiled" with scenarios {
  with_example_loaded(() => {
    expect output_of("waive T1 --reason optional") == "Points: 5 done, 6 remaining, 0 waived.\n"
    expect output_of("misfit {all_monday} --reason loose")
      .contains("T1 is no longer done, but is waived.\n")
  })
}
