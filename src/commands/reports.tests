// What status and list show.
import server/scenarios { write_file }
import ../main { output_of, priority_header, with_example_loaded, with_priorities }

test "status and list show where the points stand" with scenarios {
  with_example_loaded(() => {
    expect output_of("status") == """
      configuration  requested  done  remaining  waived
      cruise                 4     3          1       0
      takeoff                2     2          0       0
      landing                3     0          3       0
      gear-down              2     0          2       0
      total                 11     5          6       0

      """

    expect output_of("list").lines().size == 12
    expect output_of("list --only done").lines()[1]
      == "C1  cruise            40      0     0  done   measured 2025-03-03T08:09:00-05:00 in monday"
    expect output_of("list --only remaining")
      .contains("in monday, but the lift zero drifted by 0.9")
  })
}

test "list shows priorities" with scenarios {
  with_priorities(() => {
    expect output_of("list") == """
      id  configuration  speed  alpha  beta  priority  state      note
      C0  cruise            40     -4     0         2  done       measured 2027-01-04T08:09:00-05:00 in monday
      C1  cruise            40      0     0         1  remaining  not measured within tolerance
      C2  cruise            40      4     0         3  remaining  not measured within tolerance
      L4  landing           40     20     0         1  waived     model buffets
      C3  cruise            60      0     0         3  remaining  not measured within tolerance
      C4  cruise            60      4     0         3  remaining  not measured within tolerance
      T1  takeoff           40      0     0         2  remaining  not measured within tolerance
      T2  takeoff           40      8     0         2  remaining  not measured within tolerance
      L1  landing           40      0     0         1  remaining  not measured within tolerance
      L2  landing           40      8     0         1  remaining  not measured within tolerance
      L3  landing           40     16     0         2  remaining  not measured within tolerance
      G1  gear-down         40      0     0         3  remaining  not measured within tolerance
      G2  gear-down         40      0     5         3  remaining  not measured within tolerance

      """
  })
}

test "list has a priority column only while some point's isn't 1" with scenarios {
  with_example_loaded(() => {
    plain = output_of("list")
    write_file("more.csv", priority_header + "G1,gear-down,40,0,0,9\n")
    _ = output_of("request more.csv")
    expect output_of("list --only done").contains("beta  priority  state")
    write_file("more.csv", priority_header + "G1,gear-down,40,0,0,1\n")
    _ = output_of("request more.csv")
    expect output_of("list") == plain and not plain.contains("priority")
  })
}
