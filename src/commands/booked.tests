// Planning and forecasting the booked shifts.
import server/scenarios { read_file, run_command, write_file }
import ../main { complaint_of, output_of, priority_header, with_example_requested, with_priorities }

test "a booked plan changes the model once the kept points are finished" with scenarios {
  with_priorities(() => {
    saved = read_file("campaign.json")
    expect output_of("plan --booked 110,25") == """
      The model starts with cruise, as it was at 2027-01-04T08:14:00-05:00.
      start  minutes  configuration  step
        0.0      5.0  cruise         zero, wind off
        5.0      3.0  cruise         set speed 40
        8.0      1.5  cruise         measure C1: alpha 0, beta 0
        9.5      1.5  cruise         measure C2: alpha 4, beta 0
       11.0      3.0  cruise         set speed 60
       14.0      1.5  cruise         measure C3: alpha 0, beta 0
       15.5      5.0  cruise         zero, wind off
       20.5     75.0  landing        change: remove flap-0, fit flap-20, fit gear
       95.5      5.0  landing        zero, wind off
      100.5      3.0  landing        set speed 40
      103.5      1.5  landing        measure L1: alpha 0, beta 0
      105.0      5.0  landing        zero, wind off
      This takes 110.0 of 110.0 minutes, with 75.0 in changeovers.
      Points: 4 planned, 2 left for later shifts, 5 left out.

      """
    expect read_file("campaign.json") == saved
  })
}

test "a booked plan fills the time that more important points can't use" with scenarios {
  with_priorities(() => {
    expect output_of("plan --booked 21") == """
      The model starts with cruise, as it was at 2027-01-04T08:14:00-05:00.
      start  minutes  configuration  step
        0.0      5.0  cruise         zero, wind off
        5.0      3.0  cruise         set speed 40
        8.0      1.5  cruise         measure C1: alpha 0, beta 0
        9.5      1.5  cruise         measure C2: alpha 4, beta 0
       11.0      3.0  cruise         set speed 60
       14.0      1.5  cruise         measure C3: alpha 0, beta 0
       15.5      5.0  cruise         zero, wind off
      This takes 20.5 of 21.0 minutes, with 0.0 in changeovers.
      Points: 3 planned, 0 left for later shifts, 8 left out.

      """
    expect output_of("plan --booked 30,91 --fitted gear-down") == """
      The model starts with gear-down.
      start  minutes  configuration  step
        0.0     10.0  cruise         change: remove gear
       10.0      5.0  cruise         zero, wind off
       15.0      3.0  cruise         set speed 40
       18.0      1.5  cruise         measure C1: alpha 0, beta 0
       19.5      1.5  cruise         measure C2: alpha 4, beta 0
       21.0      5.0  cruise         zero, wind off
      This takes 26.0 of 30.0 minutes, with 10.0 in changeovers.
      Points: 2 planned, 2 left for later shifts, 7 left out.

      """
  })
}

test "a booked plan says if its shift is empty" with scenarios {
  with_priorities(() => {
    heading = "The model starts with takeoff.\nNothing is planned for this shift.\n"
    expect output_of("plan --booked '10, 120,120,60' --fitted takeoff")
      == heading + "Points: 0 planned, 11 left for later shifts, 0 left out.\n"
    expect output_of("plan --booked 0 --fitted takeoff")
      == heading + "Points: 0 planned, 0 left for later shifts, 11 left out.\n"
  })
}

test "the forecast shows each shift, and what's left out" with scenarios {
  with_priorities(() => {
    saved = read_file("campaign.json")
    expect output_of("forecast --booked 110,25") == """
      The model starts with cruise, as it was at 2027-01-04T08:14:00-05:00.
      shift  minutes   used  points  configurations
          1    110.0  110.0       4  cruise, landing
          2     25.0   16.0       2  landing
      priority  remaining  kept  left out
             1          3     3         0
             2          3     1         2
             3          5     2         3
      Left out of cruise: C4.
      Left out of takeoff: T1, T2.
      Left out of gear-down: G1, G2.

      """
    expect output_of("forecast --booked 10,120,120,60 --fitted takeoff") == """
      The model starts with takeoff.
      shift  minutes   used  points  configurations
          1     10.0    0.0       0
          2    120.0   48.5       5  takeoff, landing
          3    120.0  108.0       6  gear-down, cruise
          4     60.0    0.0       0
      priority  remaining  kept  left out
             1          3     3         0
             2          3     3         0
             3          5     5         0

      """
    expect read_file("campaign.json") == saved
  })
}

test "the forecast has only priorities that remain, and ids in the order requested" with scenarios {
  with_priorities(() => {
    write_file("more.csv", priority_header + "C9,cruise,20,0,0,9\n")
    _ = output_of("request more.csv")
    _ = output_of("waive T1 T2 L3 --reason optional")
    expect output_of("forecast --booked 14.5 --parts flap-0") == """
      The model starts with flap-0.
      shift  minutes  used  points  configurations
          1     14.5  14.5       1  cruise
      priority  remaining  kept  left out
             1          3     1         2
             3          5     0         5
             9          1     0         1
      Left out of cruise: C2, C3, C4, C9.
      Left out of landing: L1, L2.
      Left out of gear-down: G1, G2.

      """
  })
}

test "the forecast is refused where a booked plan is" with scenarios {
  with_example_requested(() => {
    expect complaint_of("forecast").contains("--booked is needed")
    for (options, exit_code) in [
      ("60", 1),
      ("60 --fitted x", 1),
      ("60 --parts slat", 1),
      ("60 --fitted cruise --parts gear", 2),
      ("60,,60 --fitted cruise", 2),
    ] {
      result = run_command("forecast --booked {options}")
      expect result.exit_code == exit_code and result == run_command("plan --booked {options}")
    }
  })
}
