// Loading a shift's log, and which of its measurements count.
import server/scenarios { read_file, write_file }
import ../main {
  expect_refusal, log_header, output_of, takeoff_and_landing_points, with_campaign,
  with_example_loaded, with_example_requested,
}
import ../samples { monday_csv }

test "a shift is never loaded twice, and is only replaced on purpose" with scenarios {
  with_example_loaded(() => {
    saved = read_file("campaign.json")
    expect output_of("load monday monday.csv").starts_with("Shift monday has 14 readings.\n")
    expect read_file("campaign.json") == saved
    expect_refusal(
      "load tuesday monday.csv",
      "two readings have the time 2025-03-03T08:00:00-05:00, in shifts monday and tuesday",
    )

    write_file("fixed.csv", monday_csv.replace("08:00:00", "08:01:00"))
    expect_refusal(
      "load monday fixed.csv",
      "shift monday was loaded with other readings: use --replace to correct it",
    )

    _ = output_of("load monday fixed.csv --replace")
    _ = output_of("load monday monday.csv --replace")
    expect read_file("campaign.json") == saved
  })
}

const cut_short =
  "the file doesn't end with a line break, so it may be cut short: add a line break if it's whole"

test "a log that's cut short in its last number is refused" with scenarios {
  with_campaign(takeoff_and_landing_points, [], () => {
    cut = log_header + """
      2027-01-04T08:30:00-05:00,zero,takeoff,0,,,0,0.1
      2027-01-04T08:42:00-05:00,point,takeoff,40,0,0,,
      2027-01-04T08:50:00-05:00,zero,takeoff,0,,,0,0.3
      """
    write_file("monday.csv", cut)
    expect_refusal("load monday monday.csv", "monday.csv: {cut_short}")
    write_file("monday.csv", cut + "9\n")
    expect output_of("load monday monday.csv").contains("the drag zero drifted by 0.29\n")
  })
}

test "loading a shift says what didn't count" with scenarios {
  with_example_requested(() => {
    expect output_of("load monday monday.csv") == """
      Shift monday has 14 readings.
      time                       configuration  speed  alpha  beta  not counted because
      2025-03-03T08:18:00-05:00  cruise          60.1    4.3     0  no requested point is within tolerance
      2025-03-03T10:15:00-05:00  landing         39.9   0.03     0  the lift zero drifted by 0.9
      2025-03-03T10:17:00-05:00  landing           40   8.01     0  the lift zero drifted by 0.9
      Points: 5 done, 6 remaining, 0 waived.

      """
  })
}

test "a drifted zero that's loaded late reopens the points around it" with scenarios {
  with_example_loaded(() => {
    write_file(
      "late.csv",
      """
        time,kind,configuration,speed,alpha,beta,lift,drag
        2025-03-03T09:40:00-05:00,zero,takeoff,0,,,0.35,0
        2025-03-03T09:42:00-05:00,zero,takeoff,7,,,9,9

        """,
    )

    expect output_of("load late late.csv") == """
      Shift late has 2 readings.
      The zero at 2025-03-03T09:42:00-05:00 is ignored, since the wind was on.
      Reopened T1: measured 2025-03-03T09:39:00-05:00 in monday, but the lift zero drifted by 0.55.
      Points: 4 done, 7 remaining, 0 waived.

      """
  })
}

test "a zero from months later doesn't make a point done" with scenarios {
  with_campaign(takeoff_and_landing_points, [], () => {
    write_file(
      "january.csv",
      log_header + """
        2027-01-04T08:30:00-05:00,zero,takeoff,0,,,0,0
        2027-01-04T08:42:00-05:00,point,takeoff,40,0,0,,

        """,
    )
    write_file("july.csv", log_header + "2027-07-04T08:00:00-04:00,zero,takeoff,0,,,0,0\n")
    _ = output_of("load january january.csv")
    expect output_of("load july july.csv").ends_with("Points: 0 done, 4 remaining, 0 waived.\n")
    expect output_of("list").contains("but its zeros are more than 720.0 minutes apart\n")
  })
}

test "zeros may be exactly 720 minutes apart, and drift is the reason if both apply"
    with scenarios {
  with_campaign(takeoff_and_landing_points, [], () => {
    write_file(
      "week.csv",
      log_header + """
        2027-01-04T08:00:00-05:00,zero,takeoff,0,,,0,0
        2027-01-04T08:09:00-05:00,point,takeoff,40,0,0,,
        2027-01-04T20:00:00-05:00,zero,takeoff,0,,,0,0
        2027-01-04T20:09:00-05:00,point,takeoff,40,4,0,,
        2027-01-05T08:00:01-05:00,zero,takeoff,0,,,0,0
        2027-01-05T08:09:00-05:00,point,takeoff,40,8,0,,
        2027-01-09T08:00:00-05:00,zero,takeoff,0,,,0,0.3

        """,
    )
    expect output_of("load week week.csv") == """
      Shift week has 7 readings.
      time                       configuration  speed  alpha  beta  not counted because
      2027-01-04T20:09:00-05:00  takeoff           40      4     0  its zeros are more than 720.0 minutes apart
      2027-01-05T08:09:00-05:00  takeoff           40      8     0  the drag zero drifted by 0.3
      Points: 1 done, 3 remaining, 0 waived.

      """
  })
}

test "a measurement that nobody asked for says so, however far apart its zeros" with scenarios {
  with_campaign(takeoff_and_landing_points, [], () => {
    write_file(
      "week.csv",
      log_header + """
        2027-01-04T08:00:00-05:00,zero,takeoff,0,,,0,0
        2027-01-04T08:09:00-05:00,point,takeoff,40,2,0,,
        2027-01-09T08:00:00-05:00,zero,takeoff,0,,,0,0

        """,
    )
    expect output_of("load week week.csv").contains("no requested point is within tolerance\n")
  })
}
