// Striking out a reading, and taking a strike back.
import server/scenarios { write_file }
import ../main {
  all_monday, bad_zero_csv, complaint_of, expect_refusal, log_header, output_of, with_bad_zero,
  with_campaign,
}

test "points and zeros can be struck out, and a strike taken back" with scenarios {
  with_bad_zero(() => {
    write_file("corrected.csv", bad_zero_csv.replace("takeoff,0,,,0.2", "takeoff,0,,,0.3"))
    expect output_of("strike 2027-01-04T13:11:00+00:00 --reason 'tape lifted'") == """
      Struck the point at 2027-01-04T08:11:00-05:00 in monday (tape lifted).
      Reopened C2: measured 2027-01-04T08:11:00-05:00 in monday, but it was struck (tape lifted).
      Points: 3 done, 3 remaining, 0 waived.

      """
    expect output_of("strike 2027-01-04T09:45:00-05:00 --reason 'leaned on'") == """
      Struck the zero at 2027-01-04T09:45:00-05:00 in monday (leaned on).
      Points: 5 done, 1 remaining, 0 waived.

      """
    expect output_of("strike 2027-01-04T08:09:00-05:00 --reason 'flow unsettled'") == """
      Struck the point at 2027-01-04T08:09:00-05:00 in monday (flow unsettled).
      Points: 5 done, 1 remaining, 0 waived.

      """
    expect output_of("load monday corrected.csv --replace") == """
      Shift monday has 13 readings.
      time                       configuration  speed  alpha  beta  not counted because
      2027-01-04T08:09:00-05:00  cruise            40      0     0  it was struck (flow unsettled)
      2027-01-04T08:11:00-05:00  cruise            40      4     0  it was struck (tape lifted)
      Points: 5 done, 1 remaining, 0 waived.

      """
    expect_refusal(
      "strike 2027-01-04T08:12:00-05:00 --reason 'tape lifted'",
      "there's no reading at 2027-01-04T08:12:00-05:00",
    )
    expect output_of("status") == """
      configuration  requested  done  remaining  waived
      cruise                 3     2          1       0
      takeoff                3     3          0       0
      landing                0     0          0       0
      gear-down              0     0          0       0
      total                  6     5          1       0
      Struck the point at 2027-01-04T08:09:00-05:00 in monday (flow unsettled).
      Struck the point at 2027-01-04T08:11:00-05:00 in monday (tape lifted).
      Struck the zero at 2027-01-04T09:45:00-05:00 in monday (leaned on).

      """
    expect output_of("strike 2027-01-04T08:00:00-05:00 --reason 'balance cold'") == """
      Struck the zero at 2027-01-04T08:00:00-05:00 in monday (balance cold).
      Reopened C1: measured 2027-01-04T08:15:00-05:00 in monday, but no zero before it.
      Reopened C3: measured 2027-01-04T08:13:00-05:00 in monday, but no zero before it.
      Points: 3 done, 3 remaining, 0 waived.

      """
    expect output_of("unstrike 2027-01-04T09:45:00-05:00") == """
      Reopened T1: measured 2027-01-04T09:39:00-05:00 in monday, but the lift zero drifted by 2.
      Reopened T2: measured 2027-01-04T09:54:00-05:00 in monday, but the lift zero drifted by -1.9.
      Points: 1 done, 5 remaining, 0 waived.

      """
  })
}

test "striking a reading again changes just the reason" with scenarios {
  with_bad_zero(() => {
    _ = output_of("misfit {all_monday} --reason loose")
    status = output_of("status")
    list = output_of("list")
    _ = output_of("strike 2027-01-04T08:11:00-05:00 --reason tape")
    line = "Struck the point at 2027-01-04T08:11:00-05:00 in monday (gust).\n"
    expect output_of("strike 2027-01-04T13:11:00Z --reason gust")
      == line + "Points: 3 done, 3 remaining, 0 waived.\n"
    expect output_of("status").ends_with("(loose).\n" + line)
    expect output_of("list").contains("08:11:00-05:00 in monday, but it was struck (gust)\n")

    expect output_of("unstrike 2027-01-04T14:11:00+01:00")
      == "Points: 4 done, 2 remaining, 0 waived.\n"
    expect (output_of("status"), output_of("list")) == (status, list)
  })
}

test "a strike belongs to its time, whichever reading has it" with scenarios {
  with_bad_zero(() => {
    time = "2027-01-04T08:11:00-05:00"
    _ = output_of("strike {time} --reason tape")
    write_file("empty.csv", log_header)
    _ = output_of("load monday empty.csv --replace")
    expect not output_of("status").contains("Struck")
    expect_refusal("strike {time} --reason gust", "there's no reading at {time}")

    write_file("other.csv", log_header + "2027-01-04T13:11:00Z,zero,landing,0,,,0,0\n")
    expect output_of("load other other.csv")
      == "Shift other has 1 reading.\nPoints: 0 done, 6 remaining, 0 waived.\n"
    expect output_of("status")
      .ends_with("Struck the zero at 2027-01-04T13:11:00Z in other (tape).\n")

    _ = output_of("load other empty.csv --replace")
    expect output_of("unstrike {time}") == "Points: 0 done, 6 remaining, 0 waived.\n"
    expect_refusal("unstrike {time}", "there's no strike at {time}")
    expect output_of("load monday monday.csv").ends_with("Points: 4 done, 2 remaining, 0 waived.\n")
  })
}

test "a strike needs a time with its offset, and a reason" with scenarios {
  with_bad_zero(() => {
    expect complaint_of("strike 2027-01-04T08:11:00 --reason tape").contains("with its offset")
    expect complaint_of("unstrike 08:11").contains("with its offset")
    expect complaint_of("strike 2027-01-04T08:11:00-05:00").contains("--reason is needed")
    expect complaint_of("strike 2027-01-04T08:11:00-05:00 --reason ' '").contains("not blank")
  })
}

const cruise_and_takeoff_points = """
  id,configuration,speed,alpha,beta
  C1,cruise,40,0,0
  C2,cruise,40,4,0
  T1,takeoff,40,0,0
  """

// The flaps are changed twice between C1's zeros, and once more at the end.
const rebuilt_csv = log_header + """
  2027-01-04T08:00:00-05:00,zero,cruise,0,,,0,0
  2027-01-04T08:09:00-05:00,point,cruise,40,0,0,,
  2027-01-04T09:30:00-05:00,zero,takeoff,0,,,0,0
  2027-01-04T10:40:00-05:00,zero,cruise,0,,,0,0
  2027-01-04T10:49:00-05:00,point,cruise,40,4,0,,
  2027-01-04T10:55:00-05:00,zero,cruise,0,,,0,0
  2027-01-04T12:00:00-05:00,zero,takeoff,0,,,3,0

  """

test "striking a zero doesn't hide that the model was rebuilt" with scenarios {
  with_campaign(cruise_and_takeoff_points, [("monday", rebuilt_csv)], () => {
    expect output_of("strike 2027-01-04T09:30:00-05:00 --reason 'balance cold'") == """
      Struck the zero at 2027-01-04T09:30:00-05:00 in monday (balance cold).
      Points: 1 done, 2 remaining, 0 waived.

      """
    expect output_of("list").contains("in monday, but the model changed between its zeros\n")
  })
}

test "a plan and a forecast start from the last reading, though it's struck" with scenarios {
  with_campaign(cruise_and_takeoff_points, [("monday", rebuilt_csv)], () => {
    _ = output_of("strike 2027-01-04T12:00:00-05:00 --reason 'leaned on'")
    _ = output_of("strike 2027-01-04T09:30:00-05:00 --reason 'balance cold'")
    expect output_of("plan --minutes 50") == """
      The model starts with takeoff, as it was at 2027-01-04T12:00:00-05:00.
      start  minutes  configuration  step
        0.0      5.0  takeoff        zero, wind off
        5.0      3.0  takeoff        set speed 40
        8.0      1.5  takeoff        measure T1: alpha 0, beta 0
        9.5      5.0  takeoff        zero, wind off
      This takes 14.5 of 50.0 minutes, with 0.0 in changeovers.
      Points: 1 planned, 1 left for later shifts.

      """
    expect output_of("forecast --booked 50,80") == """
      The model starts with takeoff, as it was at 2027-01-04T12:00:00-05:00.
      shift  minutes  used  points  configurations
          1     50.0  14.5       1  takeoff
          2     80.0  74.5       1  cruise
      priority  remaining  kept  left out
             1          2     2         0

      """
  })
}

const cruise_csv = log_header + """
  2027-01-04T08:00:00-05:00,zero,cruise,0,,,0,0
  2027-01-04T08:09:00-05:00,point,cruise,40,0,0,,
  2027-01-04T08:11:00-05:00,point,cruise,40,4,0,,
  2027-01-04T08:16:00-05:00,zero,cruise,0,,,0,0

  """

const takeoff_csv = log_header + """
  2027-01-04T09:30:00-05:00,zero,takeoff,0,,,0,0
  2027-01-04T09:39:00-05:00,point,takeoff,40,0,0,,
  2027-01-04T09:45:00-05:00,zero,takeoff,0,,,0,0
  2027-01-04T09:50:00-05:00,zero,takeoff,0,,,0,0

  """

test "correcting a log's clock says which strikes have lost their readings" with scenarios {
  shifts: List<(Str, [u8])> = [("monday", cruise_csv), ("later", takeoff_csv)]
  with_campaign(cruise_and_takeoff_points, shifts, () => {
    _ = output_of("strike 2027-01-04T08:11:00-05:00 --reason 'tape lifted'")
    _ = output_of("strike 2027-01-04T09:45:00-05:00 --reason 'leaned on'")
    write_file("corrected.csv", cruise_csv.replace("-05:00", "-04:00"))
    expect output_of("load monday corrected.csv --replace") == """
      Shift monday has 4 readings.
      No reading has the struck time 2027-01-04T13:11:00Z (tape lifted).
      Points: 3 done, 0 remaining, 0 waived.

      """
    expect output_of("status") == """
      configuration  requested  done  remaining  waived
      cruise                 2     2          0       0
      takeoff                1     1          0       0
      landing                0     0          0       0
      gear-down              0     0          0       0
      total                  3     3          0       0
      Struck the zero at 2027-01-04T09:45:00-05:00 in later (leaned on).
      No reading has the struck time 2027-01-04T13:11:00Z (tape lifted).

      """
  })
}

test "a strike with no reading comes between what a load wasted and reopened" with scenarios {
  log = cruise_csv.replace("08:11:00", "08:11:00.25")
  with_campaign(cruise_and_takeoff_points, [("monday", log)], () => {
    _ = output_of("strike 2027-01-04T08:11:00.25-05:00 --reason tape")
    write_file("corrected.csv", log_header + cruise_csv.lines()[2] + "\n")
    expect output_of("load monday corrected.csv --replace") == """
      Shift monday has 1 reading.
      time                       configuration  speed  alpha  beta  not counted because
      2027-01-04T08:09:00-05:00  cruise            40      0     0  no zero before it
      No reading has the struck time 2027-01-04T13:11:00.25Z (tape).
      Reopened C1: measured 2027-01-04T08:09:00-05:00 in monday, but no zero before it.
      Points: 0 done, 3 remaining, 0 waived.

      """
  })
}
