// Commands of several kinds in turn, as a user would run them.
import server/scenarios { write_file }
import ../main { expect_refusal, output_of, with_campaign, with_files }

const readme: [u8] = embed "../../README.md"
const example_files = embed "../../example/"

// An example is an indented command, and then all that it prints, unless none of that is shown.
test "the examples in README.md run as shown" with scenarios {
  text = readme.utf8() else panic("the README is text")
  examples = text.split_text("\n    $ tunnel ").list()[1..]
  expect not examples.is_empty()
  with_files(() => {
    for (name, contents) in example_files { write_file("example/{name}", contents) }
    for example in examples {
      lines = example.cut_text("\n\n").0.lines()
      printed = output_of(lines[0])
      shown = lines[1..].map(line => line.trim_prefix("    "))
      expect shown.is_empty() or printed.lines() == shown
    }
  })
}

const points = """
  id,configuration,speed,alpha,beta
  C1,cruise,40,0,0
  C2,cruise,40,4,0
  T1,takeoff,40,0,0
  L1,landing,40,0,0
  """

// This is as a spreadsheet in French would write it. The cruise points and their zeros are exactly
// on their limits, and two other zeros are just past one.
const borderline_csv = """
  time;kind;configuration;speed;alpha;beta;lift;drag
  2027-01-05T08:00:00-05:00;zero;cruise;0;;;0,1;0
  2027-01-05T08:09:00-05:00;point;cruise;40,5;0,1;0;;
  2027-01-05T08:11:00-05:00;zero;cruise;0,31;;;4;0
  2027-01-05T08:13:00-05:00;point;cruise;39,5;3,9;0;;
  2027-01-05T08:20:00-05:00;zero;cruise;0,3;;;0,6;0,2
  2027-01-05T09:30:00-05:00;zero;takeoff;0;;;5,1;0
  2027-01-05T09:39:00-05:00;point;takeoff;40;0;0;;
  2027-01-05T09:45:00-05:00;zero;takeoff;0;;;5;0
  2027-01-05T09:54:00-05:00;point;takeoff;40;0;0;;

  """

test "borderline points are done, waived, spoiled and restored" with scenarios {
  with_campaign(points, [], () => {
    write_file("tuesday.csv", borderline_csv)
    expect output_of("load tuesday tuesday.csv") == """
      Shift tuesday has 9 readings.
      The zero at 2027-01-05T08:11:00-05:00 is ignored, since the wind was on.
      time                       configuration  speed  alpha  beta  not counted because
      2027-01-05T09:39:00-05:00  takeoff           40      0     0  the lift zero read 5.1
      2027-01-05T09:54:00-05:00  takeoff           40      0     0  no zero after it
      Points: 2 done, 2 remaining, 0 waived.

      """
    expect output_of("waive C2 L1 --reason optional") == "Points: 2 done, 1 remaining, 1 waived.\n"

    // The misfit begins at the very moment of cruise's last zero.
    period = "--from 2027-01-05T08:20:00-05:00 --to 2027-01-05T10:00:00-05:00"
    expect output_of("misfit {period} --reason 'sting loose'") == """
      Misfit 1: the model was wrong from 2027-01-05T08:20:00-05:00 to 2027-01-05T10:00:00-05:00, for 5 readings (sting loose).
      Reopened C1: measured 2027-01-05T08:09:00-05:00 in tuesday, but a part was wrongly fitted (sting loose).
      C2 is no longer done, but is waived.
      Points: 0 done, 2 remaining, 2 waived.

      """
    expect output_of("list --only waived") == """
      id  configuration  speed  alpha  beta  state   note
      C2  cruise            40      4     0  waived  optional
      L1  landing           40      0     0  waived  optional

      """
    expect_refusal(
      "forecast --booked 480",
      "there's no reading since a part was wrongly fitted, "
        + "so say what's on the model with --fitted or --parts",
    )
    expect output_of("plan --minutes 59.4 --parts gear") == """
      The model starts with gear.
      No point fits in 59.4 minutes. The shortest useful shift is 59.5.

      """

    expect output_of("withdraw 1")
      == "Misfit 1 is withdrawn.\nPoints: 2 done, 1 remaining, 1 waived.\n"
    expect output_of("unwaive C2 L1")
      == "Reopened L1: not measured within tolerance.\nPoints: 2 done, 2 remaining, 0 waived.\n"
  })
}
