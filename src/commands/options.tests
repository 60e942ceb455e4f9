// Options that are missing, wrong or repeated.
import server/scenarios { read_file }
import ../main { all_monday, complaint_of, output_of, with_example_loaded }

test "a plan needs either its minutes or valid booked shifts" with scenarios {
  with_example_loaded(() => {
    expect complaint_of("plan").contains("--minutes or --booked is needed")
    expect complaint_of("plan --minutes 60 --booked 60").contains("can't be used together")
    for list in ["", " ", "60,", ",60", "60,,60", "60,x", "-1", "60,1.25", "1000000.1", "60 60"] {
      expect complaint_of("plan --booked '{list}'").contains("--booked must be minutes")
    }
  })
}

// Runs a command line that gives an option twice, which has to be refused and change nothing.
fn expect_repeat(option: Str, arguments: Str) {
  before = read_file("campaign.json")
  expect complaint_of(arguments).contains("{option} was given twice")
  expect read_file("campaign.json") == before
}

test "an option that's given twice is refused by its long name" with scenarios {
  with_example_loaded(() => {
    expect_repeat(
      "--part",
      "misfit --part flap-20 --part flap-0 --spare-others {all_monday} --reason 'wrong brackets'",
    )
    expect_repeat("--parts", "plan --minutes 100 --parts flap-0 --parts gear")
    expect_repeat("--campaign", "status -c other.json --campaign=campaign.json")
    expect_repeat("--campaign", "status --campaign other.json -c campaign.json")
    expect_repeat("--campaign", "-c campaign.json status -ccampaign.json")
  })
}

test "no option that takes a value can be repeated, even with the same one" with scenarios {
  commands: List<(Str, List<Str>)> = [
    (
      "misfit",
      ["--from 2025-03-03T13:00:00Z", "--to 2025-03-03T14:00:00Z", "--part gear", "--reason x"],
    ),
    ("strike 2025-03-03T08:09:00-05:00", ["--reason tape"]),
    ("waive G1", ["--reason optional"]),
    ("list", ["--only done", "--campaign campaign.json"]),
    ("plan", ["--minutes 60", "--fitted cruise"]),
    ("plan", ["--booked 60", "--parts gear"]),
    ("forecast", ["--booked 60", "--fitted cruise"]),
    ("forecast", ["--booked 60", "--parts gear"]),
  ]

  with_example_loaded(() => {
    for (command, options) in commands {
      once = "{command} {options.join(" ")}"
      for option in options { expect_repeat(option.cut(' ').0, "{once} {option}") }
      _ = output_of(once)
    }
  })
}

test "an option that takes no value may be given twice" with scenarios {
  with_example_loaded(() => {
    _ = output_of("load monday monday.csv --replace --replace")
    _ = output_of("misfit --spare-others --part gear --spare-others {all_monday} --reason loose")
  })
}
