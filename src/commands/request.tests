// Requesting points, and giving them priorities.
import server/scenarios { read_file, write_file }
import ../main {
  expect_refusal, output_of, priority_header, with_example_requested, with_priorities,
}
import ../samples { points_csv }

test "a list of points can grow, but no point in it can change" with scenarios {
  with_example_requested(() => {
    write_file("more.csv", concat([points_csv, "C5,cruise,80,0,0\n"]))
    expect output_of("request more.csv").starts_with("Added 1 point.\n")
    write_file("more.csv", concat([points_csv, "C6,cruise,90,0,0\nC5,cruise,85,0,0\n"]))
    expect_refusal("request more.csv", "there's already a different point called C5")
    write_file("more.csv", "id\n")
    expect_refusal("request more.csv", "more.csv: there's no column called configuration")
  })
}

test "a known point keeps its priority until it's given another" with scenarios {
  with_priorities(() => {
    counts = "Points: 1 done, 11 remaining, 1 waived.\n"
    saved = read_file("campaign.json")
    expect output_of("request points.csv") == "Added 0 points.\n{counts}"
    write_file("more.csv", priority_header + "C2,cruise,40,4,0,\n")
    expect output_of("request more.csv") == "Added 0 points.\n{counts}"
    write_file("more.csv", "id,configuration,speed,alpha,beta\nC2,cruise,40,4,0\n")
    expect output_of("request more.csv") == "Added 0 points.\n{counts}"
    expect read_file("campaign.json") == saved

    write_file("more.csv", priority_header + "C2,cruise,40,4,0,1\nC2,cruise,40,4,0,1\n")
    expect output_of("request more.csv")
      == "Added 0 points.\nChanged the priority of 1 point.\n{counts}"
  })
}

test "a file with a mistake changes no priority" with scenarios {
  with_priorities(() => {
    write_file("bad.csv", priority_header + "C1,cruise,40,0,0,2\nC9,cruise,40,12,0,10\n")
    expect_refusal(
      "request bad.csv",
      "bad.csv: line 3: priority must be a whole number from 1 to 9, but is \"10\"",
    )

    write_file("bad.csv", priority_header + "C1,cruise,40,0,0,2\nC2,cruise,40,5,0,1\n")
    expect_refusal("request bad.csv", "there's already a different point called C2")
  })
}

test "a file whose priorities are headed Priority is refused" with scenarios {
  with_example_requested(() => {
    write_file("more.csv", "id,configuration,speed,alpha,beta,Priority\nL9,landing,40,0,0,3\n")
    expect_refusal("request more.csv", "more.csv: the heading Priority has to be written priority")
  })
}
