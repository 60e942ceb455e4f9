// Commands that run at once, crash, meet a failing disk or read a damaged file.
import server/scenarios {
  check_all_or_nothing, check_concurrent, read_file, run_command, write_file,
}
import ../main { output_of, priority_header, with_example_loaded }
import ../samples { monday_csv, setup_json_with }

// Every command that saves, and one that reads.
table Use  | arguments: Str {
  setup    | "setup tight.json"
  request  | "request more.csv"
  load     | "load tuesday tuesday.csv"
  misfit   | "misfit --from 2025-03-03T13:00:00Z --to 2025-03-03T14:00:00Z --reason loose"
  withdraw | "withdraw 1"
  strike   | "strike 2025-03-03T08:09:00-05:00 --reason tape"
  unstrike | "unstrike 2025-03-03T08:11:00-05:00"
  waive    | "waive G1 L3 --reason buffet"
  unwaive  | "unwaive G2"
  plan     | "plan --minutes 480"
}

// Runs a test where each Use has something to do.
fn with_every_use_ready(scene: fn()) {
  with_example_loaded(() => {
    write_file("tight.json", setup_json_with(`"drift": 0.5`, `"drift": 0.1`))
    write_file("more.csv", priority_header + "C5,cruise,80,0,0,\nG1,gear-down,40,0,0,2\n")
    write_file("tuesday.csv", monday_csv.replace("03-03", "03-04").replace("1.3,", "0.5,"))
    _ = output_of("misfit --from 2025-03-03T14:35:00Z --to 2025-03-03T14:40:00Z --reason bent")
    _ = output_of("strike 2025-03-03T08:11:00-05:00 --reason gust")
    _ = output_of("waive G2 --reason optional")
    scene()
  })
}

test "two commands at once act as if one ran after the other" (first: Use, second: Use)
    with scenarios {
  set_time_limit(120s)
  with_every_use_ready(() => check_concurrent(first.arguments, second.arguments, reads: [
    "status", "list",
  ]))
}

test "whatever fails, the campaign is the old one or the new one" (use: Use) with scenarios {
  set_time_limit(120s)
  with_every_use_ready(() => check_all_or_nothing(use.arguments, reads: ["status", "list"]))
}

test "a damaged file is read or refused, and never crashes a command" (position: u16, byte: u8?)
    with scenarios {
  (name, command) = each(
    ("campaign.json", "plan --minutes 480"),
    ("setup.json", "setup setup.json"),
    ("points.csv", "request points.csv"),
    ("monday.csv", "load monday monday.csv --replace"),
  )

  with_example_loaded(() => {
    var contents = (read_file(name) else panic("the test has that file")).into_bytes()
    at = Int(position) % contents.size
    if byte is some(new_byte) { contents[at] = new_byte } else { contents.truncate(at) }
    write_file(name, contents)
    expect run_command(command).exit_code <= 2
    if name != "campaign.json" { _ = output_of("plan --minutes 480 --parts ''") }
  })
}
