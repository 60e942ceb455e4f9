import ./samples { monday_csv, refusal, sample_setup }

const header = "time,kind,configuration,speed,alpha,beta,lift,drag"

fn file_of(rows: [Str]) -> Text { "{header}\n{rows.join("\n")}\n" }
fn read(source: [u8]) -> Log { parse_shift(source, "night", sample_setup()) }
fn read_rows(rows: [Str]) -> Log { read(file_of(rows)) }

test "readings are put in order of time, even as the clocks go back" {
  log = read_rows([
    "2025-11-02T01:10:00-05:00,point,cruise,40,2,0,,",
    "2025-11-02T01:50:00-04:00,zero,cruise,0,,,0.1,-0.2",
  ])

  expect log.map(reading => "{reading.time}")
    == ["2025-11-02T01:50:00-04:00", "2025-11-02T01:10:00-05:00"]
  expect log[0].kind is :zero(zero) and zero.channels.get("drag") == -0.2
  expect log[1].kind == :point(Condition { speed: 40, alpha: 2, beta: 0 })
}

test "two readings at one moment are refused, however it's written" {
  expect refusal(() => read_rows([
    "2025-03-03T08:00:00-05:00,zero,cruise,0,,,0,0",
    "2025-03-03T13:00:00Z,point,cruise,40,0,0,,",
  ])).starts_with("two readings have the time")
}

test "a row has to have all that its kind needs" {
  expect refusal(() => read_rows(["2025-03-03T08:00:00,zero,cruise,0,,,0,0"]))
    .starts_with("line 2: time must")
  expect refusal(() => read_rows(["2025-03-03T08:00:00Z,zero,cruise,0,,,0,"]))
    .starts_with("line 2: drag must")
  expect refusal(() => read_rows(["2025-03-03T08:00:00Z,point,cruise,40,,0,,"]))
    .starts_with("line 2: alpha must")
  expect refusal(() => read_rows(["2025-03-03T08:00:00Z,tare,cruise,0,,,0,0"]))
    == "line 2: kind must be point or zero"
}

test "wherever a log is cut, it's refused or its readings are the first of the whole file's" {
  line_break = each("\n", "\r\n")
  source = monday_csv.replace("\n", line_break)
  whole = read(source)
  header_size = source.find_bytes(line_break) else panic("the log has lines")
  for size in header_size..=source.size {
    part = source[..size]
    if size == header_size or part.ends_with("\n") {
      row_count = max(part.count(byte => byte == '\n') - 1, 0)
      expect read(part) == whole[..row_count]
    } else {
      expect read(part) fails
      is_past_header = part.has('\n')
      expect refusal(() => read(part)).ends_with(cut_short) == is_past_header
    }
  }
}

test "only a log with no readings needs no line break" {
  expect refusal(() => read(header + each("", "\n  ", "\n,,,,,,,", ",\"two\nlines\"")))
    == "accepted"
  expect refusal(() => read("time,kind")) == "there's no column called configuration"
  expect refusal(() => read(file_of(["2025-03-03T08:00:00Z,zero,cruise,0,,,0,0"]) + "  "))
    == cut_short
}

test "a log that's cut inside a quoted cell or a character is refused" {
  start = "{header},note\n2025-03-03T08:00:00Z,zero,cruise,0,,,0,0,"
  expect refusal(() => read(start + "\"gear")).ends_with(cut_short)
  expect refusal(() => read(start + "\"gear\n")) != "accepted"
  expect refusal(() => read(concat([start, "é".bytes[..1]]))).ends_with(cut_short)
}
