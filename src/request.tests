import ./samples { refusal, sample_setup }

const header = "id,configuration,speed,alpha,beta\n"

fn read(source: [u8]) -> RequestFile { parse(source, sample_setup()) }

test "columns are found by name, however a spreadsheet wrote them" {
  text = each(
    header + "P1,cruise,40,-2.5,0\n",
    "\u{feff}note, beta ,alpha,speed,configuration,id\r\n\"a, b\",0,-2.50,4e1, cruise ,P1\r\n,,,,,\r\n",
    "id;configuration;speed;alpha;beta\nP1;cruise;40;-2,5;0",
    "id;configuration;speed;alpha;beta;a, b, c, d, e, f, g\nP1;cruise;40;-2,5;0;x\n",
    header + "P1,cruise,40.00000000000001,-2.4999999999999996,1e-17\n",
  )

  condition = Condition { speed: 40, alpha: -2.5, beta: 0 }
  points: List<Request> = [Request { id: "P1", configuration: "cruise", condition }]
  expect read(text) == RequestFile { points, priorities: Map() }
}

test "other columns may share a name, but one that's needed may not" {
  text = "id,configuration,speed,unit,alpha,unit,beta,unit\nP1,cruise,40,m/s,0,deg,0,deg\n"
  expect refusal(() => read(text)) == "accepted"
  expect refusal(() => read("id,configuration,speed,alpha,beta, alpha\nP1,cruise,40,0,0,5\n"))
    == "two columns are called alpha"
}

test "a bad row is refused by its line" {
  expect refusal(() => read(header + "P1,cruise,40,0,0\nP2,cruse,40,0,0"))
    == "line 3: the setup has no configuration called cruse"
  expect refusal(() => read(header + " ,cruise,40,0,0"))
    == "line 2: id must be one line of text, and not blank"
  expect refusal(() => read(header + "P1,cruise,40,0")).contains("line 2")
  expect refusal(() => read(header + "P1,cruise,40,5,0,0"))
    == "line 2: it has a different number of cells than the header"
  expect refusal(() => read("id,configuration,speed,alpha\n")) == "there's no column called beta"
  expect refusal(() => read([0xff])) == "it isn't UTF-8 text"
}

test "only a number is taken for one" {
  cell = each("", "fast", "NaN", "inf", "1e300", "1000000001")
  expect refusal(() => read("{header}P1,cruise,{cell},0,0"))
    == "line 2: speed must be a number within a billion of 0, but is \"{cell}\""
}

const priority_header = "id,configuration,speed,alpha,beta,priority\n"

// Returns a file that has point P1 once for each of these priorities.
fn file_with(cells: [Str]) -> Text {
  priority_header + cells.map(cell => "P1,cruise,40,0,0,{cell}\n").join("")
}

fn priority_from(cells: [Str]) -> Priority? { read(file_with(cells)).priorities.get("P1") }

test "a priority is a whole number from 1 to 9, or blank" {
  for number in 1..=9 { expect priority_from([" {number} "]) == number }
  expect priority_from([each("", "  ")]) is none
  cell = each("0", "10", "-1", "1.5", "2.0", "high", "1 2", "99999999999999999999")
  expect refusal(() => read(file_with([cell])))
    == "line 2: priority must be a whole number from 1 to 9, but is \"{cell}\""
}

test "a point can't be given two priorities, and a blank isn't one" {
  expect refusal(() => read(file_with(["1", "", "3"])))
    == "line 4: point P1 is given priority 3, but also 1"
  expect priority_from(["2", "2"]) == 2
  expect priority_from(["2", ""]) == 2 and priority_from(["", "2"]) == 2
  expect refusal(() => read("id,priority,configuration,speed,alpha,beta,priority\n"))
    == "two columns are called priority"
}
