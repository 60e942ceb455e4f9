import ./samples { refusal, sample_setup, setup_json_with, setup_json_with_zeros_apart }

fn parse_with(from: Str, to: Str) -> Setup { parse(setup_json_with(from, to)) }

test "the sample is read exactly" {
  setup = sample_setup()
  expect setup.tolerance == Tolerance { speed: 0.5, alpha: 0.1, beta: 0.1 }
  expect setup.channels.get("drag") == Channel { drift: 0.2, offset: none }
  expect setup.minutes == Timing { zero: 5, speed: 3, point: 1.5, between_zeros: 45 }
}

test "a misspelled or negative limit is refused" {
  expect refusal(() => parse_with("offset", "ofset")).contains("ofset")
  expect refusal(() => parse_with(`"drift": 0.2`, `"drift": -0.2`)).contains("drift")
  expect refusal(() => parse_with(`"cruise"`, `"cru\nise"`)).contains("one line")
}

test "a setup that contradicts itself is refused" {
  expect refusal(() => parse_with(`["flap-0"]`, `["slat"]`))
    == "configuration cruise has an unknown part, slat"
  expect refusal(() => parse_with(`["flap-0"]`, `["gear", "gear"]`))
    == "configuration cruise lists gear twice"
  expect refusal(() => parse_with(`["flap-0"]`, `["gear", "flap-20"]`))
    == "configurations cruise and landing have the same parts"
  expect refusal(() => parse_with(`"drag"`, `"speed"`)) == "a channel can't be called speed"
  expect refusal(() => parse_with(`"gear"`, `"a,b"`)) == "part a,b can't have a comma in its name"
  expect refusal(() => parse_with("45", "4.4"))
    == "between_zeros leaves no time to set a speed and measure a point"
  expect refusal(() => parse_with("45", "4.5")) == "accepted"
  expect Setup { ..sample_setup(), channels: Map() }.check() fails
}

test "zeros_apart has to allow the shortest run" {
  expect parse(setup_json_with_zeros_apart("14.5")).minutes.most_zeros_apart() == 14.5
  expect parse(setup_json_with_zeros_apart("14.4")) fails
}

test "without zeros_apart, the limit is 720 minutes or the shortest run" {
  expect sample_setup().minutes.most_zeros_apart() == 720
  expect parse(setup_json_with(`"zero": 5`, `"zero": 1000000`)).minutes.most_zeros_apart()
    == 2_000_004.5
}

test "the table of changeovers has the time for each pair of builds" (choices: List<[Bool; 3]>) {
  setup = sample_setup()
  names = setup.parts.keys()
  builds = choices.map(has => names.filter(name => names.find(name) is some(at) and has[at]))
  expect setup.changeovers(builds)
    == builds.map(from => builds.map(to => setup.changeover(from, to)))
}
