import ./log_time { LogTime }
import ./quantity { Condition, Value }
import ./reading { Reading }
import ./samples { campaign_of, minute, point, refusal, zero }

test "a campaign reads back exactly as it was saved" (
  condition: Condition,
  lift: Value,
  name: Label,
  priority: Priority,
  spares_others: Bool,
  is_withdrawn: Bool,
) {
  var campaign = campaign_of(
    [Request { id: name, configuration: "cruise", condition, priority }],
    [zero(lift: lift), point("cruise", condition.speed, condition.alpha, condition.beta)],
  )

  to = LogTime.parse("2025-03-03T08:00:00.123456-03:30") else panic("that's a time")
  _ = campaign.record_misfit(Misfit {
    from: minute(0),
    to,
    part: "gear",
    spares_others,
    reason: name,
    is_withdrawn,
  })

  campaign.waive([name], name)
  _ = campaign.strike(minute(10), name)
  expect Campaign.decode(campaign.encode()) == campaign
}

test "a strike at any time that a log can have reads back, and can be taken back" {
  text = each(
    "1969-03-03T08:00:00.000001-03:30",
    "2016-12-31T23:59:60Z",
    "0000-01-01T00:00:00Z",
    "9999-12-31T23:59:59.999999999Z",
  )

  time = LogTime.parse(text) else panic("these are all times")
  var unstruck = campaign_of([], [])
  unstruck.load_shift("day", [Reading { ..point(), time }], false)
  var struck = copy unstruck
  expect struck.strike(time, "tape") == 0

  var saved = Campaign.decode(struck.encode())
  expect saved == struck
  saved.unstrike(time)
  expect saved == unstruck
}

// The proofs take these for granted, so a file that was edited by hand mustn't get past them.
test "a saved campaign whose facts contradict each other is refused" {
  var campaign =
    campaign_of([samples.request("A"), samples.request("B")], [zero(), point("landing")])
  _ = campaign.record_misfit(Misfit {
    from: minute(30),
    to: minute(40),
    part: "gear",
    spares_others: true,
    reason: "bent",
  })

  (from, to, complaint) = each(
    (`"id":"B"`, `"id":"A"`, "point A is requested twice"),
    (`"priority":1`, `"priority":0`, "priority"),
    ("T00:10:00Z", "T00:00:00Z", "log"),
    ("T00:00:00Z", "T00:20:00Z", "log"),
    ("T00:40:00Z", "T00:29:00Z", "a misfit can't end before it starts"),
    (`"configuration":"landing"`, `"configuration":"x"`, "no configuration called x"),
    (`"part":"gear"`, `"part":"x"`, "no part called x"),
    (`"part":"gear",`, "", "a misfit needs a part to spare the others"),
    (`"cruise":["flap-0"]`, `"cruise":["flap-20"]`, "have the same parts"),
    (`"cruise":["flap-0"]`, `"cruise":["flap-0","flap-0"]`, "lists flap-0 twice"),
    (`"between_zeros":45`, `"between_zeros":4`, "between_zeros leaves no time"),
    (`"between_zeros":45`, `"zeros_apart":14`, "zeros_apart leaves no time"),
  )

  saved = campaign.encode()
  expect saved.contains(from)
  expect refusal(() => Campaign.decode(saved.replace(from, to))).contains(complaint)
}
