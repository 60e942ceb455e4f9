test "a time reads back as it's printed, so a saved campaign can always be read" {
  text = each(
    "2025-03-03T08:15:00-03:30",
    "2025-03-03 08:15:00.123456789Z",
    "2016-12-31T23:59:60Z",
    "0000-01-01T00:00:00-23:59",
    "9999-12-31T23:59:59+23:59",
  )

  parsed = LogTime.parse(text) else panic("these are all times")
  expect LogTime.parse("{parsed}") == parsed
}
