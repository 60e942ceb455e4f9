import ./samples { booking_of, request }

// Writes each visit as "configuration+changeover" and its points' ids, with a bar between shifts.
fn outline(schedule: Schedule) -> Text {
  shifts = schedule.plans.map(visits => visits.map(visit => {
    ids = visit.steps.filter_map(step => if step is :measure(point) { point.id } else { none })
    "{visit.configuration}+{visit.changeover.text().without_trailing_zeros()} {ids.join(" ")}"
  }))

  shifts.map(visits => visits.join(", ")).join(" | ")
}

fn three_points() -> List<Request> {
  [request("c"), request("t1", "takeoff"), request("t2", "takeoff", alpha: 4)]
}

test "each shift starts with the model and the points that the last one left" {
  schedule = booking_of([89, 14.5]).schedule(three_points())
  expect outline(schedule) == "cruise+0 c, takeoff+60 t1 | takeoff+0 t2"
  expect schedule.unmeasured == []
}

test "a shift that's too short for any point leaves the model as it was" {
  expect outline(booking_of([0, 89, 14.4, 14.5, 100]).schedule(three_points()))
    == " | cruise+0 c, takeoff+60 t1 |  | takeoff+0 t2 | "
}

test "points fit only if all of them are measured" {
  expect booking_of([90.5]).fits(three_points()) and booking_of([0]).fits([])
  expect not booking_of([90.4]).fits(three_points())
  expect booking_of([90.4]).schedule(three_points()).unmeasured.map(point => point.id) == ["t2"]

  // A changeover can't be spread over two shifts.
  expect not booking_of([70, 70, 70]).fits(three_points())
}

test "a repeated point is measured again in a later shift" {
  expect outline(booking_of([14.5, 14.5]).schedule([request("a"), request("b")]))
    == "cruise+0 a | cruise+0 b"
}
