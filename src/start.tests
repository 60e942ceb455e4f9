import ./misfit { Misfit }
import ./problem { Problem }
import ./samples { minute, point, zero }

test "the model starts as it was at the last reading, whatever is struck" {
  var campaign = samples.campaign_of([], [zero(), point("landing"), zero("takeoff")])
  _ = campaign.strike(minute(20), "leaned on")
  description = "takeoff, as it was at {minute(20)}"
  expect Start.of_last_reading(campaign).description == description

  // A struck reading also shows that the model was put right, unless it was taken too soon.
  misfit = Misfit { from: minute(12), to: minute(15), part: none, reason: "loose" }
  _ = campaign.record_misfit(misfit)
  for at in [0, 10] { _ = campaign.strike(minute(at), "leaned on") }
  expect Start.of_last_reading(campaign).description == description

  _ = campaign.record_misfit(Misfit { ..misfit, to: minute(20) })
  expect Start.of_last_reading(campaign) fails Problem { message }
    and message.starts_with("there's no reading since a part was wrongly fitted")
}
