// What the plans for several shifts have to be, said plainly for the claims. None of this runs, and
// it calls none of the code that it judges.
import ./booking { Booking }
import ./campaign { Campaign }
import ./plan { Visit }
import ./plan_rules { model_after }
import ./quantity { Label, Span }
import ./request { Request }
import ./rules { remaining_points }
import ./setup { Setup }

pub spec fn times_in_shift(point: Request, visits: [Visit]) -> Int {
  claim result >= 0

  visits.sum(visit => visit.steps.count_of(:measure(point)))
}

pub spec fn times_measured(point: Request, plans: [List<Visit>]) -> Int {
  claim result >= 0

  plans.sum(visits => times_in_shift(point, visits))
}

// The points that these shifts haven't measured.
pub spec fn points_left(points: [Request], plans: [List<Visit>]) -> [Request] {
  points.filter(point => times_measured(point, plans) == 0)
}

// The parts that are on the model after these shifts.
pub spec fn model_left(plans: [List<Visit>], fitted: [Label], setup: Setup) -> [Label] {
  claim result == fitted or result.size <= Size.max_items()

  last = plans.last() else return fitted
  model_after(last, model_left(plans[..plans.size - 1], fitted, setup), setup)
}

pub spec fn is_among(chosen: [Request], points: [Request]) -> Bool {
  every point: Request { chosen.count_of(point) <= points.count_of(point) }
}

// The choice is made from just the points that remain, for these shifts and this model.
pub spec fn is_choice_for(
  points: [Request],
  booking: Booking,
  campaign: Campaign,
  fitted: [Label],
  shifts: [Span],
) -> Bool {
  points == remaining_points(campaign)
    and booking.shifts == shifts
    and booking.fitted == fitted
    and identical(booking.setup, campaign.setup)
}
