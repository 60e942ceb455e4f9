// What striking a reading does to the points, and what it can't do. None of this runs.
import ./campaign { Campaign }
import ./request { Request }
import ./rules { is_done, is_good_run, is_in_good_run, is_struck, satisfies }

spec fn has_same_setup_and_misfits(a: Campaign, b: Campaign) -> Bool {
  identical(a.setup, b.setup) and a.misfits == b.misfits
}

// `after` is `before` with one more time struck.
spec fn is_struck_from(after: Campaign, before: Campaign, time: Moment) -> Bool {
  has_same_setup_and_misfits(after, before)
    and identical(after.log, before.log)
    and every moment: Moment {
      after.strikes.has(moment) == (moment == time or before.strikes.has(moment))
    }
}

// Striking a point never reopens a request that another reading satisfies.
pub proof fn other_readings_still_count(
  before: Campaign,
  after: Campaign,
  struck: Int,
  other: Int,
  request: Request,
) {
  require 0 <= struck < before.log.size and before.log[struck].kind is :point(_)
  require is_struck_from(after, before, before.log[struck].time.at)
  require other != struck and satisfies(before, other, request)
  claim is_done(after, request)

  prove satisfies(after, other, request)
}

// `unmade` is the campaign as it would be had the strike at `time` not been made, and `after` is
// what `unstrike` leaves of `struck`.
pub proof fn unstriking_leaves_no_trace(
  unmade: Campaign,
  struck: Campaign,
  after: Campaign,
  time: Moment,
  request: Request,
) {
  require is_struck_from(struck, unmade, time) and not unmade.strikes.has(time)
  require is_struck_from(struck, after, time) and not after.strikes.has(time)
  claim is_done(after, request) == is_done(unmade, request)
}

// `without` lacks the struck reading at `gone`, and has the same strikes on the others.
spec fn is_deleted_from(without: Campaign, campaign: Campaign, gone: Int) -> Bool {
  0 <= gone < campaign.log.size
    and is_struck(campaign.log[gone], campaign)
    and has_same_setup_and_misfits(without, campaign)
    and identical(without.log, campaign.log[..gone] + campaign.log[gone + 1..])
    and every reading in without.log { is_struck(reading, without) == is_struck(reading, campaign) }
}

// The reading at `at` is of another configuration, between two that are of the request's.
spec fn interrupts(campaign: Campaign, at: Int, request: Request) -> Bool {
  0 < at < campaign.log.size - 1
    and campaign.log[at].configuration != request.configuration
    and campaign.log[at - 1].configuration == request.configuration
    and campaign.log[at + 1].configuration == request.configuration
}

// A point is done only if it would be had a struck reading never been taken. The reverse holds too,
// unless that reading shows that the model was rebuilt in the midst of the point's configuration.
pub proof fn struck_shows_only_the_model(
  campaign: Campaign,
  without: Campaign,
  gone: Int,
  request: Request,
) {
  require is_deleted_from(without, campaign, gone)
  claim if is_done(campaign, request) { is_done(without, request) }
  claim if is_done(without, request) {
    is_done(campaign, request) or interrupts(campaign, gone, request)
  }

  prove every at in 0..campaign.log.size {
    if satisfies(campaign, at, request) { satisfies(without, moved(at, gone), request) }
  } by {
    verdicts_agree(campaign, without, gone, moved(at, gone), request)
  }

  prove every at in 0..without.log.size {
    if satisfies(without, at, request) and not interrupts(campaign, gone, request) {
      satisfies(campaign, restored(at, gone), request)
    }
  } by {
    verdicts_agree(campaign, without, gone, at, request)
  }
}

// Where a reading is once the one at `gone` is deleted, and the reverse.
spec fn moved(at: Int, gone: Int) -> Int {
  if at < gone { at } else { at - 1 }
}

spec fn restored(at: Int, gone: Int) -> Int {
  if at < gone { at } else { at + 1 }
}

proof fn verdicts_agree(
  campaign: Campaign,
  without: Campaign,
  gone: Int,
  at: Int,
  request: Request,
) {
  require is_deleted_from(without, campaign, gone) and 0 <= at < without.log.size
  require without.log[at].configuration == request.configuration
  claim if is_in_good_run(campaign, restored(at, gone)) { is_in_good_run(without, at) }
  claim if is_in_good_run(without, at) and not interrupts(campaign, gone, request) {
    is_in_good_run(campaign, restored(at, gone))
  }

  prove every opening in 0..at {
    every closing in at..without.log.size {
      if is_good_run(without, opening, closing) and not interrupts(campaign, gone, request) {
        is_good_run(campaign, restored(opening, gone), restored(closing, gone))
      }
    }
  } by {
    runs_agree(campaign, without, gone, opening, closing)
  }

  prove every opening in 0..restored(at, gone) {
    every closing in restored(at, gone)..campaign.log.size {
      if is_good_run(campaign, opening, closing) {
        is_good_run(without, moved(opening, gone), moved(closing, gone))
      }
    }
  } by {
    // This is the same reasoning as above, in the other direction.
    runs_agree(campaign, without, gone, moved(opening, gone), moved(closing, gone))
  }
}

proof fn runs_agree(campaign: Campaign, without: Campaign, gone: Int, opening: Int, closing: Int) {
  require is_deleted_from(without, campaign, gone)
  claim is_good_run(campaign, restored(opening, gone), restored(closing, gone))
    == (is_good_run(without, opening, closing)
      and if opening < gone <= closing {
        campaign.log[gone].configuration == without.log[closing].configuration
      })
}
