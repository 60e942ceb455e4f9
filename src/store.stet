// The campaign's file. Each change replaces it whole, while other runs wait their turn.
import io
import ./campaign { Campaign }
import ./problem { Problem }
import ./progress
import ./report

pub type Unusable = missing | damaged(Text)

fn decode(saved: [u8]) -> Campaign {
  Campaign.decode(saved) catch e { fail Unusable.damaged(e.message) }
}

pub fn read(path: Path) -> Campaign {
  decode(io.read(path) catch io.Error { reason: :missing, .. } { fail Unusable.missing })
}

// Saves what `apply` makes of the campaign, or of `if_missing` if there's none yet. Returns what
// `apply` has to say, and then what became of the points.
pub fn change(
  path: Path,
  if_missing: Campaign? = none,
  apply: readonly fn(edit Campaign) -> Text fails Problem,
) -> Text {
  claim never uses files except [io.update]
  claim io.update.calls.size == 1

  var output = ""
  io.update(path, contents => {
    var campaign = if contents is some(saved) {
      decode(saved)
    } else {
      if_missing else fail Unusable.missing
    }

    before = progress.statuses(campaign)
    output = apply(edit campaign)
    campaign.check()  // A change that would leave the file unreadable is refused.
    output += report.change(campaign, before)
    campaign.encode()
  })

  output
}
