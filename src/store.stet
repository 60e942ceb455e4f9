// The campaign's file. Each change replaces it whole, while other runs wait their turn.
import io
import ./campaign { Campaign }
import ./problem { Problem }
import ./setup { Setup }

pub type Unusable = missing | damaged(Text)

fn decode(saved: [u8]) -> Campaign {
  Campaign.decode(saved) catch e { fail Unusable.damaged(e.message) }
}

// Every save goes through here, so a change that would leave the file unreadable is refused.
fn encode(campaign: Campaign) -> List<u8> {
  campaign.check()
  campaign.encode()
}

// Starts a campaign with this setup, or gives it to the one that's there.
pub fn set_up(path: Path, setup: Setup) {
  io.update(path, contents => {
    saved = contents else return encode(Campaign(setup))
    var campaign = decode(saved)
    campaign.replace_setup(setup)
    encode(campaign)
  })
}

// Saves what `apply` makes of the campaign, and returns its report.
pub fn change(path: Path, apply: readonly fn(edit Campaign) -> Text fails Problem) -> Text {
  var report = ""
  io.update(path, contents => {
    var campaign = decode(contents else fail Unusable.missing)
    report = apply(edit campaign)
    encode(campaign)
  })

  report
}
