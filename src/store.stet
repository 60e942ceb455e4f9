// The campaign's file. Each change replaces it whole, while other runs wait their turn.
import io
import ./campaign { Campaign }
import ./setup { Setup }

pub type Unusable = missing | damaged(Text)

fn decode(saved: [u8]) -> Campaign {
  Campaign.decode(saved) catch e { fail Unusable.damaged(e.message) }
}

// Starts a campaign with this setup, or gives it to the one that's there.
pub fn set_up(path: Path, setup: Setup) {
  io.update(path, contents => {
    saved = contents else return Campaign(setup).encode()
    var campaign = decode(saved)
    campaign.replace_setup(setup)
    campaign.encode()
  })
}
