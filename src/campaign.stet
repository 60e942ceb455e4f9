// All that's remembered about a campaign. It holds only facts, and which points are done is worked
// out from them each time, so that it can't go stale.
import json { Json }
import ./problem { problem }
import ./setup { Setup }

pub type Campaign { pub readonly setup: Setup }

Campaign is Json { is_saved = true }

pub fn Campaign.new(take setup: Setup) -> Campaign { Campaign { setup } }

pub fn Campaign.decode(saved: [u8]) -> Campaign {
  campaign = json.decode_saved<Campaign>(saved) catch e { fail problem("{e}") }
  campaign.check()
  campaign
}

pub fn Campaign.encode(self) -> List<u8> { (json.encode(self) + "\n").into_bytes() }

// Fails if the facts contradict each other.
fn Campaign.check(self) { @setup.check() }

pub fn Campaign.replace_setup(edit self, take setup: Setup) { @setup = setup }
