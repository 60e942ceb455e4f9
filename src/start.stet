// Works out what's on the model as a shift starts, from what the user says or else from the log.
import ./campaign { Campaign }
import ./problem { problem }
import ./quantity { Label }
import ./reading { Reading }
import ./rules
import ./setup { Setup }

// The parts that are on the model, and the words for them.
pub data Start { parts: List<Label>, description: Text }

pub fn Start.of_configuration(name: Label, setup: Setup) -> Start {
  claim succeeds == setup.configurations.has(name)
  claim if succeeds { setup.configurations.get(name) == result.parts }

  setup.check_has(name)
  Start { parts: copy setup.parts_of(name), description: name }
}

pub fn Start.of_parts(list: Str, setup: Setup) -> Start {
  // The parts are just those in the list, each once, and the setup has them.
  claim if succeeds {
    every word in list.split(',') {
      word.is_blank() or any part in result.parts { part == word.trim() }
    }
  }

  claim if succeeds {
    every part in result.parts {
      setup.parts.has(part)
        and result.parts.count_of(part) == 1
        and any word in list.split(',') { part == word.trim() }
    }
  }

  var parts = List<Label>()
  for word in list.split(',') {
    if word.is_blank() { continue }
    part = Label.of(word.trim()) else fail problem("a part's name must be one line of text")
    setup.check_has_part(part)
    parts.push_unique(part)
  }

  Start { parts, description: if parts.is_empty() { "no parts" } else { parts.join(", ") } }
}

// The model was right at this reading, and no misfit has begun since.
spec fn is_still_built(reading: Reading, campaign: Campaign) -> Bool {
  campaign.setup.configurations.has(reading.configuration) and every misfit in campaign.misfits {
    misfit.is_withdrawn
      or misfit.to.at < reading.time.at
      or (misfit.from.at <= reading.time.at
        and not rules.applies_to(misfit, reading.configuration, campaign.setup))
  }
}

// A wrong guess would leave a changeover out of the plan, so this fails if there's any doubt.
pub fn Start.of_last_reading(campaign: Campaign) -> Start {
  claim succeeds == (campaign.log.last() is some(latest) and is_still_built(latest, campaign))
  claim if succeeds {
    campaign.log.last() is some(latest)
      and campaign.setup.configurations.get(latest.configuration) == result.parts
  }

  advice = "so say what's on the model with --fitted or --parts"
  last = campaign.log.last() else fail problem("there are no readings yet, {advice}")
  for misfit in campaign.misfits {
    // A later misfit of any part shows that the model has been worked on since.
    is_later = not misfit.is_withdrawn and misfit.from.at > last.time.at
    if is_later or misfit.touches(last.configuration, last.time.at, last.time.at, campaign.setup) {
      fail problem("there's no reading since a part was wrongly fitted, {advice}")
    }
  }

  start = Start.of_configuration(last.configuration, campaign.setup)
  Start { ..start, description: "{last.configuration}, as it was at {last.time}" }
}

pub fn Start.heading(self) -> Text { "The model starts with {@description}.\n" }
