// A period in which the model wasn't built as the log says.
import json { Json }
import ./log_time { LogTime }
import ./quantity { Label }
import ./setup { Setup }

pub data Misfit {
  from: LogTime,
  to: LogTime,
  part: Label?,
  spares_others: Bool = false,  // The configurations that don't have the part were built rightly.
  reason: Label,
  is_withdrawn: Bool = false,
}
  where from.at <= to.at, "a misfit can't end before it starts",
    part is not none or not spares_others, "a misfit needs a part to spare the others"

pub Misfit is Json {
  version = 2

  fn upgrade(take old: MisfitV1) -> Misfit {
    Misfit {
      from: old.from,
      to: old.to,
      part: old.part,
      spares_others: old.part is not none,
      reason: old.reason,
      is_withdrawn: old.is_withdrawn,
    }
  }
}

// In campaigns that were saved with these, naming a part spared the configurations without it.
data MisfitV1 {
  from: LogTime,
  to: LogTime,
  part: Label?,
  reason: Label,
  is_withdrawn: Bool = false,
} where from.at <= to.at, "a misfit can't end before it starts"

pub MisfitV1 is Json

// Says whether the configuration was wrong at any time from `start` to `end`, including both.
pub fn Misfit.touches(
  self,
  configuration: Label,
  start: Moment,
  end: Moment,
  setup: Setup,
) -> Bool {
  if @is_withdrawn or end < @from.at or @to.at < start { return false }
  not @spares_others or (@part is some(part) and setup.parts_of(configuration).has(part))
}
