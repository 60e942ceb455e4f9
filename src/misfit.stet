// A period in which the model wasn't built as the log says.
import ./log_time { LogTime }
import ./quantity { Label }
import ./setup { Setup }

// With a part, it's only about the configurations that have that part.
pub data Misfit {
  from: LogTime,
  to: LogTime,
  part: Label?,
  reason: Label,
  is_withdrawn: Bool = false,
} where from.at <= to.at, "a misfit can't end before it starts"

// Says whether the configuration was wrong at any time from `start` to `end`, including both.
pub fn Misfit.touches(
  self,
  configuration: Label,
  start: Moment,
  end: Moment,
  setup: Setup,
) -> Bool {
  if @is_withdrawn or end < @from.at or @to.at < start { return false }
  @part is not some(part) or setup.parts_of(configuration).has(part)
}
