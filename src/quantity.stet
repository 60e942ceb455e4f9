// The numbers and names that a campaign is made of. Numbers are exact decimals, so a reading that's
// exactly on a limit is always inside it.

pub type Number = Decimal(9)

// A speed, an angle or a balance reading, in the tunnel's own units. The range leaves room to
// subtract one from another.
pub type Value = Number where -1_000_000_000 <= it <= 1_000_000_000
pub type Limit = Number where 0 <= it <= 1_000_000_000

pub type Minutes = Decimal(1)

// The time that one job or one shift takes. The range leaves room to add them up.
pub type Span = Minutes where 0 <= it <= 1_000_000

pub fn duration_of(minutes: Minutes) -> Duration { 6s * minutes.units }

// A name or a reason, which is safe to print in a report.
pub type Label = Text where is_label(it), "must be one line of text, and not blank"

fn is_label(text: Str) -> Bool {
  not text.is_blank() and not text.chars.any(c => c.is_unsafe_to_print() or c is '\n' | '\t')
}

// The wind's speed, and the model's angles of pitch and yaw.
pub data Condition { speed: Value, alpha: Value, beta: Value }

pub fn show(number: Number) -> Text { number.text().without_trailing_zeros() }
