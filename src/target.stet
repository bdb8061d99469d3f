// What a jar should weigh.

// The scales read to a tenth of a gram. Every weight is exact, so the books always add up.
pub type Grams = Decimal(1)

pub const min_label: Grams = 50
pub const max_upper: Grams = 10_000

// Only the machine's running totals, counts and numbers grow without limit. The totals would run
// out first, at 9 × 10^17 g, which is about 2,000 years of the largest jars at the top speed.
pub fn total_is_too_large() -> never { panic("a running total is too large") }

pub fn add_to_total(edit total: Grams, weight: Grams) {
  total = total.checked_add(weight) else total_is_too_large()
}

pub data Target {
  label: Grams,  // what's printed on the jar, and the least that may be released
  aim: Grams,    // what the machine tries for
  upper: Grams,  // the most that may be released
} where min_label <= label <= aim <= upper <= max_upper

// Returns none if the weights are out of order, or outside the machine's range.
pub fn Target.from_weights(label: Grams, aim: Grams, upper: Grams) -> Target? {
  if min_label <= label <= aim <= upper <= max_upper { Target { label, aim, upper } } else { none }
}

expect Target.from_weights(50, 50, 50) is not none
expect Target.from_weights(50, 505, 10_000) is not none
expect Target.from_weights(49.9, 50, 60) is none
expect Target.from_weights(500, 499.9, 520) is none
expect Target.from_weights(500, 520.1, 520) is none
expect Target.from_weights(500, 505, 10_000.1) is none
