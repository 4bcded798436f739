// The exact numbers that are read and printed. Positions are in whatever unit the stage file uses
// for a motor, such as millimeters or degrees, and times are in seconds.

pub type Billionths = Decimal(9)

// What a file may contain. A million units, in billionths, is still exact in the planner's floats.
pub type Number = Billionths where -1_000_000 <= it <= 1_000_000

pub type Position = Billionths

// Its three extra places keep a slow row from drifting off its points.
pub type Velocity = Decimal(12)

pub type Seconds = Decimal(9)

// About 31 years, which leaves room to add a few times together in nanoseconds.
pub const longest_run: Seconds = 1_000_000_000

pub const billion = 1_000_000_000

// A velocity's units times a time's units, divided by this, are a position's units.
pub const trillion = 1_000_000_000_000

// Whether no whole number is nearer to the fraction than `value` is.
pub spec fn is_nearest(value: Int, numerator: Int, denominator: Int) -> Bool {
  -denominator <= 2 * (value * denominator - numerator) <= denominator
}

// Whether it's also the even one, if two are as near. Only one value can be.
pub spec fn is_rounded(value: Int, numerator: Int, denominator: Int) -> Bool {
  is_nearest(value, numerator, denominator)
    and (value % 2 == 0 or -denominator < 2 * (value * denominator - numerator) < denominator)
}

// Divides, and rounds to the nearest whole number.
pub fn nearest(numerator: i128, denominator: i128) -> i128 {
  require denominator >= 1
  claim is_rounded(result, numerator, denominator)

  numerator.div_round(denominator, :half_even) else never
}

pub fn plain<D: Decimal>(number: D) -> Text { number.text().without_trailing_zeros() }

// Writes a count of billionths that may be too large for a Position.
pub fn billionths_text(count: i128) -> Text {
  sign = if count < 0 { "-" } else { "" }
  fraction = Int(count.abs() % billion).zero_pad(9)
  "{sign}{count.abs() / billion}.{fraction}".without_trailing_zeros()
}

expect billionths_text(-250_000_000) == "-0.25"
expect billionths_text(i128(billion) * billion * 100) == "100000000000"
