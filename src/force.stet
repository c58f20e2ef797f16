// Weights and lifts, as exact fractions of a kilogram.

// A lift is divided by a pressure, which is 2 to 10 halves of a bar, and a tug is half of a
// difference of lifts. Every such fraction is a whole number of 5040ths.
pub const kg = 5040

// A force in 5040ths of a kilogram, so `3 * kg` is three kilograms. The range is far beyond what
// the largest tank can lift, and only shows that sums of forces can't overflow.
pub type Force = Int where -1_000_000 * kg <= it <= 1_000_000 * kg

// How the player likes the sums to be written.
pub type Notation = fractions | decimals

const tenth = kg / 10

// Writes a force in kilograms, as a mixed number in its lowest terms, such as "-28 4/7", or as a
// decimal, such as "-28.5". Nothing is rounded, so what isn't in whole tenths stays a fraction.
pub fn text(force: Force, notation: Notation = :fractions) -> Text {
  sign = if force < 0 { "-" } else { "" }
  (whole, rest) = (force.abs() / kg, force.abs() % kg)
  if rest == 0 { return "{sign}{whole}" }
  if notation is :decimals and rest % tenth == 0 { return "{sign}{whole}.{rest / tenth}" }

  divisor = rest.gcd(kg)
  fraction = "{rest / divisor}/{kg / divisor}"
  if whole == 0 { "{sign}{fraction}" } else { "{sign}{whole} {fraction}" }
}

// The same, with a plus sign if the force is upward.
pub fn signed_text(force: Force, notation: Notation = :fractions) -> Text {
  if force > 0 { "+{text(force, notation)}" } else { text(force, notation) }
}
