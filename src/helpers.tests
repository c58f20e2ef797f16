import ./force { kg }

// Reads a mixed number of kilograms, such as "-28 4/7", which has to be in its lowest terms.
pub fn read_force(written: Str) -> Int {
  var total = 0
  for word in written.trim_prefix("-").words() {
    (top, bottom) = word.cut('/')
    numerator = top.to_int() else panic("{top} isn't a number")
    denominator = (bottom else "1").to_int() else panic("{word} isn't a fraction")
    if numerator.gcd(denominator) != 1 or kg % denominator != 0 { panic("{word} isn't reduced") }
    total += numerator * (kg / denominator)
  }

  if written.starts_with("-") { -total } else { total }
}
