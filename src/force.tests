test "forces are written as mixed numbers" {
  expect text(0) == "0" and text(12 * kg) == "12"
  expect text(200 * kg / 7) == "28 4/7" and text(-200 * kg / 7) == "-28 4/7"
  expect text(-kg / 2) == "-1/2" and text(1) == "1/5040"
  expect signed_text(kg / 3) == "+1/3" and signed_text(0) == "0" and signed_text(-kg) == "-1"
}

test "the text reads back as exactly the force, and is in its lowest terms" (force: Force) {
  written = text(force)
  var total = 0
  for word in written.trim_prefix("-").words() {
    (top, bottom) = word.cut('/')
    numerator = top.to_int() else panic("{top} isn't a number")
    denominator = (bottom else "1").to_int() else panic("{word} isn't a fraction")
    expect numerator.gcd(denominator) == 1 and kg % denominator == 0
    total += numerator * (kg / denominator)
  }

  expect force == if written.starts_with("-") { -total } else { total }
}
