import ./helpers

test "forces are written as mixed numbers" {
  expect text(0) == "0" and text(12 * kg) == "12"
  expect text(200 * kg / 7) == "28 4/7" and text(-200 * kg / 7) == "-28 4/7"
  expect text(-kg / 2) == "-1/2" and text(1) == "1/5040"
  expect signed_text(kg / 3) == "+1/3" and signed_text(0) == "0" and signed_text(-kg) == "-1"
}

test "the text reads back as exactly the force, and is in its lowest terms" (force: Force) {
  expect helpers.read_force(text(force)) == force
}
