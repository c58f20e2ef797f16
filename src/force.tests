import ./helpers

test "forces are written as mixed numbers" {
  expect text(0) == "0" and text(12 * kg) == "12"
  expect text(200 * kg / 7) == "28 4/7" and text(-200 * kg / 7) == "-28 4/7"
  expect text(-kg / 2) == "-1/2" and text(1) == "1/5040"
  expect signed_text(kg / 3) == "+1/3" and signed_text(0) == "0" and signed_text(-kg) == "-1"
}

test "the text reads back as exactly the force, and is in its lowest terms" (force: Force) {
  expect helpers.read_force(text(force)) == force
}

test "a decimal has one figure after its point, and a whole number has no point" {
  expect text(65 * kg / 2, :decimals) == "32.5" and text(202 * kg / 5, :decimals) == "40.4"
  expect text(-kg / 2, :decimals) == "-0.5" and signed_text(kg / 10, :decimals) == "+0.1"
  expect signed_text(2 * kg, :decimals) == "+2" and signed_text(0, :decimals) == "0"
}

test "what one figure can't hold stays a fraction" {
  expect text(100 * kg / 3, :decimals) == "33 1/3" and text(-45 * kg / 4, :decimals) == "-11 1/4"
  expect signed_text(kg / 90, :decimals) == "+1/90"
}

fn expect_exact_decimal(force: Force) {
  written = text(force, :decimals)
  if 10 * force % kg == 0 and force % kg != 0 {
    expect helpers.read_decimal(written) == force
  } else {
    expect written == text(force) and helpers.read_force(written) == force
  }
}

test "with decimals, every part of a kilogram reads back exactly" {
  for force in -2 * kg..=2 * kg { expect_exact_decimal(force) }
}

test "with decimals, a force of any size reads back exactly" (force: Force) {
  expect_exact_decimal(force)
  expect_exact_decimal(force - force % (kg / 10))
}
