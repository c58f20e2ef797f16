test "pressure grows by half a bar every 5 m" {
  expect pressure_text(0) == "1" and pressure_text(5) == "1½" and pressure_text(40) == "5"
}

test "a pressure can be written as a decimal" {
  written = List.filled_by(9, steps => pressure_text(5 * steps, :decimals))
  expect written.join(" ") == "1 1.5 2 2.5 3 3.5 4 4.5 5"
}

test "the same air lifts more, the higher it gets" {
  expect lift(100, 40) == 20 * kg and lift(100, 10) == 50 * kg and lift(100, 0) == 100 * kg
  expect force.text(lift(100, 25)) == "28 4/7" and force.text(lift(100, 35)) == "22 2/9"
}

test "any spare lift raises a chest, and each 10 kg more adds a step" {
  expect depth_after(20, 30, 0) == 20
  expect depth_after(20, 30, 1) == 15 and depth_after(20, 30, 10 * kg) == 15
  expect depth_after(20, 30, 10 * kg + 1) == 10
  expect depth_after(20, 30, 500 * kg) == 0
}

test "a chest hangs until it's 10 kg short, and sinks no further than the seabed" {
  expect depth_after(20, 30, -10 * kg + 1) == 20
  expect depth_after(20, 30, -10 * kg) == 25
  expect depth_after(20, 30, -500 * kg) == 30
}
