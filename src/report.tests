test "heights are exact to the millimeter" {
  expect [0, 1, 1600, 10_000, 12_345].map(meters) == ["0 m", "0.001 m", "1.6 m", "10 m", "12.345 m"]
}

test "temperatures have one decimal, and zero has no sign" {
  expect [43.46, 200.0, -5.3, -0.04].map(celsius) == ["43.5 °C", "200.0 °C", "-5.3 °C", "0.0 °C"]
}
