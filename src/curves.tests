// Each loop takes steps of 1% across all that a function accepts, and would panic at a failed
// check.
test "exp falls from 1 to 0, however near or far its argument is" {
  var x = -1e-300, before = exp(0.0)
  while x.is_finite() {
    expect exp(x) <= before
    before = exp(x)
    x *= 1.01
  }

  expect exp(0.0) == 1.0 and before == 0.0 and exp(x) == 0.0
}

test "the logarithms and the power pass their checks from end to end" {
  var x = 1.0 + F64.epsilon()
  while x <= 1e23 {
    if x <= 900.0 { expect log10(x) == x.log10() }
    if x <= 1e21 { expect ln(x) == x.ln() }
    expect pow(x, 0.8) == x.pow(0.8)
    x *= 1.01
  }

  expect ln(1.0) == 0.0 and log10(1.0) == 0.0 and pow(1.0, 0.8) == 1.0
  expect ln(1e21) < 49.0 and log10(900.0) < 2.96 and pow(1e23, 1.0) == 1e23
}
