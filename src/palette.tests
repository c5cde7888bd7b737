const scale = Scale.spanning(0.0, 44.0, 150.0)

test "the ends and the dew point have their own colors" {
  expect [0.0, 44.0, 150.0].map(wall => "{css(scale.shade(wall))}")
    == ["#1f4788", "#f6efdc", "#b3261e"]
}

test "a wall beyond either end takes that end's color" {
  narrow = Scale { cold: 43.9, dew_point: 44.0, hot: 44.1 }
  expect "{css(each(scale, narrow).shade(each(-0.1, -273.1)))}" == "#1f4788"
  expect "{css(each(scale, narrow).shade(each(150.1, 1e18)))}" == "#b3261e"
}

test "a scale reaches both sides of the dew point when the walls don't" {
  expect Scale.spanning(5.0, 44.0, 5.0) == Scale { cold: 5.0, dew_point: 44.0, hot: 64.0 }
  expect Scale.spanning(90.0, 44.0, 99.0) == Scale { cold: 24.0, dew_point: 44.0, hot: 99.0 }
}

test "a wall gets darker the further it is from the dew point" {
  for degrees in 0..150 {
    colder = scale.shade(F64(degrees)).g
    warmer = scale.shade(F64(degrees + 1)).g
    expect if degrees < 44 { colder < warmer } else { colder > warmer }
  }
}

test "a tinted wall is much darker than a bare one" {
  for degrees in 0..44 {
    bare = scale.shade(F64(degrees))
    expect tint(bare).g < bare.g / 2
  }
}

test "a wet wall is always bluer than the dew point's color, and a dry one never is" {
  for tenths in 0..=1500 {
    wall = F64(tenths) / 10.0
    color = scale.shade(wall)
    expect (color.b / color.r > pale.b / pale.r) == (wall < 44.0)
  }
}
