// These tests run the real main on a simulated machine. Those of --stretch, --scale and --out are
// in stretch_option.tests, scale_option.tests and out_option.tests.
import server/scenarios { CommandResult, read_file, run_command }
import ./command {
  clay, coldest, expect_refused, hottest, most, options_for, picture_checksum, saved_picture,
}
import ./drawn { elements }
import ./model
import ./samples { Sample }

pub fn with_tool(scene: fn()) { scenarios.run(main, autostart: false, scene) }

// How the options make a flue.

test "the rest of a flue is one more stretch, which stands outside" {
  options = Options {
    height: 8,
    diameter: 150,
    liner: :clay,
    insulation: 25,
    stretch: ["1.5,125,steel,0,20"],
    outside: 0,
    gas: 200,
    moisture: 20,
    scale: none,
    out: none,
  }

  expect options.flue().stretches == [
    samples.stretch(1500, 125, :steel, 0, :indoors(20)),
    samples.stretch(8000, 150, :clay, 25, :outside),
  ]
}

// What's printed.

test "a wet flue prints its onset and its band" with scenarios {
  with_tool(() => {
    expect run_command(clay) == CommandResult {
      stdout: """
        Flue: 8 m high, 150 mm bore, clay liner in brick, no insulation
        Fire: 2 kg of wood an hour at 20% moisture, 0.0 °C outside
        Gas: 200.0 °C at the stove, 49.9 °C at the top
        Coldest wall: 14.3 °C
        Dew point: 43.5 °C
        Condensation onset: 1.6 m (cell 17 of 80)
        Wet band: 1.6 m to 8 m

        """,
    }

    expect read_file("flue.svg") is some(svg) and svg.contains(">Creosote forms<")
  })
}

test "a dry flue prints none" with scenarios {
  with_tool(() => {
    printed = run_command("{clay} --liner pumice --insulation 50").stdout
    expect printed.contains("pumice liner in brick, 50 mm of insulation\n")
    expect printed.ends_with("Condensation onset: none\n")
  })
}

test "a band ends with the short top cell" with scenarios {
  with_tool(() => {
    expect run_command("{clay} --height 7.001 --cell 500") == CommandResult {
      stdout: """
        Flue: 7.001 m high, 150 mm bore, clay liner in brick, no insulation
        Fire: 2 kg of wood an hour at 20% moisture, 0.0 °C outside
        Gas: 200.0 °C at the stove, 59.3 °C at the top
        Coldest wall: 17.1 °C
        Dew point: 43.5 °C
        Condensation onset: 1.5 m (cell 4 of 15)
        Wet band: 1.5 m to 7.001 m

        """,
    }

    expect picture_checksum() == 0x7df87cbe
  })
}

test "a cell that's taller than the flue is cut down to it" with scenarios {
  with_tool(() => {
    expect run_command("{clay} --cell 9000") == CommandResult {
      stdout: """
        Flue: 8 m high, 150 mm bore, clay liner in brick, no insulation
        Fire: 2 kg of wood an hour at 20% moisture, 0.0 °C outside
        Gas: 200.0 °C at the stove, 49.9 °C at the top
        Coldest wall: 14.3 °C
        Dew point: 43.5 °C
        Condensation onset: 0 m (cell 1 of 1)
        Wet band: 0 m to 8 m

        """,
    }

    expect picture_checksum() == 0x62b03ef9
  })
}

test "gas that's as cold as the outside wets the whole flue" with scenarios {
  with_tool(() => {
    expect run_command("{clay} --outside -5.3 --gas -5.3") == CommandResult {
      stdout: """
        Flue: 8 m high, 150 mm bore, clay liner in brick, no insulation
        Fire: 2 kg of wood an hour at 20% moisture, -5.3 °C outside
        Gas: -5.3 °C at the stove, -5.3 °C at the top
        Coldest wall: -5.3 °C
        Dew point: 43.5 °C
        Condensation onset: 0 m (cell 1 of 80)
        Wet band: 0 m to 8 m

        """,
    }

    expect picture_checksum() == 0x65afac53
  })
}

test "the second line names the fire, which can decide the answer" with scenarios {
  (change, rate, onset) = each(("", "2", "none\n"), ("--burn-rate 1", "1", "5.4 m ("))
  with_tool(() => {
    printed = run_command("{clay} --liner steel --insulation 25 {change}").stdout
    expect printed.contains("onset: {onset}")
    expect printed.lines()[1] == "Fire: {rate} kg of wood an hour at 20% moisture, 0.0 °C outside"
  })
}

test "the fire keeps its decimals, and a frost its sign" with scenarios {
  change = "--liner steel --insulation 25 --outside -5.5 --moisture 17.5 --burn-rate 1.25"
  with_tool(() => {
    expect run_command("{clay} {change}") == CommandResult {
      stdout: """
        Flue: 8 m high, 150 mm bore, freestanding steel, 25 mm of insulation
        Fire: 1.25 kg of wood an hour at 17.5% moisture, -5.5 °C outside
        Gas: 200.0 °C at the stove, 57.4 °C at the top
        Coldest wall: 32.8 °C
        Dew point: 42.7 °C
        Condensation onset: 6.4 m (cell 65 of 80)
        Wet band: 6.4 m to 8 m

        """,
    }
  })
}

test "the command prints what a plain model does" (sample: Sample) with scenarios {
  house = sample.house()
  with_tool(() => {
    expect run_command(options_for(house)) == CommandResult { stdout: model.answer(house) }
    expect read_file("flue.svg") == picture.draw(house.section())
  })
}

// What moves the onset.

test "bare steel is wet even with hot gas" with scenarios {
  change = "--liner steel --gas 500"
  with_tool(() => {
    expect run_command("{clay} {change}") == CommandResult {
      stdout: """
        Flue: 8 m high, 150 mm bore, freestanding steel, no insulation
        Fire: 2 kg of wood an hour at 20% moisture, 0.0 °C outside
        Gas: 500.0 °C at the stove, 94.9 °C at the top
        Coldest wall: 14.0 °C
        Dew point: 43.5 °C
        Condensation onset: 2.5 m (cell 26 of 80)
        Wet band: 2.5 m to 8 m

        """,
    }
  })
}

test "a taller flue is wet from the same height" with scenarios {
  with_tool(() => {
    expect run_command("{clay} --height 10.1") == CommandResult {
      stdout: """
        Flue: 10.1 m high, 150 mm bore, clay liner in brick, no insulation
        Fire: 2 kg of wood an hour at 20% moisture, 0.0 °C outside
        Gas: 200.0 °C at the stove, 34.7 °C at the top
        Coldest wall: 10.0 °C
        Dew point: 43.5 °C
        Condensation onset: 1.6 m (cell 17 of 101)
        Wet band: 1.6 m to 10.1 m

        """,
    }
  })
}

// By hand, the wall meets the dew point at 1,490 mm in the narrower bore.
test "the bore and the liner each move the onset" with scenarios {
  (change, onset) = each(("--diameter 100", "1.4 m"), ("--liner pumice", "4.9 m"))
  with_tool(() => {
    expect run_command("{clay} {change}").stdout.contains("onset: {onset} (")
  })
}

// README.md warns of this, since 4.4 pounds is 2 kg.
test "a wet flue looks dry if its fire is given in pounds" with scenarios {
  with_tool(() => {
    expect run_command("{clay} --liner pumice") == CommandResult {
      stdout: """
        Flue: 8 m high, 150 mm bore, pumice liner in brick, no insulation
        Fire: 2 kg of wood an hour at 20% moisture, 0.0 °C outside
        Gas: 200.0 °C at the stove, 66.0 °C at the top
        Coldest wall: 28.4 °C
        Dew point: 43.5 °C
        Condensation onset: 4.9 m (cell 50 of 80)
        Wet band: 4.9 m to 8 m

        """,
    }

    expect picture_checksum() == 0x99f90be8
    expect run_command("{clay} --liner pumice --burn-rate 4.4").stdout.ends_with("onset: none\n")
  })
}

test "a frost, wet wood or a smoldering fire each bring the onset down" with scenarios {
  (change, onset) =
    each(("--outside -20", "0 m"), ("--moisture 40", "0.5 m"), ("--burn-rate 1", "0.8 m"))

  with_tool(() => {
    expect run_command("{clay} {change}").stdout.contains("onset: {onset} (")
  })
}

// Which values are accepted, and which are refused.

test "the tallest flue, the narrowest bore and the driest wood are accepted" with scenarios {
  change = "--height 100 --diameter 50 --moisture 1"
  with_tool(() => {
    expect run_command("{clay} {change}") == CommandResult {
      stdout: """
        Flue: 100 m high, 50 mm bore, clay liner in brick, no insulation
        Fire: 2 kg of wood an hour at 1% moisture, 0.0 °C outside
        Gas: 200.0 °C at the stove, 0.0 °C at the top
        Coldest wall: 0.0 °C
        Dew point: 38.0 °C
        Condensation onset: 6.8 m (cell 69 of 1000)
        Wet band: 6.8 m to 100 m

        """,
    }
  })
}

test "the ends of every option's range get an answer, in any combination" with scenarios {
  sizes = each("--height 0.001 --cell 1", "--height 100 --cell {most}")
  wall =
    "--diameter {each("50", most)} --insulation {each("0", most)} --liner {each("steel", "pumice")}"
  fire = "--moisture {each("1", "99.9")} --burn-rate {each("0.01", "92233720368547758.07")}"
  (outside, gas) = each((coldest, coldest), (coldest, hottest), (hottest, hottest))
  with_tool(() => {
    ran = run_command("{sizes} {wall} {fire} --outside {outside} --gas {gas}")
    svg = saved_picture()
    expect ran.exit_code == 0 and ran.stdout.contains("Condensation onset: ")
    expect ["NaN", "Infinity"].all(word => not ran.stdout.contains(word) and not svg.contains(word))
    if gas == coldest { expect ran.stdout.contains("onset: 0 m (cell 1 of 1)") }
    if outside == hottest { expect ran.stdout.ends_with("onset: none\n") }
  })
}

test "an impossible value, or a likely slip in units, is refused" with scenarios {
  height = "--height: has to be above 0 m and at most 100 m"
  bore = "--diameter: has to be at least 50 mm"
  moisture = "--moisture: has to be at least 1% and below 100%"
  (change, message) = each(
    ("--height -8", height),
    ("--height 0", height),
    ("--height 100.001", height),
    ("--height 8000", height),  // This is in millimeters.
    ("--height 8.0001", "--height has to be a number with at most 3 decimal places"),
    ("--diameter 0", bore),
    ("--diameter 6", bore),  // This is in inches.
    ("--diameter 49", bore),
    ("--moisture -1", moisture),
    ("--moisture 0.2", moisture),  // This is a fraction.
    ("--moisture 0.9", moisture),
    ("--moisture 100", moisture),
    ("--cell 0", "--cell: has to be at least 1 mm"),
    ("--insulation -1", "--insulation: can't be less than 0 mm"),
    ("--outside -273.2", "--outside: can't be below absolute zero"),
    ("--gas -0.1", "--gas can't be colder than --outside"),
    ("--burn-rate 0", "--burn-rate: has to be above 0 kg/h"),
  )

  with_tool(() => expect_refused("{clay} {change}", message))
}

// The warnings that the flue can be wetter than we say.

test "a dry flue's headline says that it's dry only once it's warm" with scenarios {
  with_tool(() => {
    expect run_command("{clay} --insulation 50") == CommandResult {
      stdout: """
        Flue: 8 m high, 150 mm bore, clay liner in brick, 50 mm of insulation
        Fire: 2 kg of wood an hour at 20% moisture, 0.0 °C outside
        Gas: 200.0 °C at the stove, 115.0 °C at the top
        Coldest wall: 82.3 °C
        Dew point: 43.5 °C
        Condensation onset: none

        """,
    }

    expect elements(saved_picture(), "text")[0].text
      == "No condensation in a steady fire, once the flue is warm"
  })
}

test "the picture of a dry flue warns that a turned-down stove is wetter" with scenarios {
  with_tool(() => {
    expect run_command("{clay} --insulation 25").stdout.ends_with("onset: none\n")
    expect elements(saved_picture(), "text").any(text => text.text.contains("stove is turned down"))
  })
}

test "the help says that the answer is for a flue that has warmed through" with scenarios {
  with_tool(() => {
    expect run_command("--help").stdout.contains("holds only once the flue has warmed through")
  })
}
