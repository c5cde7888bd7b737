// These tests run the real main on a simulated machine.
import server/scenarios { CommandResult, read_file, run_command, write_file }
import ./model
import ./samples { House, Sample }

fn with_tool(scene: fn()) { scenarios.run(main, autostart: false, scene) }

// An option that's repeated takes its last value, so a test can add to these to change one.
const clay =
  "--height 8 --diameter 150 --liner clay --insulation 0 --outside 0 --gas 200 --moisture 20"

test "a wet flue prints its onset and its band" with scenarios {
  with_tool(() => {
    expect run_command(clay) == CommandResult {
      stdout: """
        Flue: 8 m high, 150 mm bore, clay liner in brick, no insulation
        Fire: 2 kg of wood an hour at 20% moisture, 0.0 °C outside
        Gas: 200.0 °C at the stove, 49.9 °C at the top
        Coldest wall: 14.3 °C
        Dew point: 43.5 °C
        Condensation onset: 1.6 m (cell 17 of 80)
        Wet band: 1.6 m to 8 m

        """,
    }

    expect read_file("flue.svg") is some(svg) and svg.contains(">Creosote forms<")
  })
}

test "the tallest flue, the narrowest bore and the driest wood are accepted" with scenarios {
  change = "--height 100 --diameter 50 --moisture 1"
  with_tool(() => {
    expect run_command("{clay} {change}") == CommandResult {
      stdout: """
        Flue: 100 m high, 50 mm bore, clay liner in brick, no insulation
        Fire: 2 kg of wood an hour at 1% moisture, 0.0 °C outside
        Gas: 200.0 °C at the stove, 0.0 °C at the top
        Coldest wall: 0.0 °C
        Dew point: 38.0 °C
        Condensation onset: 6.8 m (cell 69 of 1000)
        Wet band: 6.8 m to 100 m

        """,
    }
  })
}

test "the fire keeps its decimals, and a frost its sign" with scenarios {
  change = "--liner steel --insulation 25 --outside -5.5 --moisture 17.5 --burn-rate 1.25"
  with_tool(() => {
    expect run_command("{clay} {change}") == CommandResult {
      stdout: """
        Flue: 8 m high, 150 mm bore, freestanding steel, 25 mm of insulation
        Fire: 1.25 kg of wood an hour at 17.5% moisture, -5.5 °C outside
        Gas: 200.0 °C at the stove, 57.4 °C at the top
        Coldest wall: 32.8 °C
        Dew point: 42.7 °C
        Condensation onset: 6.4 m (cell 65 of 80)
        Wet band: 6.4 m to 8 m

        """,
    }
  })
}

test "bare steel is wet even with hot gas" with scenarios {
  change = "--liner steel --gas 500"
  with_tool(() => {
    expect run_command("{clay} {change}") == CommandResult {
      stdout: """
        Flue: 8 m high, 150 mm bore, freestanding steel, no insulation
        Fire: 2 kg of wood an hour at 20% moisture, 0.0 °C outside
        Gas: 500.0 °C at the stove, 94.9 °C at the top
        Coldest wall: 14.0 °C
        Dew point: 43.5 °C
        Condensation onset: 2.5 m (cell 26 of 80)
        Wet band: 2.5 m to 8 m

        """,
    }
  })
}

test "the second line names the fire, which can decide the answer" with scenarios {
  (change, rate, onset) = each(("", "2", "none\n"), ("--burn-rate 1", "1", "5.4 m ("))
  with_tool(() => {
    printed = run_command("{clay} --liner steel --insulation 25 {change}").stdout
    expect printed.contains("onset: {onset}")
    expect printed.lines()[1] == "Fire: {rate} kg of wood an hour at 20% moisture, 0.0 °C outside"
  })
}

test "a dry flue prints none" with scenarios {
  with_tool(() => {
    printed = run_command("{clay} --liner pumice --insulation 50").stdout
    expect printed.contains("pumice liner in brick, 50 mm of insulation\n")
    expect printed.ends_with("Condensation onset: none\n")
  })
}

test "a band ends with the short top cell" with scenarios {
  with_tool(() => {
    printed = run_command("{clay} --height 7.001 --cell 500").stdout
    expect printed.ends_with("onset: 1.5 m (cell 4 of 15)\nWet band: 1.5 m to 7.001 m\n")
  })
}

// By hand, the wall meets the dew point at 1,490 mm in the narrower bore.
test "the bore and the liner each move the onset" with scenarios {
  (change, onset) = each(("--diameter 100", "1.4 m"), ("--liner pumice", "4.9 m"))
  with_tool(() => {
    expect run_command("{clay} {change}").stdout.contains("onset: {onset} (")
  })
}

test "a frost, wet wood or a smoldering fire each bring the onset down" with scenarios {
  (change, onset) =
    each(("--outside -20", "0 m"), ("--moisture 40", "0.5 m"), ("--burn-rate 1", "0.8 m"))

  with_tool(() => {
    expect run_command("{clay} {change}").stdout.contains("onset: {onset} (")
  })
}

fn options_for(house: House) -> Text {
  [
    "--height {Meters.units(house.height)} --diameter {house.diameter} --liner {house.liner.name}",
    "--insulation {house.insulation} --outside {house.outside} --gas {house.outside + house.rise}",
    "--moisture {house.moisture} --burn-rate {house.burn_rate} --cell {house.cell_height}",
  ].join(" ")
}

test "the command prints what a plain model does" (sample: Sample) with scenarios {
  house = sample.house()
  with_tool(() => {
    expect run_command(options_for(house)) == CommandResult { stdout: model.answer(house) }
    expect read_file("flue.svg") == picture.draw(house.section())
  })
}

const most = "9223372036854775807"

test "the ends of every option's range get an answer, in any combination" with scenarios {
  sizes = each("--height 0.001 --cell 1", "--height 100 --cell {most}")
  wall =
    "--diameter {each("50", most)} --insulation {each("0", most)} --liner {each("steel", "pumice")}"
  fire = "--moisture {each("1", "99.9")} --burn-rate {each("0.01", "92233720368547758.07")}"
  (coldest, hottest) = ("-273.1", "922337203685477580.7")
  (outside, gas) = each((coldest, coldest), (coldest, hottest), (hottest, hottest))
  with_tool(() => {
    ran = run_command("{sizes} {wall} {fire} --outside {outside} --gas {gas}")
    svg = read_file("flue.svg") else panic("no picture was saved")
    expect ran.exit_code == 0 and ran.stdout.contains("Condensation onset: ")
    expect ["NaN", "Infinity"].all(word => not ran.stdout.contains(word) and not svg.contains(word))
    if gas == coldest { expect ran.stdout.contains("onset: 0 m (cell 1 of 1)") }
    if outside == hottest { expect ran.stdout.ends_with("onset: none\n") }
  })
}

test "an impossible value is refused" with scenarios {
  (change, message) = each(
    ("--height 0", "--height: has to be above 0 m and at most 100 m"),
    ("--height -8", "--height: has to be above 0 m and at most 100 m"),
    ("--height 8.0001", "--height has to be a number with at most 3 decimal places"),
    ("--diameter 0", "--diameter: has to be at least 50 mm"),
    ("--cell 0", "--cell: has to be at least 1 mm"),
    ("--insulation -1", "--insulation: can't be less than 0 mm"),
    ("--outside -273.2", "--outside: can't be below absolute zero"),
    ("--gas -0.1", "--gas can't be colder than --outside"),
    ("--moisture 100", "--moisture: has to be at least 1% and below 100%"),
    ("--moisture -1", "--moisture: has to be at least 1% and below 100%"),
    ("--burn-rate 0", "--burn-rate: has to be above 0 kg/h"),
  )

  with_tool(() => {
    expect run_command("{clay} {change}")
      == CommandResult { exit_code: 2, stderr: "flue: {message} (see --help)\n" }
  })
}

test "a slip in units is refused, and the old picture is left alone" with scenarios {
  bore = "has to be at least 50 mm"
  moisture = "has to be at least 1% and below 100%"
  height = "has to be above 0 m and at most 100 m"
  (option, value, message) = each(
    ("--diameter", "6", bore),
    ("--diameter", "49", bore),
    ("--moisture", "0.2", moisture),
    ("--moisture", "0.9", moisture),
    ("--height", "8000", height),
    ("--height", "100.001", height),
  )

  with_tool(() => {
    write_file("flue.svg", "the old picture")
    expect run_command("{clay} {option} {value}")
      == CommandResult { exit_code: 2, stderr: "flue: {option}: {message} (see --help)\n" }
    expect read_file("flue.svg") == "the old picture"
  })
}

test "the picture goes to flue.svg, or where --out says" with scenarios {
  with_tool(() => {
    expect run_command("{clay} --out smith.svg").exit_code == 0
    expect read_file("smith.svg") is some(svg) and svg.contains("starts 1.6 m above the stove")
    expect read_file("flue.svg") is none
    expect run_command(clay).exit_code == 0
    expect read_file("flue.svg") == read_file("smith.svg")
  })
}

test "a new picture replaces the old one, unless the options are refused" with scenarios {
  with_tool(() => {
    expect run_command("{clay} --insulation 50").stdout.ends_with("onset: none\n")
    dry = read_file("flue.svg")
    expect dry is some(svg) and svg.contains("No condensation")
    expect run_command("{clay} --cell 0").exit_code == 2 and read_file("flue.svg") == dry
    expect run_command(clay).exit_code == 0
    expect read_file("flue.svg") is some(svg) and not svg.contains("No condensation")
  })
}

test "a picture that can't be saved is an error" with scenarios {
  with_tool(() => {
    expect run_command("{clay} --out missing/a.svg") == CommandResult {
      exit_code: 1,
      stderr: "flue: couldn't save the picture: \"missing/a.svg\": no such file or folder\n",
    }
  })
}
