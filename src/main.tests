// These tests run the real main on a simulated machine.
import server/scenarios { CommandResult, read_file, run_command, write_file }
import ./cells { Meters }
import ./command {
  clay, clay_in_house, clay_in_house_answer, coldest, expect_refused, hottest, most, options_for,
  saved_picture, stretches,
}
import ./drawn { elements, group }
import ./model
import ./samples { Reaches, Sample, Stretched }

fn with_tool(scene: fn()) { scenarios.run(main, autostart: false, scene) }

test "a wet flue prints its onset and its band" with scenarios {
  with_tool(() => {
    expect run_command(clay) == CommandResult {
      stdout: """
        Flue: 8 m high, 150 mm bore, clay liner in brick, no insulation
        Fire: 2 kg of wood an hour at 20% moisture, 0.0 °C outside
        Gas: 200.0 °C at the stove, 49.9 °C at the top
        Coldest wall: 14.3 °C
        Dew point: 43.5 °C
        Condensation onset: 1.6 m (cell 17 of 80)
        Wet band: 1.6 m to 8 m

        """,
    }

    expect read_file("flue.svg") is some(svg) and svg.contains(">Creosote forms<")
  })
}

test "the tallest flue, the narrowest bore and the driest wood are accepted" with scenarios {
  change = "--height 100 --diameter 50 --moisture 1"
  with_tool(() => {
    expect run_command("{clay} {change}") == CommandResult {
      stdout: """
        Flue: 100 m high, 50 mm bore, clay liner in brick, no insulation
        Fire: 2 kg of wood an hour at 1% moisture, 0.0 °C outside
        Gas: 200.0 °C at the stove, 0.0 °C at the top
        Coldest wall: 0.0 °C
        Dew point: 38.0 °C
        Condensation onset: 6.8 m (cell 69 of 1000)
        Wet band: 6.8 m to 100 m

        """,
    }
  })
}

test "the fire keeps its decimals, and a frost its sign" with scenarios {
  change = "--liner steel --insulation 25 --outside -5.5 --moisture 17.5 --burn-rate 1.25"
  with_tool(() => {
    expect run_command("{clay} {change}") == CommandResult {
      stdout: """
        Flue: 8 m high, 150 mm bore, freestanding steel, 25 mm of insulation
        Fire: 1.25 kg of wood an hour at 17.5% moisture, -5.5 °C outside
        Gas: 200.0 °C at the stove, 57.4 °C at the top
        Coldest wall: 32.8 °C
        Dew point: 42.7 °C
        Condensation onset: 6.4 m (cell 65 of 80)
        Wet band: 6.4 m to 8 m

        """,
    }
  })
}

test "bare steel is wet even with hot gas" with scenarios {
  change = "--liner steel --gas 500"
  with_tool(() => {
    expect run_command("{clay} {change}") == CommandResult {
      stdout: """
        Flue: 8 m high, 150 mm bore, freestanding steel, no insulation
        Fire: 2 kg of wood an hour at 20% moisture, 0.0 °C outside
        Gas: 500.0 °C at the stove, 94.9 °C at the top
        Coldest wall: 14.0 °C
        Dew point: 43.5 °C
        Condensation onset: 2.5 m (cell 26 of 80)
        Wet band: 2.5 m to 8 m

        """,
    }
  })
}

test "the second line names the fire, which can decide the answer" with scenarios {
  (change, rate, onset) = each(("", "2", "none\n"), ("--burn-rate 1", "1", "5.4 m ("))
  with_tool(() => {
    printed = run_command("{clay} --liner steel --insulation 25 {change}").stdout
    expect printed.contains("onset: {onset}")
    expect printed.lines()[1] == "Fire: {rate} kg of wood an hour at 20% moisture, 0.0 °C outside"
  })
}

test "a dry flue prints none" with scenarios {
  with_tool(() => {
    printed = run_command("{clay} --liner pumice --insulation 50").stdout
    expect printed.contains("pumice liner in brick, 50 mm of insulation\n")
    expect printed.ends_with("Condensation onset: none\n")
  })
}

test "a band ends with the short top cell" with scenarios {
  with_tool(() => {
    printed = run_command("{clay} --height 7.001 --cell 500").stdout
    expect printed.ends_with("onset: 1.5 m (cell 4 of 15)\nWet band: 1.5 m to 7.001 m\n")
  })
}

test "a taller flue is wet from the same height" with scenarios {
  with_tool(() => {
    expect run_command("{clay} --height 10.1") == CommandResult {
      stdout: """
        Flue: 10.1 m high, 150 mm bore, clay liner in brick, no insulation
        Fire: 2 kg of wood an hour at 20% moisture, 0.0 °C outside
        Gas: 200.0 °C at the stove, 34.7 °C at the top
        Coldest wall: 10.0 °C
        Dew point: 43.5 °C
        Condensation onset: 1.6 m (cell 17 of 101)
        Wet band: 1.6 m to 10.1 m

        """,
    }
  })
}

// By hand, the wall meets the dew point at 1,490 mm in the narrower bore.
test "the bore and the liner each move the onset" with scenarios {
  (change, onset) = each(("--diameter 100", "1.4 m"), ("--liner pumice", "4.9 m"))
  with_tool(() => {
    expect run_command("{clay} {change}").stdout.contains("onset: {onset} (")
  })
}

test "a frost, wet wood or a smoldering fire each bring the onset down" with scenarios {
  (change, onset) =
    each(("--outside -20", "0 m"), ("--moisture 40", "0.5 m"), ("--burn-rate 1", "0.8 m"))

  with_tool(() => {
    expect run_command("{clay} {change}").stdout.contains("onset: {onset} (")
  })
}

test "the command prints what a plain model does" (sample: Sample) with scenarios {
  house = sample.house()
  with_tool(() => {
    expect run_command(options_for(house)) == CommandResult { stdout: model.answer(house) }
    expect read_file("flue.svg") == picture.draw(house.section())
  })
}

test "the ends of every option's range get an answer, in any combination" with scenarios {
  sizes = each("--height 0.001 --cell 1", "--height 100 --cell {most}")
  wall =
    "--diameter {each("50", most)} --insulation {each("0", most)} --liner {each("steel", "pumice")}"
  fire = "--moisture {each("1", "99.9")} --burn-rate {each("0.01", "92233720368547758.07")}"
  (outside, gas) = each((coldest, coldest), (coldest, hottest), (hottest, hottest))
  with_tool(() => {
    ran = run_command("{sizes} {wall} {fire} --outside {outside} --gas {gas}")
    svg = saved_picture()
    expect ran.exit_code == 0 and ran.stdout.contains("Condensation onset: ")
    expect ["NaN", "Infinity"].all(word => not ran.stdout.contains(word) and not svg.contains(word))
    if gas == coldest { expect ran.stdout.contains("onset: 0 m (cell 1 of 1)") }
    if outside == hottest { expect ran.stdout.ends_with("onset: none\n") }
  })
}

test "an impossible value, or a likely slip in units, is refused" with scenarios {
  height = "--height: has to be above 0 m and at most 100 m"
  bore = "--diameter: has to be at least 50 mm"
  moisture = "--moisture: has to be at least 1% and below 100%"
  (change, message) = each(
    ("--height -8", height),
    ("--height 0", height),
    ("--height 100.001", height),
    ("--height 8000", height),  // This is in millimeters.
    ("--height 8.0001", "--height has to be a number with at most 3 decimal places"),
    ("--diameter 0", bore),
    ("--diameter 6", bore),  // This is in inches.
    ("--diameter 49", bore),
    ("--moisture -1", moisture),
    ("--moisture 0.2", moisture),  // This is a fraction.
    ("--moisture 0.9", moisture),
    ("--moisture 100", moisture),
    ("--cell 0", "--cell: has to be at least 1 mm"),
    ("--insulation -1", "--insulation: can't be less than 0 mm"),
    ("--outside -273.2", "--outside: can't be below absolute zero"),
    ("--gas -0.1", "--gas can't be colder than --outside"),
    ("--burn-rate 0", "--burn-rate: has to be above 0 kg/h"),
  )

  with_tool(() => expect_refused("{clay} {change}", message))
}

test "the picture goes to flue.svg, or where --out says" with scenarios {
  with_tool(() => {
    expect run_command("{clay} --out smith.svg").exit_code == 0
    expect read_file("smith.svg") is some(svg) and svg.contains("starts 1.6 m above the stove")
    expect read_file("flue.svg") is none
    expect run_command(clay).exit_code == 0
    expect read_file("flue.svg") == read_file("smith.svg")
  })
}

test "a new picture replaces the old one, unless the options are refused" with scenarios {
  with_tool(() => {
    expect run_command("{clay} --insulation 50").stdout.ends_with("onset: none\n")
    dry = read_file("flue.svg")
    expect dry is some(svg) and svg.contains("No condensation")
    expect run_command("{clay} --cell 0").exit_code == 2 and read_file("flue.svg") == dry
    expect run_command(clay).exit_code == 0
    expect read_file("flue.svg") is some(svg) and not svg.contains("No condensation")
  })
}

test "a picture that can't be saved is an error" with scenarios {
  with_tool(() => {
    expect run_command("{clay} --out missing/a.svg") == CommandResult {
      exit_code: 1,
      stderr: "flue: couldn't save the picture: \"missing/a.svg\": no such file or folder\n",
    }
  })
}

test "a flue in a house is wet only from the loft up" with scenarios {
  with_tool(() => {
    expect run_command(clay_in_house) == CommandResult { stdout: clay_in_house_answer }
  })
}

test "a flue can have two bands" with scenarios {
  change = "--diameter 225 --gas 250"
  parts = stretches([
    "1,125,steel,0,20", "1.5,125,steel,0,outside", "4,150,flexible,25,outside",
    "6.55,200,clay,0,10.5",
  ])
  with_tool(() => {
    expect run_command("{clay} {change} {parts}") == CommandResult {
      stdout: """
        Flue: 8 m high, in 5 stretches
        Fire: 2 kg of wood an hour at 20% moisture, 0.0 °C outside
        Stretch 1: 0 m to 1 m, 125 mm bore, freestanding steel, no insulation, indoors at 20.0 °C, coldest wall 86.6 °C
        Stretch 2: 1 m to 1.5 m, 125 mm bore, freestanding steel, no insulation, outside, coldest wall 29.8 °C
        Stretch 3: 1.5 m to 4 m, 150 mm bore, flexible steel in brick, 25 mm of insulation, outside, coldest wall 103.6 °C
        Stretch 4: 4 m to 6.55 m, 200 mm bore, clay liner in brick, no insulation, indoors at 10.5 °C, coldest wall 44.5 °C
        Stretch 5: 6.55 m to 8 m, 225 mm bore, clay liner in brick, no insulation, outside, coldest wall 22.5 °C
        Gas: 250.0 °C at the stove, 70.4 °C at the top
        Coldest wall: 22.5 °C
        Dew point: 43.5 °C
        Condensation onset: 1 m (cell 11 of 80)
        Wet band: 1 m to 1.5 m
        Wet band: 6.5 m to 8 m

        """,
    }
  })
}

test "a cell is wet for a thin stretch inside it" with scenarios {
  change = "--liner steel --insulation 50 --gas 250 --cell 1000"
  parts = stretches(["2.2,150,steel,50,20", "2.25,150,steel,0,outside"])
  with_tool(() => {
    expect run_command("{clay} {change} {parts}") == CommandResult {
      stdout: """
        Flue: 8 m high, in 3 stretches
        Fire: 2 kg of wood an hour at 20% moisture, 0.0 °C outside
        Stretch 1: 0 m to 2.2 m, 150 mm bore, freestanding steel, 50 mm of insulation, indoors at 20.0 °C, coldest wall 167.9 °C
        Stretch 2: 2.2 m to 2.25 m, 150 mm bore, freestanding steel, no insulation, outside, coldest wall 32.1 °C
        Stretch 3: 2.25 m to 8 m, 150 mm bore, freestanding steel, 50 mm of insulation, outside, coldest wall 107.6 °C
        Gas: 250.0 °C at the stove, 148.3 °C at the top
        Coldest wall: 32.1 °C
        Dew point: 43.5 °C
        Condensation onset: 2 m (cell 3 of 8)
        Wet band: 2 m to 3 m

        """,
    }
  })
}

test "gas that's colder than a room isn't warmed by it" with scenarios {
  change = "--height 14 --liner steel --insulation 25 --outside -5.5 --gas 120 --burn-rate 1"
  parts = stretches(["10,150,steel,0,outside", "13,150,clay,0,20"])
  with_tool(() => {
    expect run_command("{clay} {change} {parts}") == CommandResult {
      stdout: """
        Flue: 14 m high, in 3 stretches
        Fire: 1 kg of wood an hour at 20% moisture, -5.5 °C outside
        Stretch 1: 0 m to 10 m, 150 mm bore, freestanding steel, no insulation, outside, coldest wall -5.2 °C
        Stretch 2: 10 m to 13 m, 150 mm bore, clay liner in brick, no insulation, indoors at 20.0 °C, coldest wall -3.5 °C
        Stretch 3: 13 m to 14 m, 150 mm bore, freestanding steel, 25 mm of insulation, outside, coldest wall -4.5 °C
        Gas: 120.0 °C at the stove, -3.9 °C at the top
        Coldest wall: -5.2 °C
        Dew point: 43.5 °C
        Condensation onset: 0 m (cell 1 of 140)
        Wet band: 0 m to 14 m

        """,
    }
  })
}

test "a stretch that's like the rest changes no answer" with scenarios {
  parts = stretches(["3.333,150,clay,0,outside"])
  with_tool(() => {
    expect run_command("{clay} {parts}") == CommandResult {
      stdout: """
        Flue: 8 m high, in 2 stretches
        Fire: 2 kg of wood an hour at 20% moisture, 0.0 °C outside
        Stretch 1: 0 m to 3.333 m, 150 mm bore, clay liner in brick, no insulation, outside, coldest wall 32.2 °C
        Stretch 2: 3.333 m to 8 m, 150 mm bore, clay liner in brick, no insulation, outside, coldest wall 14.3 °C
        Gas: 200.0 °C at the stove, 49.9 °C at the top
        Coldest wall: 14.3 °C
        Dew point: 43.5 °C
        Condensation onset: 1.6 m (cell 17 of 80)
        Wet band: 1.6 m to 8 m

        """,
    }
  })
}

test "eight stretches are accepted, down to a millimeter" with scenarios {
  change = "--liner flexible --insulation 25 --outside -2 --gas 250"
  parts = stretches([
    "0.001,50,steel,0,50", "1.2,150,steel,0,21.5", "2.4,150,pumice,0,20", "2.7,150,pumice,13,20",
    "5,150,flexible,25,16", "6,150,flexible,25,-2", "7,180,unlined,100,outside",
    "7.999,150,flexible,50,outside",
  ])
  with_tool(() => {
    expect run_command("{clay} {change} {parts}") == CommandResult {
      stdout: """
        Flue: 8 m high, in 9 stretches
        Fire: 2 kg of wood an hour at 20% moisture, -2.0 °C outside
        Stretch 1: 0 m to 0.001 m, 50 mm bore, freestanding steel, no insulation, indoors at 50.0 °C, coldest wall 181.4 °C
        Stretch 2: 0.001 m to 1.2 m, 150 mm bore, freestanding steel, no insulation, indoors at 21.5 °C, coldest wall 83.9 °C
        Stretch 3: 1.2 m to 2.4 m, 150 mm bore, pumice liner in brick, no insulation, indoors at 20.0 °C, coldest wall 95.9 °C
        Stretch 4: 2.4 m to 2.7 m, 150 mm bore, pumice liner in brick, 13 mm of insulation, indoors at 20.0 °C, coldest wall 113.3 °C
        Stretch 5: 2.7 m to 5 m, 150 mm bore, flexible steel in brick, 25 mm of insulation, indoors at 16.0 °C, coldest wall 102.8 °C
        Stretch 6: 5 m to 6 m, 150 mm bore, flexible steel in brick, 25 mm of insulation, indoors at -2.0 °C, coldest wall 88.6 °C
        Stretch 7: 6 m to 7 m, 180 mm bore, unlined brick, 100 mm of insulation, outside, coldest wall 94.0 °C
        Stretch 8: 7 m to 7.999 m, 150 mm bore, flexible steel in brick, 50 mm of insulation, outside, coldest wall 87.2 °C
        Stretch 9: 7.999 m to 8 m, 150 mm bore, flexible steel in brick, 25 mm of insulation, outside, coldest wall 75.0 °C
        Gas: 250.0 °C at the stove, 118.8 °C at the top
        Coldest wall: 75.0 °C
        Dew point: 43.5 °C
        Condensation onset: none

        """,
    }
  })
}

test "in stretches, the command prints what a plain model does" (stretched: Stretched)
    with scenarios {
  (house, lower) = (stretched.sample.house(), stretched.lower())
  parts = lower.map(part => {
    air = match part.air {
      :outside => "outside"
      :indoors(room) => "{room}"
    }

    "--stretch {Meters.units(part.top)},{part.diameter},{part.liner.name},{part.insulation},{air}"
  })

  with_tool(() => {
    expect run_command("{options_for(house)} {parts.join(" ")}")
      == CommandResult { stdout: model.answer(house, lower) }
    expect read_file("flue.svg") == picture.draw(house.section(lower))
  })
}

test "a bad stretch is refused with its reason" with scenarios {
  five = "needs five values, TOP,BORE,LINER,INSULATION,AIR"
  air = "AIR has to be outside, or a number with at most 1 decimal place"
  (value, reason) = each(
    ("3,150,clay,0", five),
    ("3,150,clay,0,20,", five),
    ("3,5,150,clay,0,20", five),
    ("0,150,clay,0,20", "TOP: has to be above 0 m and at most 100 m"),
    ("-3,150,clay,0,20", "TOP: has to be above 0 m and at most 100 m"),
    ("3000,150,clay,0,20", "TOP: has to be above 0 m and at most 100 m"),
    ("3.0001,150,clay,0,20", "TOP has to be a number with at most 3 decimal places"),
    ("1.5,150,clay,0,20", "TOP has to be above the one before"),
    ("1.499,150,clay,0,20", "TOP has to be above the one before"),
    ("8,150,clay,0,18", "TOP has to be below --height"),
    ("8.001,150,clay,0,18", "TOP has to be below --height"),
    ("3,49,clay,0,20", "BORE: has to be at least 50 mm"),
    ("3,--help,clay,0,20", "BORE has to be an integer"),
    ("3,150,tin,0,20", "LINER has to be one of steel, flexible, clay, pumice, unlined"),
    ("3,150,clay,-1,20", "INSULATION: can't be less than 0 mm"),
    ("3,150,clay,,20", "INSULATION has to be an integer"),
    ("3,150,clay,0,indoors", air),
    ("3,150,clay,0,20.05", air),
    ("3,150,clay,0,", air),
    ("3,150,clay,0,9.9", "AIR can't be colder than --outside"),
    ("3,150,clay,0,-300", "AIR can't be colder than --outside"),
    ("3,150,clay,0,50.1", "AIR can't be above 50 °C"),
  )

  parts = stretches(["1.5,150,steel,0,20", value])
  with_tool(() => expect_refused("{clay} --outside 10 {parts}", "--stretch number 2: {reason}"))
}

test "the first stretch can't be colder than the outside either" with scenarios {
  message = "--stretch number 1: AIR can't be colder than --outside"
  with_tool(() => expect_refused("{clay} --outside 10 --stretch 1.5,150,steel,0,9.9", message))
}

test "a ninth stretch is refused" with scenarios {
  parts = List.filled_by(9, i => "--stretch 0.{i + 1},150,clay,0,20").join(" ")
  with_tool(() => expect_refused("{clay} {parts}", "--stretch can't be given more than 8 times"))
}

test "a stretch's values are written like the options that they stand for" with scenarios {
  word =
    each("60", "+60", "060", "60.", "60.0", "60.50", "60.0000", ".5", "6e1", "6_0", "0x40", "-0")
  (option, value) = each(
    ("--height", "{word},150,clay,0,20"),
    ("--diameter", "1,{word},clay,0,20"),
    ("--insulation", "1,150,clay,{word},20"),
  )

  air = word.replace("6", "2").replace("4", "1")
  with_tool(() => {
    expect run_command("{clay} --height 99 --stretch {value}").exit_code
      == run_command("{clay} {option} {word}").exit_code
    expect run_command("{clay} --stretch 1,150,clay,0,{air}").exit_code
      == run_command("{clay} --outside {air}").exit_code
  })
}

test "the ends of a stretch's ranges get an answer, in any combination" with scenarios {
  build = "{each("50", most)},steel,{each("0", most)}"
  parts = stretches(["0.001,{build},{each(coldest, "50")}", "99.999,{build},outside"])
  fire = "--gas {each(coldest, hottest)} --burn-rate {each("0.01", "2000000")}"
  with_tool(() => {
    ran = run_command("{clay} --height 100 --cell 7000 --outside {coldest} {fire} {parts}")
    svg = saved_picture()
    expect ran.exit_code == 0 and ran.stdout.contains("Stretch 3: 99.999 m to 100 m, ")
    expect ["NaN", "Infinity"].all(word => not ran.stdout.contains(word) and not svg.contains(word))
  })
}

fn key_numbers() -> Text {
  elements(group(saved_picture(), "key-numbers"), "text").map(number => number.text).join(", ")
}

// Returns the saved picture's color at the middle of each 100 mm cell, from the stove up.
fn cell_colors(cell_count: Int) -> List<Text> {
  stripes = elements(group(saved_picture(), "cells"), "rect")
  List.filled_by(cell_count, cell => {
    y = 640.0 - 500.0 * (F64(cell) + 0.5) / F64(cell_count)
    stripe = stripes.last_where(rect => 0.0 < y - rect.number("y") < rect.number("height"))
      else panic("a cell isn't shaded")
    stripe.get("fill")
  })
}

test "on one scale, a stove pipe has the same colors before and after relining" with scenarios {
  relined = "--liner flexible --insulation 25 "
    + stretches(["1.5,150,steel,0,20", "5.5,150,flexible,25,18", "7,150,flexible,25,5"])
  with_tool(() => {
    expect run_command("{clay_in_house} --scale 10,120")
      == CommandResult { stdout: clay_in_house_answer }
    expect key_numbers() == "10.0 °C or colder, 43.5 °C, 120.0 °C or hotter"
    old_colors = cell_colors(80)
    expect run_command("{clay} {relined} --scale 10,120") == CommandResult {
      stdout: """
        Flue: 8 m high, in 4 stretches
        Fire: 2 kg of wood an hour at 20% moisture, 0.0 °C outside
        Stretch 1: 0 m to 1.5 m, 150 mm bore, freestanding steel, no insulation, indoors at 20.0 °C, coldest wall 66.8 °C
        Stretch 2: 1.5 m to 5.5 m, 150 mm bore, flexible steel in brick, 25 mm of insulation, indoors at 18.0 °C, coldest wall 84.6 °C
        Stretch 3: 5.5 m to 7 m, 150 mm bore, flexible steel in brick, 25 mm of insulation, indoors at 5.0 °C, coldest wall 71.1 °C
        Stretch 4: 7 m to 8 m, 150 mm bore, flexible steel in brick, 25 mm of insulation, outside, coldest wall 62.1 °C
        Gas: 200.0 °C at the stove, 97.3 °C at the top
        Coldest wall: 62.1 °C
        Dew point: 43.5 °C
        Condensation onset: none

        """,
    }

    expect key_numbers() == "10.0 °C or colder, 43.5 °C, 120.0 °C or hotter"
    new_colors = cell_colors(80)
    expect new_colors[..15] == old_colors[..15] and new_colors[15] != old_colors[15]
  })
}

test "a scale can begin with a minus sign, and keeps its decimals" with scenarios {
  change = "--height 9 --diameter 180 --liner unlined --outside -20 --gas 300 --moisture 30"
  with_tool(() => {
    expect run_command("{clay} {change} --scale -20.5,150.5") == CommandResult {
      stdout: """
        Flue: 9 m high, 180 mm bore, unlined brick, no insulation
        Fire: 2 kg of wood an hour at 30% moisture, -20.0 °C outside
        Gas: 300.0 °C at the stove, 19.3 °C at the top
        Coldest wall: -8.4 °C
        Dew point: 46.8 °C
        Condensation onset: 1.4 m (cell 15 of 90)
        Wet band: 1.4 m to 9 m

        """,
    }

    expect key_numbers() == "-20.5 °C or colder, 46.8 °C, 150.5 °C or hotter"
  })
}

test "a scale can end within 20 °C of the dew point" with scenarios {
  with_tool(() => {
    expect run_command("{clay} --height 3 --scale 30,60") == CommandResult {
      stdout: """
        Flue: 3 m high, 150 mm bore, clay liner in brick, no insulation
        Fire: 2 kg of wood an hour at 20% moisture, 0.0 °C outside
        Gas: 200.0 °C at the stove, 118.8 °C at the top
        Coldest wall: 34.2 °C
        Dew point: 43.5 °C
        Condensation onset: 1.6 m (cell 17 of 30)
        Wet band: 1.6 m to 3 m

        """,
    }

    expect key_numbers() == "30.0 °C or colder, 43.5 °C, 60.0 °C or hotter"
  })
}

// By hand, the dew point is 43.514 °C, and only cell 16's wall is on the scale, at 43.56 °C.
test "on the narrowest scale, the walls beyond its ends are darkest red and darkest blue"
    with scenarios {
  with_tool(() => {
    expect run_command("{clay} --scale 43.5,43.6").exit_code == 0
    expect cell_colors(80)
      == List<Text>.filled(15, "#b3261e") + ["#ef9b3d"] + List<Text>.filled(64, "#1f4788")
  })
}

test "with a scale, the command prints what a plain model does, and shades by that scale" (
  sample: Sample,
  reaches: Reaches,
) with scenarios {
  house = sample.house()
  section = house.section()
  scale = reaches.scale(section.dew_point)
  ends = "{scale.cold.to_fixed(1)},{scale.hot.to_fixed(1)}"
  with_tool(() => {
    expect run_command("{options_for(house)} --scale {ends}")
      == CommandResult { stdout: model.answer(house) }
    expect saved_picture() == picture.draw(section, scale)
  })
}

test "a bad scale is refused with its reason" with scenarios {
  two = "needs two values, COLD,HOT"
  number = "has to be a number with at most 1 decimal places"
  (value, reason) = each(
    ("120", two),
    ("10,120,", two),
    ("10,5,120", two),
    (",120", "COLD {number}"),
    ("10,", "HOT {number}"),
    ("10,--help", "HOT {number}"),
    ("10,120.05", "HOT {number}"),
    ("-273.2,120", "COLD: can't be below absolute zero"),
    ("10,-273.2", "HOT: can't be below absolute zero"),
    ("120,10", "COLD has to be below HOT"),
    ("10,10.0", "COLD has to be below HOT"),
    ("50,120", "COLD has to be below the dew point, 43.5 °C"),
    ("43.6,120", "COLD has to be below the dew point, 43.5 °C"),
    ("0,40", "HOT has to be above the dew point, 43.5 °C"),
    ("0,43.5", "HOT has to be above the dew point, 43.5 °C"),
  )

  with_tool(() => expect_refused("{clay} --scale {value}", "--scale: {reason}"))
}

test "wetter wood can move the dew point off a scale, which is then refused" with scenarios {
  message = "--scale: HOT has to be above the dew point, 46.8 °C"
  with_tool(() => {
    expect run_command("{clay} --scale 10,45").exit_code == 0
    expect_refused("{clay} --moisture 30 --scale 10,45", message)
  })
}

test "a scale's ends are written like --outside" with scenarios {
  cold = each("20", "+20", "020", "20.", "20.50", "20.05", ".5", "-.5", "2e1", "2_0", "0x14", "-0")
  hot = each("60", "+60", "060", "60.", "60.50", "6e1", "6_0", "0x40")
  with_tool(() => {
    expect run_command("{clay} --scale {cold},{hot}").exit_code
      == [cold, hot].map(word => run_command("{clay} --outside {word}").exit_code).max()
  })
}

test "the widest scale gets an answer, for the coldest and the hottest flue" with scenarios {
  (outside, gas) = each((coldest, coldest), (coldest, hottest), (hottest, hottest))
  options = "{clay} --moisture {each("1", "99.9")} --outside {outside} --gas {gas}"
  with_tool(() => {
    plain = run_command(options)
    expect run_command("{options} --scale {coldest},{hottest}") == plain and plain.exit_code == 0
    expect key_numbers().starts_with("-273.1 °C or colder, ")
    expect ["NaN", "Infinity"].all(word => not saved_picture().contains(word))
  })
}

test "a dry flue's headline says that it's dry only once it's warm" with scenarios {
  with_tool(() => {
    expect run_command("{clay} --insulation 50") == CommandResult {
      stdout: """
        Flue: 8 m high, 150 mm bore, clay liner in brick, 50 mm of insulation
        Fire: 2 kg of wood an hour at 20% moisture, 0.0 °C outside
        Gas: 200.0 °C at the stove, 115.0 °C at the top
        Coldest wall: 82.3 °C
        Dew point: 43.5 °C
        Condensation onset: none

        """,
    }

    expect elements(saved_picture(), "text")[0].text
      == "No condensation in a steady fire, once the flue is warm"
  })
}

test "the help says that the answer is for a flue that has warmed through" with scenarios {
  with_tool(() => {
    expect run_command("--help").stdout.contains("holds only once the flue has warmed through")
  })
}

test "the picture of a dry flue warns that a turned-down stove is wetter" with scenarios {
  with_tool(() => {
    expect run_command("{clay} --insulation 25").stdout.ends_with("onset: none\n")
    expect elements(saved_picture(), "text").any(text => text.text.contains("stove is turned down"))
  })
}

test "the key says that its darkest blue may be a colder wall than its number" with scenarios {
  with_tool(() => {
    ran = run_command("{clay} --scale 30,60")
    expect ran.stdout.contains("Coldest wall: 14.3 °C\n") and cell_colors(80)[79] == "#1f4788"
    expect key_numbers() == "30.0 °C or colder, 43.5 °C, 60.0 °C or hotter"
    expect ran == run_command(clay)
    expect key_numbers() == "14.3 °C, 43.5 °C, 63.5 °C"
  })
}

const not_svg = CommandResult {
  exit_code: 2,
  stderr: "flue: --out: the picture is SVG, so give it a name that ends in .svg (see --help)\n",
}

test "the picture isn't saved as flue.png" with scenarios {
  with_tool(() => {
    expect run_command("{clay} --out flue.png") == not_svg
    expect read_file("flue.png") is none and read_file("flue.svg") is none
  })
}

test "the picture doesn't replace a quote" with scenarios {
  with_tool(() => {
    write_file("Quote.PDF", "A quote for relining.\n")
    expect run_command("{clay} -o Quote.PDF") == not_svg
    expect read_file("Quote.PDF") == "A quote for relining.\n"
  })
}

test "each of the other formats' endings is refused, in any mix of cases" (capitals: u8)
    with scenarios {
  set_time_limit(120s)
  with_tool(() => {
    for ending in ["png", "jpg", "jpeg", "gif", "bmp", "tif", "tiff", "webp", "ppm", "pdf"] {
      var mixed = ""
      for at, letter in ending.bytes {
        mixed.push_char(Char(if (capitals >> at) % 2 == 1 { letter.upper_ascii() } else { letter }))
      }

      for name in [".{mixed}", "./flue.svg.{mixed}", "Müller.{mixed}"] {
        write_file(name, "the old file")
        expect run_command("{clay} --out {name}") == not_svg
        expect read_file(name) == "the old file" and read_file("flue.svg") is none
      }
    }
  })
}

test "only the end of a name can get it refused" with scenarios {
  name = each("flue.png.svg", "png", "fluepng", "flue.pngs", "flue.tif.f", "flue.txt", "flue.SVG")
  with_tool(() => {
    expect run_command("{clay} --insulation 25 --out {name}") == CommandResult {
      stdout: """
        Flue: 8 m high, 150 mm bore, clay liner in brick, 25 mm of insulation
        Fire: 2 kg of wood an hour at 20% moisture, 0.0 °C outside
        Gas: 200.0 °C at the stove, 93.9 °C at the top
        Coldest wall: 57.4 °C
        Dew point: 43.5 °C
        Condensation onset: none

        """,
    }

    expect read_file(name) is some(svg) and svg.starts_with("<svg ")
  })
}
