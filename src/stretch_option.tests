// These tests run the whole command with --stretch.
import server/scenarios { CommandResult, read_file, run_command }
import ./command {
  clay, clay_in_house, clay_in_house_answer, coldest, expect_refused, hottest, most, options_for,
  saved_picture, stretches,
}
import ./decimals { Meters }
import ./main { with_tool }
import ./model
import ./picture
import ./samples { Stretched }

// What a flue in stretches prints.

test "a flue in a house is wet only from the loft up" with scenarios {
  with_tool(() => {
    expect run_command(clay_in_house) == CommandResult { stdout: clay_in_house_answer }
  })
}

test "a flue can have two bands" with scenarios {
  change = "--diameter 225 --gas 250"
  parts = stretches([
    "1,125,steel,0,20", "1.5,125,steel,0,outside", "4,150,flexible,25,outside",
    "6.55,200,clay,0,10.5",
  ])
  with_tool(() => {
    expect run_command("{clay} {change} {parts}") == CommandResult {
      stdout: """
        Flue: 8 m high, in 5 stretches
        Fire: 2 kg of wood an hour at 20% moisture, 0.0 °C outside
        Stretch 1: 0 m to 1 m, 125 mm bore, freestanding steel, no insulation, indoors at 20.0 °C, coldest wall 86.6 °C
        Stretch 2: 1 m to 1.5 m, 125 mm bore, freestanding steel, no insulation, outside, coldest wall 29.8 °C
        Stretch 3: 1.5 m to 4 m, 150 mm bore, flexible steel in brick, 25 mm of insulation, outside, coldest wall 103.6 °C
        Stretch 4: 4 m to 6.55 m, 200 mm bore, clay liner in brick, no insulation, indoors at 10.5 °C, coldest wall 44.5 °C
        Stretch 5: 6.55 m to 8 m, 225 mm bore, clay liner in brick, no insulation, outside, coldest wall 22.5 °C
        Gas: 250.0 °C at the stove, 70.4 °C at the top
        Coldest wall: 22.5 °C
        Dew point: 43.5 °C
        Condensation onset: 1 m (cell 11 of 80)
        Wet band: 1 m to 1.5 m
        Wet band: 6.5 m to 8 m

        """,
    }
  })
}

test "a cell is wet for a thin stretch inside it" with scenarios {
  change = "--liner steel --insulation 50 --gas 250 --cell 1000"
  parts = stretches(["2.2,150,steel,50,20", "2.25,150,steel,0,outside"])
  with_tool(() => {
    expect run_command("{clay} {change} {parts}") == CommandResult {
      stdout: """
        Flue: 8 m high, in 3 stretches
        Fire: 2 kg of wood an hour at 20% moisture, 0.0 °C outside
        Stretch 1: 0 m to 2.2 m, 150 mm bore, freestanding steel, 50 mm of insulation, indoors at 20.0 °C, coldest wall 167.9 °C
        Stretch 2: 2.2 m to 2.25 m, 150 mm bore, freestanding steel, no insulation, outside, coldest wall 32.1 °C
        Stretch 3: 2.25 m to 8 m, 150 mm bore, freestanding steel, 50 mm of insulation, outside, coldest wall 107.6 °C
        Gas: 250.0 °C at the stove, 148.3 °C at the top
        Coldest wall: 32.1 °C
        Dew point: 43.5 °C
        Condensation onset: 2 m (cell 3 of 8)
        Wet band: 2 m to 3 m

        """,
    }
  })
}

test "gas that's colder than a room isn't warmed by it" with scenarios {
  change = "--height 14 --liner steel --insulation 25 --outside -5.5 --gas 120 --burn-rate 1"
  parts = stretches(["10,150,steel,0,outside", "13,150,clay,0,20"])
  with_tool(() => {
    expect run_command("{clay} {change} {parts}") == CommandResult {
      stdout: """
        Flue: 14 m high, in 3 stretches
        Fire: 1 kg of wood an hour at 20% moisture, -5.5 °C outside
        Stretch 1: 0 m to 10 m, 150 mm bore, freestanding steel, no insulation, outside, coldest wall -5.2 °C
        Stretch 2: 10 m to 13 m, 150 mm bore, clay liner in brick, no insulation, indoors at 20.0 °C, coldest wall -3.5 °C
        Stretch 3: 13 m to 14 m, 150 mm bore, freestanding steel, 25 mm of insulation, outside, coldest wall -4.5 °C
        Gas: 120.0 °C at the stove, -3.9 °C at the top
        Coldest wall: -5.2 °C
        Dew point: 43.5 °C
        Condensation onset: 0 m (cell 1 of 140)
        Wet band: 0 m to 14 m

        """,
    }
  })
}

test "a stretch that's like the rest changes no answer" with scenarios {
  parts = stretches(["3.333,150,clay,0,outside"])
  with_tool(() => {
    expect run_command("{clay} {parts}") == CommandResult {
      stdout: """
        Flue: 8 m high, in 2 stretches
        Fire: 2 kg of wood an hour at 20% moisture, 0.0 °C outside
        Stretch 1: 0 m to 3.333 m, 150 mm bore, clay liner in brick, no insulation, outside, coldest wall 32.2 °C
        Stretch 2: 3.333 m to 8 m, 150 mm bore, clay liner in brick, no insulation, outside, coldest wall 14.3 °C
        Gas: 200.0 °C at the stove, 49.9 °C at the top
        Coldest wall: 14.3 °C
        Dew point: 43.5 °C
        Condensation onset: 1.6 m (cell 17 of 80)
        Wet band: 1.6 m to 8 m

        """,
    }
  })
}

test "in stretches, the command prints what a plain model does" (stretched: Stretched)
    with scenarios {
  (house, lower) = (stretched.sample.house(), stretched.lower())
  parts = lower.map(part => {
    air = match part.air {
      :outside => "outside"
      :indoors(room) => "{room}"
    }

    "--stretch {Meters.units(part.top)},{part.diameter},{part.liner.name},{part.insulation},{air}"
  })

  with_tool(() => {
    expect run_command("{options_for(house)} {parts.join(" ")}")
      == CommandResult { stdout: model.answer(house, lower) }
    expect read_file("flue.svg") == picture.draw(house.section(lower))
  })
}

// Which stretches are accepted, and which are refused.

test "eight stretches are accepted, down to a millimeter" with scenarios {
  change = "--liner flexible --insulation 25 --outside -2 --gas 250"
  parts = stretches([
    "0.001,50,steel,0,50", "1.2,150,steel,0,21.5", "2.4,150,pumice,0,20", "2.7,150,pumice,13,20",
    "5,150,flexible,25,16", "6,150,flexible,25,-2", "7,180,unlined,100,outside",
    "7.999,150,flexible,50,outside",
  ])
  with_tool(() => {
    expect run_command("{clay} {change} {parts}") == CommandResult {
      stdout: """
        Flue: 8 m high, in 9 stretches
        Fire: 2 kg of wood an hour at 20% moisture, -2.0 °C outside
        Stretch 1: 0 m to 0.001 m, 50 mm bore, freestanding steel, no insulation, indoors at 50.0 °C, coldest wall 181.4 °C
        Stretch 2: 0.001 m to 1.2 m, 150 mm bore, freestanding steel, no insulation, indoors at 21.5 °C, coldest wall 83.9 °C
        Stretch 3: 1.2 m to 2.4 m, 150 mm bore, pumice liner in brick, no insulation, indoors at 20.0 °C, coldest wall 95.9 °C
        Stretch 4: 2.4 m to 2.7 m, 150 mm bore, pumice liner in brick, 13 mm of insulation, indoors at 20.0 °C, coldest wall 113.3 °C
        Stretch 5: 2.7 m to 5 m, 150 mm bore, flexible steel in brick, 25 mm of insulation, indoors at 16.0 °C, coldest wall 102.8 °C
        Stretch 6: 5 m to 6 m, 150 mm bore, flexible steel in brick, 25 mm of insulation, indoors at -2.0 °C, coldest wall 88.6 °C
        Stretch 7: 6 m to 7 m, 180 mm bore, unlined brick, 100 mm of insulation, outside, coldest wall 94.0 °C
        Stretch 8: 7 m to 7.999 m, 150 mm bore, flexible steel in brick, 50 mm of insulation, outside, coldest wall 87.2 °C
        Stretch 9: 7.999 m to 8 m, 150 mm bore, flexible steel in brick, 25 mm of insulation, outside, coldest wall 75.0 °C
        Gas: 250.0 °C at the stove, 118.8 °C at the top
        Coldest wall: 75.0 °C
        Dew point: 43.5 °C
        Condensation onset: none

        """,
    }
  })
}

test "a ninth stretch is refused" with scenarios {
  parts = List.filled_by(9, i => "--stretch 0.{i + 1},150,clay,0,20").join(" ")
  with_tool(() => expect_refused("{clay} {parts}", "--stretch can't be given more than 8 times"))
}

test "a bad stretch is refused with its reason" with scenarios {
  five = "needs five values, TOP,BORE,LINER,INSULATION,AIR"
  air = "AIR has to be outside, or a number with at most 1 decimal place"
  (value, reason) = each(
    ("3,150,clay,0", five),
    ("3,150,clay,0,20,", five),
    ("3,5,150,clay,0,20", five),
    ("0,150,clay,0,20", "TOP: has to be above 0 m and at most 100 m"),
    ("-3,150,clay,0,20", "TOP: has to be above 0 m and at most 100 m"),
    ("3000,150,clay,0,20", "TOP: has to be above 0 m and at most 100 m"),
    ("3.0001,150,clay,0,20", "TOP has to be a number with at most 3 decimal places"),
    ("1.5,150,clay,0,20", "TOP has to be above the one before"),
    ("1.499,150,clay,0,20", "TOP has to be above the one before"),
    ("8,150,clay,0,18", "TOP has to be below --height"),
    ("8.001,150,clay,0,18", "TOP has to be below --height"),
    ("3,49,clay,0,20", "BORE: has to be at least 50 mm"),
    ("3,--help,clay,0,20", "BORE has to be an integer"),
    ("3,150,tin,0,20", "LINER has to be one of steel, flexible, clay, pumice, unlined"),
    ("3,150,clay,-1,20", "INSULATION: can't be less than 0 mm"),
    ("3,150,clay,,20", "INSULATION has to be an integer"),
    ("3,150,clay,0,indoors", air),
    ("3,150,clay,0,20.05", air),
    ("3,150,clay,0,", air),
    ("3,150,clay,0,9.9", "AIR can't be colder than --outside"),
    ("3,150,clay,0,-300", "AIR can't be colder than --outside"),
    ("3,150,clay,0,50.1", "AIR can't be above 50 °C"),
  )

  parts = stretches(["1.5,150,steel,0,20", value])
  with_tool(() => expect_refused("{clay} --outside 10 {parts}", "--stretch number 2: {reason}"))
}

test "the first stretch can't be colder than the outside either" with scenarios {
  message = "--stretch number 1: AIR can't be colder than --outside"
  with_tool(() => expect_refused("{clay} --outside 10 --stretch 1.5,150,steel,0,9.9", message))
}

test "a stretch's values are written like the options that they stand for" with scenarios {
  word =
    each("60", "+60", "060", "60.", "60.0", "60.50", "60.0000", ".5", "6e1", "6_0", "0x40", "-0")
  (option, value) = each(
    ("--height", "{word},150,clay,0,20"),
    ("--diameter", "1,{word},clay,0,20"),
    ("--insulation", "1,150,clay,{word},20"),
  )

  air = word.replace("6", "2").replace("4", "1")
  with_tool(() => {
    expect run_command("{clay} --height 99 --stretch {value}").exit_code
      == run_command("{clay} {option} {word}").exit_code
    expect run_command("{clay} --stretch 1,150,clay,0,{air}").exit_code
      == run_command("{clay} --outside {air}").exit_code
  })
}

test "the ends of a stretch's ranges get an answer, in any combination" with scenarios {
  build = "{each("50", most)},steel,{each("0", most)}"
  parts = stretches(["0.001,{build},{each(coldest, "50")}", "99.999,{build},outside"])
  fire = "--gas {each(coldest, hottest)} --burn-rate {each("0.01", "2000000")}"
  with_tool(() => {
    ran = run_command("{clay} --height 100 --cell 7000 --outside {coldest} {fire} {parts}")
    svg = saved_picture()
    expect ran.exit_code == 0 and ran.stdout.contains("Stretch 3: 99.999 m to 100 m, ")
    expect ["NaN", "Infinity"].all(word => not ran.stdout.contains(word) and not svg.contains(word))
  })
}
