// These tests run the whole command with --scale.
import server/scenarios { CommandResult, run_command }
import ./command {
  clay, clay_in_house, clay_in_house_answer, coldest, expect_refused, hottest, options_for,
  picture_checksum, saved_picture, stretches,
}
import ./drawn { bars, key_text, row_of }
import ./main { with_tool }
import ./model
import ./picture
import ./samples { Reaches, Sample }

// Returns the saved picture's color at the middle of each 100 mm cell, from the stove up.
fn cell_colors(cell_count: Int) -> List<Text> {
  stripes = bars(saved_picture(), "cells")
  List.filled_by(cell_count, cell => {
    y = row_of(100 * cell + 50, 100 * cell_count)
    stripe = stripes.last_where(bar => bar.top < y < bar.bottom) else panic("a cell isn't shaded")
    stripe.fill
  })
}

// What a scale does to the colors and the key.

test "on one scale, a stove pipe has the same colors before and after relining" with scenarios {
  relined = "--liner flexible --insulation 25 "
    + stretches(["1.5,150,steel,0,20", "5.5,150,flexible,25,18", "7,150,flexible,25,5"])
  with_tool(() => {
    expect run_command("{clay_in_house} --scale 10,120")
      == CommandResult { stdout: clay_in_house_answer }
    expect key_text(saved_picture()) == "10.0 °C or colder, 43.5 °C, 120.0 °C or hotter"
    old_colors = cell_colors(80)
    expect run_command("{clay} {relined} --scale 10,120") == CommandResult {
      stdout: """
        Flue: 8 m high, in 4 stretches
        Fire: 2 kg of wood an hour at 20% moisture, 0.0 °C outside
        Stretch 1: 0 m to 1.5 m, 150 mm bore, freestanding steel, no insulation, indoors at 20.0 °C, coldest wall 66.8 °C
        Stretch 2: 1.5 m to 5.5 m, 150 mm bore, flexible steel in brick, 25 mm of insulation, indoors at 18.0 °C, coldest wall 84.6 °C
        Stretch 3: 5.5 m to 7 m, 150 mm bore, flexible steel in brick, 25 mm of insulation, indoors at 5.0 °C, coldest wall 71.1 °C
        Stretch 4: 7 m to 8 m, 150 mm bore, flexible steel in brick, 25 mm of insulation, outside, coldest wall 62.1 °C
        Gas: 200.0 °C at the stove, 97.3 °C at the top
        Coldest wall: 62.1 °C
        Dew point: 43.5 °C
        Condensation onset: none

        """,
    }

    expect key_text(saved_picture()) == "10.0 °C or colder, 43.5 °C, 120.0 °C or hotter"
    new_colors = cell_colors(80)
    expect new_colors[..15] == old_colors[..15] and new_colors[15] != old_colors[15]
  })
}

// By hand, the dew point is 43.514 °C, and only cell 16's wall is on the scale, at 43.56 °C.
test "on the narrowest scale, the walls beyond its ends are darkest red and darkest blue"
    with scenarios {
  with_tool(() => {
    expect run_command("{clay} --scale 43.5,43.6").exit_code == 0
    expect cell_colors(80)
      == List<Text>.filled(15, "#b3261e") + ["#ef9b3d"] + List<Text>.filled(64, "#1f4788")
  })
}

test "the key says that its darkest blue may be a colder wall than its number" with scenarios {
  with_tool(() => {
    ran = run_command("{clay} --scale 30,60")
    expect ran.stdout.contains("Coldest wall: 14.3 °C\n") and cell_colors(80)[79] == "#1f4788"
    expect key_text(saved_picture()) == "30.0 °C or colder, 43.5 °C, 60.0 °C or hotter"
    expect ran == run_command(clay)
    expect key_text(saved_picture()) == "14.3 °C, 43.5 °C, 63.5 °C"
  })
}

test "on a scale, a flue in stretches can be dry above its band" with scenarios {
  change = "--liner pumice --insulation 50 --gas 250 --cell 1000"
  parts = stretches(["2,150,steel,50,20", "3,150,steel,0,outside"])
  with_tool(() => {
    expect run_command("{clay} {change} {parts} --scale 10,120") == CommandResult {
      stdout: """
        Flue: 8 m high, in 3 stretches
        Fire: 2 kg of wood an hour at 20% moisture, 0.0 °C outside
        Stretch 1: 0 m to 2 m, 150 mm bore, freestanding steel, 50 mm of insulation, indoors at 20.0 °C, coldest wall 169.8 °C
        Stretch 2: 2 m to 3 m, 150 mm bore, freestanding steel, no insulation, outside, coldest wall 26.7 °C
        Stretch 3: 3 m to 8 m, 150 mm bore, pumice liner in brick, 50 mm of insulation, outside, coldest wall 95.0 °C
        Gas: 250.0 °C at the stove, 130.2 °C at the top
        Coldest wall: 26.7 °C
        Dew point: 43.5 °C
        Condensation onset: 2 m (cell 3 of 8)
        Wet band: 2 m to 3 m

        """,
    }

    expect picture_checksum() == 0x05f1856f
  })
}

test "with a scale, the command prints what a plain model does, and shades by that scale" (
  sample: Sample,
  reaches: Reaches,
) with scenarios {
  house = sample.house()
  section = house.section()
  scale = reaches.scale(section.dew_point)
  ends = "{scale.cold.to_fixed(1)},{scale.hot.to_fixed(1)}"
  with_tool(() => {
    expect run_command("{options_for(house)} --scale {ends}")
      == CommandResult { stdout: model.answer(house) }
    expect saved_picture() == picture.draw(section, scale)
  })
}

// Which scales are accepted, and which are refused.

test "a scale can begin with a minus sign, and keeps its decimals" with scenarios {
  change = "--height 9 --diameter 180 --liner unlined --outside -20 --gas 300 --moisture 30"
  with_tool(() => {
    expect run_command("{clay} {change} --scale -20.5,150.5") == CommandResult {
      stdout: """
        Flue: 9 m high, 180 mm bore, unlined brick, no insulation
        Fire: 2 kg of wood an hour at 30% moisture, -20.0 °C outside
        Gas: 300.0 °C at the stove, 19.3 °C at the top
        Coldest wall: -8.4 °C
        Dew point: 46.8 °C
        Condensation onset: 1.4 m (cell 15 of 90)
        Wet band: 1.4 m to 9 m

        """,
    }

    expect key_text(saved_picture()) == "-20.5 °C or colder, 46.8 °C, 150.5 °C or hotter"
  })
}

test "a scale can end within 20 °C of the dew point" with scenarios {
  with_tool(() => {
    expect run_command("{clay} --height 3 --scale 30,60") == CommandResult {
      stdout: """
        Flue: 3 m high, 150 mm bore, clay liner in brick, no insulation
        Fire: 2 kg of wood an hour at 20% moisture, 0.0 °C outside
        Gas: 200.0 °C at the stove, 118.8 °C at the top
        Coldest wall: 34.2 °C
        Dew point: 43.5 °C
        Condensation onset: 1.6 m (cell 17 of 30)
        Wet band: 1.6 m to 3 m

        """,
    }

    expect key_text(saved_picture()) == "30.0 °C or colder, 43.5 °C, 60.0 °C or hotter"
  })
}

test "the widest scale gets an answer, for the coldest and the hottest flue" with scenarios {
  (outside, gas) = each((coldest, coldest), (coldest, hottest), (hottest, hottest))
  options = "{clay} --moisture {each("1", "99.9")} --outside {outside} --gas {gas}"
  with_tool(() => {
    plain = run_command(options)
    expect run_command("{options} --scale {coldest},{hottest}") == plain and plain.exit_code == 0
    expect key_text(saved_picture()).starts_with("-273.1 °C or colder, ")
    expect ["NaN", "Infinity"].all(word => not saved_picture().contains(word))
  })
}

test "a scale's ends are written like --outside" with scenarios {
  cold = each("20", "+20", "020", "20.", "20.50", "20.05", ".5", "-.5", "2e1", "2_0", "0x14", "-0")
  hot = each("60", "+60", "060", "60.", "60.50", "6e1", "6_0", "0x40")
  with_tool(() => {
    expect run_command("{clay} --scale {cold},{hot}").exit_code
      == [cold, hot].map(word => run_command("{clay} --outside {word}").exit_code).max()
  })
}

test "a bad scale is refused with its reason" with scenarios {
  two = "needs two values, COLD,HOT"
  number = "has to be a number with at most 1 decimal places"
  (value, reason) = each(
    ("120", two),
    ("10,120,", two),
    ("10,5,120", two),
    (",120", "COLD {number}"),
    ("10,", "HOT {number}"),
    ("10,--help", "HOT {number}"),
    ("10,120.05", "HOT {number}"),
    ("-273.2,120", "COLD: can't be below absolute zero"),
    ("10,-273.2", "HOT: can't be below absolute zero"),
    ("120,10", "COLD has to be below HOT"),
    ("10,10.0", "COLD has to be below HOT"),
    ("50,120", "COLD has to be below the dew point, 43.5 °C"),
    ("43.6,120", "COLD has to be below the dew point, 43.5 °C"),
    ("0,40", "HOT has to be above the dew point, 43.5 °C"),
    ("0,43.5", "HOT has to be above the dew point, 43.5 °C"),
  )

  with_tool(() => expect_refused("{clay} --scale {value}", "--scale: {reason}"))
}

test "wetter wood can move the dew point off a scale, which is then refused" with scenarios {
  message = "--scale: HOT has to be above the dew point, 46.8 °C"
  with_tool(() => {
    expect run_command("{clay} --scale 10,45").exit_code == 0
    expect_refused("{clay} --moisture 30 --scale 10,45", message)
  })
}
