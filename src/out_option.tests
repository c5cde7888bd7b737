// These tests run the whole command, and look at where it saves the picture.
import server/scenarios { CommandResult, read_file, run_command, write_file }
import ./command { clay }
import ./main { with_tool }

// Where the picture is saved.

test "the picture goes to flue.svg, or where --out says" with scenarios {
  with_tool(() => {
    expect run_command("{clay} --out smith.svg").exit_code == 0
    expect read_file("smith.svg") is some(svg) and svg.contains("starts 1.6 m above the stove")
    expect read_file("flue.svg") is none
    expect run_command(clay).exit_code == 0
    expect read_file("flue.svg") == read_file("smith.svg")
  })
}

test "a new picture replaces the old one, unless the options are refused" with scenarios {
  with_tool(() => {
    expect run_command("{clay} --insulation 50").stdout.ends_with("onset: none\n")
    dry = read_file("flue.svg")
    expect dry is some(svg) and svg.contains("No condensation")
    expect run_command("{clay} --cell 0").exit_code == 2 and read_file("flue.svg") == dry
    expect run_command(clay).exit_code == 0
    expect read_file("flue.svg") is some(svg) and not svg.contains("No condensation")
  })
}

test "a picture that can't be saved is an error" with scenarios {
  with_tool(() => {
    expect run_command("{clay} --out missing/a.svg") == CommandResult {
      exit_code: 1,
      stderr: "flue: couldn't save the picture: \"missing/a.svg\": no such file or folder\n",
    }
  })
}

test "a command that fails saves nothing" with scenarios {
  nine = List.filled_by(9, i => "--stretch {F64(i + 1) / 2.0},150,clay,0,20").join(" ")
  (change, exit_code, reason) = each(
    ("--gas -0.1", 2, "colder"),
    (nine[..], 2, "more than 8 times"),
    ("--out missing/flue.svg", 1, "couldn't save the picture"),
  )

  with_tool(() => {
    ran = run_command("{clay} {change}")
    expect ran.exit_code == exit_code and ran.stdout == "" and ran.stderr.contains(reason)
    expect read_file("flue.svg") is none and read_file("missing/flue.svg") is none
  })
}

// Which names are refused.

const not_svg = CommandResult {
  exit_code: 2,
  stderr: "flue: --out: the picture is SVG, so give it a name that ends in .svg (see --help)\n",
}

test "the picture isn't saved as flue.png" with scenarios {
  with_tool(() => {
    expect run_command("{clay} --out flue.png") == not_svg
    expect read_file("flue.png") is none and read_file("flue.svg") is none
  })
}

test "the picture doesn't replace a quote" with scenarios {
  with_tool(() => {
    write_file("Quote.PDF", "A quote for relining.\n")
    expect run_command("{clay} -o Quote.PDF") == not_svg
    expect read_file("Quote.PDF") == "A quote for relining.\n"
  })
}

test "each of the other formats' endings is refused, in any mix of cases" (capitals: u8)
    with scenarios {
  set_time_limit(120s)
  with_tool(() => {
    for ending in ["png", "jpg", "jpeg", "gif", "bmp", "tif", "tiff", "webp", "ppm", "pdf"] {
      var mixed = ""
      for at, letter in ending.bytes {
        mixed.push_char(Char(if (capitals >> at) % 2 == 1 { letter.upper_ascii() } else { letter }))
      }

      for name in [".{mixed}", "./flue.svg.{mixed}", "Müller.{mixed}"] {
        write_file(name, "the old file")
        expect run_command("{clay} --out {name}") == not_svg
        expect read_file(name) == "the old file" and read_file("flue.svg") is none
      }
    }
  })
}

test "only the end of a name can get it refused" with scenarios {
  name = each("flue.png.svg", "png", "fluepng", "flue.pngs", "flue.tif.f", "flue.txt", "flue.SVG")
  with_tool(() => {
    expect run_command("{clay} --insulation 25 --out {name}") == CommandResult {
      stdout: """
        Flue: 8 m high, 150 mm bore, clay liner in brick, 25 mm of insulation
        Fire: 2 kg of wood an hour at 20% moisture, 0.0 °C outside
        Gas: 200.0 °C at the stove, 93.9 °C at the top
        Coldest wall: 57.4 °C
        Dew point: 43.5 °C
        Condensation onset: none

        """,
    }

    expect read_file(name) is some(svg) and svg.starts_with("<svg ")
  })
}
