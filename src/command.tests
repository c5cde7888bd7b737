// Helpers for the tests that run the whole command, which are in main.tests and in the tests of
// each option's module.
import crc
import server/scenarios { CommandResult, read_file, run_command, write_file }
import ./decimals { Meters }
import ./samples { House }

// An option that's repeated takes its last value, so a test can add to these to change one.
pub const clay =
  "--height 8 --diameter 150 --liner clay --insulation 0 --outside 0 --gas 200 --moisture 20"

// These are the ends of what an option can hold, as they're typed.
pub const most = "9223372036854775807"
pub const coldest = "-273.1"
pub const hottest = "922337203685477580.7"

pub fn stretches(values: [Str]) -> Text { values.map(value => "--stretch {value}").join(" ") }

// README.md's example is the clay flue with a stove pipe, a stack through the rooms and a cold
// loft.
pub const clay_in_house =
  clay + " " + stretches(["1.5,150,steel,0,20", "5.5,150,clay,0,18", "7,150,clay,0,5"])

pub const clay_in_house_answer = """
  Flue: 8 m high, in 4 stretches
  Fire: 2 kg of wood an hour at 20% moisture, 0.0 °C outside
  Stretch 1: 0 m to 1.5 m, 150 mm bore, freestanding steel, no insulation, indoors at 20.0 °C, coldest wall 66.8 °C
  Stretch 2: 1.5 m to 5.5 m, 150 mm bore, clay liner in brick, no insulation, indoors at 18.0 °C, coldest wall 44.3 °C
  Stretch 3: 5.5 m to 7 m, 150 mm bore, clay liner in brick, no insulation, indoors at 5.0 °C, coldest wall 29.3 °C
  Stretch 4: 7 m to 8 m, 150 mm bore, clay liner in brick, no insulation, outside, coldest wall 18.1 °C
  Gas: 200.0 °C at the stove, 63.0 °C at the top
  Coldest wall: 18.1 °C
  Dew point: 43.5 °C
  Condensation onset: 5.5 m (cell 56 of 80)
  Wet band: 5.5 m to 8 m

  """

pub fn options_for(house: House) -> Text {
  [
    "--height {Meters.units(house.height)} --diameter {house.diameter} --liner {house.liner.name}",
    "--insulation {house.insulation} --outside {house.outside} --gas {house.outside + house.rise}",
    "--moisture {house.moisture} --burn-rate {house.burn_rate} --cell {house.cell_height}",
  ].join(" ")
}

pub fn saved_picture() -> Text { read_file("flue.svg") else panic("no picture was saved") }

// A few tests record this, to notice any change to the picture. After one that you meant, look at
// the new pictures and record their checksums.
pub fn picture_checksum() -> u32 { crc.crc32(0, saved_picture()) }

// A refusal gives its message and no answer, and leaves the old picture alone.
pub fn expect_refused(options: Str, message: Str) {
  write_file("flue.svg", "the old picture")
  expect run_command(options)
    == CommandResult { exit_code: 2, stderr: "flue: {message} (see --help)\n" }
  expect saved_picture() == "the old picture"
}
