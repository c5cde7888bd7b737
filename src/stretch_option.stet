// Reads the values of --stretch.
import cli
import ./comma_values
import ./flue {
  Air, Diameter, Height, Insulation, Liner, RoomTemperature, Stretch, max_lower_stretches,
}
import ./refusal { Refusal }
import ./temperature { Celsius }
import ./decimals { Tenths }

// Each is written and limited just like its own option.
data Values { top: Height, bore: Diameter, liner: Liner, insulation: Insulation, air: Text }

Values is cli.Cli {
  top as "TOP", bore as "BORE", liner as "LINER", insulation as "INSULATION", air as "AIR"
}

spec fn fit(lower: [Stretch], height: Int, outside: Celsius) -> Bool {
  lower.size <= max_lower_stretches
    and (every i in 1..lower.size { lower[i - 1].top < lower[i].top })
    and every stretch in lower {
      stretch.top < height and stretch.air.temperature(outside) >= outside
    }
}

// Returns the stretches below the top of a flue that's `height` millimeters high.
pub fn read_all(texts: [Text], height: Int, outside: Celsius) -> List<Stretch> {
  claim if succeeds { result.size == texts.size and fit(result, height, outside) }
  claim if texts.size == 0 { succeeds }

  if texts.size > max_lower_stretches {
    fail Refusal { reason: "--stretch can't be given more than {max_lower_stretches} times" }
  }

  var lower = List<Stretch>()
  for at, text in texts {
    stretch = read_one(text, lower.last()?.top else 0, height, outside) catch e {
      fail Refusal { reason: "--stretch number {at + 1}: {e.reason}" }
    }

    lower.push(stretch)
  }

  lower
}

fn read_one(text: Str, bottom: Int, height: Int, outside: Celsius) -> Stretch {
  claim if succeeds {
    bottom < result.top < height and result.air.temperature(outside) >= outside
  }

  values = comma_values.read<Values>(text, 5, "five values, TOP,BORE,LINER,INSULATION,AIR")
  top = values.top.units
  if top <= bottom {
    fail Refusal { reason: "TOP has to be above the one before" }
  }

  if top >= height { fail Refusal { reason: "TOP has to be below --height" } }

  air = read_air(values.air, outside)
  Stretch { top, diameter: values.bore, liner: values.liner, insulation: values.insulation, air }
}

fn read_air(word: Str, outside: Celsius) -> Air {
  if word == "outside" { return :outside }
  degrees = Tenths.read(word)
    else fail Refusal { reason: "AIR has to be outside, or a number with at most 1 decimal place" }

  if degrees < outside {
    fail Refusal { reason: "AIR can't be colder than --outside" }
  }

  :indoors(RoomTemperature.of(degrees) else fail Refusal { reason: "AIR can't be above 50 °C" })
}
