// Reads the value of --scale.
import cli
import ./combustion { DewPoint }
import ./comma_values
import ./palette { Scale }
import ./refusal { Refusal }
import ./report { celsius }
import ./temperature { Celsius, to_float }

// Each is written and limited just like --outside.
data Ends { cold: Celsius, hot: Celsius }

Ends is cli.Cli { cold as "COLD", hot as "HOT" }

pub fn read(text: Str, dew_point: DewPoint) -> Scale {
  claim if succeeds { result.dew_point == dew_point }

  ends = comma_values.read<Ends>(text, 2, "two values, COLD,HOT") catch e {
    fail Refusal { reason: "--scale: {e.reason}" }
  }

  ends.around(dew_point)
}

fn Ends.around(self, dew_point: DewPoint) -> Scale {
  // The ends are used as they were given, and any that have the dew point between them will do.
  claim succeeds == (to_float(@cold) < dew_point < to_float(@hot))
  claim if succeeds {
    result.cold == to_float(@cold)
      and result.dew_point == dew_point
      and result.hot == to_float(@hot)
  }

  if @cold >= @hot { fail Refusal { reason: "--scale: COLD has to be below HOT" } }

  // An end on the wrong side of the dew point would paint a dry wall blue, or a wet one red.
  (cold, hot) = (to_float(@cold), to_float(@hot))
  if cold >= dew_point {
    fail Refusal { reason: "--scale: COLD has to be below the dew point, {celsius(dew_point)}" }
  }

  if hot <= dew_point {
    fail Refusal { reason: "--scale: HOT has to be above the dew point, {celsius(dew_point)}" }
  }

  Scale { cold, dew_point, hot }
}
