// Chooses a wall's color from its temperature.
import colors { Color }
import shading { Rgb, srgb }
import ./combustion { DewPoint }
import ./temperature { Degrees }

// The temperatures that the colors span, in °C. The dew point is always the pale color in the
// middle, so blue means wet and orange means dry in every picture.
pub data Scale { cold: Degrees, dew_point: F64, hot: Degrees } where cold < dew_point < hot

// The scale that one picture is shaded by. A flue's own scale spans its walls. A shared one comes
// from --scale, so a wall may be beyond it.
pub data Shading { scale: Scale, is_shared: Bool }

// Each side of a scale spans at least this much, so that a wall near the dew point looks pale.
const min_reach = 20.0

const pale = srgb(0xf6efdc)
const cool = srgb(0x7db4d8)
const coldest = srgb(0x1f4788)
const warm = srgb(0xf5a340)
const hottest = srgb(0xb3261e)
const tar = srgb(0x3a1c06)

// Returns the narrowest scale that takes in `low` and `high`.
pub fn Scale.spanning(low: Degrees, dew_point: DewPoint, high: Degrees) -> Scale {
  Scale { cold: min(low, dew_point - min_reach), dew_point, hot: max(high, dew_point + min_reach) }
}

// A wall beyond either end takes that end's color.
pub fn Scale.shade(self, wall: F64) -> Rgb {
  if wall < @dew_point {
    ramp(cool, coldest, F32((@dew_point - max(wall, @cold)) / (@dew_point - @cold)))
  } else {
    ramp(warm, hottest, F32((min(wall, @hot) - @dew_point) / (@hot - @dew_point)))
  }
}

pub proof fn walls_beyond_an_end_take_its_color(scale: Scale, wall: F64) {
  claim if wall < scale.cold { identical(scale.shade(wall), scale.shade(scale.cold)) }
  claim if wall > scale.hot { identical(scale.shade(wall), scale.shade(scale.hot)) }
}

// Goes from pale through `middle` to `end` as `t` goes from 0 to 1.
fn ramp(middle: Rgb, end: Rgb, t: F32) -> Rgb {
  if t < 0.5 { pale.mix(middle, 2 * t) } else { middle.mix(end, 2 * t - 1) }
}

// Stains a color with creosote, for the inside of a wet band. Colors mix as light, so even a little
// more of a pale wall would turn the stain gray.
pub fn tint(shade: Rgb) -> Rgb { shade.mix(tar, 0.98) }

pub fn css(color: Rgb) -> Color {
  [red, green, blue, _] = color.opaque().to_packed().le_bytes()
  colors.rgb(red, green, blue)
}
