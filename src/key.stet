// Draws the key to the wall's colors, under the chart.
import markup
import ./layout { chart_left, chart_right }
import ./palette { Scale, Shading }
import ./report { celsius }

// The key has one swatch for the dew point, and this many on each side of it.
const swatches_per_side = 50
const swatch_width = (chart_right - chart_left) / F64(2 * swatches_per_side)

// A longer label at an end of the key would meet the dew point's, so it goes a line lower.
const max_key_letters = 23

// A place on the key, counted from the dew point toward the hot end.
type Swatch = Int where -swatches_per_side <= it <= swatches_per_side

// The key doesn't follow the chart's axis, on which hot gas would squeeze it. Each side of the dew
// point gets half of it, as in the palette, so its numbers have room.
pub fn draw(shading: Shading) -> Html {
  (scale, top) = (shading.scale, layout.key_top)
  swatches: List<Html> = List.filled_by(2 * swatches_per_side + 1, i => {
    swatch = i - swatches_per_side
    color = palette.css(scale.shade(key_wall(scale, swatch)))
    """
      <rect x="{key_x(swatch) - swatch_width / 2.0}" y="{top}" width="{swatch_width}" height="14"
        fill="{color}"/>
      """
  })

  // A wall may be beyond a shared scale. Its key says so even if none is, so that two keys match.
  (or_colder, or_hotter) = if shading.is_shared { (" or colder", " or hotter") } else { ("", "") }
  """
    <text x="{chart_left}" y="{top - 8.0}">The flue is shaded by its inner wall, in these colors:</text>
    <g id="key" shape-rendering="crispEdges">{swatches}</g>
    <g id="key-numbers">
      {key_number(scale, -swatches_per_side, or_colder, top + 14.0, "start")}
      {key_number(scale, 0, "", top + 14.0, "middle")}
      {key_number(scale, swatches_per_side, or_hotter, top + 14.0, "end")}
    </g>
    """
}

fn key_number(scale: Scale, swatch: Swatch, suffix: Str, top: F64, anchor: Literal) -> Html {
  x = key_x(swatch)
  label = celsius(key_wall(scale, swatch)) + suffix
  baseline = top + if label.char_count() <= max_key_letters { 20.0 } else { 38.0 }
  """
    <line x1="{x}" x2="{x}" y1="{top}" y2="{top + 6.0}" stroke="#33302b"/>
    <text x="{x}" y="{baseline}" text-anchor="{anchor}">{label}</text>
    """
}

// Returns the middle of a swatch.
fn key_x(swatch: Swatch) -> F64 {
  (chart_left + chart_right) / 2.0 + F64(swatch) * swatch_width
}

// Returns the temperature that a swatch stands for.
fn key_wall(scale: Scale, swatch: Swatch) -> F64 {
  claim if swatch == -swatches_per_side { result == scale.cold }
  claim if swatch == 0 { result == scale.dew_point }
  claim if swatch == swatches_per_side { result == scale.hot }

  end = if swatch < 0 { scale.cold } else { scale.hot }
  share = F64(swatch.abs()) / F64(swatches_per_side)

  // The claims need an end's temperature exactly. This step shows the prover that nothing is
  // rounded there, since the share is exactly 1.
  prove if share == 1.0 {
    share * end == end and (1.0 - share) * scale.dew_point == 0.0
  }

  share * end + (1.0 - share) * scale.dew_point
}
