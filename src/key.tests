import ./drawn { elements, key_numbers, key_text }
import ./expected
import ./flue { Flue, Liner }
import ./picture
import ./samples { Reaches, Sample, Stretched, clay_flue, winter }
import ./section { Conditions, Section }
import ./temperature { Celsius }

test "the key gives its cold end, the dew point and its hot end" {
  (liner, stove_gas, numbers) = each(
    (Liner.steel, Celsius(500), "14.0 °C, 43.5 °C, 72.2 °C"),
    (Liner.clay, Celsius(200), "14.3 °C, 43.5 °C, 63.5 °C"),
  )

  flue = samples.flue_of(8000, 150, liner, 0)
  svg = picture.draw(Section(flue, Conditions { ..winter, stove_gas }, 100))
  expect key_text(svg) == numbers
}

fn key_color_at(svg: Str, x: F64) -> Text? {
  elements(drawn.group(svg, "key"), "rect")
    .first_where(swatch => 0.0 < x - swatch.number("x") < swatch.number("width"))
    .map(swatch => swatch.get("fill"))
}

// Tries a house, and then any flue and fire at all, whose dew point may be far from the middle.
test "each number on the key is the temperature of the color that it marks" (
  sample: Sample,
  flue: Flue,
  conditions: Conditions,
) {
  for section in [sample.house().section(), samples.any_section(flue, conditions)] {
    svg = picture.draw(section)
    scale = expected.own_scale(section)
    numbers = key_numbers(svg)
    expect numbers.size == 3
    for at, wall in [scale.cold, section.dew_point, scale.hot] {
      x = numbers[at].number("x")
      expect numbers[at].text == celsius(wall)
      expect key_color_at(svg, x) == "{palette.css(scale.shade(wall))}"

      // Neither side of the dew point is a sliver.
      if at > 0 { expect x - numbers[at - 1].number("x") >= 150.0 }
    }
  }
}

test "a tick joins each of the key's numbers to its color" {
  svg = picture.draw(Section(clay_flue, winter, 100))
  bar = elements(drawn.group(svg, "key"), "rect")[0]
  ticks = elements(drawn.group(svg, "key-numbers"), "line")
  expect ticks.size == 3
  for at, number in key_numbers(svg) {
    x = number.number("x")
    expect key_color_at(svg, x) == ["#1f4788", "#f6efdc", "#b3261e"][at]
    expect ticks[at].number("x1") == x and ticks[at].number("x2") == x
    expect ticks[at].number("y1") == bar.number("y") + bar.number("height")
    expect 13.0 <= number.number("y") - ticks[at].number("y2") <= 16.0
  }
}

fn expect_even_key(svg: Str, section: Section, scale: Scale) {
  swatches = elements(drawn.group(svg, "key"), "rect")
  expect swatches.size == 101
  for at, swatch in swatches {
    reach = if at < 50 { section.dew_point - scale.cold } else { scale.hot - section.dew_point }
    wall = section.dew_point + reach * F64(at - 50) / 50.0
    expect swatch.number("x") == 468.0 + 4.0 * F64(at) and swatch.number("width") == 4.0
    expect swatch.get("fill") == "{palette.css(scale.shade(wall))}"
  }
}

test "the key runs evenly from each number to the next, and spans every wall" (sample: Sample) {
  section = sample.house().section()
  expect_even_key(picture.draw(section), section, expected.own_scale(section))
}

test "a shared scale's key runs from its darkest blue to its darkest red, whatever the flue" (
  sample: Sample,
  reaches: Reaches,
) {
  section = sample.house().section()
  scale = reaches.scale(section.dew_point)
  svg = picture.draw(section, scale)
  numbers = key_numbers(svg)
  expect numbers.map(number => number.text) == [
    "{scale.cold.to_fixed(1)} °C or colder",
    "{section.dew_point.to_fixed(1)} °C",
    "{scale.hot.to_fixed(1)} °C or hotter",
  ]
  expect numbers.filter_map(number => key_color_at(svg, number.number("x")))
    == ["#1f4788", "#f6efdc", "#b3261e"]
  expect_even_key(svg, section, scale)
}

// The key's numbers are rounded to a tenth of a degree.
test "every wall is within what the key says, from its first label to its last" (
  stretched: Stretched,
  reaches: Reaches,
) {
  section = stretched.each_section()
  shared_scale: Scale? = each(none, some(reaches.scale(section.dew_point)))
  labels = key_numbers(picture.draw(section, shared_scale))
  (cold, hot) = (labels[0], labels[2])
  for cell in section.cells {
    expect cold.text.ends_with(" or colder") or cell.wall > cold.amount(" °C") - 0.051
    expect hot.text.ends_with(" or hotter") or cell.wall < hot.amount(" °C") + 0.051
  }
}
