import ./drawn { elements }
import ./expected { in_meters, wet_spans }
import ./labels { expect_clear_labels }
import ./palette { Scale }
import ./picture { draw }
import ./samples { Reaches, Stretched, clay_flue, insulated_flue, winter }

test "the headline gives the answer" {
  expect draw(Section(clay_flue, winter, 100)).contains(">Condensation starts 1.6 m above the")
  expect draw(Section(clay_flue, winter, 2000)).contains(">Condensation starts at the bottom")
  expect draw(Section(insulated_flue, winter, 100)).contains(">No condensation")
}

test "the headline and the title agree with the cells" (stretched: Stretched) {
  section = stretched.each_section()
  svg = draw(section)
  words = match wet_spans(section).first() {
    none => "No condensation in a steady fire, once the flue is warm"
    some(wet) if wet.bottom == 0 => "Condensation starts at the bottom of the flue"
    some(wet) => "Condensation starts {in_meters(wet.bottom)} above the stove"
  }

  expect elements(svg, "text")[0].text == words
  expect drawn.between(svg, "<title>", "</title>") == words
}

test "the heading says what was entered" {
  conditions = section.Conditions { outside: -5.5, stove_gas: 180, moisture: 22.5, burn_rate: 3.25 }
  texts = elements(draw(Section(insulated_flue, conditions, 100)), "text")
  expect texts[1].text == "8 m high, 150 mm bore, pumice liner in brick, 50 mm of insulation"
  expect texts[2].text
    == "Gas leaves the stove at 180.0 °C, with -5.5 °C outside, "
      + "burning 3.25 kg of wood an hour at 22.5% moisture"
}

test "every picture says what fire it's for, and that the flue can be wetter" (
  stretched: Stretched,
  reaches: Reaches,
) {
  section = stretched.each_section()
  shared_scale: Scale? = each(none, some(reaches.scale(section.dew_point)))
  svg = draw(section, shared_scale)
  all = drawn.labels(svg)
  key_title = all.first_where(box => box.text.ends_with("these colors:")) else panic("no key")
  for line in [
    "This shows a steady fire in a flue that has warmed through. Every flue needs sweeping.",
    "More of the flue can be wet for hours after lighting, or when the stove is turned down.",
  ] {
    shown = all.filter(box => box.text == line)
    expect shown.size == 1
    expect shown[0].bottom - shown[0].top >= key_title.bottom - key_title.top

    // It's below the stove's feet and the key's colors.
    expect shown[0].top > 742.0
  }

  expect_clear_labels(section, shared_scale)
}
