// These tests check that no two labels meet or leave the page, whichever modules draw them.
import ./combustion { BurnRate }
import ./drawn { Label, elements }
import ./expected { wet_spans }
import ./flue { Flue }
import ./palette { Scale }
import ./picture { draw }
import ./samples { Sample, clay_flue, twice_wet_flue, winter }
import ./section { Conditions, Section }
import ./temperature { Celsius, to_float }

fn Label.is_on_page(self, svg: Str) -> Bool {
  page = elements(svg, "svg")[0]
  page_left = 900.0 - page.number("width")
  page.has("viewBox", "{page_left} 0 {page.get("width")} {page.get("height")}")
    and @left >= page_left
    and @right <= 900.0
    and @top >= 0.0
    and @bottom <= page.number("height")
}

fn overlapping_labels(svg: Str) -> List<(Text, Text)> {
  all = drawn.labels(svg)
  var pairs = List<(Text, Text)>()
  for at, a in all {
    for b in all[..at] {
      if a.left < b.right and b.left < a.right and a.top < b.bottom and b.top < a.bottom {
        pairs.push((a.text, b.text))
      }
    }
  }

  pairs
}

pub fn expect_clear_labels(section: Section, shared_scale: Scale? = none) {
  svg = draw(section, shared_scale)
  expect overlapping_labels(svg) == []
  expect drawn.labels(svg).filter(box => not box.is_on_page(svg)).map(box => box.text) == []
}

test "a thin band at the top doesn't write over the dew point's label" {
  flue = samples.flue_of(10_765, 283, :pumice, 0)
  conditions = Conditions { outside: 20.1, stove_gas: 452, moisture: 9.4, burn_rate: 2 }
  svg = draw(Section(flue, conditions, 100))
  expect svg.contains(">10.6 m to 10.765 m<")
  expect overlapping_labels(svg) == []
}

// A band's label is highest and longest when the band is one millimeter at the top, so each wet
// flue is also cut off there.
test "every label is on the page, and clear of the others" (sample: Sample) {
  whole = sample.house().section()
  expect_clear_labels(whole)
  if wet_spans(Section(whole.flue, whole.conditions, 1)).first() is some(wet) {
    cut_off = samples.with_height(whole.flue, wet.bottom + 1)
    expect_clear_labels(Section(cut_off, whole.conditions, 1))
  }
}

test "the labels have room at the ends of every option's range" {
  most = Int.max_value()
  (coldest, hottest) = (Celsius.units(-2731), Celsius.units(most))
  (outside, stove_gas) = each((coldest, coldest), (coldest, hottest), (hottest, hottest))
  (moisture, burn_rate) = (combustion.Moisture.units(each(10, 999)), BurnRate.units(each(1, most)))
  (diameter, insulation) = each((50, 0), (most, most))
  flue = samples.flue_of(each(1, 99_999, 100_000), diameter, :flexible, insulation)
  conditions = Conditions { outside, stove_gas, moisture, burn_rate }
  expect_clear_labels(Section(flue, conditions, 1234))
}

test "the key's numbers have room at the ends of a shared scale's range" {
  section = Section(each(clay_flue, twice_wet_flue), winter, 100)
  (cold, hot) = (each(-273.1, 43.4), each(43.6, to_float(Celsius.units(Int.max_value()))))
  expect_clear_labels(section, Scale { cold, dew_point: section.dew_point, hot })
}

// The wettest wood has the longest dew point.
test "the key's hot end has room, however many digits it has" {
  section = Section(clay_flue, Conditions { ..winter, moisture: each(20, 99.9) }, 1000)
  hot = 9.0 * F64(10.pow(each(2..=17)))
  expect_clear_labels(section, Scale { cold: -273.1, dew_point: section.dew_point, hot })
}

type AcceptedHeight = Int where 1 <= it <= 100_000

test "the labels have room for any flue and fire" (
  flue: Flue,
  height: AcceptedHeight,
  conditions: Conditions,
) {
  expect_clear_labels(samples.any_section(samples.with_height(flue, height), conditions))
}
