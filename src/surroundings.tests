import ./drawn { bars, elements, group, is_at }
import ./expected { in_meters }
import ./picture
import ./samples { Sample, Stretched, hot_fire, twice_wet_flue }

test "without stretches, the page has no margin and no air is drawn" (sample: Sample) {
  svg = picture.draw(sample.house().section())
  expect elements(svg, "svg")[0].has("width", "900") and not svg.contains("stretches")
}

test "in stretches, the heading gives no build, and each stretch's label gives its own" {
  svg = picture.draw(Section(twice_wet_flue, hot_fire, 100))
  expect elements(svg, "text").any(text => text.text == "8 m high, in 5 stretches")
  lines = elements(group(svg, "stretches"), "text").map(text => text.text)
  expect elements(svg, "text").count(text => text.text.contains("bore")) == 5
  expect lines.chunks(3).map(words => words.join(" / ")) == [
    "0 m to 1 m, indoors at 20.0 °C / 125 mm bore, freestanding steel / no insulation",
    "1 m to 1.5 m, outside / 125 mm bore, freestanding steel / no insulation",
    "1.5 m to 4 m, outside / 150 mm bore, flexible steel in brick / 25 mm of insulation",
    "4 m to 6.55 m, indoors at 10.5 °C / 200 mm bore, clay liner in brick / no insulation",
    "6.55 m to 8 m, outside / 225 mm bore, clay liner in brick / no insulation",
  ]
}

test "each stretch's air is colored between its heights, and leads to its label" (
  stretched: Stretched,
) {
  section = stretched.section()
  if section.flue.has_one_stretch() { return }
  svg = picture.draw(section)
  panels = elements(group(svg, "stretches"), "polygon")
  lines = elements(group(svg, "stretches"), "text").map(text => drawn.label(text, text.number("y")))
  expect panels.size == section.flue.stretches.size and lines.size == 3 * panels.size
  var bottom = 0
  for at, stretch in section.flue.stretches {
    corners = panels[at].points()
    air = bars(svg, "stretches")[at]
    expect air.fill == if stretch.air is :outside { "#f0f6fb" } else { "#fbe6c2" }
    expect panels[at].has("fill", air.fill)
    expect [air.bottom, corners[0].1].all(y => is_at(y, bottom, section))
    expect [air.top, corners[5].1].all(y => is_at(y, stretch.top, section))
    expect lines[3 * at].text.starts_with("{in_meters(bottom)} to {in_meters(stretch.top)}, ")
    for line in lines[3 * at..3 * at + 3] {
      expect corners[2].0 < line.left and line.right < corners[1].0
      expect corners[3].1 < line.top and line.bottom < corners[2].1
    }

    bottom = stretch.top
  }
}
