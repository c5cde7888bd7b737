import ./drawn { Bar, bars, bottom_row, elements, flue_rows, group, is_at, top_row }
import ./expected { in_meters, wet_spans }
import ./flue { Flue }
import ./labels { expect_clear_labels }
import ./samples {
  Reaches, Sample, Stretched, clay_flue, hot_fire, insulated_flue, twice_wet_flue, winter,
}

test "each height's label and line are at that height" (sample: Sample) {
  section = sample.house().section()
  svg = draw(section)
  numbers =
    elements(svg, "text").filter(text => text.has("text-anchor", "end") and text.has("x", "78"))
  lines =
    elements(svg, "line").filter(line => line.has("x1", "84") and line.has("stroke", "#e4e1da"))
  expect numbers.size >= 2 and lines.size == numbers.size
  for at, label in numbers {
    height = Int((1000.0 * label.amount(" m")).round())
    for y in [label.number("y"), lines[at].number("y1"), lines[at].number("y2")] {
      expect is_at(y, height, section)
    }
  }
}

// Leaves out the stripes, the key and the deposits' color.
fn without_colors(svg: Str) -> Text {
  var rest = copy svg
  for id in ["cells", "key", "key-numbers"] { rest = rest.replace(group(svg, id), "") }
  for mark in bars(svg, "bands") { rest = rest.replace(mark.fill, "") }
  rest
}

test "a shared scale changes only the colors and the key" (stretched: Stretched, reaches: Reaches) {
  section = stretched.each_section()
  expect without_colors(draw(section, reaches.scale(section.dew_point)))
    == without_colors(draw(section))
}

test "the marks cover exactly the wet cells" (sample: Sample) {
  section = sample.house().section()
  marks = bars(draw(section), "bands")
  wet = wet_spans(section)
  expect marks.is_empty() == wet.is_empty()
  for mark in marks {
    expect is_at(mark.bottom, wet[0].bottom, section)
    expect is_at(mark.top, wet[wet.size - 1].top, section)
  }
}

test "a band's label gives its heights, and its line is where it starts" (sample: Sample) {
  section = sample.house().section()
  marks = group(draw(section), "bands")
  words = elements(marks, "tspan").map(tspan => tspan.text)
  lines = elements(marks, "line")
  [wet] = wet_spans(section) else {
    expect wet_spans(section).is_empty() and words.is_empty() and lines.is_empty()
    return
  }

  expect words == ["Creosote forms", "{in_meters(wet.bottom)} to {in_meters(wet.top)}"]
  expect lines.size == 1
  expect ["y1", "y2"].all(end => is_at(lines[0].number(end), wet.bottom, section))

  // The label's two lines of text sit just above the middle of the band.
  middle = elements(marks, "text")[0].number("y") + 21.0
  expect is_at(2.0 * middle - lines[0].number("y1"), wet.top, section)
}

test "a band is a dark deposit on both faces of the bore, over the shading" {
  svg = draw(Section(clay_flue, winter, 100))
  expect elements(group(svg, "cells"), "rect")
    .all(rect => rect.has("x", "158") and rect.has("width", "84"))
  marks = elements(group(svg, "bands"), "rect")
  expect marks.map(rect => (rect.number("x"), rect.number("width")))
    == [(158.0, 9.0), (233.0, 9.0), (314.0, 4.0)]
  expect marks.all(rect => rect.has("fill", "#3a1e13"))
  expect drawn.between(svg, "<g id=\"cells\"", "</svg>").contains("<g id=\"bands\"")
}

test "any flue and fire can be drawn" (flue: Flue, conditions: section.Conditions) {
  svg = draw(samples.any_section(flue, conditions))
  expect not svg.contains("NaN") and not svg.contains("Infinity")
}

test "in stretches, the heading gives no build, and each stretch's label gives its own" {
  svg = draw(Section(twice_wet_flue, hot_fire, 100))
  expect elements(svg, "text").any(text => text.text == "8 m high, in 5 stretches")
  lines = elements(group(svg, "stretches"), "text").map(text => text.text)
  expect elements(svg, "text").count(text => text.text.contains("bore")) == 5
  expect lines.chunks(3).map(words => words.join(" / ")) == [
    "0 m to 1 m, indoors at 20.0 °C / 125 mm bore, freestanding steel / no insulation",
    "1 m to 1.5 m, outside / 125 mm bore, freestanding steel / no insulation",
    "1.5 m to 4 m, outside / 150 mm bore, flexible steel in brick / 25 mm of insulation",
    "4 m to 6.55 m, indoors at 10.5 °C / 200 mm bore, clay liner in brick / no insulation",
    "6.55 m to 8 m, outside / 225 mm bore, clay liner in brick / no insulation",
  ]
}

test "each stretch's air is colored between its heights, and leads to its label" (
  stretched: Stretched,
) {
  section = stretched.section()
  if section.flue.lower.is_empty() { return }
  svg = draw(section)
  panels = elements(group(svg, "stretches"), "polygon")
  lines = elements(group(svg, "stretches"), "text").map(text => drawn.label(text, text.number("y")))
  expect panels.size == section.flue.lower.size + 1 and lines.size == 3 * panels.size
  var bottom = 0
  for at, stretch in section.flue.stretches() {
    corners = panels[at].points()
    air = bars(svg, "stretches")[at]
    expect air.fill == if stretch.air is :outside { "#f0f6fb" } else { "#fbe6c2" }
    expect panels[at].has("fill", air.fill)
    expect [air.bottom, corners[0].1].all(y => is_at(y, bottom, section))
    expect [air.top, corners[5].1].all(y => is_at(y, stretch.top, section))
    expect lines[3 * at].text.starts_with("{in_meters(bottom)} to {in_meters(stretch.top)}, ")
    for line in lines[3 * at..3 * at + 3] {
      expect corners[2].0 < line.left and line.right < corners[1].0
      expect corners[3].1 < line.top and line.bottom < corners[2].1
    }

    bottom = stretch.top
  }
}

fn expect_marked_bands(section: Section) {
  svg = draw(section)
  marks = group(svg, "bands")
  wet = wet_spans(section)
  (shown, lines) = (bars(svg, "bands"), elements(marks, "line"))
  expect shown.size == 3 * wet.size and lines.size == 4 * wet.size
  for at, span in wet {
    expect elements(marks, "tspan")[2 * at + 1].text
      == "{in_meters(span.bottom)} to {in_meters(span.top)}"
    ends = lines[4 * at..4 * at + 4]
    for i, height in [span.bottom, span.bottom, span.top, span.top] {
      expect ["y1", "y2"].all(end => is_at(ends[i].number(end), height, section))
    }

    // The deposits cover the band, and only reach past it as far as it takes to be seen.
    (bottom, top) = (ends[0].number("y1"), ends[2].number("y1"))
    millimeter = flue_rows / F64(section.flue.height)
    for mark in shown[3 * at..3 * at + 3] {
      expect top_row <= mark.top <= top and bottom - 0.001 < mark.bottom < bottom_row + 0.001
      expect 4.98 < mark.bottom - mark.top < max(bottom - top, 5.0 + millimeter) + 0.02
    }

    leader = elements(marks, "polyline")[at].points()
    expect top <= leader[0].1 <= bottom
    expect leader[1].1 == elements(marks, "text")[at].number("y") + 3.0
  }
}

test "in stretches, every band is marked at both ends, labeled and visible" (stretched: Stretched) {
  section = stretched.section()
  if not section.flue.lower.is_empty() { expect_marked_bands(section) }
  expect_clear_labels(section)
}

// Bare steel outside is wet even with hot gas, and lagged steel is dry.
test "nine thin stretches, with four thin bands, have room anywhere in the tallest flue" {
  first = each(1, 50_000, 99_992)
  (diameter, insulation) = (each(400, Int.max_value()), each(2000, Int.max_value()))
  lower = List.filled_by(8, i => {
    samples.stretch(first + i, 400, :steel, if i % 2 == 1 { 0 } else { insulation }, :outside)
  })

  flue = Flue { height: 100_000, diameter, liner: :flexible, insulation: 0, lower }
  section = Section(flue, section.Conditions { ..hot_fire, burn_rate: 20 }, 1)
  expect section.bands.size >= 4
  expect_marked_bands(section)
  expect_clear_labels(section)
}

test "the labels of nine bands have room, wherever they crowd" {
  first = each(0, 50_000, 99_983)
  heights = layout.heights(100_000)
  spans = List.filled_by(9, i => Span { bottom: first + 2 * i, top: first + 2 * i + 1 })
  rows = heights.label_rows(spans, layout.band_label_height)
  expect rows[0] + 15.0 < bottom_row and rows[8] - 16.0 > top_row
  for i in 1..9 { expect rows[i - 1] - rows[i] > 30.0 }
}

test "without stretches, the page has no margin and no air is drawn" (sample: Sample) {
  svg = draw(sample.house().section())
  expect elements(svg, "svg")[0].has("width", "900") and not svg.contains("stretches")
}

// A viewer may show black where there's no paper, and the words are dark.
test "the paper reaches the bottom of the page, in the margin too" (stretched: Stretched) {
  section = stretched.each_section()
  svg = draw(section)
  sheets = elements(svg, "rect").filter(rect => rect.has("fill", "#fff"))
  expect sheets.size == if section.flue.lower.is_empty() { 1 } else { 2 }
  expect sheets.all(sheet => sheet.get("height") == elements(svg, "svg")[0].get("height"))
}
