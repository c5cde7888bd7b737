import ./drawn { bars, bottom_row, elements, flue_rows, group, is_at, top_row }
import ./expected { in_meters, wet_spans }
import ./labels { expect_clear_labels }
import ./picture
import ./samples { Sample, Stretched, clay_flue, hot_fire, winter }

test "a band is a dark deposit on both faces of the bore, over the shading" {
  svg = picture.draw(Section(clay_flue, winter, 100))
  expect elements(group(svg, "cells"), "rect")
    .all(rect => rect.has("x", "158") and rect.has("width", "84"))
  marks = elements(group(svg, "bands"), "rect")
  expect marks.map(rect => (rect.number("x"), rect.number("width")))
    == [(158.0, 9.0), (233.0, 9.0), (314.0, 4.0)]
  expect marks.all(rect => rect.has("fill", "#3a1e13"))
  expect drawn.between(svg, "<g id=\"cells\"", "</svg>").contains("<g id=\"bands\"")
}

test "the marks cover exactly the wet cells" (sample: Sample) {
  section = sample.house().section()
  marks = bars(picture.draw(section), "bands")
  wet = wet_spans(section)
  expect marks.is_empty() == wet.is_empty()
  for mark in marks {
    expect is_at(mark.bottom, wet[0].bottom, section)
    expect is_at(mark.top, wet[wet.size - 1].top, section)
  }
}

test "a band's label gives its heights, and its line is where it starts" (sample: Sample) {
  section = sample.house().section()
  marks = group(picture.draw(section), "bands")
  words = elements(marks, "tspan").map(tspan => tspan.text)
  lines = elements(marks, "line")
  [wet] = wet_spans(section) else {
    expect wet_spans(section).is_empty() and words.is_empty() and lines.is_empty()
    return
  }

  expect words == ["Creosote forms", "{in_meters(wet.bottom)} to {in_meters(wet.top)}"]
  expect lines.size == 1
  expect ["y1", "y2"].all(end => is_at(lines[0].number(end), wet.bottom, section))

  // The label's two lines of text sit just above the middle of the band.
  middle = elements(marks, "text")[0].number("y") + 21.0
  expect is_at(2.0 * middle - lines[0].number("y1"), wet.top, section)
}

fn expect_marked_bands(section: Section) {
  svg = picture.draw(section)
  marks = group(svg, "bands")
  wet = wet_spans(section)
  (shown, lines) = (bars(svg, "bands"), elements(marks, "line"))
  expect shown.size == 3 * wet.size and lines.size == 4 * wet.size
  for at, span in wet {
    expect elements(marks, "tspan")[2 * at + 1].text
      == "{in_meters(span.bottom)} to {in_meters(span.top)}"
    ends = lines[4 * at..4 * at + 4]
    for i, height in [span.bottom, span.bottom, span.top, span.top] {
      expect ["y1", "y2"].all(end => is_at(ends[i].number(end), height, section))
    }

    // The deposits cover the band, and only reach past it as far as it takes to be seen.
    (bottom, top) = (ends[0].number("y1"), ends[2].number("y1"))
    millimeter = flue_rows / F64(section.flue.height())
    for mark in shown[3 * at..3 * at + 3] {
      expect top_row <= mark.top <= top and bottom - 0.001 < mark.bottom < bottom_row + 0.001
      expect 4.98 < mark.bottom - mark.top < max(bottom - top, 5.0 + millimeter) + 0.02
    }

    leader = elements(marks, "polyline")[at].points()
    expect top <= leader[0].1 <= bottom
    expect leader[1].1 == elements(marks, "text")[at].number("y") + 3.0
  }
}

test "in stretches, every band is marked at both ends, labeled and visible" (stretched: Stretched) {
  section = stretched.section()
  if not section.flue.has_one_stretch() { expect_marked_bands(section) }
  expect_clear_labels(section)
}

// Bare steel outside is wet even with hot gas, and lagged steel is dry.
test "nine thin stretches, with four thin bands, have room anywhere in the tallest flue" {
  first = each(1, 50_000, 99_992)
  (diameter, insulation) = (each(400, Int.max_value()), each(2000, Int.max_value()))
  lower = List.filled_by(8, i => {
    samples.stretch(first + i, 400, :steel, if i % 2 == 1 { 0 } else { insulation }, :outside)
  })

  flue = samples.flue_of(100_000, diameter, :flexible, 0, lower)
  section = Section(flue, section.Conditions { ..hot_fire, burn_rate: 20 }, 1)
  expect section.bands.size >= 4
  expect_marked_bands(section)
  expect_clear_labels(section)
}

test "the labels of nine bands have room, wherever they crowd" {
  first = each(0, 50_000, 99_983)
  heights = layout.heights(100_000)
  spans = List.filled_by(9, i => Span { bottom: first + 2 * i, top: first + 2 * i + 1 })
  rows = heights.label_rows(spans, layout.band_label_height)
  expect rows[0] + 15.0 < bottom_row and rows[8] - 16.0 > top_row
  for i in 1..9 { expect rows[i - 1] - rows[i] > 30.0 }
}
