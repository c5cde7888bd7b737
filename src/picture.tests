import ./drawn { Bar, bars, bottom_row, elements, flue_rows, group, is_at, top_row }
import ./expected { in_meters, wet_spans }
import ./flue { Flue }
import ./labels { expect_clear_labels }
import ./samples {
  Reaches, Sample, Stretched, clay_flue, hot_fire, insulated_flue, twice_wet_flue, winter,
}

test "each height's label and line are at that height" (sample: Sample) {
  section = sample.house().section()
  svg = draw(section)
  numbers =
    elements(svg, "text").filter(text => text.has("text-anchor", "end") and text.has("x", "78"))
  lines =
    elements(svg, "line").filter(line => line.has("x1", "84") and line.has("stroke", "#e4e1da"))
  expect numbers.size >= 2 and lines.size == numbers.size
  for at, label in numbers {
    height = Int((1000.0 * label.amount(" m")).round())
    for y in [label.number("y"), lines[at].number("y1"), lines[at].number("y2")] {
      expect is_at(y, height, section)
    }
  }
}

// Returns what can be seen of the shading, from the stove up. A later stripe hides an earlier one.
fn visible_stripes(svg: Str) -> List<Bar> {
  stripes = bars(svg, "cells")
  var edges = stripes.map(bar => bar.top) + stripes.map(bar => bar.bottom.round_to(2))
  edges.sort_by(y => -y)
  edges.dedup()
  List.filled_by(edges.size - 1, i => {
    (bottom, top) = (edges[i], edges[i + 1])
    front = stripes.last_where(bar => bar.top < (top + bottom) / 2.0 < bar.bottom)
    Bar { top, bottom, fill: front?.fill else "a gap" }
  })
}

fn expect_shading(svg: Str, section: Section, scale: Scale) {
  shown = visible_stripes(svg)
  var at = 0
  expect is_at(shown[0].bottom, 0, section)
  for cell in section.cells {
    expect shown[at].fill == "{palette.css(scale.shade(cell.wall))}"
    if is_at(shown[at].top, cell.span.top, section) and at + 1 < shown.size {
      at += 1
      expect is_at(shown[at].bottom, cell.span.top, section)
    }
  }

  expect at == shown.size - 1 and is_at(shown[at].top, section.flue.height, section)
}

test "the stripes fill the flue, and each cell has its wall's color" (stretched: Stretched) {
  section = stretched.each_section()
  expect_shading(draw(section), section, expected.own_scale(section))
}

test "a shared scale shades every flue alike" (stretched: Stretched, reaches: Reaches) {
  sections = [stretched.sample.house().section(), stretched.section()]
  scale = reaches.scale(sections[0].dew_point)
  for section in sections {
    svg = draw(section, scale)
    expect_shading(svg, section, scale)
    expect bars(svg, "bands").chunks(3).map(marks => marks[0].fill) == section.bands.map(band => {
      "{palette.css(palette.tint(scale.shade(section.cells[band.last].wall)))}"
    })
  }
}

// Leaves out the stripes, the key and the deposits' color.
fn without_colors(svg: Str) -> Text {
  var rest = copy svg
  for id in ["cells", "key", "key-numbers"] { rest = rest.replace(group(svg, id), "") }
  for mark in bars(svg, "bands") { rest = rest.replace(mark.fill, "") }
  rest
}

test "a shared scale changes only the colors and the key" (stretched: Stretched, reaches: Reaches) {
  section = stretched.each_section()
  expect without_colors(draw(section, reaches.scale(section.dew_point)))
    == without_colors(draw(section))
}

test "the marks cover exactly the wet cells" (sample: Sample) {
  section = sample.house().section()
  marks = bars(draw(section), "bands")
  wet = wet_spans(section)
  expect marks.is_empty() == wet.is_empty()
  for mark in marks {
    expect is_at(mark.bottom, wet[0].bottom, section)
    expect is_at(mark.top, wet[wet.size - 1].top, section)
  }
}

test "a band's label gives its heights, and its line is where it starts" (sample: Sample) {
  section = sample.house().section()
  marks = group(draw(section), "bands")
  words = elements(marks, "tspan").map(tspan => tspan.text)
  lines = elements(marks, "line")
  [wet] = wet_spans(section) else {
    expect wet_spans(section).is_empty() and words.is_empty() and lines.is_empty()
    return
  }

  expect words == ["Creosote forms", "{in_meters(wet.bottom)} to {in_meters(wet.top)}"]
  expect lines.size == 1
  expect ["y1", "y2"].all(end => is_at(lines[0].number(end), wet.bottom, section))

  // The label's two lines of text sit just above the middle of the band.
  middle = elements(marks, "text")[0].number("y") + 21.0
  expect is_at(2.0 * middle - lines[0].number("y1"), wet.top, section)
}

test "a band is a dark deposit on both faces of the bore, over the shading" {
  svg = draw(Section(clay_flue, winter, 100))
  expect elements(group(svg, "cells"), "rect")
    .all(rect => rect.has("x", "158") and rect.has("width", "84"))
  marks = elements(group(svg, "bands"), "rect")
  expect marks.map(rect => (rect.number("x"), rect.number("width")))
    == [(158.0, 9.0), (233.0, 9.0), (314.0, 4.0)]
  expect marks.all(rect => rect.has("fill", "#3a1e13"))
  expect drawn.between(svg, "<g id=\"cells\"", "</svg>").contains("<g id=\"bands\"")
}

// Returns each ring's left edge, width and fill.
fn layers(svg: Str) -> List<Text> {
  elements(group(svg, "rings"), "rect")
    .map(rect => "{rect.get("x")}+{rect.get("width")} {rect.get("fill")}")
}

test "the rings are drawn outward from the bore, on both sides" {
  // The wall's 175 mm are squeezed into 56 pixels.
  expect layers(draw(Section(insulated_flue, winter, 100))) == [
    "150+8 #9a9a94",
    "242+8 #9a9a94",
    "134+16 url(#wool)",
    "250+16 url(#wool)",
    "102+32 url(#brick)",
    "266+32 url(#brick)",
  ]
}

test "any flue and fire can be drawn" (flue: Flue, conditions: section.Conditions) {
  svg = draw(samples.any_section(flue, conditions))
  expect not svg.contains("NaN") and not svg.contains("Infinity")
}

test "in stretches, the heading gives no build, and each stretch's label gives its own" {
  svg = draw(Section(twice_wet_flue, hot_fire, 100))
  expect elements(svg, "text").any(text => text.text == "8 m high, in 5 stretches")
  lines = elements(group(svg, "stretches"), "text").map(text => text.text)
  expect elements(svg, "text").count(text => text.text.contains("bore")) == 5
  expect lines.chunks(3).map(words => words.join(" / ")) == [
    "0 m to 1 m, indoors at 20.0 °C / 125 mm bore, freestanding steel / no insulation",
    "1 m to 1.5 m, outside / 125 mm bore, freestanding steel / no insulation",
    "1.5 m to 4 m, outside / 150 mm bore, flexible steel in brick / 25 mm of insulation",
    "4 m to 6.55 m, indoors at 10.5 °C / 200 mm bore, clay liner in brick / no insulation",
    "6.55 m to 8 m, outside / 225 mm bore, clay liner in brick / no insulation",
  ]
}

test "each stretch has the layers of a flue that's built like it, between its own heights" (
  stretched: Stretched,
) {
  section = stretched.section()
  svg = draw(section)
  (shown, places) = (layers(svg), bars(svg, "rings"))
  var at = 0, bottom = 0
  for stretch in section.flue.stretches() {
    (diameter, liner, insulation) = (stretch.diameter, stretch.liner, stretch.insulation)
    for layer in layers(draw(Section(Flue { height: 1, diameter, liner, insulation }, winter, 1))) {
      expect shown[at] == layer
      expect is_at(places[at].bottom, bottom, section)
        and is_at(places[at].top, stretch.top, section)
      at += 1
    }

    bottom = stretch.top
  }

  expect at == shown.size
}

test "each stretch's air is colored between its heights, and leads to its label" (
  stretched: Stretched,
) {
  section = stretched.section()
  if section.flue.lower.is_empty() { return }
  svg = draw(section)
  panels = elements(group(svg, "stretches"), "polygon")
  lines = elements(group(svg, "stretches"), "text").map(text => drawn.label(text, text.number("y")))
  expect panels.size == section.flue.lower.size + 1 and lines.size == 3 * panels.size
  var bottom = 0
  for at, stretch in section.flue.stretches() {
    corners = panels[at].points()
    air = bars(svg, "stretches")[at]
    expect air.fill == if stretch.air is :outside { "#f0f6fb" } else { "#fbe6c2" }
    expect panels[at].has("fill", air.fill)
    expect [air.bottom, corners[0].1].all(y => is_at(y, bottom, section))
    expect [air.top, corners[5].1].all(y => is_at(y, stretch.top, section))
    expect lines[3 * at].text.starts_with("{in_meters(bottom)} to {in_meters(stretch.top)}, ")
    for line in lines[3 * at..3 * at + 3] {
      expect corners[2].0 < line.left and line.right < corners[1].0
      expect corners[3].1 < line.top and line.bottom < corners[2].1
    }

    bottom = stretch.top
  }
}

fn expect_marked_bands(section: Section) {
  svg = draw(section)
  marks = group(svg, "bands")
  wet = wet_spans(section)
  (shown, lines) = (bars(svg, "bands"), elements(marks, "line"))
  expect shown.size == 3 * wet.size and lines.size == 4 * wet.size
  for at, span in wet {
    expect elements(marks, "tspan")[2 * at + 1].text
      == "{in_meters(span.bottom)} to {in_meters(span.top)}"
    ends = lines[4 * at..4 * at + 4]
    for i, height in [span.bottom, span.bottom, span.top, span.top] {
      expect ["y1", "y2"].all(end => is_at(ends[i].number(end), height, section))
    }

    // The deposits cover the band, and only reach past it as far as it takes to be seen.
    (bottom, top) = (ends[0].number("y1"), ends[2].number("y1"))
    millimeter = flue_rows / F64(section.flue.height)
    for mark in shown[3 * at..3 * at + 3] {
      expect top_row <= mark.top <= top and bottom - 0.001 < mark.bottom < bottom_row + 0.001
      expect 4.98 < mark.bottom - mark.top < max(bottom - top, 5.0 + millimeter) + 0.02
    }

    leader = elements(marks, "polyline")[at].points()
    expect top <= leader[0].1 <= bottom
    expect leader[1].1 == elements(marks, "text")[at].number("y") + 3.0
  }
}

test "in stretches, every band is marked at both ends, labeled and visible" (stretched: Stretched) {
  section = stretched.section()
  if not section.flue.lower.is_empty() { expect_marked_bands(section) }
  expect_clear_labels(section)
}

// Bare steel outside is wet even with hot gas, and lagged steel is dry.
test "nine thin stretches, with four thin bands, have room anywhere in the tallest flue" {
  first = each(1, 50_000, 99_992)
  (diameter, insulation) = (each(400, Int.max_value()), each(2000, Int.max_value()))
  lower = List.filled_by(8, i => {
    samples.stretch(first + i, 400, :steel, if i % 2 == 1 { 0 } else { insulation }, :outside)
  })

  flue = Flue { height: 100_000, diameter, liner: :flexible, insulation: 0, lower }
  section = Section(flue, section.Conditions { ..hot_fire, burn_rate: 20 }, 1)
  expect section.bands.size >= 4
  expect_marked_bands(section)
  expect_clear_labels(section)
}

test "the labels of nine bands have room, wherever they crowd" {
  first = each(0, 50_000, 99_983)
  heights = layout.heights(100_000)
  spans = List.filled_by(9, i => Span { bottom: first + 2 * i, top: first + 2 * i + 1 })
  rows = heights.label_rows(spans, layout.band_label_height)
  expect rows[0] + 15.0 < bottom_row and rows[8] - 16.0 > top_row
  for i in 1..9 { expect rows[i - 1] - rows[i] > 30.0 }
}

test "without stretches, the page has no margin and no air is drawn" (sample: Sample) {
  svg = draw(sample.house().section())
  expect elements(svg, "svg")[0].has("width", "900") and not svg.contains("stretches")
}

// A viewer may show black where there's no paper, and the words are dark.
test "the paper reaches the bottom of the page, in the margin too" (stretched: Stretched) {
  section = stretched.each_section()
  svg = draw(section)
  sheets = elements(svg, "rect").filter(rect => rect.has("fill", "#fff"))
  expect sheets.size == if section.flue.lower.is_empty() { 1 } else { 2 }
  expect sheets.all(sheet => sheet.get("height") == elements(svg, "svg")[0].get("height"))
}

// Chromium adds a height to a top in 32 bits, and moves each crisp edge to the nearest row of the
// screen. Two edges that meet in the file can then land on different rows.
test "at 125%, no row of a 10.1 m flue is left white" {
  svg = draw(Section(Flue { ..clay_flue, height: 10_100 }, winter, 100))
  painted = elements(group(svg, "cells"), "rect").map(rect => {
    (top, height) = (F32(rect.number("y")), F32(rect.number("height")))
    ((1.25 * top).round(), (1.25 * (top + height)).round())
  })

  white = List
    .filled_by(Int(1.25 * flue_rows), i => F32(Int(1.25 * top_row) + i))
    .filter(row => not painted.any(((top, bottom)) => top <= row < bottom))
  expect white == []
}

type ZoomPercent = Int where 10 <= it <= 500

// A viewer rounds or blends each edge by itself, so the paper can show in a row that two stripes
// share. A row that's wholly inside one stripe is safe in any viewer.
test "at any zoom, each row of the screen in the flue is wholly inside some stripe" (
  stretched: Stretched,
  zoom: ZoomPercent,
) {
  section = stretched.each_section()
  stripes = bars(draw(section), "cells")
  for row in (Int(top_row) * zoom).ceil_div(100)..Int(bottom_row) * zoom / 100 {
    (top, bottom) = (F64(100 * row) / F64(zoom), F64(100 * (row + 1)) / F64(zoom))
    expect stripes.any(stripe => stripe.top <= top and bottom <= stripe.bottom)
  }
}
