import ./drawn { Bar, bars, bottom_row, elements, flue_rows, group, is_at, top_row }
import ./expected
import ./picture { draw }
import ./samples { Reaches, Stretched, clay_flue, insulated_flue, winter }

// Returns each ring's left edge, width and fill.
fn layers(svg: Str) -> List<Text> {
  elements(group(svg, "rings"), "rect")
    .map(rect => "{rect.get("x")}+{rect.get("width")} {rect.get("fill")}")
}

test "the rings are drawn outward from the bore, on both sides" {
  // The wall's 175 mm are squeezed into 56 pixels.
  expect layers(draw(Section(insulated_flue, winter, 100))) == [
    "150+8 #9a9a94",
    "242+8 #9a9a94",
    "134+16 url(#wool)",
    "250+16 url(#wool)",
    "102+32 url(#brick)",
    "266+32 url(#brick)",
  ]
}

test "each stretch has the layers of a flue that's built like it, between its own heights" (
  stretched: Stretched,
) {
  section = stretched.section()
  svg = draw(section)
  (shown, places) = (layers(svg), bars(svg, "rings"))
  var at = 0, bottom = 0
  for stretch in section.flue.stretches {
    alike = samples.flue_of(1, stretch.diameter, stretch.liner, stretch.insulation)
    for layer in layers(draw(Section(alike, winter, 1))) {
      expect shown[at] == layer
      expect is_at(places[at].bottom, bottom, section)
        and is_at(places[at].top, stretch.top, section)
      at += 1
    }

    bottom = stretch.top
  }

  expect at == shown.size
}

// Returns what can be seen of the shading, from the stove up. A later stripe hides an earlier one.
fn visible_stripes(svg: Str) -> List<Bar> {
  stripes = bars(svg, "cells")
  var edges = stripes.map(bar => bar.top) + stripes.map(bar => bar.bottom.round_to(2))
  edges.sort_by(y => -y)
  edges.dedup()
  List.filled_by(edges.size - 1, i => {
    (bottom, top) = (edges[i], edges[i + 1])
    front = stripes.last_where(bar => bar.top < (top + bottom) / 2.0 < bar.bottom)
    Bar { top, bottom, fill: front?.fill else "a gap" }
  })
}

fn expect_shading(svg: Str, section: Section, scale: Scale) {
  shown = visible_stripes(svg)
  var at = 0
  expect is_at(shown[0].bottom, 0, section)
  for cell in section.cells {
    expect shown[at].fill == "{palette.css(scale.shade(cell.wall))}"
    if is_at(shown[at].top, cell.span.top, section) and at + 1 < shown.size {
      at += 1
      expect is_at(shown[at].bottom, cell.span.top, section)
    }
  }

  expect at == shown.size - 1 and is_at(shown[at].top, section.flue.height(), section)
}

test "the stripes fill the flue, and each cell has its wall's color" (stretched: Stretched) {
  section = stretched.each_section()
  expect_shading(draw(section), section, expected.own_scale(section))
}

test "a shared scale shades every flue alike" (stretched: Stretched, reaches: Reaches) {
  sections = [stretched.sample.house().section(), stretched.section()]
  scale = reaches.scale(sections[0].dew_point)
  for section in sections {
    svg = draw(section, scale)
    expect_shading(svg, section, scale)
    expect bars(svg, "bands").chunks(3).map(marks => marks[0].fill) == section.bands.map(band => {
      "{palette.css(palette.tint(scale.shade(section.cells[band.last].wall)))}"
    })
  }
}

// Chromium adds a height to a top in 32 bits, and moves each crisp edge to the nearest row of the
// screen. Two edges that meet in the file can then land on different rows.
test "at 125%, no row of a 10.1 m flue is left white" {
  svg = draw(Section(samples.with_height(clay_flue, 10_100), winter, 100))
  painted = elements(group(svg, "cells"), "rect").map(rect => {
    (top, height) = (F32(rect.number("y")), F32(rect.number("height")))
    ((1.25 * top).round(), (1.25 * (top + height)).round())
  })

  white = List
    .filled_by(Int(1.25 * flue_rows), i => F32(Int(1.25 * top_row) + i))
    .filter(row => not painted.any(((top, bottom)) => top <= row < bottom))
  expect white == []
}

type ZoomPercent = Int where 10 <= it <= 500

// A viewer rounds or blends each edge by itself, so the paper can show in a row that two stripes
// share. A row that's wholly inside one stripe is safe in any viewer.
test "at any zoom, each row of the screen in the flue is wholly inside some stripe" (
  stretched: Stretched,
  zoom: ZoomPercent,
) {
  section = stretched.each_section()
  stripes = bars(draw(section), "cells")
  for row in (Int(top_row) * zoom).ceil_div(100)..Int(bottom_row) * zoom / 100 {
    (top, bottom) = (F64(100 * row) / F64(zoom), F64(100 * (row + 1)) / F64(zoom))
    expect stripes.any(stripe => stripe.top <= top and bottom <= stripe.bottom)
  }
}
