import ./samples { Sample, clay_flue, insulated_flue, winter }

fn between(text: Str, before: Str, after: Str) -> Text {
  (_, some(rest)) = text.cut_text(before) else panic("{before} is missing")
  rest.cut_text(after).0
}

fn number(element: Str, attribute: Str) -> F64 {
  between(element, " {attribute}=\"", "\"").to_float() else panic("{attribute} isn't a number")
}

data Bar { top: F64, bottom: F64, fill: Text }

// Reads back the rectangles of one group.
fn bars(svg: Str, group: Str) -> List<Bar> {
  between(svg, "<g id=\"{group}\"", "</g>").split_text("<rect").list()[1..].map(rect => {
    top = number(rect, "y")
    Bar { top, bottom: top + number(rect, "height"), fill: between(rect, "fill=\"", "\"") }
  })
}

fn is_at(pixel: F64, millimeters: Int, section: Section) -> Bool {
  (pixel - (640.0 - 500.0 * F64(millimeters) / F64(section.flue.height))).abs() < 0.011
}

test "the headline gives the answer" {
  expect draw(Section(clay_flue, winter, 100)).contains(">Condensation starts 1.6 m above the")
  expect draw(Section(clay_flue, winter, 2000)).contains(">Condensation starts at the bottom")
  expect draw(Section(insulated_flue, winter, 100)).contains(">No condensation")
}

test "the stripes fill the flue, and each cell has its wall's color" (sample: Sample) {
  section = sample.house().section()
  drawn = bars(draw(section), "cells")
  scale = Scale.spanning(section.top_cell().wall, section.dew_point, section.cells[0].wall)
  var at = 0
  expect is_at(drawn[0].bottom, 0, section)
  for cell in section.cells {
    expect drawn[at].fill == "{palette.css(scale.shade(cell.wall))}"
    if is_at(drawn[at].top, cell.span.top, section) and at + 1 < drawn.size {
      at += 1
      expect is_at(drawn[at].bottom, cell.span.top, section)
    }
  }

  expect at == drawn.size - 1 and is_at(drawn[at].top, section.flue.height, section)
}

test "the marks cover exactly the wet cells" (sample: Sample) {
  section = sample.house().section()
  marks = bars(draw(section), "bands")
  wet = section.cells.filter(cell => cell.wall < section.dew_point)
  expect marks.is_empty() == wet.is_empty()
  for mark in marks {
    expect is_at(mark.bottom, wet[0].span.bottom, section)
    expect is_at(mark.top, wet[wet.size - 1].span.top, section)
  }
}

test "any flue and fire can be drawn" (flue: Flue, conditions: section.Conditions) {
  svg = draw(Section(flue, conditions, flue.height.ceil_div(7)))
  expect not svg.contains("NaN") and not svg.contains("Infinity")
}
