import ./drawn { bars, elements, group, is_at }
import ./flue { Flue }
import ./samples { Reaches, Sample, Stretched }

test "each height's label and line are at that height" (sample: Sample) {
  section = sample.house().section()
  svg = draw(section)
  numbers =
    elements(svg, "text").filter(text => text.has("text-anchor", "end") and text.has("x", "78"))
  lines =
    elements(svg, "line").filter(line => line.has("x1", "84") and line.has("stroke", "#e4e1da"))
  expect numbers.size >= 2 and lines.size == numbers.size
  for at, label in numbers {
    height = Int((1000.0 * label.amount(" m")).round())
    for y in [label.number("y"), lines[at].number("y1"), lines[at].number("y2")] {
      expect is_at(y, height, section)
    }
  }
}

// Leaves out the stripes, the key and the deposits' color.
fn without_colors(svg: Str) -> Text {
  var rest = copy svg
  for id in ["cells", "key", "key-numbers"] { rest = rest.replace(group(svg, id), "") }
  for mark in bars(svg, "bands") { rest = rest.replace(mark.fill, "") }
  rest
}

test "a shared scale changes only the colors and the key" (stretched: Stretched, reaches: Reaches) {
  section = stretched.each_section()
  expect without_colors(draw(section, reaches.scale(section.dew_point)))
    == without_colors(draw(section))
}

test "any flue and fire can be drawn" (flue: Flue, conditions: section.Conditions) {
  svg = draw(samples.any_section(flue, conditions))
  expect not svg.contains("NaN") and not svg.contains("Infinity")
}

// A viewer may show black where there's no paper, and the words are dark.
test "the paper reaches the bottom of the page, in the margin too" (stretched: Stretched) {
  section = stretched.each_section()
  svg = draw(section)
  sheets = elements(svg, "rect").filter(rect => rect.has("fill", "#fff"))
  expect sheets.size == if section.flue.has_one_stretch() { 1 } else { 2 }
  expect sheets.all(sheet => sheet.get("height") == elements(svg, "svg")[0].get("height"))
}
