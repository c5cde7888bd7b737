// Reads shapes and words back out of a saved picture.
import ./section { Section }

// An element's text is what comes before its first child.
pub data Element { attributes: Text, text: Text }

// Returns the elements that have this tag, in the order they're drawn.
pub fn elements(svg: Str, tag: Str) -> List<Element> {
  svg.split_text("<{tag} ").list()[1..].map(source => {
    (attributes, some(rest)) = source.cut('>') else panic("a {tag} isn't closed")
    Element { attributes: " {attributes}", text: rest.cut('<').0.words().list().join(" ") }
  })
}

pub fn between(text: Str, before: Str, after: Str) -> Text {
  (_, some(rest)) = text.cut_text(before) else panic("{before} is missing")
  rest.cut_text(after).0
}

pub fn group(svg: Str, id: Str) -> Text { between(svg, "<g id=\"{id}\"", "</g>") }

pub fn named(svg: Str, tag: Str, id: Str) -> Element {
  elements(svg, tag).first_where(element => element.has("id", id)) else panic("{id} is missing")
}

pub fn Element.has(self, name: Str, value: Str) -> Bool {
  @attributes.contains(" {name}=\"{value}\"")
}

pub fn Element.get(self, name: Str) -> Text { between(@attributes, " {name}=\"", "\"") }

pub fn Element.number(self, name: Str) -> F64 { parse(@get(name)) }

// Returns the number in a label such as "1.6 m".
pub fn Element.amount(self, unit: Str) -> F64 { parse(@text.trim_suffix(unit)) }

// Returns the corners of a polyline.
pub fn Element.points(self) -> List<(F64, F64)> {
  points = @get("points")
  points.words().map(point => {
    (x, some(y)) = point.cut(',') else panic("{point} isn't a point")
    (parse(x), parse(y))
  })
}

fn parse(text: Str) -> F64 { text.to_float() else panic("{text} isn't a number") }

pub data Bar { top: F64, bottom: F64, fill: Text }

// Reads back the rectangles of one group.
pub fn bars(svg: Str, id: Str) -> List<Bar> {
  elements(group(svg, id), "rect").map(rect => {
    top = rect.number("y")
    Bar { top, bottom: top + rect.number("height"), fill: rect.get("fill") }
  })
}

// Returns the key's numbers from left to right. No other label may begin with a temperature.
pub fn key_numbers(svg: Str) -> List<Element> {
  numbers = elements(group(svg, "key-numbers"), "text")
  temperatures = elements(svg, "text").filter(text => {
    text.text.cut_text(" °C") is (number, some(_)) and number.to_float() is not none
  })

  expect numbers == temperatures.sorted_by(text => text.number("x"))
  numbers
}

// Returns the key's numbers as one line, such as "14.3 °C, 43.5 °C, 63.5 °C".
pub fn key_text(svg: Str) -> Text { key_numbers(svg).map(number => number.text).join(", ") }

// The room that a line of text takes, in pixels. The font's letters average under 0.55 of its size.
pub data Label { text: Text, left: F64, right: F64, top: F64, bottom: F64 }

pub fn label(element: Element, baseline: F64) -> Label {
  size = if element.attributes.contains(" font-size=") { element.number("font-size") } else { 13.0 }
  width = 0.55 * size * F64(element.text.char_count())
  x = element.number("x")
  left = if element.has("text-anchor", "end") {
    x - width
  } else if element.has("text-anchor", "middle") {
    x - width / 2.0
  } else {
    x
  }

  Label { text: element.text, left, right: left + width, top: baseline - size, bottom: baseline }
}

// A band's text has no x of its own, since each of its lines has one.
pub fn labels(svg: Str) -> List<Label> {
  var found = elements(svg, "text")
    .filter(text => text.attributes.contains(" x="))
    .map(text => label(text, text.number("y")))
  marks = group(svg, "bands")
  for at, line in elements(marks, "tspan") {
    found.push(label(line, elements(marks, "text")[at / 2].number("y") + 15.0 * F64(at % 2)))
  }

  found
}

// The rows of pixels that every flue runs between. The tests keep their own copy, so that they
// notice if the picture moves.
pub const top_row = 140.0
pub const bottom_row = 640.0
pub const flue_rows = bottom_row - top_row

// Returns the row of pixels that's this far up a flue.
pub fn row_of(millimeters: Int, flue_height: Int) -> F64 {
  bottom_row - flue_rows * F64(millimeters) / F64(flue_height)
}

// Returns how far up a flue a row of pixels is, to the nearest millimeter.
pub fn height_of(row: F64, flue_height: Int) -> Int {
  Int(((bottom_row - row) / flue_rows * F64(flue_height)).round())
}

// Says that a row of pixels is this far up the flue, to within the picture's rounding.
pub fn is_at(row: F64, millimeters: Int, section: Section) -> Bool {
  (row - row_of(millimeters, section.flue.height())).abs() < 0.011
}
