// Reads shapes and words back out of a saved picture.

// An element's text is what comes before its first child.
pub data Element { attributes: Text, text: Text }

// Returns the elements that have this tag, in the order they're drawn.
pub fn elements(svg: Str, tag: Str) -> List<Element> {
  svg.split_text("<{tag} ").list()[1..].map(source => {
    (attributes, some(rest)) = source.cut('>') else panic("a {tag} isn't closed")
    Element { attributes: " {attributes}", text: rest.cut('<').0.words().list().join(" ") }
  })
}

pub fn between(text: Str, before: Str, after: Str) -> Text {
  (_, some(rest)) = text.cut_text(before) else panic("{before} is missing")
  rest.cut_text(after).0
}

pub fn group(svg: Str, id: Str) -> Text { between(svg, "<g id=\"{id}\"", "</g>") }

pub fn named(svg: Str, tag: Str, id: Str) -> Element {
  elements(svg, tag).first_where(element => element.has("id", id)) else panic("{id} is missing")
}

pub fn Element.has(self, name: Str, value: Str) -> Bool {
  @attributes.contains(" {name}=\"{value}\"")
}

pub fn Element.get(self, name: Str) -> Text { between(@attributes, " {name}=\"", "\"") }

pub fn Element.number(self, name: Str) -> F64 { parse(@get(name)) }

// Returns the number in a label such as "1.6 m".
pub fn Element.amount(self, unit: Str) -> F64 { parse(@text.trim_suffix(unit)) }

// Returns the corners of a polyline.
pub fn Element.points(self) -> List<(F64, F64)> {
  points = @get("points")
  points.words().map(point => {
    (x, some(y)) = point.cut(',') else panic("{point} isn't a point")
    (parse(x), parse(y))
  })
}

fn parse(text: Str) -> F64 { text.to_float() else panic("{text} isn't a number") }

// Says that a row of pixels is this far up a flue, to within the picture's rounding.
pub fn is_at(pixel: F64, millimeters: Int, flue_height: Int) -> Bool {
  (pixel - (640.0 - 500.0 * F64(millimeters) / F64(flue_height))).abs() < 0.011
}
