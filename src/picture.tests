// Reads a finished SVG file back, so that tests see what a viewer would.

pub data Element { tag: Text, attributes: Map<Text, Text>, content: Text }

pub fn Element.text(self, name: Str) -> Str {
  @attributes.get(name) else panic("no such attribute")
}

pub fn Element.int(self, name: Str) -> Int { @text(name).to_int() else panic("not a whole number") }

pub fn Element.has_class(self, name: Str) -> Bool {
  @attributes.has("class") and @text("class").words().has(name)
}

fn unescaped(source: Str) -> Text {
  source.replace("&lt;", "<").replace("&gt;", ">").replace("&quot;", "\"").replace("&amp;", "&")
}

pub fn elements(svg: Str) -> List<Element> {
  var found = List<Element>()
  for line in svg.lines() {
    (opening, some(rest)) = (line.strip_prefix("<") else continue).cut('>') else continue
    (tag, attribute_text) = opening.cut(' ')
    parts = (attribute_text else "").split('"').list()
    var attributes = Map<Text, Text>()
    for at in 1..parts.size by 2 {
      attributes[parts[at - 1].trim().trim_suffix("=")] = parts[at]
    }

    found.push(Element { tag, attributes, content: unescaped(rest.cut('<').0) })
  }

  found
}

pub fn with_class(svg: Str, name: Str) -> List<Element> {
  elements(svg).filter(element => element.has_class(name))
}

// An exchanger's group of elements.
pub data Exchanger {
  name: Text,
  link: Element,
  hot: Element,
  cold: Element,
  marks: List<Element>,
  texts: List<Element>,
}

pub fn Exchanger.labels(self) -> List<Text> { @texts.map(label => label.content) }

pub fn exchangers(svg: Str) -> List<Exchanger> {
  svg.split_text(`<g class="exchanger">`).list()[1..].map(group => {
    parts = elements(group)
    [hot, cold] = parts.filter(part => part.tag == "circle") else panic("a link has two ends")
    marks = parts.filter(part => part.has_class("mark"))
    texts = parts.filter(part => part.tag == "text")
    Exchanger { name: parts[0].content, link: parts[1], hot, cold, marks, texts }
  })
}

// A heater's or a cooler's group of elements.
pub data Utility { circle: Element, letter: Element, duty: Element, target: Element }

pub fn utilities(svg: Str) -> List<Utility> {
  svg.split_text(`<g class="utility">`).list()[1..].map(group => {
    [circle, letter, duty, target] =
      elements(group.cut_text("</g>").0) else panic("it has a circle and three labels, and no link")
    Utility { circle, letter, duty, target }
  })
}

// The points that a path visits, counting the control points of its curves.
pub fn Element.points(self) -> List<(Int, Int)> {
  var points = List<(Int, Int)>(), x = 0, y = 0, command = "M", has_x = false
  for word in @text("d").words() {
    number = word.to_int() else {
      command = word
      continue
    }

    if command == "V" or has_x { y = number } else { x = number }
    has_x = (command == "M" or command == "Q") and not has_x
    if not has_x { points.push((x, y)) }
  }

  points
}
