// Reads a saved page as it would be printed: what's on it and where, in millimeters. The order of
// things in the file means nothing here. SVG that this doesn't know fails the test, since it might
// move or hide something.
import html
import vectors { vec2 }
import ../geometry { Circle, Point }
import ./figure_reader { Figure, Letter, Stroke }

// An upright rectangle on the page.
pub data Area { low: Point, high: Point }

fn Area.shares_column(self, other: Area) -> Bool { @low.x < other.high.x and other.low.x < @high.x }

fn Area.shares_row(self, other: Area) -> Bool { @low.y < other.high.y and other.low.y < @high.y }

// How far apart the two centers are, from side to side.
fn Area.offset_from(self, other: Area) -> F64 {
  (@low.x + @high.x - other.low.x - other.high.x).abs() / 2.0
}

fn Area.is_read_before(self, other: Area) -> Bool {
  if @shares_row(other) { @low.x < other.low.x } else { @low.y < other.low.y }
}

// All that a figure's ink covers.
fn area_of(figure: Figure) -> Area {
  points = figure.strands.flat_map(strand => strand.points) + figure.marked + figure.patch
  var low = points[0], high = points[0]
  for point in points {
    low = low.min(point)
    high = high.max(point)
  }

  rim = vec2(figure.cord_width, figure.cord_width) / 2.0
  low -= rim
  high += rim
  ring_corners = figure.rings.flat_map(ring => {
    [-ring.radius, ring.radius].map(way => ring.center + vec2(way, way))
  })

  for point in figure.letters.flat_map(letter => letter.rim()) + ring_corners {
    low = low.min(point)
    high = high.max(point)
  }

  Area { low: figure.origin + low * figure.scale, high: figure.origin + high * figure.scale }
}

// A line of text, or a check box, whose words are "[ ]".
pub data Label { words: Text, area: Area, is_bold: Bool = false }

// The figures and labels are in reading order.
pub data Sheet { size: Point, figures: List<Figure> = [], labels: List<Label> = [] }

// Nothing runs off the page or into anything else, and the page fits on both A4 and Letter with a
// margin of a centimeter.
pub fn Sheet.check_layout(self) {
  expect @size.x <= 210.0 - 20.0 and @size.y <= 279.4 - 20.0

  areas = @figures.map(figure => area_of(figure)) + @labels.map(label => label.area)
  for i, area in areas {
    expect 0.0 <= area.low.x and area.high.x <= @size.x
    expect 0.0 <= area.low.y and area.high.y <= @size.y
    for other in areas[..i] {
      expect not (area.shares_row(other) and area.shares_column(other))
    }
  }
}

// The first line of print below a figure, leaving out what's more in line with another figure.
fn Sheet.labels_under(self, figure: Figure) -> List<Label> {
  area = area_of(figure)
  below = @labels.filter(label => label.area.low.y > area.high.y)
  first = below.first_where(label => label.area.shares_column(area)) else return []
  row = @figures.map(other => area_of(other)).filter(other => other.shares_row(area))
  below.filter(label => {
    label.area.shares_row(first.area) and row.min_by(it => it.offset_from(label.area)) == area
  })
}

pub fn Sheet.words_under(self, figure: Figure) -> List<Text> {
  @labels_under(figure).map(label => label.words)
}

// All the print in a figure's column, down to the next figure or the footer.
pub fn Sheet.block_under(self, figure: Figure) -> List<Text> {
  area = area_of(figure)
  stops = @figures.map(other => area_of(other)) + @labels.last_items(1).map(footer => footer.area)
  next = stops.first_where(it => it.low.y > area.high.y) else panic("no footer")
  @labels
    .filter(it => it.area.shares_column(area) and area.high.y < it.area.low.y < next.low.y)
    .map(label => label.words)
}

pub fn Sheet.words_beside(self, figure: Figure) -> List<Text> {
  area = area_of(figure)
  @labels.filter(label => label.area.shares_row(area)).map(label => label.words)
}

pub fn Sheet.heading_over(self, figure: Figure) -> Text {
  top = area_of(figure).low.y
  @labels.last_where(label => label.is_bold and label.area.high.y < top)?.words
    else panic("a figure has no heading")
}

// What an element takes from those around it.
data Context { origin: Point, scale: F64, is_bold: Bool = false, is_centered: Bool = false }

fn Context.area(self, corner: Point, size: Point) -> Area {
  Area { low: @origin + corner * @scale, high: @origin + (corner + size) * @scale }
}

table known_attributes(element: Str) -> Str {
  "svg"      => "xmlns width height viewbox font-family fill"
  "title"    => ""
  "g"        => "class transform font-weight text-anchor fill stroke-linecap stroke-linejoin"
  "text"     => "x y font-size"
  "rect"     => "x y width height rx fill stroke"
  "line"     => "x2 y1 y2 stroke"
  "circle"   => "cx cy r fill stroke stroke-width"
  "polyline" => "points stroke stroke-width"
  "polygon"  => "points fill"
  else       => panic("an unknown element")
}

fn numbers(text: Str) -> List<F64> {
  text.replace(",", " ").words().map(word => word.to_float() else panic("a bad number"))
}

fn attribute(tag: html.Tag, name: Str) -> Str { tag.get(name) else panic("no {name}") }

fn number(tag: html.Tag, name: Str) -> F64 { numbers(attribute(tag, name))[0] }

fn points_of(tag: html.Tag) -> List<Point> {
  numbers(attribute(tag, "points")).chunks(2).map(pair => vec2(pair[0], pair[1]))
}

fn millimeters(tag: html.Tag, name: Str) -> F64 {
  attribute(tag, name).strip_suffix("mm")?.to_float() else panic("the page has no size in print")
}

// The view box is scaled to fit the page, and centered on it.
fn page_context(tag: html.Tag, size: Point) -> Context {
  [x, y, width, height] = numbers(attribute(tag, "viewbox")) else panic("a bad view box")
  scale = min(size.x / width, size.y / height)
  Context { origin: (size - vec2(width, height) * scale) / 2.0 - vec2(x, y) * scale, scale }
}

fn Context.inside(self, group: html.Tag) -> Context {
  var inner = self
  if group.get("font-weight") == "bold" { inner.is_bold = true }
  if group.get("text-anchor") is some(anchor) {
    expect anchor == "middle"
    inner.is_centered = true
  }

  for step in (group.get("transform") else "").split(')') {
    (name, some(values)) = step.trim().cut('(') else continue
    match (name, numbers(values)) {
      ("translate", [x, y]) => inner.origin += vec2(x, y) * inner.scale
      ("scale", [factor]) if factor > 0.0 => inner.scale *= factor
      else => panic("an unknown transform")
    }
  }

  inner
}

// There's no font here, so the width is a guess from the count of letters.
fn Context.label(self, tag: html.Tag, words: Str) -> Label {
  height = number(tag, "font-size")
  width = F64(words.size) * height * if @is_bold { 0.6 } else { 0.5 }
  left = number(tag, "x") - if @is_centered { width / 2.0 } else { 0.0 }
  area = @area(vec2(left, number(tag, "y") - 0.75 * height), vec2(width, height))
  Label { words, area, is_bold: @is_bold }
}

// A lone letter, in millimeters.
fn Context.letter(self, tag: html.Tag, name: Str) -> Letter {
  expect @is_centered and not @is_bold

  size = number(tag, "font-size")
  center = vec2(number(tag, "x"), number(tag, "y") - 0.35 * size)
  Letter { name, center: @origin + center * @scale, size: size * @scale }
}

// The outside of a ring, in millimeters.
fn Context.ring(self, tag: html.Tag) -> Circle {
  expect tag.get("fill") == "none"

  Circle {
    center: @origin + vec2(number(tag, "cx"), number(tag, "cy")) * @scale,
    radius: (number(tag, "r") + number(tag, "stroke-width") / 2.0) * @scale,
  }
}

fn Sheet.figure_nearest(self, spot: Point) -> edit Figure {
  @figures.min_by(figure => {
    points = figure.strands.flat_map(strand => strand.points)
    points.map(point => (figure.origin + point * figure.scale - spot).length()).min()
      else panic("a figure has no ink")
  }) else panic("the page has no figure")
}

const outline_color = "#2b2118"

// Takes the shapes in a figure's group. The patch has to lie under the cords, and the mark on top.
fn read_figure(context: Context, group: html.Tag, shapes: [html.Tag]) -> Figure {
  expect group.get("fill") == "none" and group.get("stroke-linecap") == "round"

  var figure = Figure { origin: context.origin, scale: context.scale }, at = 0
  if shapes[0].name == "polygon" {
    figure.patch = points_of(shapes[0])
    at += 1
  }

  figure.cord_width = number(shapes[at], "stroke-width")
  while shapes[at..] is [outline, dye, ..] {
    expect outline.get("stroke") == outline_color and points_of(outline) == points_of(dye)
    expect number(outline, "stroke-width") == figure.cord_width
    expect 0.5 < number(dye, "stroke-width") / figure.cord_width < 0.8
    figure.strands.push(Stroke { points: points_of(dye), color: attribute(dye, "stroke") })
    at += 2
  }

  if shapes[at..] is [mark] {
    expect number(mark, "stroke-width") < figure.cord_width
    expect figure.strands.all(strand => mark.get("stroke") != strand.color)
    figure.marked = points_of(mark)
  }

  figure
}

pub fn read_sheet(svg: Str) -> Sheet {
  tokens = html.tokens(svg)
  :start(root) = tokens[0] else panic("not SVG")
  var sheet = Sheet { size: vec2(millimeters(root, "width"), millimeters(root, "height")) }
  var contexts: List<Context> = [page_context(root, sheet.size)]
  var letters = List<Letter>(), rings = List<Circle>()
  for at, token in tokens {
    if token is :end("g") { _ = contexts.pop() }
    :start(tag) = token else continue
    for (name, _) in tag.attributes { expect known_attributes(tag.name).words().has(name) }

    context = contexts[contexts.size - 1]
    if tag.name == "g" { contexts.push(context.inside(tag)) }
    if tag.get("class") == "figure" {
      sheet.figures.push(read_figure(context.inside(tag), tag, tags_until("g", tokens[at + 1..])))
    } else if tag.name == "text" and words_of(tokens[at + 1..]).size == 1 {
      letters.push(context.letter(tag, words_of(tokens[at + 1..])))
    } else if tag.name == "text" {
      sheet.labels.push(context.label(tag, words_of(tokens[at + 1..])))
    } else if tag.name == "circle" {
      rings.push(context.ring(tag))
    } else if tag.name == "rect" and tag.get("fill") == "none" {
      corner = vec2(number(tag, "x"), number(tag, "y"))
      area = context.area(corner, vec2(number(tag, "width"), number(tag, "height")))
      sheet.labels.push(Label { words: "[ ]", area })
    } else if tag.name == "rect" {
      // The background would cover whatever came before it.
      expect tag.get("fill") == "white" and sheet.figures.is_empty() and sheet.labels.is_empty()
    }
  }

  for letter in letters.sorted_by(it => it.name) {
    edit figure = sheet.figure_nearest(letter.center)
    center = (letter.center - figure.origin) / figure.scale
    figure.letters.push(Letter { ..letter, center, size: letter.size / figure.scale })
  }

  for ring in rings {
    edit figure = sheet.figure_nearest(ring.center)
    center = (ring.center - figure.origin) / figure.scale
    figure.rings.push(Circle { center, radius: ring.radius / figure.scale })
  }

  sheet.figures.sort_with((a, b) => area_of(a).is_read_before(area_of(b)))
  sheet.labels.sort_with((a, b) => a.area.is_read_before(b.area))
  sheet
}

fn tags_until(end: Str, tokens: [html.Token]) -> List<html.Tag> {
  var tags = List<html.Tag>()
  for token in tokens {
    if token == :end(end) { break }
    if token is :start(tag) { tags.push(tag) }
  }

  tags
}

fn words_of(tokens: [html.Token]) -> Text {
  var words = ""
  for token in tokens {
    :text(piece) = token else break
    words.add(piece)
  }

  words
}
