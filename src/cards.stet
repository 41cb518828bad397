// Lays out lettered loops four to a page, each with a few lines of print under it.
import vectors { vec2 }
import ./coloring { Color }
import ./figures { Placement }
import ./forcing { Colors, Step }
import ./geometry { Circle, Point }
import ./letters
import ./marks { Mark }
import ./paper { body_bottom, body_top, body_width }
import ./picture { Picture, cord_width }
import ./puzzle { Recipe }
import ./worksheet

pub data Card {
  picture: Picture,
  colors: Colors,
  lines: List<Text>,
  verdict: Text? = none,  // printed in place of the boxes
  ringed: Size? = none,   // the number of a crossing
}

const card_width = body_width / 2.0
const card_height = (body_bottom - body_top) / 2.0
const heading_height = 24.0
const line_height = 14.0
const steps_per_line = 6

pub fn pages(title: Str, intro: [Str], recipe: Recipe, cards: [Card]) -> List<Text> {
  most_lines = cards.map(card => card.lines.size).max() else panic("a puzzle has loops")
  side = min(card_width - 2.0, card_height - heading_height - line_height * F64(most_lines))

  bodies = List
    .filled_by(cards.size, i => {
      top = vec2(card_width * (F64(i % 2) + 0.5), body_top + card_height * F64(i % 4 / 2))
      drawn(cards[i], i + 1, top, side)
    })
    .chunks(4)
    .map(four => four.flatten())

  List.filled_by(bodies.size, i => {
    paper.page("{title}, page {i + 1} of {bodies.size}", intro, recipe, bodies[i])
  })
}

// The picture, its letters and any ring keep to a square of this `side`, which hangs from `top`.
fn drawn(card: Card, number: Int, top: Point, side: F64) -> List<Mark> {
  picture = card.picture
  center = top + vec2(0.0, side / 2.0)
  scale = figures.fitting_scale(picture, side - 6.0)
  placement = Placement.of(picture, center, scale)
  spots = letters.place(picture, scale, side)

  // A ring lies under the cords, so that it hides nothing.
  var contents = List<Mark>()
  if card.ringed is some(crossing) {
    ring = ring_around(picture.gap_at(crossing), spots)
    middle = placement.on_page(ring.center)
    room = side / 2.0 - (middle - center).max_abs_component()
    contents.push(marks.ring(middle, min(ring.radius * scale, room)))
  }

  contents.push(Mark.figure(placement, figures.colored_cords(picture, card.colors)))
  contents.extend(letters.printed(placement, spots))

  baseline = top.y + side + 14.0
  if card.verdict is some(verdict) {
    contents.push(marks.centered_heading(top.x, baseline, 16, "{number}. {verdict}"))
  } else {
    contents.extend(worksheet.number_and_boxes(number, top.x, baseline))
  }

  for i, line in card.lines {
    y = baseline + 2.0 + line_height * F64(i + 1)
    contents.push(marks.centered_text(top.x, y, 11, line))
  }

  contents
}

// It stops short of the letters, which all lie outside the gap's own circle.
fn ring_around(gap: Circle, spots: [Circle]) -> Circle {
  var radius = gap.radius + cord_width
  for spot in spots { radius = min(radius, spot.distance_to(gap.center)) }
  Circle { ..gap, radius }
}

// As in "Start: A blue, D red, F yellow."
pub fn start_lines(start: [Color?]) -> List<Text> {
  var given = List<Step>()
  for strand, each in start {
    if each is some(color) { given.push(Step { strand, color }) }
  }

  listed("Start", given)
}

pub fn listed(label: Str, steps: [Step]) -> List<Text> {
  items = steps.map(step => "{letters.name(step.strand)} {step.color.name}")
  lines = items.chunks(steps_per_line).map(line => line.join(", "))
  "{label}: {lines.join(",\n")}.".lines().map(line => Text(line))
}
