// The parts that the puzzle's and the key's SVG pages are made of.
import markup
import ./geometry { Point, bounding_square }
import ./picture { Picture, cord_width }
import ./puzzle { Recipe }

// A unit is a quarter of a millimeter, so a page fits within the margins of both A4 and Letter.
pub const page_width = 760.0
pub const body_top = 100.0
pub const body_bottom = 976.0

pub const rope_color = "#e9c893"

// The footer says how the page was made, so that a puzzle can be matched with its key.
pub fn page(title: Str, intro: [Str], recipe: Recipe, body: [Html]) -> Text {
  lines = List.filled_by(intro.size, i => text(0.0, 56.0 + 18.0 * F64(i), 13, intro[i]))
  footer = "Seed {recipe.seed}, {recipe.loops} loops, {recipe.crossings} crossings each"
  svg: Html = """
    <svg xmlns="http://www.w3.org/2000/svg" width="190mm" height="250mm" viewBox="-8 0 776 1000" font-family="Georgia, 'Liberation Serif', serif" fill="#2b2118">
    <title>{title}</title>
    <rect x="-8" width="776" height="1000" fill="white"/>
    {heading(0.0, 32.0, 28, title)}{lines}{Html.join(body)}{text(0.0, 994.0, 10, footer)}</svg>

    """
  svg.xml()
}

fn number(value: F64) -> Text { value.to_fixed(1) }

pub fn text(x: F64, y: F64, size: Int, words: Str) -> Html {
  "<text x='{number(x)}' y='{number(y)}' font-size='{size}'>{words}</text>\n"
}

pub fn heading(x: F64, y: F64, size: Int, words: Str) -> Html {
  "<g font-weight='bold'>{text(x, y, size, words)}</g>"
}

pub fn centered(words: Html) -> Html { "<g text-anchor='middle'>{words}</g>" }

pub fn rule(y: F64) -> Html {
  "<line x2='{number(page_width)}' y1='{number(y)}' y2='{number(y)}' stroke='#b9b0a4'/>\n"
}

pub fn lowered(y: F64, shapes: [Html]) -> Html {
  "<g transform='translate(0 {number(y)})'>\n{Html.join(shapes)}</g>\n"
}

pub fn checkbox(x: F64, y: F64, label: Str) -> Html {
  box: Html = "<rect x='{number(x)}' y='{number(y - 10.0)}' width='11' height='11' rx='2' fill='none' stroke='#2b2118'/>"
  Html.join([box, text(x + 16.0, y, 13, label)])
}

fn point_list(points: [Point]) -> Text {
  points.map(point => "{point.x.round()},{point.y.round()}").join(" ")
}

fn stroke(points: [Point], color: Str, width: F64) -> Html {
  "<polyline points='{point_list(points)}' stroke='{color}' stroke-width='{number(width)}'/>\n"
}

// A piece of cord with a dark outline.
pub fn cord(points: [Point], color: Str) -> Html {
  Html.join([stroke(points, "#2b2118", cord_width), dye(points, color)])
}

// Colors a piece of cord inside its outline.
pub fn dye(points: [Point], color: Str) -> Html { stroke(points, color, 0.66 * cord_width) }

pub fn patch(outline: [Point], color: Str) -> Html {
  "<polygon points='{point_list(outline)}' fill='{color}'/>\n"
}

pub fn plain_cords(picture: Picture) -> List<Html> {
  picture.strands().map(strand => cord(strand.points, rope_color))
}

// The scale at which a picture just fits in a square.
pub fn fitting_scale(picture: Picture, side: F64) -> F64 {
  side / (bounding_square(picture.points()).side + cord_width)
}

// Puts shapes that are in a picture's own units on the page, with the picture's center at `center`.
pub fn figure(picture: Picture, center: Point, scale: F64, shapes: [Html]) -> Html {
  shift = center - bounding_square(picture.points()).center * scale
  """
    <g class="figure" transform="translate({number(shift.x)} {number(shift.y)}) scale({scale.to_fixed(4)})" fill="none" stroke-linecap="round" stroke-linejoin="round">
    {Html.join(shapes)}</g>

    """
}
