// The parts that the SVG pages are made of.
import markup
import ./figures { Placement, Shape }
import ./geometry { Point }
import ./inks
import ./puzzle { Recipe }

// How wide a page is printed, in millimeters. The usual width fits within the margins of both A4
// and Letter.
pub type PrintWidth = Int where min_width <= it <= max_width
pub const min_width = 120
pub const max_width = 280
pub const usual_width: PrintWidth = 190

// A page has the same units at every width. At the usual one, a unit is about a quarter of a
// millimeter.
const view_width = 776
const view_height = 1000
pub const page_width = 760.0
pub const body_top = 100.0
pub const body_bottom = 976.0

// How tall a page is printed, in tenths of a millimeter.
fn height_in_tenths(width: PrintWidth) -> Int {
  // It's within half a tenth of width * 250 / 190.
  claim (result * 190 - width * 2500).abs() <= 95

  // The page is never so short that its contents shrink to fit, and their gaps with them.
  claim result * view_width >= 10 * width * view_height

  (width * 2500 + 95) / 190
}

// The footer says how the page was made, so that a puzzle can be matched with its key.
pub fn page(
  title: Str,
  intro: [Str],
  recipe: Recipe,
  body: [Html],
  width: PrintWidth = usual_width,
) -> Text {
  height = F64(height_in_tenths(width)) / 10.0
  lines = List.filled_by(intro.size, i => text(0.0, 56.0 + 18.0 * F64(i), 13, intro[i]))
  footer = "Seed {recipe.seed}, {recipe.loops} loops, {recipe.crossings} crossings each"
  svg: Html = """
    <svg xmlns="http://www.w3.org/2000/svg" width="{width}mm" height="{height}mm" viewBox="-8 0 {view_width} {view_height}" font-family="Georgia, 'Liberation Serif', serif" fill="{inks.dark}">
    <title>{title}</title>
    <rect x="-8" width="{view_width}" height="{view_height}" fill="white"/>
    {heading(0.0, 32.0, 28, title)}{lines}{Html.join(body)}{text(0.0, 994.0, 10, footer)}</svg>

    """
  svg.xml()
}

fn number(value: F64) -> Text { value.to_fixed(1) }

pub fn text(x: F64, y: F64, size: Int, words: Str) -> Html {
  "<text x='{number(x)}' y='{number(y)}' font-size='{size}'>{words}</text>\n"
}

pub fn heading(x: F64, y: F64, size: Int, words: Str) -> Html {
  "<g font-weight='bold'>{text(x, y, size, words)}</g>"
}

pub fn centered(words: Html) -> Html { "<g text-anchor='middle'>{words}</g>" }

// One capital letter, with its middle at `center`.
pub fn capital(center: Point, size: F64, letter: Char) -> Html {
  (x, y) = (number(center.x), number(center.y + 0.33 * size))
  centered("<text x='{x}' y='{y}' font-size='{number(size)}'>{letter}</text>\n")
}

pub fn rule(y: F64) -> Html {
  "<line x2='{number(page_width)}' y1='{number(y)}' y2='{number(y)}' stroke='{inks.rule}'/>\n"
}

pub fn lowered(y: F64, shapes: [Html]) -> Html {
  "<g transform='translate(0 {number(y)})'>\n{Html.join(shapes)}</g>\n"
}

pub fn checkbox(x: F64, y: F64, label: Str) -> Html {
  box: Html = "<rect x='{number(x)}' y='{number(y - 10.0)}' width='11' height='11' rx='2' fill='none' stroke='{inks.dark}'/>"
  Html.join([box, text(x + 16.0, y, 13, label)])
}

// All of its ink is within the radius.
pub fn ring(center: Point, radius: F64) -> Html {
  "<circle cx='{number(center.x)}' cy='{number(center.y)}' r='{number(radius - 1.0)}' fill='none' stroke='{inks.ring}' stroke-width='2'/>\n"
}

// Fails if its gaps can't be made wide enough to see, on a page of this width.
pub fn figure(
  placement: Placement,
  shapes: [Shape],
  print_width: PrintWidth = usual_width,
) -> Html {
  // An enlarged page keeps the usual page's cords, since its gaps only grow.
  figures.svg(placement, shapes, F64(min(print_width, usual_width)) / F64(view_width))
}
