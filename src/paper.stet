// The size of a page, and the title and footer that every page has.
import markup
import ./inks
import ./marks { Mark }
import ./puzzle { Recipe }

// How wide a page is printed, in millimeters. The usual width fits within the margins of both A4
// and Letter.
pub type PrintWidth = Int where min_width <= it <= max_width
pub const min_width = 120
pub const max_width = 280
pub const usual_width: PrintWidth = 190

// A page has the same units at every width. At the usual one, a unit is about a quarter of a
// millimeter.
const view_width = 776
const view_height = 1000
pub const body_width = 760.0
pub const body_top = 100.0
pub const body_bottom = 976.0

// How tall a page is printed, in tenths of a millimeter.
fn height_in_tenths(width: PrintWidth) -> Int {
  // It's within half a tenth of width * 250 / 190.
  claim (result * 190 - width * 2500).abs() <= 95

  // The page is never so short that its contents shrink to fit, and their gaps with them.
  claim result * view_width >= 10 * width * view_height

  (width * 2500 + 95) / 190
}

// The footer says how the page was made, so that a puzzle can be matched with its key. It fails if
// a figure's gaps can't be made wide enough to see at this width.
pub fn page(
  title: Str,
  intro: [Str],
  recipe: Recipe,
  body: [Mark],
  width: PrintWidth = usual_width,
) -> Text {
  height = F64(height_in_tenths(width)) / 10.0
  lines = List.filled_by(intro.size, i => marks.text(0.0, 56.0 + 18.0 * F64(i), 13, intro[i]))
  footer = "Seed {recipe.seed}, {recipe.loops} loops, {recipe.crossings} crossings each"
  contents =
    [marks.heading(0.0, 32.0, 28, title)] + lines + body + [marks.text(0.0, 994.0, 10, footer)]

  // An enlarged page keeps the usual page's cords, since its gaps only grow.
  millimeters_per_unit = F64(min(width, usual_width)) / F64(view_width)

  svg: Html = """
    <svg xmlns="http://www.w3.org/2000/svg" width="{width}mm" height="{height}mm" viewBox="-8 0 {view_width} {view_height}" font-family="Georgia, 'Liberation Serif', serif" fill="{inks.dark}">
    <title>{title}</title>
    <rect x="-8" width="{view_width}" height="{view_height}" fill="white"/>
    {marks.svg(contents, millimeters_per_unit)}</svg>

    """
  svg.xml()
}
