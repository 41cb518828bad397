// The page that the reader gets.
import vectors { vec2 }
import ./figures { Placement }
import ./gaps { TooCrowded }
import ./marks { Mark }
import ./paper { PrintWidth, body_bottom, body_top, body_width }
import ./picture { Picture }
import ./puzzle { LoopCount, Recipe }

const intro: List<Str> = [
  "Each picture is one closed loop of cord. Where the cord has a gap, it passes underneath.",
  "Without cutting, which loops would open into a plain circle, and which are truly knotted?",
]

table column_count(loops: LoopCount) -> Int {
  2     => 1
  3..=6 => 2
  else  => 3
}

// This is given the pictures alone, so that it can't give an answer away.
pub fn page(recipe: Recipe, pictures: [Picture], width: PrintWidth = paper.usual_width) -> Text {
  require pictures.size == recipe.loops

  columns = column_count(recipe.loops)
  column_width = body_width / F64(columns)
  row_height = (body_bottom - body_top) / F64(pictures.size.ceil_div(columns))
  side = min(column_width - 30.0, row_height - 48.0)

  // A small loop is enlarged only a little, so that all of the cords look about equally thick.
  scales = pictures.map(picture => figures.fitting_scale(picture, side))
  largest_scale = 1.25 * (scales.min() else panic("a page has at least two loops"))

  var body = List<Mark>()
  for i, picture in pictures {
    center = vec2(
      column_width * (F64(i % columns) + 0.5),
      body_top + row_height * (F64(i / columns) + 0.5) - 16.0,
    )
    baseline = center.y + side / 2.0 + 22.0
    placement = Placement.of(picture, center, min(scales[i], largest_scale))
    body.push(Mark.figure(placement, figures.plain_cords(picture)))
    body.extend(number_and_boxes(i + 1, center.x, baseline))
  }

  paper.page("Knot or Just a Tangle?", intro, recipe, body, width)
}

// The page can be read at its usual width, but not at this one.
pub data TooNarrow { width: PrintWidth, least_width: PrintWidth }

// A copy of a page that has already been made at the usual width.
pub fn resized(recipe: Recipe, pictures: [Picture], width: PrintWidth) -> Text {
  require pictures.size == recipe.loops

  page(recipe, pictures, width) catch TooCrowded(_) {
    least = least_width(recipe, pictures) else panic("the page fits at its usual width")
    fail TooNarrow { width, least_width: least }
  }
}

// The least width at which the page can be read, if there is one.
fn least_width(recipe: Recipe, pictures: [Picture]) -> PrintWidth? {
  require pictures.size == recipe.loops
  claim if result is some(least) { page(recipe, pictures, least) succeeds }
  claim every width: PrintWidth {
    if page(recipe, pictures, width) succeeds { result is some(least) and least <= width }
  }

  for width in paper.min_width..=paper.max_width {
    _ = page(recipe, pictures, width) catch TooCrowded(_) { continue }
    return width
  }

  none
}

pub fn number_and_boxes(number: Int, middle: F64, baseline: F64) -> List<Mark> {
  [
    marks.heading(middle - 102.0, baseline, 16, "{number}."),
    marks.checkbox(middle - 70.0, baseline, "knot"),
    marks.checkbox(middle - 10.0, baseline, "just a tangle"),
  ]
}
