// Draws cords. A figure's shapes are in a picture's own units, and a placement puts them on a page.
import markup
import vectors { vec2 }
import ./coloring { Color }
import ./gaps
import ./geometry { Point, bounding_square }
import ./inks
import ./picture { Picture, cord_width }

// A part of a figure, with its color.
pub type Shape =
  | cord(List<Point>, Text)   // a piece of cord with a dark outline
  | dye(List<Point>, Text)    // colors a piece of cord inside its outline
  | patch(List<Point>, Text)  // fills an outline

pub fn plain_cords(picture: Picture) -> List<Shape> {
  picture.strands().map(strand => Shape.cord(strand, inks.rope))
}

// Takes a color for each strand. A blank one is white inside its outline.
pub fn colored_cords(picture: Picture, colors: [Color?]) -> List<Shape> {
  strands = picture.strands()
  List.filled_by(strands.size, i => Shape.cord(strands[i], inks.strand(colors[i])))
}

// Where a figure goes on the page, and how large it is.
pub data Placement {
  center: Point,                   // on the page
  scale: F64,                      // the page's units for each of the figure's
  anchor: Point = vec2(0.0, 0.0),  // the figure's own point that's printed at `center`
}

// Puts the middle of a picture at `center`.
pub fn Placement.of(picture: Picture, center: Point, scale: F64) -> Placement {
  Placement { center, scale, anchor: bounding_square(picture.points()).center }
}

// Where one of the figure's points is printed.
pub fn Placement.on_page(self, point: Point) -> Point { @center + (point - @anchor) * @scale }

// The scale at which a picture just fits in a square.
pub fn fitting_scale(picture: Picture, side: F64) -> F64 {
  side / (bounding_square(picture.points()).side + cord_width)
}

// Fails if the gaps can't be made wide enough to see, when each of the page's units is printed this
// many millimeters long.
pub fn svg(placement: Placement, shapes: [Shape], millimeters_per_unit: F64) -> Html {
  shift = placement.center - placement.anchor * placement.scale

  // The gaps are measured with the same rounded numbers that are printed.
  scale = (placement.scale * 10_000.0).round() / 10_000.0
  cords = shapes.filter_map(shape => if shape is :cord(points, _) { rounded(points) } else { none })
  thickness = gaps.cord_thickness(gaps.narrowest_span(cords), scale * millimeters_per_unit)

  """
    <g class="figure" transform="translate({shift.x.to_fixed(1)} {shift.y.to_fixed(1)}) scale({scale.to_fixed(4)})" fill="none" stroke-linecap="round" stroke-linejoin="round">
    {Html.join(shapes.map(shape => drawn(shape, thickness)))}</g>

    """
}

fn drawn(shape: Shape, thickness: F64) -> Html {
  dye_thickness = 0.66 * thickness
  match shape {
    :cord(points, color) =>
      Html.join([stroke(points, inks.dark, thickness), stroke(points, color, dye_thickness)])
    :dye(points, color) => stroke(points, color, dye_thickness)
    :patch(outline, color) => "<polygon points='{point_list(outline)}' fill='{color}'/>\n"
  }
}

fn stroke(points: [Point], color: Str, thickness: F64) -> Html {
  "<polyline points='{point_list(points)}' stroke='{color}' stroke-width='{thickness.to_fixed(1)}'/>\n"
}

fn point_list(points: [Point]) -> Text {
  rounded(points).map(point => "{point.x},{point.y}").join(" ")
}

fn rounded(points: [Point]) -> List<Point> { points.map(point => point.map(F64.round)) }
