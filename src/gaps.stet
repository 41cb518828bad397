// Keeps the gaps at underpasses wide enough to see at the size that a figure is printed. Where
// they'd be too narrow, the cord is drawn thinner. Its line stays where it is, since a puzzle
// that's already printed has to match the key that's made for it later.
import ./geometry { Point, Segment, distance }
import ./picture { cord_width }

// These are in millimeters. At 300 dots to the inch, the gap is more than three dots wide.
const least_gap = 0.3
const least_cord = 0.5

// A figure can't be printed legibly at its size. That's only known to happen on a reduced page.
pub data TooCrowded {}

// Pieces of cord that are this far apart don't crowd each other.
const far = 2.0 * cord_width

// How thick to draw strands whose center lines come within `span` of each other, if each of their
// units is printed `unit` millimeters long. It's a whole number, so it's printed exactly.
pub fn cord_thickness(span: F64, unit: F64) -> F64 {
  require 0.0 <= span <= far, 0.001 <= unit <= 1.0
  claim if succeeds { (span - result) * unit >= 0.299_999 and result * unit >= 0.5 }

  // A figure that has room is neither refused nor changed.
  claim if (span - cord_width) * unit >= 0.301 and cord_width * unit >= 0.5 {
    succeeds and result == cord_width
  }

  thickness = min(cord_width, (span - least_gap / unit).floor())
  if thickness * unit < least_cord { fail TooCrowded {} }
  thickness
}

// A figure that fits is never refused when it's printed larger.
pub proof fn larger_fits_too(span: F64, unit: F64, larger: F64) {
  require 0.0 <= span <= far, 0.001 <= unit <= 1.0, unit <= larger <= 1.0
  claim if cord_thickness(span, unit) succeeds { cord_thickness(span, larger) succeeds }
}

// How near a strand comes to another, or either of its ends to the rest of it, up to `far`.
pub fn narrowest_span(strands: [List<Point>]) -> F64 {
  var span = far
  for i, strand in strands {
    is_circle = strand.first() == strand.last()
    if is_circle { continue }

    span = min(span, min(span_from_start(strand), span_from_start(strand.reversed())))
    for j, other in strands {
      if j != i { span = min(span, span_between(strand, other)) }
    }
  }

  span
}

// At a curl, a strand ends just short of itself.
fn span_from_start(strand: [Point]) -> F64 {
  away = strand.find_where(point => distance(point, strand[0]) > far) else return far
  span_between(strand[..1], strand[away..])
}

fn span_between(points: [Point], line: [Point]) -> F64 {
  var span = far
  for i in 1..line.size {
    piece = Segment { from: line[i - 1], to: line[i] }
    if piece.from == piece.to { continue }

    reach = far + piece.vector().length()
    for point in points {
      if (point - piece.from).max_abs_component() > reach { continue }
      span = min(span, distance(point, piece.from.mix(piece.to, piece.nearest(point))))
    }
  }

  span
}
