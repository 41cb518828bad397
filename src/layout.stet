// Draws a tangle as a smooth cord.
import math { tau }
import ./geometry { Point, bounding_square, on_circle }
import ./necklace { Necklace, first_placing }
import ./picture { Picture, cord_width }
import ./relax { relaxed }
import ./tangle { Tangle }

// The length of a necklace's link in a picture.
const link_length = 1.9 * cord_width
const points_per_link = 4
const rounds = 50

// Returns none if the cord didn't settle into a picture that's easy to read.
pub fn draw(tangle: Tangle) -> Picture? {
  Picture.of(tangle.diagram, turned_to_fit_square(settled_line(tangle)))
}

fn settled_line(tangle: Tangle) -> List<Point> {
  crossings = tangle.diagram.crossing_count()
  if crossings == 0 {
    return List.filled_by(90, i => on_circle(tau * F64(i) / 90.0, 3.0 * link_length))
  }

  smoothed(relaxed(first_placing(tangle, radius: 2.0 + 2.2 * F64(crossings).sqrt()), rounds))
}

fn turned_to_fit_square(points: [Point]) -> List<Point> {
  turns = List.filled_by(18, i => {
    turn = on_circle(tau / 4.0 * F64(i) / 18.0, 1.0)
    points.map(point => point.rotate(turn))
  })

  turns.min_by(turned => bounding_square(turned).side) else panic("there are 18 turns")
}

// A cubic B-spline along the beads, which starts one bead before the first pass.
fn smoothed(necklace: Necklace) -> List<Point> {
  List.filled_by(necklace.route.size * points_per_link, i => {
    position = i / points_per_link - 1
    t = F64(i % points_per_link) / F64(points_per_link)
    u = 1.0 - t
    point = necklace.point_at(position - 1) * u.powi(3)
      + necklace.point_at(position) * (3.0 * t.powi(3) - 6.0 * t * t + 4.0)
      + necklace.point_at(position + 1) * (3.0 * u.powi(3) - 6.0 * u * u + 4.0)
      + necklace.point_at(position + 2) * t.powi(3)
    point * (link_length / 6.0)
  })
}
