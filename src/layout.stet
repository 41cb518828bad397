// Draws a tangle as a smooth cord.
import math { tau }
import ./diagram { Diagram }
import ./geometry { Point, average, bounding_square, on_circle }
import ./necklace { Necklace, first_placing }
import ./picture { Picture, cord_width }
import ./relax { Anchor, relaxed }
import ./tangle { Tangle }

// The length of a necklace's link in a picture.
const link_length = 1.9 * cord_width
const points_per_link = 4
const rounds = 50

// Returns none if the cord didn't settle into a picture that's easy to read.
pub fn draw(tangle: Tangle) -> Picture? {
  claim if result is some(picture) { picture.diagram == tangle.diagram }

  if tangle.diagram.passes.is_empty() { return circle() }
  Picture.of(tangle.diagram, turned_to_fit_square(smoothed(try settled(tangle))))
}

// Like `draw`, for the tangle that one move has left. Its crossings stay near where they were in
// the picture before the move, so that the eye can follow the cord from one to the other.
pub fn draw_after(before: Picture, tangle: Tangle) -> Picture? {
  if tangle.diagram.passes.is_empty() { return circle() }

  // For each pass, its place in the earlier picture.
  earlier: List<Size> = tangle.diagram.passes.map(
    pass => before.diagram.passes.find(pass) else panic("a move adds no crossings")
  )
  necklace = lined_up(try settled(tangle), before, earlier)
  anchors = List.filled_by(earlier.size, at => Anchor {
    bead: necklace.bead_at(necklace.passes[at]),
    point: before.point_past(earlier[at], 0.0) / link_length,
  })

  Picture.of(tangle.diagram, smoothed(try relaxed(necklace, rounds / 2, anchors)))
    else Picture.of(tangle.diagram, smoothed(necklace))
}

// Turns and shifts a necklace to match the cord just before and after each pass in a picture.
fn lined_up(take necklace: Necklace, picture: Picture, passes: [Size]) -> Necklace {
  var points = List<Point>(), goals = List<Point>()
  for at, position in necklace.passes {
    for links in [-1, 1] {
      points.push(necklace.point_at(position + links))
      goals.push(picture.point_past(passes[at], F64(links) * link_length) / link_length)
    }
  }

  (center, goal_center) = (average(points), average(goals))
  var cosines = 0.0, sines = 0.0
  for i, point in points {
    cosines += (point - center).dot(goals[i] - goal_center)
    sines += (point - center).cross(goals[i] - goal_center)
  }

  turn = on_circle(sines.atan2(cosines), 1.0)
  for edit bead in necklace.beads { bead = (bead - center).rotate(turn) + goal_center }
  necklace
}

fn circle() -> Picture? {
  points = List.filled_by(90, i => on_circle(tau * F64(i) / 90.0, 3.5 * link_length))
  Picture.of(Diagram.circle(), points)
}

fn settled(tangle: Tangle) -> Necklace? {
  radius = 2.0 + 2.2 * F64(tangle.diagram.crossing_count()).sqrt()
  relaxed(first_placing(tangle, radius), rounds)
}

fn turned_to_fit_square(points: [Point]) -> List<Point> {
  turns = List.filled_by(18, i => {
    turn = on_circle(tau / 4.0 * F64(i) / 18.0, 1.0)
    points.map(point => point.rotate(turn))
  })

  turns.min_by(turned => bounding_square(turned).side) else panic("there are 18 turns")
}

// A cubic B-spline along the beads, which starts one bead before the first pass.
fn smoothed(necklace: Necklace) -> List<Point> {
  List.filled_by(necklace.route.size * points_per_link, i => {
    position = i / points_per_link - 1
    t = F64(i % points_per_link) / F64(points_per_link)
    u = 1.0 - t
    point = necklace.point_at(position - 1) * u.powi(3)
      + necklace.point_at(position) * (3.0 * t.powi(3) - 6.0 * t * t + 4.0)
      + necklace.point_at(position + 1) * (3.0 * u.powi(3) - 6.0 * u * u + 4.0)
      + necklace.point_at(position + 2) * t.powi(3)
    point * (link_length / 6.0)
  })
}
