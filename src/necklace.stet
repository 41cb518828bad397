// A loop as a string of beads, and a first placing of them that's correct but ugly.
import math { tau }
import vectors { vec2 }
import ./diagram { Face, Side }
import ./geometry { Point, Polyline, Segment, average, on_circle }
import ./tangle { Tangle }

// Each crossing is a bead that's threaded twice.
pub data Necklace {
  beads: List<Point>,  // the crossings come first
  route: List<Size>,   // the beads in order along the cord, from the first pass
  passes: List<Size>,  // where each pass is in the route
  faces: List<Face>,   // all but the outer one
}

pub fn Necklace.crossing_count(self) -> Size { @passes.size / 2 }

// The bead at a position in the route, which may be a lap out.
pub fn Necklace.bead_at(self, position: Int) -> Size { @route[position.floor_mod(@route.size)] }

pub fn Necklace.point_at(self, position: Int) -> Point { @beads[@bead_at(position)] }

pub fn Necklace.link(self, position: Int) -> Segment {
  Segment { from: @point_at(position), to: @point_at(position + 1) }
}

// Which way the cord runs through a bead.
pub fn Necklace.heading(self, position: Int) -> Point {
  @point_at(position + 1) - @point_at(position - 1)
}

// The positions of the crossings at an edge's two ends.
pub fn Necklace.span(self, edge: Size) -> (Size, Size) {
  (@passes[edge], if edge + 1 == @passes.size { @route.size } else { @passes[edge + 1] })
}

pub fn Necklace.edge_line(self, edge: Size) -> Polyline {
  (first, last) = @span(edge)
  Polyline(List.filled_by(last - first + 1, i => @point_at(first + i)))
}

// This is negative for the outer face, which is walked around the other way.
pub fn Necklace.area(self, face: Face) -> F64 {
  var doubled = 0.0
  for side in face {
    (first, last) = @span(side.edge)
    for position in first..last {
      swept = @point_at(position + 1).cross(@point_at(position))
      doubled += if side.is_left { swept } else { -swept }
    }
  }

  doubled / 2.0
}

// Whether two links cross anywhere but at a bead that they share.
pub fn Necklace.has_stray_crossing(self) -> Bool {
  for i in 0..@route.size {
    (link, ends) = (@link(i), [@bead_at(i), @bead_at(i + 1)])
    for j in 0..i {
      if link.meeting(@link(j)) is none { continue }
      if not ends.has(@bead_at(j)) and not ends.has(@bead_at(j + 1)) { return true }
    }
  }

  false
}

// With three beads on each edge, even a curl's face can be cut into proper triangles.
const beads_per_edge = 3

// Tutte's method: pin the outer face to a circle, cut the other faces into triangles, and put every
// other point at the average of its neighbors. By his theorem, no links cross.
pub fn first_placing(tangle: Tangle, radius: F64) -> Necklace {
  require tangle.diagram.crossing_count() > 0

  var necklace = threaded(tangle)
  neighbors = triangulation(necklace)
  var points = List.filled(neighbors.size, vec2(0.0, 0.0))

  rim = tangle.outer_face().flat_map(side => beads_along(necklace, side))
  for i, bead in rim {
    points[bead] = on_circle(tau * F64(i) / F64(rim.size), radius)
  }

  free = List.filled_by(points.size, i => i).filter(i => not rim.has(i))
  loop {
    var largest_step = 0.0
    for i in free {
      middle = average(neighbors[i].map(neighbor => points[neighbor]))
      largest_step = max(largest_step, geometry.distance(middle, points[i]))
      points[i] = middle
    }

    if largest_step < 1e-7 * radius { break }
  }

  necklace.beads = copy points[..necklace.beads.size]
  necklace
}

// A necklace with all of its beads in one spot.
fn threaded(tangle: Tangle) -> Necklace {
  diagram = tangle.diagram.renumbered()
  var route = List<Size>(), passes = List<Size>(), bead_count = diagram.crossing_count()
  for pass in diagram.passes {
    passes.push(route.size)
    route.push(pass.crossing)
    for _ in 0..beads_per_edge {
      route.push(bead_count)
      bead_count += 1
    }
  }

  Necklace {
    beads: List.filled(bead_count, vec2(0.0, 0.0)),
    route,
    passes,
    faces: tangle.inner_faces(),
  }
}

// The beads between an edge's crossings, in the order that a walk around a face meets them.
fn beads_along(necklace: Necklace, side: Side) -> List<Size> {
  (first, last) = necklace.span(side.edge)
  beads = necklace.route[first + 1..last]
  if side.is_left { copy beads } else { beads.reversed() }
}

// Each point's neighbors. The points are the beads, and then a hub for each face.
fn triangulation(necklace: Necklace) -> List<List<Size>> {
  var pairs =
    List.filled_by(necklace.route.size, i => (necklace.bead_at(i), necklace.bead_at(i + 1)))
  for number, face in necklace.faces {
    beads = face.flat_map(side => beads_along(necklace, side))
    for i, bead in beads {
      pairs.push((bead, necklace.beads.size + number))
      is_before_corner = (i + 1) % beads_per_edge == 0
      if is_before_corner { pairs.push((bead, beads[(i + 1) % beads.size])) }
    }
  }

  var neighbors = List.filled(necklace.beads.size + necklace.faces.size, List<Size>())
  for (a, b) in pairs {
    neighbors[a].push(b)
    neighbors[b].push(a)
  }

  neighbors
}
