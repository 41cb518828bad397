// Lets a necklace settle like a springy wire whose parts push each other away. No bead ever passes
// through a link, so it goes on showing the same diagram. A link is about one unit long.
import vectors { vec2 }
import ./geometry { Point, Segment }
import ./necklace { Necklace }

// These were tuned by eye, and by how often `Picture.of` refuses the result.
const stiffness = 2.0
const tension = 0.5
const evenness = 3.0
const squareness = 1.0
const repulsion = 0.22
const repulsion_range = 2.4
const crossing_repulsion = 2.0
const crossing_range = 2.6
const inflation = 0.25
const roomy_area = 8.0
const anchoring = 0.25

const time_step = 0.03
const momentum = 0.9
const max_step = 0.08
const steps_per_round = 15

// A spring that draws a crossing's bead toward a point.
pub data Anchor { bead: Size, point: Point }

// Very rarely a link shrinks to nothing, and the forces on it aren't numbers. Then this returns
// none. Preventing that sooner could give an old seed other loops.
pub fn relaxed(take start: Necklace, rounds: Int, anchors: [Anchor] = []) -> Necklace? {
  var necklace = start
  for _ in 0..rounds {
    if necklace.beads.any(bead => bead.x.is_nan() or bead.y.is_nan()) { return none }

    respaced = evenly_spaced(necklace)
    if not respaced.has_stray_crossing() { necklace = respaced }

    pairs = nearby_pairs(necklace)
    var velocities = List.filled(necklace.beads.size, vec2(0.0, 0.0))
    for _ in 0..steps_per_round { step(edit necklace, edit velocities, pairs, anchors) }
  }

  necklace
}

// Threads each edge again, with as many beads as its length now needs.
fn evenly_spaced(necklace: Necklace) -> Necklace {
  var beads = copy necklace.beads[..necklace.crossing_count()]
  var route = List<Size>(), passes = List<Size>()
  for edge in 0..necklace.passes.size {
    (first, last) = necklace.span(edge)
    passes.push(route.size)
    route.push(necklace.bead_at(first))

    line = necklace.edge_line(edge)
    fewest = if necklace.bead_at(first) == necklace.bead_at(last) { 6 } else { 2 }
    links = max(fewest, line.length().round().to_int() else panic("a bead has flown off"))
    for i in 1..links {
      route.push(beads.size)
      beads.push(line.point_at(line.length() * F64(i) / F64(links)))
    }
  }

  Necklace { beads, route, passes, faces: necklace.faces }
}

// A bead, and a link between two others.
data Pair { bead: Size, from: Size, to: Size, repels: Bool }

// The pairs that could matter before the round is over.
fn nearby_pairs(necklace: Necklace) -> List<Pair> {
  reach = max(repulsion_range + 0.6, 2.0 * max_step * F64(steps_per_round))
  var pairs = List<Pair>()
  for position, from in necklace.route {
    (link, to) = (necklace.link(position), necklace.bead_at(position + 1))

    // A cord doesn't push on the next few beads of its own.
    own = [-2, -1, 2, 3].map(offset => necklace.bead_at(position + offset))
    for bead, point in necklace.beads {
      if bead == from or bead == to { continue }
      if geometry.distance(point, link.from.mix(link.to, link.nearest(point))) < reach {
        pairs.push(Pair { bead, from, to, repels: not own.has(bead) })
      }
    }
  }

  pairs
}

fn step(edit necklace: Necklace, edit velocities: [Point], pairs: [Pair], anchors: [Anchor]) {
  var forces = List.filled(necklace.beads.size, vec2(0.0, 0.0))
  var limits = List.filled(necklace.beads.size, max_step)
  pull_along_links(necklace, edit forces)
  straighten(necklace, edit forces)
  square_crossings(necklace, edit forces)
  spread_crossings(necklace, edit forces)
  inflate_small_faces(necklace, edit forces)
  keep_apart(necklace.beads, pairs, edit forces, edit limits)
  for anchor in anchors {
    forces[anchor.bead] += (anchor.point - necklace.beads[anchor.bead]) * anchoring
  }

  for bead, edit velocity in velocities {
    velocity = velocity * momentum + forces[bead] * time_step
    speed = velocity.length()
    if speed > limits[bead] { velocity = velocity * (limits[bead] / speed) }
    necklace.beads[bead] += velocity
  }
}

// Keeps the cord taut, and the beads of each edge evenly spaced.
fn pull_along_links(necklace: Necklace, edit forces: [Point]) {
  for edge in 0..necklace.passes.size {
    (first, last) = necklace.span(edge)
    var length = 0.0
    for position in first..last { length += necklace.link(position).vector().length() }

    ideal = max(length / F64(last - first), 0.8)
    for position in first..last {
      link = necklace.link(position).vector()
      pull = link.normalize_or_zero() * (tension + evenness * (link.length() - ideal))
      forces[necklace.bead_at(position)] += pull
      forces[necklace.bead_at(position + 1)] -= pull
    }
  }
}

// The force on the tip of one arm that turns it toward another's direction. A very short arm is
// treated as longer, or it would thrash.
fn turning_force(arm: Point, toward: Point) -> Point {
  (along, goal) = (arm.normalize_or_zero(), toward.normalize_or_zero())
  (goal - along * along.dot(goal)) / max(arm.length(), 0.7)
}

fn straighten(necklace: Necklace, edit forces: [Point]) {
  for position, bead in necklace.route {
    (before, after) = (necklace.link(position - 1).vector(), necklace.link(position).vector())
    on_before = turning_force(before, after) * stiffness
    on_after = turning_force(after, before) * stiffness
    forces[necklace.bead_at(position - 1)] -= on_before
    forces[bead] += on_before - on_after
    forces[necklace.bead_at(position + 1)] += on_after
  }
}

// Turns the two cords at each crossing toward a right angle.
fn square_crossings(necklace: Necklace, edit forces: [Point]) {
  for mine in necklace.passes {
    theirs = necklace.passes.first_where(
      it => it != mine and necklace.route[it] == necklace.route[mine]
    ) else panic("a crossing is threaded twice")
    (arm, other) = (necklace.heading(mine), necklace.heading(theirs))
    cosine = arm.normalize_or_zero().dot(other.normalize_or_zero())
    force = turning_force(arm, other) * (-2.0 * squareness * cosine)
    forces[necklace.bead_at(mine + 1)] += force
    forces[necklace.bead_at(mine - 1)] -= force
  }
}

// Leaves room between crossings for their gaps.
fn spread_crossings(necklace: Necklace, edit forces: [Point]) {
  for a in 0..necklace.crossing_count() {
    for b in 0..a {
      apart = necklace.beads[a] - necklace.beads[b]
      push =
        apart.normalize_or_zero() * (crossing_repulsion * max(crossing_range - apart.length(), 0.0))
      forces[a] += push
      forces[b] -= push
    }
  }
}

// Blows up curls and the thin faces between twisted cords, which would otherwise be pinched.
fn inflate_small_faces(necklace: Necklace, edit forces: [Point]) {
  for face in necklace.faces {
    pressure = inflation * (roomy_area - necklace.area(face))
    if pressure <= 0.0 { continue }

    for side in face {
      (first, last) = necklace.span(side.edge)
      for position in first..last {
        link = necklace.link(position).vector()
        rightward = vec2(-link.y, link.x) * (pressure / 2.0)
        push = if side.is_left { rightward } else { -rightward }
        forces[necklace.bead_at(position)] += push
        forces[necklace.bead_at(position + 1)] += push
      }
    }
  }
}

// Pushes beads away from links. It also limits how far each may move in this step, to less than
// half of the way, so that they can't meet.
fn keep_apart(beads: [Point], pairs: [Pair], edit forces: [Point], edit limits: [F64]) {
  for pair in pairs {
    link = Segment { from: beads[pair.from], to: beads[pair.to] }
    along = link.nearest(beads[pair.bead])
    away = beads[pair.bead] - link.from.mix(link.to, along)
    gap = away.length()
    if gap >= repulsion_range { continue }

    for bead in [pair.bead, pair.from, pair.to] { limits[bead] = min(limits[bead], gap / 3.0) }
    if not pair.repels { continue }

    push = away.normalize_or_zero() * (repulsion * (repulsion_range - gap) / (gap + 0.2))
    forces[pair.bead] += push
    forces[pair.from] -= push * (1.0 - along)
    forces[pair.to] -= push * along
  }
}
