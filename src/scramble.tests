import random
import ./coloring
import ./knots { Knot }
import ./testing/jones { jones }

fn starting_diagram(knot: Knot?) -> Diagram {
  if knot is some(chosen) { chosen.diagram() } else { Diagram.circle() }
}

test "twists, overlaps and slides keep a loop's type" (knot: Knot?, seed: u32) {
  var rng = random.new(seed)
  start = starting_diagram(knot)
  diagram = grown(start, 8, edit rng)
  expect diagram.crossing_count() == 8 and diagram.is_planar()
  expect jones(diagram.passes) == jones(start.passes)
  expect (coloring.find(diagram.renumbered()) is none) == (knot is none)
}

test "every move that the check allows keeps a loop's type" (knot: Knot?, seed: u32) {
  var rng = random.new(seed)
  start = starting_diagram(knot)
  diagram = grown(start, 7, edit rng)
  var candidates = List<moves.Move>()
  for a in diagram.edges() {
    candidates.push(:untwist(a))
    for b in diagram.edges() {
      candidates.push(:pull_apart(a, b))
      for c in diagram.edges() { candidates.push(:slide(a, b, c)) }
    }
  }

  legal = candidates.filter(move => moves.is_legal(diagram, move))
  expect Set.of(legal) == Set.of(moves.available(diagram))
  for move in legal {
    moved = moves.apply(diagram, move)
    expect moved.is_planar() and jones(moved.passes) == jones(start.passes)
  }
}

test "a plain loop and a knot can be scrambled to the same look" {
  start = starting_diagram(each(none, :trefoil, :granny, :square, :stevedore))
  goal = Look { crossings: 10, curls: 1, overlaps: 1, weave: 12 }
  var rng = random.new(1)
  diagram = scramble(start, goal, edit rng) else panic("the look wasn't reached")
  expect look_of(diagram) == goal and neck_count(diagram) == 0
  expect diagram.is_planar() and jones(diagram.passes) == jones(start.passes)
}

test "a look that can't be reached gives none" {
  var rng = random.new(1)
  goal = Look { crossings: 3, curls: 0, overlaps: 0, weave: 6 }
  expect scramble(Diagram.circle(), goal, edit rng) is none
}

test "a look counts curls, overlaps and weave" {
  // The curl spoils one of the two overlaps.
  expect look_of(Diagram.from_code("A< B> D< d> C< a> b< c>"))
    == Look { crossings: 4, curls: 1, overlaps: 1, weave: 4 }
}

test "two knots in a row are joined by a neck, but a curl isn't" {
  expect neck_count(Knot.granny.diagram()) == 1
  expect neck_count(Diagram.from_code("D< d> {Knot.trefoil.code}")) == 0
}
