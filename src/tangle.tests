import random
import ./diagram { Pass }
import ./knots { Knot }
import ./scramble { Look, scramble }

const look = Look { crossings: 10, curls: 0, overlaps: 1, weave: 12 }

test "the moves that are found pass the check, and stay off the outer face" (seed: u32) {
  var rng = random.new(seed)
  diagram = scramble(Diagram.circle(), look, edit rng) else return
  steps = untangle(Tangle(diagram)) else return
  expect moves.untangles(diagram, steps)

  var tangle = Tangle(diagram)
  for move in steps {
    expect tangle.inner_faces().any(face => moves.is_bounded_by(face, move.edges()))
    tangle = tangle.after(move)
  }
}

test "nearly every scrambled plain loop is untangled" {
  var rng = random.new(1), solved = 0
  for _ in 0..40 {
    diagram = scramble(Diagram.circle(), look, edit rng) else continue
    if untangle(Tangle(diagram)) is not none { solved += 1 }
  }

  expect solved >= 32
}

test "a knot is never untangled" (knot: Knot, seed: u32) {
  var rng = random.new(seed)
  diagram = scramble(knot.diagram(), look, edit rng) else return
  expect untangle(Tangle(diagram)) is none
}

// The outer face's sides, each named by the pass that its edge leaves.
fn outline(tangle: Tangle) -> List<(Pass, Bool)> {
  tangle.outer_face().map(side => (tangle.diagram.passes[side.edge], side.is_left))
}

test "what's on the outside stays there when other crossings are removed" (seed: u32) {
  var rng = random.new(seed)
  var tangle = Tangle(scramble(Diagram.circle(), look, edit rng) else return)
  for move in untangle(tangle) else [] {
    next = tangle.after(move)
    if move is not :slide(_, _, _) {
      left = outline(tangle).filter(((pass, _)) => next.diagram.passes.has(pass))
      expect left.all(side => outline(next).has(side))
    }

    tangle = next
  }
}

test "a circle needs no moves" { expect untangle(Tangle(Diagram.circle())) == [] }
