import random
import ./diagram { Diagram }
import ./scramble { Look, scramble }
import ./testing/samples { trefoil }

// Whether the links meet only at the crossings, and the other cord runs the right way at each.
fn draws(necklace: Necklace, diagram: Diagram) -> Bool {
  not necklace.has_stray_crossing() and diagram.edges().all(at => {
    (mine, theirs) = (necklace.passes[at], necklace.passes[diagram.partner(at)])
    (ahead, behind) = (necklace.link(mine).vector(), -necklace.link(mine - 1).vector())
    other = necklace.link(theirs).vector()

    // The other cord leaves on the left if a sweep to the left from straight ahead finds it first.
    sweep = [other, behind].map(v => ((-ahead.cross(v)).atan2(ahead.dot(v)) + tau) % tau)
    (sweep[0] < sweep[1]) == diagram.passes[at].other_heads_left
  })
}

test "the first placing draws small diagrams, with curls inside curls" {
  diagram = Diagram.from_code(each("A< a>", "A< B< b> a>", trefoil))
  expect draws(first_placing(Tangle(diagram), 10.0), diagram)
}

test "the first placing draws scrambled loops" (seed: u32) {
  var rng = random.new(seed)
  look = Look { crossings: 12, curls: 1, overlaps: 1, weave: 14 }
  diagram = scramble(Diagram.circle(), look, edit rng) else return
  expect draws(first_placing(Tangle(diagram), 10.0), diagram)
}

test "a bead that's dragged across a cord makes a stray crossing" {
  var necklace = first_placing(Tangle(Diagram.from_code(trefoil)), 10.0)
  necklace.beads[0] = vec2(100.0, 30.0)
  expect necklace.has_stray_crossing()
}
