import random
import ./knots { Knot }
import ./scramble { Look, scramble }

test "a circle, a figure 8 and a curl inside a curl are drawn" {
  expect draw(Tangle(Diagram.from_code(each("", "A< a>", "A< B< b> a>")))) is not none
}

test "each starting knot is drawn" { expect draw(Tangle(each(Knot.all).diagram())) is not none }

fn scrambled(edit rng: random.Rng) -> Tangle {
  look = Look { crossings: 14, curls: 1, overlaps: 1, weave: 16 }
  loop {
    if scramble(Diagram.circle(), look, edit rng) is some(diagram) { return Tangle(diagram) }
  }
}

test "nearly every scrambled loop settles into a legible picture" {
  var rng = random.new(1), drawn = 0
  for _ in 0..10 {
    if draw(scrambled(edit rng)) is not none { drawn += 1 }
  }

  expect drawn >= 9
}

test "as a necklace settles, no cords cross and no face turns inside out" {
  var rng = random.new(each(0..3))
  start = scrambled(edit rng)
  necklace = relaxed(first_placing(start, 10.0), each(1, 5, 20)) else panic("it collapsed")
  expect not necklace.has_stray_crossing()
  expect necklace.area(start.outer_face()) < 0.0
  expect start.inner_faces().all(face => necklace.area(face) > 0.0)
}

test "after a move, the crossings stay near where they were" {
  var rng = random.new(each(0..3))
  start = scrambled(edit rng)
  move = tangle.untangle(start)?.first() else panic("not untangled")
  before = draw(start) else panic("not drawn")
  after = draw_after(before, start.after(move)) else panic("not drawn")

  var drift = 0.0
  for at, pass in after.diagram.passes {
    earlier = before.diagram.passes.find(pass) else panic("a new crossing")
    drift += geometry.distance(after.point_past(at, 0.0), before.point_past(earlier, 0.0))
  }

  // Neighboring crossings are about five cord widths apart.
  expect drift / F64(after.diagram.passes.size) < 2.5 * cord_width
}
