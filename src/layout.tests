import random
import ./diagram { Diagram }
import ./knots { Knot }
import ./scramble { Look, scramble }

test "a circle, a figure 8 and a curl inside a curl are drawn" {
  expect draw(Tangle(Diagram.from_code(each("", "A< a>", "A< B< b> a>")))) is not none
}

test "each starting knot is drawn" { expect draw(Tangle(each(Knot.all).diagram())) is not none }

fn scrambled(edit rng: random.Rng) -> Tangle {
  look = Look { crossings: 14, curls: 1, overlaps: 1, weave: 16 }
  loop {
    if scramble(Diagram.circle(), look, edit rng) is some(diagram) { return Tangle(diagram) }
  }
}

test "nearly every scrambled loop settles into a legible picture" {
  var rng = random.new(1), drawn = 0
  for _ in 0..10 {
    if draw(scrambled(edit rng)) is not none { drawn += 1 }
  }

  expect drawn >= 9
}

test "as a necklace settles, no cords cross and no face turns inside out" {
  var rng = random.new(each(0..3))
  tangle = scrambled(edit rng)
  necklace = relaxed(first_placing(tangle, 10.0), each(1, 5, 20))
  expect not necklace.has_stray_crossing()
  expect necklace.area(tangle.outer_face()) < 0.0
  expect tangle.inner_faces().all(face => necklace.area(face) > 0.0)
}
