import ./testing/samples { false_trefoil, trefoil }

test "a curl untwists, even where the numbering starts again" {
  expect apply(Diagram.from_code("D> d< {trefoil}"), :untwist(0)) == Diagram.from_code(trefoil)
  expect apply(Diagram.from_code("d< {trefoil} D>"), :untwist(7)) == Diagram.from_code(trefoil)
}

test "an overlap pulls apart" {
  diagram = Diagram.from_code(false_trefoil)
  expect is_legal(diagram, :pull_apart(0, 3))
  expect not is_legal(diagram, :pull_apart(3, 0))
  expect apply(diagram, :pull_apart(0, 3)) == Diagram.from_code("C< c>")
}

test "a slide turns its triangle over, and a second slide turns it back" {
  diagram = Diagram.from_code(false_trefoil)
  expect is_legal(diagram, :slide(0, 2, 4))
  slid = apply(diagram, :slide(0, 2, 4))
  expect slid == Diagram.from_code("B> A< a> C< c> b<")
  expect slid.is_planar()
  expect apply(slid, :slide(0, 2, 4)) == diagram
}

test "a trefoil allows no move at all" {
  diagram = Diagram.from_code(trefoil)
  expect available(diagram).is_empty()
  for a in 0..7 {
    expect not is_legal(diagram, :untwist(a))
    for b in 0..7 {
      expect not is_legal(diagram, :pull_apart(a, b))
      for c in 0..7 { expect not is_legal(diagram, :slide(a, b, c)) }
    }
  }
}

test "two cords with something between them don't pull apart" {
  // Edges 0 and 2 join the same crossings, one over and one under, but a curl lies between them.
  diagram = Diagram.from_code("A< B< b> a>")
  expect diagram.is_planar() and is_overlap(diagram, 0, 2)
  expect not is_legal(diagram, :pull_apart(0, 2))
}

test "a curl inside an overlap isn't a triangle" {
  diagram = Diagram.from_code("A< B< b> a>")
  expect diagram.faces().any(face => is_bounded_by(face, [0, 1, 2]))
  expect not is_legal(diagram, :slide(0, 1, 2))
}

test "only a whole list of legal moves untangles a loop" {
  diagram = Diagram.from_code(false_trefoil)
  expect untangles(diagram, [:pull_apart(0, 3), :untwist(0)])
  expect not untangles(diagram, [:pull_apart(0, 3)])
  expect not untangles(diagram, [:untwist(0), :pull_apart(0, 3)])
  expect not untangles(diagram, [:pull_apart(0, 3), :untwist(0), :untwist(0)])
  expect not untangles(Diagram.from_code(trefoil), [:pull_apart(0, 3), :untwist(0)])
  expect untangles(Diagram.circle(), [])
}
