import ./testing/samples { trefoil }

fn face_sizes(code: Str) -> List<Int> {
  Diagram.from_code(code).faces().map(face => Int(face.size)).sorted()
}

test "a trefoil has three petals, a middle and an outside" {
  expect face_sizes(trefoil) == [2, 2, 2, 3, 3]
  expect Diagram.from_code(trefoil).crossing_count() == 3
  expect Diagram.from_code(trefoil).is_planar()
}

test "a figure 8 has two lobes and an outside" { expect face_sizes("A< a>") == [1, 1, 2] }

test "strands are numbered from the first underpass, and the last runs on past the start" {
  diagram = Diagram.from_code("A< B> D< d> C< a> b< c>")
  expect diagram.strand_starts() == [3, 5, 6, 7]
  expect diagram.edges().map(edge => diagram.strand_along(edge)) == [3, 3, 3, 0, 0, 1, 2, 3]
}

test "a code that can't be drawn on paper isn't planar" {
  expect not Diagram.from_code(each("A< B< a> b>", "A< b< C< a> B> c>")).is_planar()
  expect Diagram.circle().is_planar()
}

test "a mirror image has the same faces" {
  diagram = Diagram.from_code(trefoil)
  expect diagram.mirrored() == Diagram.from_code("a< B> c< A> b< C>")
  expect diagram.mirrored().faces() == diagram.faces()
}

test "crossings are renumbered in the order that they're met" {
  expect Diagram.from_code("Q< f> Z< q> F< z>").renumbered() == Diagram.from_code(trefoil)
}

test "a fingerprint ignores the start, the direction and mirrors, but not a switched crossing" {
  diagram = Diagram.from_code("A< B> D< d> C< a> b< c>")
  start = each(0..8)
  shifted = Diagram(diagram.passes[start..] + diagram.passes[..start])
  expect shifted.fingerprint() == diagram.fingerprint()
  expect Diagram(shifted.passes.reversed()).mirrored().fingerprint() == diagram.fingerprint()
  expect Diagram.from_code("A< b> D< d> C< a> B< c>").fingerprint() != shifted.fingerprint()
}
