import ./coloring
import ./testing/jones { knot_name }

test "each knot is the one that it's named for" {
  knot = each(Knot.all)
  diagram = knot.diagram()
  expect diagram.is_planar()
  expect knot_name(diagram.passes) == knot.title
}

test "each knot can be colored" {
  diagram = each(Knot.all).diagram()
  expect coloring.find(diagram) is some(found) and coloring.shows_knotted(diagram, found)
}
