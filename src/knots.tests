import ./coloring
import ./jones { Polynomial, jones, polynomial }

// From the standard knot tables, for one of each knot's two mirror images.
fn published(knot: Knot) -> Polynomial {
  match knot {
    :trefoil => polynomial(1, [1, 0, 1, -1])
    :granny => polynomial(2, [1, 0, 2, -2, 1, -2, 1])
    :square => polynomial(-3, [-1, 1, -1, 3, -1, 1, -1])
    :stevedore => polynomial(-4, [1, -1, 1, -2, 2, -1, 1])
  }
}

test "each knot is the one that it's named for" {
  knot = each(Knot.all)
  diagram = knot.diagram()
  expect diagram.is_planar()
  expect [jones(diagram.passes), jones(diagram.mirrored().passes)].has(published(knot))
}

test "each knot can be colored" {
  diagram = each(Knot.all).diagram()
  expect coloring.find(diagram) is some(found) and coloring.shows_knotted(diagram, found)
}
