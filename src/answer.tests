import ./diagram { Diagram }
import ./layout
import ./tangle { Tangle }
import ./testing/samples { false_trefoil, trefoil }

fn drawn(code: Str) -> Picture {
  layout.draw(Tangle(Diagram.from_code(code))) else panic("not drawn")
}

fn steps(middle: Str) -> List<DrawnMove> {
  [
    DrawnMove { move: :pull_apart(0, 3), after: drawn(middle) },
    DrawnMove { move: :untwist(0), after: drawn("") },
  ]
}

test "an untangling justifies only the loop that it untangles" {
  expect is_justified(drawn(false_trefoil), :unknotted(steps("C< c>")))
  expect not is_justified(drawn(trefoil), :unknotted(steps("C< c>")))
}

test "an untangling that stops early or shows a wrong picture is refused" {
  expect not is_justified(drawn(false_trefoil), :unknotted(copy steps("C< c>")[..1]))
  expect not is_justified(drawn(false_trefoil), :unknotted(steps("c< C>")))
}

test "a coloring justifies only the loop that it colors" {
  colors = coloring.find(Diagram.from_code(trefoil)) else panic("not colored")
  expect is_justified(drawn(trefoil), :knotted(:trefoil, colors))
  expect not is_justified(drawn(false_trefoil), :knotted(:trefoil, colors))
}
