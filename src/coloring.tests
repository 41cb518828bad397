import ./testing/samples { false_trefoil, trefoil }

fn colors(over: Color, under_in: Color, under_out: Color) -> CrossingColors {
  CrossingColors { over, under_in, under_out }
}

fn trefoil_coloring() -> Coloring {
  [colors(:blue, :red, :yellow), colors(:yellow, :blue, :red), colors(:red, :yellow, :blue)]
}

test "a crossing shows one color or all three, and never two" {
  (a, b, c) = (each(Color.all), each(Color.all), each(Color.all))
  expect colors(a, b, c).is_one_or_all_three() == (Set.of([a, b, c]).size != 2)
  expect colors(a, b, c).is_one_or_all_three() == (third(a, b) == c)
}

test "a trefoil can be colored" {
  diagram = Diagram.from_code(trefoil)
  expect shows_knotted(diagram, trefoil_coloring())
  expect find(diagram) is some(found) and shows_knotted(diagram, found)
}

test "one color alone shows nothing" {
  color = each(Color.all)
  expect not shows_knotted(Diagram.from_code(trefoil), List.filled(3, colors(color, color, color)))
  expect not shows_knotted(Diagram.circle(), trefoil_coloring())
}

test "any change at one crossing spoils a coloring" {
  var changed = trefoil_coloring()
  changed[each(0..3)] = colors(each(Color.all), each(Color.all), each(Color.all))
  expect shows_knotted(Diagram.from_code(trefoil), changed) == (changed == trefoil_coloring())
}

test "a coloring has to cover every crossing" {
  expect not shows_knotted(Diagram.from_code(trefoil), trefoil_coloring()[..2])
}

test "a crossing with two colors is refused, though each strand has one color" {
  two = [colors(:blue, :blue, :red), colors(:red, :blue, :blue), colors(:blue, :red, :blue)]
  expect not shows_knotted(Diagram.from_code(trefoil), two)
}

test "plain loops and the figure-eight knot can't be colored" {
  code = each("", "A< a>", false_trefoil, "A< b> C> d< B< a> D> c<")
  expect Diagram.from_code(code).is_planar()
  expect find(Diagram.from_code(code)) is none
}
