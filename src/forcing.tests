import ./testing/samples { trefoil }

fn crossings_in(code: Str) -> List<Crossing> { crossings_of(Diagram.from_code(code)) }

fn any_color() -> Color? { each(none, :blue, :red, :yellow) }

test "strands are numbered from the first underpass, and a curl has just two" {
  expect crossings_in("{trefoil} D< d>").map(it => (it.over, it.under_in, it.under_out))
    == [(3, 0, 1), (1, 3, 0), (0, 1, 2), (2, 2, 3)]
  expect crossings_in("{trefoil} D< d>")[3].strands() == [2, 3]
}

test "a clash is a fully colored crossing with exactly two colors" {
  colors = [any_color(), any_color(), any_color()]
  expect Crossing { over: 0, under_in: 1, under_out: 2 }.clashes(colors)
    == (not colors.has(none) and Color.all.count(color => colors.has(color)) == 2)
}

test "a step is forced where just one strand is blank, and any other color would clash" {
  colors = [any_color(), any_color(), any_color()]
  crossing = Crossing { over: each(0..3), under_in: 1, under_out: 2 }
  blanks = crossing.strands().filter(strand => colors[strand] is none)
  expect (crossing.forced(colors) is not none) == (blanks.size == 1)

  step = crossing.forced(colors) else return
  expect blanks == [step.strand]
  for color in Color.all {
    expect crossing.clashes(after(colors, [Step { ..step, color }])) == (color != step.color)
  }
}

test "two of a trefoil's strands force the third, but one forces nothing" {
  expect filled_in(crossings_in(trefoil), [:red, none, :blue]) == [:red, :yellow, :blue]
  expect forced_steps(crossings_in(trefoil), [:red, none, none]).is_empty()
}

test "forced steps go on past a clash" {
  figure_eight_with_curl = crossings_in("A< b> C> d< B< a> D> c< E< e>")
  end = filled_in(figure_eight_with_curl, [:blue, :red, none, none, none])
  expect not end.has(none) and figure_eight_with_curl.any(it => it.clashes(end))
}
