import vectors { vec2 }

fn line(corners: [(Int, Int)]) -> List<Point> { corners.map(((x, y)) => vec2(F64(x), F64(y))) }

test "a cord is thinned just enough for its gaps, and refused if too little would be left" {
  expect cord_thickness(56.0, 0.03) == 40.0
  expect cord_thickness(49.5, 0.02) == 34.0
  expect cord_thickness(39.5, 0.02) fails TooCrowded {}
  expect cord_thickness(80.0, 0.01) fails TooCrowded {}
}

test "a span is measured from either end of a strand to the middle of a long piece" {
  (over, under) = (line([(-500, 0), (500, 0), (500, 0)]), line([(0, 50), (0, 300)]))
  expect narrowest_span([over, under]) == 50.0
  expect narrowest_span([under.reversed(), over]) == 50.0
}

test "a strand that ends near itself has a gap, but a circle has none" {
  curl = line([(-300, 0), (200, 0), (200, 200), (0, 200), (0, 45)])
  expect narrowest_span([curl]) == 45.0 and narrowest_span([curl.reversed()]) == 45.0
  expect narrowest_span([line([(0, 0), (200, 0), (200, 200), (0, 200), (0, 0)])]) == far
}
