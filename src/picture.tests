import math { tau }
import vectors { vec2 }
import ./testing/samples { trefoil }

fn traced(curve: fn(F64) -> Point) -> List<Point> {
  List.filled_by(600, i => curve(tau * F64(i) / 600.0))
}

fn trefoil_curve(size: F64) -> List<Point> {
  traced(t => vec2(t.sin() + 2.0 * (2.0 * t).sin(), 2.0 * (2.0 * t).cos() - t.cos()) * size)
}

fn figure_8(height: F64) -> List<Point> {
  traced(t => vec2(900.0 * t.cos(), height * (2.0 * t).sin()))
}

fn is_accepted(code: Str, points: [Point]) -> Bool {
  Picture.of(Diagram.from_code(code), points) is not none
}

test "a line is accepted only for the diagram that it shows" {
  expect is_accepted(trefoil, trefoil_curve(150.0))
  expect not is_accepted(
    each("", "A< a>", "A> b< C> a< B> c<", "A< a> B< b> C< c>", "{trefoil} D< d>"),
    trefoil_curve(150.0),
  )
}

test "a line that's too small for its cord is refused" {
  expect not is_accepted(trefoil, trefoil_curve(30.0))
}

test "a shallow crossing is refused" {
  expect is_accepted("A> a<", figure_8(400.0))
  expect not is_accepted("A> a<", figure_8(150.0))
}

test "cords that nearly touch are refused" {
  waist = each(20.0, 60.0)
  peanut = traced(t => vec2(900.0 * t.cos(), t.sin() * (waist + 900.0 * t.cos().powi(2))))
  expect is_accepted("", peanut) == (waist == 60.0)
}

test "a trefoil is drawn as three strands, whose ends stop clear of the cord above" {
  picture = Picture.of(Diagram.from_code(trefoil), trefoil_curve(150.0)) else panic("refused")
  strands = picture.strands()
  expect strands.size == 3 and picture.diagram.strand_starts() == [1, 3, 5]
  for i, strand in strands {
    expect strand == picture.visible_between([1, 3, 5][i], [3, 5, 1][i])
    for j, other in strands {
      if i == j { continue }
      nearest = strand.flat_map(a => other.map(b => distance(a, b)))
      expect nearest.all(it => it > 1.3 * cord_width)
      expect nearest.any(it => it < 1.5 * cord_width)
    }
  }
}

test "a face's outline is closed" {
  picture = Picture.of(Diagram.from_code(trefoil), trefoil_curve(150.0)) else panic("refused")
  for face in picture.diagram.faces() {
    outline = picture.outline(face)
    for i, point in outline {
      expect distance(point, outline[(i + 1) % outline.size]) < 12.0
    }
  }
}
