// Reads a figure as a person would: from its ink alone, by following each cord across its gaps.
import vectors { vec2 }
import ../diagram { Diagram, Face, Pass }
import ../geometry { Circle, Point, Segment, distance }

pub data Stroke { points: List<Point>, color: Text }

// A capital that's printed in or around a figure, in the figure's own units.
pub data Letter { name: Text, center: Point, size: F64 }

// The rim of the box that its ink fills in Georgia, the wider of the page's fonts.
pub fn Letter.rim(self) -> List<Point> {
  half_width = match @name {
    "M" => 0.45
    "I" => 0.18
    else => 0.38
  }

  depth = if @name == "Q" { 0.45 } else { 0.35 }
  [-half_width, 0.0, half_width].flat_map(x => {
    [-0.35, 0.0, depth].map(y => @center + vec2(x, y) * @size)
  })
}

// Its points and its cord's width are in the figure's own units.
pub data Figure {
  origin: Point,  // on the page, in millimeters
  scale: F64,     // millimeters to a unit
  cord_width: F64 = 0.0,
  strands: List<Stroke> = [],
  marked: List<Point> = [],  // a piece of cord that's dyed over a strand
  patch: List<Point> = [],
  letters: List<Letter> = [],  // in alphabetical order
  rings: List<Circle> = [],
}

// A gap between the end of one strand and the start of the next, and the cord that runs through it.
pub data Gap { before: Size, after: Size, over: Size, over_place: F64, over_heads_left: Bool }

pub fn Figure.gaps(self) -> List<Gap> {
  if @strands is [only] and only.points.first() == only.points.last() { return [] }

  List.filled_by(@strands.size, before => {
    after = (before + 1) % @strands.size
    ending = @strands[before].points
    bridge = Segment { from: ending[ending.size - 1], to: @strands[after].points[0] }

    var through = List<Gap>()
    for over, strand in @strands {
      for i in 1..strand.points.size {
        piece = Segment { from: strand.points[i - 1], to: strand.points[i] }
        (on_bridge, on_piece) = bridge.meeting(piece) else continue
        if on_bridge == 0.0 { continue }
        over_heads_left = bridge.vector().cross(piece.vector()) < 0.0
        through.push(Gap { before, after, over, over_place: F64(i) + on_piece, over_heads_left })
      }
    }

    [gap] = through else panic("{through.size} cords run through a gap")

    // The cord is at most 40 wide, and there's blank paper on each side of the one on top.
    expect distance(bridge.from, bridge.to) < 180.0
    for point in @strands[gap.over].points {
      is_own_end = point == bridge.from or point == bridge.to
      if gap.over == before or gap.over == after or is_own_end { continue }
      expect distance(point, bridge.from) > 46.0 and distance(point, bridge.to) > 46.0
    }

    gap
  })
}

// The least blank paper between two strands, or between a strand's end and another part of itself,
// in millimeters. It's none for a plain circle.
pub fn Figure.narrowest_gap(self) -> F64? {
  var spans = List<F64>()
  for gap in @gaps() {
    (ending, starting) = (@strands[gap.before].points, @strands[gap.after].points)
    for other, strand in @strands {
      spans.push(
        if other == gap.before {
          span_to_itself(ending.reversed())
        } else {
          span(ending, strand.points)
        }
      )
    }

    spans.push(span_to_itself(starting))
  }

  spans.min().map(it => (it - @cord_width) * @scale)
}

// The least blank paper between two strands, in millimeters, even if they don't make a loop.
pub fn Figure.least_between_strands(self) -> F64 {
  var least = F64.infinity()
  for i, strand in @strands {
    for j, other in @strands {
      if i != j { least = min(least, span(strand.points, other.points)) }
    }
  }

  (least - @cord_width) * @scale
}

// Leaves out the cord that leads straight away from the first point.
fn span_to_itself(line: [Point]) -> F64 {
  away = line.find_where(point => distance(point, line[0]) > 90.0) else line.size
  span(line[..1], line[away..])
}

// The least distance from any of the points to a line.
fn span(points: [Point], line: [Point]) -> F64 {
  var least = F64.infinity()
  for i in 1..line.size {
    (from, way) = (line[i - 1], line[i] - line[i - 1])
    for point in points {
      offset = point - from
      is_alongside = 0.0 < offset.dot(way) < way.dot(way)
      least = min(
        least,
        if is_alongside {
          offset.cross(way).abs() / way.length()
        } else {
          min(offset.length(), distance(point, line[i]))
        },
      )
    }
  }

  least
}

// Whether any ink crosses other ink, which would be a crossing with no gap.
pub fn Figure.has_solid_crossing(self) -> Bool {
  pieces = @strands.flat_map(strand => List.filled_by(strand.points.size - 1, i => {
    Segment { from: strand.points[i], to: strand.points[i + 1] }
  }))

  for i, piece in pieces {
    if pieces[..i].any(other => piece.meeting(other) is not none) { return true }
  }

  false
}

// The gaps that a strand runs through, in order along it.
fn passed_over(gaps: [Gap], strand: Size) -> List<Gap> {
  gaps.filter(it => it.over == strand).sorted_by(it => it.over_place)
}

// The diagram that's drawn.
pub fn Figure.reading(self) -> Diagram {
  gaps = @gaps()
  var passes = List<Pass>()
  for number, gap in gaps {
    for it in passed_over(gaps, number) {
      passes.push(Pass {
        crossing: it.before,
        is_over: true,
        other_heads_left: not it.over_heads_left,
      })
    }

    passes.push(Pass { crossing: number, is_over: false, other_heads_left: gap.over_heads_left })
  }

  Diagram(passes)
}

// The ink of each edge of the diagram that's drawn. The figure has to have a crossing.
fn Figure.edge_lines(self) -> List<List<Point>> {
  gaps = @gaps()
  var lines = List<List<Point>>()
  for number, strand in @strands {
    var from = 0
    for gap in passed_over(gaps, number) {
      to = gap.over_place.floor().to_int() else panic("a crossing is on its strand")
      lines.push(copy strand.points[from..to])
      from = to
    }

    lines.push(copy strand.points[from..])
  }

  // The first strand begins on the last edge.
  lines[1..] + lines[..1]
}

// The edges that a mark or the rim of a patch runs along.
pub fn Figure.edges_along(self, points: [Point]) -> Set<Size> {
  var edges = Set<Size>()
  for edge, line in @edge_lines() {
    if points.has(line[line.size / 2]) { edges.add(edge) }
  }

  edges
}

// The face whose rim goes around all of the others. The figure has to have a crossing.
pub fn Figure.outside(self) -> Face {
  lines = @edge_lines()
  @reading().faces().max_by(face => {
    rim = face.flat_map(side => {
      if side.is_left { lines[side.edge] } else { lines[side.edge].reversed() }
    })

    List.filled_by(rim.size, i => rim[i].cross(rim[(i + 1) % rim.size])).sum().abs()
  }) else panic("a plain circle has no faces")
}

// Whether a point is inside the shaded patch.
pub fn Figure.is_shaded(self, point: Point) -> Bool {
  ray = Segment { from: point, to: point + vec2(100_000.0, 0.37) }
  sides =
    List.filled_by(@patch.size, i => Segment { from: @patch[i], to: @patch[(i + 1) % @patch.size] })
  sides.count(side => ray.meeting(side) is not none) % 2 == 1
}

// The two ends that face each other across a gap.
pub fn Figure.bridge(self, gap: Gap) -> List<Point> {
  @strands[gap.before].points.last_items(1) + @strands[gap.after].points[..1]
}

// The letters run from A along the cord in type of 7 points or more. Each is close to its own
// strand and plainly farther from the others, and touches no strand, gap or letter.
pub fn Figure.check_letters(self) {
  expect @letters.map(it => it.name).join("") == "ABCDEFGHIJKLMNOPQRST"[..@strands.size]

  bridges = @gaps().map(gap => @bridge(gap))
  rim = @cord_width / 2.0
  for i, letter in @letters {
    expect letter.size * @scale >= 7.0 * 25.4 / 72.0

    own = span([letter.center], @strands[i].points) - rim
    expect own < 0.7 * letter.size
    for j, strand in @strands {
      expect span(letter.rim(), strand.points) > rim
      expect j == i or span([letter.center], strand.points) - rim > 1.2 * own
    }

    expect bridges.all(bridge => span(letter.rim(), bridge) > rim)
    for other in @letters[..i] {
      expect (other.center - letter.center).max_abs_component() > 0.85 * letter.size
    }
  }
}
