// The three Reidemeister moves, and the check that a list of them untangles a loop. Every
// "unknotted" in a key rests on this check, and not on the search that found the moves.
part invariance

import ./coloring { Color, Coloring, CrossingColors, shows_knotted, third }
import ./diagram { Diagram, Face, Pass }

// A move names the edges around the face that it acts on.
pub type Move =
  | untwist(edge: Size)                           // takes out a curl
  | pull_apart(top: Size, bottom: Size)           // takes out an overlap
  | slide(top: Size, middle: Size, bottom: Size)  // moves one cord past the other two's crossing

pub fn Move.edges(self) -> List<Size> {
  match self {
    :untwist(edge) => [edge]
    :pull_apart(top, bottom) => [top, bottom]
    :slide(top, middle, bottom) => [top, middle, bottom]
  }
}

// Whether these are all of the edges around the face.
pub fn is_bounded_by(face: Face, edges: [Size]) -> Bool {
  face.size == edges.size and edges.all(edge => face.any(side => side.edge == edge))
}

pub fn is_legal(diagram: Diagram, move: Move) -> Bool {
  edges = move.edges()
  has_pattern(diagram, move) and diagram.faces().any(face => is_bounded_by(face, edges))
}

// Whether the cords go over and under each other as the move needs.
fn has_pattern(diagram: Diagram, move: Move) -> Bool {
  size = diagram.passes.size
  match move {
    :untwist(edge) => edge < size and is_curl(diagram, edge)
    :pull_apart(top, bottom) => top < size and bottom < size and is_overlap(diagram, top, bottom)
    :slide(top, middle, bottom) =>
      top < size and middle < size and bottom < size and is_stack(diagram, top, middle, bottom)
  }
}

// The crossings at the two ends of an edge.
fn ends(diagram: Diagram, edge: Size) -> (Size, Size) {
  (diagram.passes[edge].crossing, diagram.passes[diagram.next(edge)].crossing)
}

fn joins(diagram: Diagram, edge: Size, a: Size, b: Size) -> Bool {
  ends(diagram, edge) == (a, b) or ends(diagram, edge) == (b, a)
}

// At how many of its two ends an edge is on top.
pub fn height(diagram: Diagram, edge: Size) -> Int {
  at_start = if diagram.passes[edge].is_over { 1 } else { 0 }
  at_start + if diagram.passes[diagram.next(edge)].is_over { 1 } else { 0 }
}

pub fn is_curl(diagram: Diagram, edge: Size) -> Bool {
  (a, b) = ends(diagram, edge)
  a == b
}

fn is_overlap(diagram: Diagram, top: Size, bottom: Size) -> Bool {
  (a, b) = ends(diagram, top)
  height(diagram, top) == 2 and height(diagram, bottom) == 0 and joins(diagram, bottom, a, b)
}

// Whether three edges make a triangle in which they lie at three different heights.
fn is_stack(diagram: Diagram, top: Size, middle: Size, bottom: Size) -> Bool {
  (a, b) = ends(diagram, top)
  (first, second) = ends(diagram, middle)
  (under_top, over_bottom) = if diagram.passes[middle].is_over {
    (second, first)
  } else {
    (first, second)
  }

  height(diagram, top) == 2
    and height(diagram, middle) == 1
    and height(diagram, bottom) == 0
    and under_top != over_bottom
    and ((a == under_top and joins(diagram, bottom, b, over_bottom))
      or (b == under_top and joins(diagram, bottom, a, over_bottom)))
}

// The diagram after a legal move. The crossings that are left keep their numbers.
pub fn apply(diagram: Diagram, move: Move) -> Diagram {
  require has_pattern(diagram, move)
  claim result.passes.size <= diagram.passes.size
  claim is_result(diagram, move, result)

  match move {
    :untwist(edge) | :pull_apart(edge, _) => {
      (a, b) = ends(diagram, edge)
      Diagram(diagram.passes.filter(pass => pass.crossing != a and pass.crossing != b))
    }
    // Each of the three cords now meets the other two in the opposite order.
    :slide(top, middle, bottom) => {
      var passes = copy diagram.passes
      passes.swap(top, diagram.next(top))
      passes.swap(middle, diagram.next(middle))
      passes.swap(bottom, diagram.next(bottom))
      Diagram(passes)
    }
  }
}

// Whether a move is legal, takes one diagram to the other, and adds no crossing.
pub spec fn is_step(before: Diagram, move: Move, after: Diagram) -> Bool {
  has_pattern(before, move)
    and is_legal(before, move)
    and is_result(before, move, after)
    and after.passes.size <= before.passes.size
}

// Whether each move is legal in its turn, and the last leaves a plain circle.
pub fn untangles(start: Diagram, moves: [Move]) -> Bool {
  // No loop passes both this check and the check of a coloring.
  claim every coloring: Coloring { not (result and shows_knotted(start, coloring)) } by {
    shown_is_colorable(start, coloring)
  }

  var diagram = start
  for move in moves {
    // A coloring would survive to the end, where there's no crossing for the color to change at.
    invariant if is_colorable(start) { is_colorable(diagram) }

    if not is_legal(diagram, move) { return false }
    after = apply(diagram, move)
    proof moving_keeps_colors(diagram, move, after)
    diagram = after
  }

  diagram.passes.is_empty()
}

// The move that acts on a face, if its cords allow one.
pub fn move_at(diagram: Diagram, face: Face) -> Move? {
  edges = face.map(side => side.edge).sorted_by(edge => -height(diagram, edge))
  move: Move = match edges {
    [edge] => :untwist(edge)
    [top, bottom] => :pull_apart(top, bottom)
    [top, middle, bottom] => :slide(top, middle, bottom)
    else => return none
  }

  if has_pattern(diagram, move) { move } else { none }
}

// Every legal move, once for each face that it acts on.
pub fn available(diagram: Diagram) -> List<Move> {
  diagram.faces().filter_map(face => move_at(diagram, face))
}
