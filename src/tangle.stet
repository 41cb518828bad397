// A diagram laid on paper, and the search for a way to untangle it there.
import ./diagram { Diagram, Face, Side }
import ./moves { Move }

// A diagram can be drawn with any of its faces on the outside, so a tangle says which. A plain
// circle has no sides to name.
pub type Tangle { pub readonly diagram: Diagram, outside: Side? }

// Puts the face with the most sides on the outside, which leaves the most room for the rest.
pub fn Tangle.new(take diagram: Diagram) -> Tangle {
  outside = diagram.faces().max_by(face => face.size).map(face => face[0])
  Tangle { diagram, outside }
}

pub fn Tangle.outer_face(self) -> Face {
  if @outside is some(side) { @diagram.face(side) } else { [] }
}

pub fn Tangle.inner_faces(self) -> List<Face> {
  @diagram.faces().filter(face => not face.any(side => side == @outside))
}

// A move across the outer face is legal too, but it would swing the cord around the whole picture,
// and a reader couldn't follow it.
fn Tangle.visible_moves(self) -> List<Move> {
  @inner_faces().filter_map(face => moves.move_at(@diagram, face))
}

// The tangle after a legal move on an inner face.
pub fn Tangle.after(self, move: Move) -> Tangle {
  diagram = moves.apply(@diagram, move)
  if diagram.passes.is_empty() { return Tangle { diagram, outside: none } }

  // An edge that the move leaves alone keeps the faces on both of its sides.
  moved = move.edges()
  kept = @outer_face().first_where(side => not moved.has(side.edge))
    else panic("an inner face can't have all of the outer face's edges")
  if move is :slide(_, _, _) { return Tangle { diagram, outside: kept } }

  // The edge now begins at the last pass that's left before it.
  passes_left = @diagram.passes[..kept.edge + 1].count(pass => diagram.passes.has(pass))
  edge = diagram.previous(passes_left)
  Tangle { diagram, outside: Side { ..kept, edge } }
}

// More slides than this in a row would be tiresome to follow, as well as slow to find.
const max_slides_in_a_row = 4

// Finds moves that end in a plain circle, and never add a crossing. None doesn't show that the loop
// is knotted, since a few plain loops have to get worse before they get better.
pub fn untangle(start: Tangle) -> List<Move>? {
  var tangle = start, steps = List<Move>()
  while not tangle.diagram.passes.is_empty() {
    for move in try path_to_fewer_crossings(tangle) {
      tangle = tangle.after(move)
      steps.push(move)
    }
  }

  steps
}

// The fewest slides that let a crossing be removed, and then the move that removes it.
fn path_to_fewer_crossings(start: Tangle) -> List<Move>? {
  var frontier: List<(Tangle, List<Move>)> = [(start, [])]
  var seen = Set.of([start.diagram.passes])
  for _ in 0..=max_slides_in_a_row {
    var next = List<(Tangle, List<Move>)>()
    for (tangle, path) in frontier {
      choices = tangle.visible_moves()
      removal = choices.first_where(move => move is :pull_apart(_, _))
        else choices.first_where(move => move is :untwist(_))
      if removal is some(move) { return path + [move] }

      for slide in choices {
        slid = tangle.after(slide)
        if seen.add(slid.diagram.passes) { next.push((slid, path + [slide])) }
      }
    }

    frontier = next
  }

  none
}
