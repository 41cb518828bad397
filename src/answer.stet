// A drawn loop with its answer. One can't be made unless its evidence passes the check.
import ./coloring { Coloring, shows_knotted }
import ./knots { Knot }
import ./moves { Move }
import ./picture { Picture }

pub data Step { move: Move, after: Picture }

pub type Answer = unknotted(List<Step>) | knotted(Knot, Coloring)

pub type Loop { pub readonly picture: Picture, pub readonly answer: Answer }
  claim is_justified(@picture, @answer)

// A wrong answer could only come from a bug, so it stops the program before anything is saved.
pub fn Loop.new(take picture: Picture, take answer: Answer) -> Loop {
  if not is_justified(picture, answer) { panic("an answer failed its check") }
  Loop { picture, answer }
}

pub fn Loop.is_knotted(self) -> Bool { @answer is :knotted(_, _) }

// Nobody can refute the key with evidence for the other answer.
pub proof fn no_loop_has_both_answers(solved: Loop, colors: Coloring, untangling: [Move]) {
  claim match solved.answer {
    :unknotted(_) => not shows_knotted(solved.picture.diagram, colors)
    :knotted(_, _) => not moves.untangles(solved.picture.diagram, untangling)
  }
}

fn is_justified(picture: Picture, answer: Answer) -> Bool {
  match answer {
    :unknotted(steps) =>
      moves.untangles(picture.diagram, steps.map(step => step.move)) and is_drawn_by(picture, steps)
    :knotted(_, coloring) => shows_knotted(picture.diagram, coloring)
  }
}

// Whether each step's picture shows what its move leaves.
fn is_drawn_by(start: Picture, steps: [Step]) -> Bool {
  var diagram = start.diagram
  for step in steps {
    diagram = moves.apply(diagram, step.move)
    if diagram != step.after.diagram { return false }
  }

  true
}
