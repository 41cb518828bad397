// A drawn loop with its answer. One can't be made unless its evidence passes the check.
import ./coloring { Coloring, shows_knotted }
import ./diagram { Diagram }
import ./knots { Knot }
import ./moves { Move }
import ./picture { Picture }

// One step of an untangling.
pub data DrawnMove { move: Move, after: Picture }

pub type Answer = unknotted(List<DrawnMove>) | knotted(Knot, Coloring)

pub type Loop { pub readonly picture: Picture, pub readonly answer: Answer }
  claim is_justified(@picture, @answer)

  // An untangling is valid as it's pictured, whatever `is_justified` is changed to test.
  claim if @answer is :unknotted(steps) { is_untangling(@picture, steps) }

// What's pictured after some of the steps.
spec fn pictured(start: Picture, steps: [DrawnMove], done: Int) -> Diagram {
  if 0 < done <= steps.size { steps[done - 1].after.diagram } else { start.diagram }
}

spec fn is_untangling(start: Picture, steps: [DrawnMove]) -> Bool {
  pictured(start, steps, steps.size).passes.is_empty() and every i, step in steps {
    moves.is_step(pictured(start, steps, i), step.move, step.after.diagram)
  }
}

// A wrong answer could only come from a bug, so it stops the program before anything is saved.
pub fn Loop.new(take picture: Picture, take answer: Answer) -> Loop {
  if not is_justified(picture, answer) { panic("an answer failed its check") }
  Loop { picture, answer }
}

pub fn Loop.is_knotted(self) -> Bool { @answer is :knotted(_, _) }

// Nobody can refute the key with evidence for the other answer.
pub proof fn no_loop_has_both_answers(solved: Loop, colors: Coloring, untangling: [Move]) {
  claim match solved.answer {
    :unknotted(_) => not shows_knotted(solved.picture.diagram, colors)
    :knotted(_, _) => not moves.untangles(solved.picture.diagram, untangling)
  }
}

fn is_justified(picture: Picture, answer: Answer) -> Bool {
  claim if result and answer is :unknotted(steps) { is_untangling(picture, steps) }

  match answer {
    :unknotted(steps) =>
      moves.untangles(picture.diagram, steps.map(step => step.move)) and is_drawn_by(picture, steps)
    :knotted(_, coloring) => shows_knotted(picture.diagram, coloring)
  }
}

// Whether each step's picture shows what its move leaves, down to a plain circle.
fn is_drawn_by(start: Picture, steps: [DrawnMove]) -> Bool {
  claim if result { is_untangling(start, steps) }

  var diagram = start.diagram
  for at, step in steps {
    invariant diagram == pictured(start, steps, at)
    invariant every i in 0..at {
      moves.is_step(pictured(start, steps, i), steps[i].move, steps[i].after.diagram)
    }

    if not moves.is_legal(diagram, step.move) { return false }
    diagram = moves.apply(diagram, step.move)
    if diagram != step.after.diagram { return false }
  }

  diagram.passes.is_empty()
}
