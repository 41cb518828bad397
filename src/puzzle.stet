// Makes a page of loops, some plain and some knotted, that all look equally messy.
import random { Rng }
import ./answer { Loop, Step }
import ./coloring
import ./diagram { Diagram }
import ./knots { Knot }
import ./layout
import ./scramble { Look, scramble }
import ./tangle { Tangle, untangle }

// With more loops or more crossings, the gaps would be too small to see in print. With fewer
// crossings, there aren't enough different loops to fill a page.
pub type LoopCount = Int where 2 <= it <= 12
pub type CrossingCount = Int where 7 <= it <= 20

// All that decides a puzzle.
pub data Recipe { seed: u64, loops: LoopCount, crossings: CrossingCount }

pub type Puzzle { pub readonly recipe: Recipe, pub readonly loops: List<Loop> }
  claim @loops.size == @recipe.loops
  claim every each in @loops { each.picture.diagram.crossing_count() == @recipe.crossings }

// No recipe is known to end this way. It's here so that none can run forever.
pub data GaveUp {}

const max_attempts = 1000

pub fn make(recipe: Recipe) -> Puzzle {
  var rng = random.new(recipe.seed), loops = List<Loop>()
  look = choose_look(recipe.crossings, edit rng)
  for is_knotted in choose_answers(recipe.loops, edit rng) {
    loops.push(new_loop(is_knotted, look, loops, edit rng))
  }

  Puzzle { recipe, loops }
}

// Both plain loops and knots reach these looks easily. Few moves are on offer at the start, so that
// a loop doesn't fall apart at a glance.
fn choose_look(crossings: CrossingCount, edit rng: Rng) -> Look {
  Look {
    crossings,
    curls: rng.between(0, 1),
    overlaps: if crossings < 12 { 1 } else { rng.between(1, 2) },
    weave: 2 * (crossings - (2 * crossings + 2) / 5),
  }
}

// Whether each loop is knotted. The number of knots varies, so that it doesn't settle the last
// loop.
fn choose_answers(count: LoopCount, edit rng: Rng) -> List<Bool> {
  fewest = (count + 1) / 3
  knots = rng.between(fewest, count - fewest)
  var answers = List.filled_by(count, i => i < knots)
  rng.shuffle(edit answers)
  answers
}

// Scrambles until it has a loop that's unlike the others, and can be both answered and drawn.
fn new_loop(is_knotted: Bool, look: Look, others: [Loop], edit rng: Rng) -> Loop {
  claim if succeeds { result.picture.diagram.crossing_count() == look.crossings }

  taken = others.map(other => other.picture.diagram.fingerprint())
  for _ in 0..max_attempts {
    knot: Knot? = if is_knotted { choose_knot(look.crossings, edit rng) } else { none }
    diagram = scramble(starting_diagram(knot, edit rng), look, edit rng) else continue
    if taken.has(diagram.fingerprint()) { continue }

    tangle = Tangle(diagram)
    made = if knot is some(chosen) { knotted_loop(tangle, chosen) } else { plain_loop(tangle) }
    if made is some(ready) { return ready }
  }

  fail GaveUp {}
}

// A knot needs a few crossings to spare, to hide behind. Trefoils come up most often.
fn choose_knot(crossings: Size, edit rng: Rng) -> Knot {
  fitting = Knot.all.filter(knot => knot.diagram().crossing_count() + 3 <= crossings)
  rng.choice(fitting + [:trefoil]) else panic("the list has a trefoil")
}

fn starting_diagram(knot: Knot?, edit rng: Rng) -> Diagram {
  diagram = knot?.diagram() else return Diagram.circle()
  if rng.chance(0.5) { diagram.mirrored() } else { diagram }
}

fn knotted_loop(tangle: Tangle, knot: Knot) -> Loop? {
  claim if result is some(made) { made.picture.diagram == tangle.diagram }

  colors = coloring.find(tangle.diagram) else panic("scrambling keeps a knot colorable")
  Loop(try layout.draw(tangle), :knotted(knot, colors))
}

fn plain_loop(start: Tangle) -> Loop? {
  claim if result is some(made) { made.picture.diagram == start.diagram }

  solution = try untangle(start)
  picture = try layout.draw(start)

  var tangle = start, steps = List<Step>()
  for move in solution {
    tangle = tangle.after(move)
    before = steps.last()?.after else picture
    steps.push(Step { move, after: try layout.draw_after(before, tangle) })
  }

  Loop(picture, :unknotted(steps))
}
