// Makes a page of loops, some plain and some knotted, that all look equally messy.
import random { Rng }
import ./answer { Loop, DrawnMove }
import ./coloring
import ./diagram { Diagram }
import ./knots { Knot }
import ./layout
import ./scramble { Look, look_of, scramble }
import ./tangle { Tangle, untangle }

// With more loops or more crossings, the gaps would be too small to see in print. With fewer
// crossings, there aren't enough different loops to fill a page.
pub type LoopCount = Int where 2 <= it <= 12
pub type CrossingCount = Int where 7 <= it <= 20

// All that decides a puzzle.
pub data Recipe { seed: u64, loops: LoopCount, crossings: CrossingCount }

pub type Puzzle { pub readonly recipe: Recipe, pub readonly loops: List<Loop> }
  claim @loops.size == @recipe.loops
  claim every each in @loops { each.picture.diagram.crossing_count() == @recipe.crossings }

  // There are both knots and plain loops, and about a third or more of each.
  claim is_balanced(@loops.count(each => each.is_knotted()), @loops.size)

  // All of the loops look equally messy, but no two are the same.
  claim every each in @loops {
    look_of(each.picture.diagram) == look_of(@loops[0].picture.diagram)
  }
  claim are_all_different(@loops)

spec fn is_balanced(knots: Int, loops: Int) -> Bool {
  0 < knots < loops and loops - 1 <= 3 * knots <= 2 * loops + 1
}

spec fn are_all_different(loops: [Loop]) -> Bool {
  every i in 0..loops.size {
    every j in 0..i {
      loops[i].picture.diagram.fingerprint() != loops[j].picture.diagram.fingerprint()
    }
  }
}

// No recipe is known to end this way. It's here so that none can run forever.
pub data GaveUp {}

const max_attempts = 1000

pub fn make(recipe: Recipe) -> Puzzle {
  claim if succeeds { result.recipe == recipe }

  var rng = random.new(recipe.seed), loops = List<Loop>()
  look = choose_look(recipe.crossings, edit rng)
  answers = choose_answers(recipe.loops, edit rng)
  for is_knotted in answers {
    invariant every each in loops { look_of(each.picture.diagram) == look }

    loops.push(new_loop(is_knotted, look, loops, edit rng))
  }

  Puzzle { recipe, loops }
}

// Both plain loops and knots reach these looks easily. Few moves are on offer at the start, so that
// a loop doesn't fall apart at a glance.
fn choose_look(crossings: CrossingCount, edit rng: Rng) -> Look {
  Look {
    crossings,
    curls: rng.between(0, 1),
    overlaps: if crossings < 12 { 1 } else { rng.between(1, 2) },
    weave: 2 * (crossings - (2 * crossings + 2) / 5),
  }
}

// Whether each loop is knotted. The number of knots varies, so that it doesn't settle the last
// loop.
fn choose_answers(count: LoopCount, edit rng: Rng) -> List<Bool> {
  claim result.size == count and is_balanced(result.count(it => it), count)

  fewest = (count + 1) / 3
  knots = rng.between(fewest, count - fewest)
  var answers = List.filled(knots, true) + List.filled(count - knots, false)
  rng.shuffle(edit answers)
  answers
}

// Scrambles until it has a loop that's unlike the others, and can be both answered and drawn.
fn new_loop(is_knotted: Bool, look: Look, others: [Loop], edit rng: Rng) -> Loop {
  claim if succeeds { result.picture.diagram.crossing_count() == look.crossings }
  claim if succeeds {
    result.is_knotted() == is_knotted and look_of(result.picture.diagram) == look
  }

  claim if succeeds {
    every other in others {
      result.picture.diagram.fingerprint() != other.picture.diagram.fingerprint()
    }
  }

  taken = others.map(other => other.picture.diagram.fingerprint())
  for _ in 0..max_attempts {
    knot: Knot? = if is_knotted { choose_knot(look.crossings, edit rng) } else { none }
    diagram = scramble(starting_diagram(knot, edit rng), look, edit rng) else continue
    if look_of(diagram) != look { panic("a scramble ends with the look that was asked for") }
    if taken.has(diagram.fingerprint()) { continue }

    tangle = Tangle(diagram)
    made = if knot is some(chosen) { knotted_loop(tangle, chosen) } else { plain_loop(tangle) }
    if made is some(ready) { return ready }
  }

  fail GaveUp {}
}

// A knot needs a few crossings to spare, to hide behind. Trefoils come up most often.
fn choose_knot(crossings: Size, edit rng: Rng) -> Knot {
  fitting = Knot.all.filter(knot => knot.diagram().crossing_count() + 3 <= crossings)
  rng.choice(fitting + [:trefoil]) else panic("the list has a trefoil")
}

fn starting_diagram(knot: Knot?, edit rng: Rng) -> Diagram {
  diagram = knot?.diagram() else return Diagram.circle()
  if rng.chance(0.5) { diagram.mirrored() } else { diagram }
}

fn knotted_loop(tangle: Tangle, knot: Knot) -> Loop? {
  claim if result is some(made) { made.picture.diagram == tangle.diagram and made.is_knotted() }

  colors = coloring.find(tangle.diagram) else panic("scrambling keeps a knot colorable")
  Loop(try layout.draw(tangle), :knotted(knot, colors))
}

fn plain_loop(start: Tangle) -> Loop? {
  claim if result is some(made) {
    made.picture.diagram == start.diagram and not made.is_knotted()
  }

  solution = try untangle(start)
  picture = try layout.draw(start)

  var tangle = start, steps = List<DrawnMove>()
  for move in solution {
    tangle = tangle.after(move)
    before = steps.last()?.after else picture
    steps.push(DrawnMove { move, after: try layout.draw_after(before, tangle) })
  }

  Loop(picture, :unknotted(steps))
}
