// Scrambles a loop with twists, overlaps and slides, none of which changes what knot it is.
import random { Rng }
import ./diagram { Diagram, Pass, Side }
import ./moves

// What a reader can count at a glance. A scramble is steered to a look that was chosen without
// regard to the answer, so that these counts say nothing about it.
pub data Look {
  crossings: Size,
  curls: Size,
  overlaps: Size,  // those that could be pulled apart at once
  weave: Size,     // edges along which the cord changes between over and under
}

pub fn look_of(diagram: Diagram) -> Look {
  available = moves.available(diagram)
  Look {
    crossings: diagram.crossing_count(),
    curls: available.count(move => move is :untwist(_)),
    overlaps: available.count(move => move is :pull_apart(_, _)),
    weave: diagram.edges().count(edge => moves.height(diagram, edge) == 1),
  }
}

// Counts the places where a part of the loop hangs from the rest by two cords, which then run
// between the same two faces. A knot is easy to spot in such a part.
fn neck_count(diagram: Diagram) -> Int {
  var faces_beside = List.filled(diagram.passes.size, List<Size>())
  for number, face in diagram.faces() {
    for side in face { faces_beside[side.edge].push(number) }
  }

  // Every curl hangs by two cords, so the one that leaves it isn't counted.
  edges = diagram.edges().filter(edge => not moves.is_curl(diagram, diagram.previous(edge)))
  edges.size - Set.of(edges.map(edge => faces_beside[edge])).size
}

fn distance(diagram: Diagram, goal: Look) -> Int {
  look = look_of(diagram)
  (look.curls - goal.curls).abs()
    + (look.overlaps - goal.overlaps).abs()
    + (look.weave - goal.weave).abs() / 2
    + neck_count(diagram)
}

// Returns none if the look wasn't reached in time. Some looks can't be reached from some knots.
pub fn scramble(start: Diagram, goal: Look, edit rng: Rng) -> Diagram? {
  require start.crossing_count() <= goal.crossings
  claim if result is some(scrambled) { scrambled.crossing_count() == goal.crossings }

  var diagram = grown(start, goal.crossings, edit rng)
  var error = distance(diagram, goal)
  for _ in 0..60 * goal.crossings {
    if error == 0 { return diagram.renumbered() }

    candidate = grown(stirred(diagram, edit rng), goal.crossings, edit rng)
    candidate_error = distance(candidate, goal)

    // A step away from the goal is sometimes taken, to get out of dead ends.
    if rng.chance((1.5 * F64(error - candidate_error)).exp()) {
      diagram = candidate
      error = candidate_error
    }
  }

  none
}

// Makes a few legal moves, which may remove crossings.
fn stirred(start: Diagram, edit rng: Rng) -> Diagram {
  claim result.crossing_count() <= start.crossing_count()

  var diagram = start
  for _ in 0..rng.between(1, 3) {
    if rng.choice(moves.available(diagram)) is some(move) { diagram = moves.apply(diagram, move) }
  }

  diagram
}

// Adds twists and overlaps until there are this many crossings, with a slide after each.
fn grown(start: Diagram, crossings: Size, edit rng: Rng) -> Diagram {
  claim result.crossing_count() == max(start.crossing_count(), crossings)

  var diagram = start
  while diagram.crossing_count() < crossings {
    has_room = crossings - diagram.crossing_count() >= 2
    wide_faces = diagram.faces().filter(face => face.size >= 2)
    if has_room and rng.chance(0.8) and rng.choice(wide_faces) is some(face) {
      sides = rng.sample(face, 2)
      diagram = overlapped(diagram, top: sides[0], bottom: sides[1])
    } else {
      at = rng.below(diagram.passes.size + 1)
      diagram = twisted(diagram, at, is_over: rng.chance(0.5), turns_left: rng.chance(0.5))
    }

    slides = moves.available(diagram).filter(move => move is :slide(_, _, _))
    if rng.choice(slides) is some(slide) { diagram = moves.apply(diagram, slide) }
  }

  diagram
}

fn unused_number(diagram: Diagram) -> Size {
  if diagram.passes.map(pass => pass.crossing).max() is some(highest) { highest + 1 } else { 0 }
}

// Puts a curl just before a pass.
fn twisted(diagram: Diagram, at: Size, is_over: Bool, turns_left: Bool) -> Diagram {
  claim result.passes.size == diagram.passes.size + 2

  first = Pass { crossing: unused_number(diagram), is_over, other_heads_left: not turns_left }
  var passes = copy diagram.passes
  passes.insert(at, first.opposite())
  passes.insert(at, first)
  Diagram(passes)
}

// Pushes one side of a face across that face and over another of its sides.
fn overlapped(diagram: Diagram, top: Side, bottom: Side) -> Diagram {
  claim diagram.passes.size <= result.passes.size <= diagram.passes.size + 4

  // A walk around the face meets these in this order on top, and in the other order underneath.
  number = unused_number(diagram)
  out = Pass { crossing: number, is_over: true, other_heads_left: top.is_left == bottom.is_left }
  back = Pass { crossing: number + 1, is_over: true, other_heads_left: not out.other_heads_left }

  var passes = List<Pass>()
  for edge, pass in diagram.passes {
    invariant passes.size
      == edge + (if edge > top.edge { 2 } else { 0 }) + (if edge > bottom.edge { 2 } else { 0 })

    passes.push(pass)
    if edge == top.edge { passes.extend(along_cord(top, out, back)) }
    if edge == bottom.edge {
      passes.extend(along_cord(bottom, back.opposite(), out.opposite()))
    }
  }

  Diagram(passes)
}

// A walk around a face runs against the cord wherever the face is on the cord's right.
fn along_cord(side: Side, first: Pass, second: Pass) -> [Pass; 2] {
  if side.is_left { [first, second] } else { [second, first] }
}
