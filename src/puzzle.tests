import ./scramble { look_of }
import ./testing/jones { jones, polynomial }

test "each answer agrees with the loop's Jones polynomial" {
  puzzle = make(Recipe { seed: each(1, 2), loops: 4, crossings: each(7, 10) })
  for made in puzzle.loops {
    found = jones(made.picture.diagram.passes)
    match made.answer {
      :unknotted(_) => expect found == polynomial(0, [1])
      :knotted(knot, _) =>
        expect [jones(knot.diagram().passes), jones(knot.diagram().mirrored().passes)].has(found)
    }
  }
}

test "the loops on a full page look alike, but no two are the same" {
  diagrams = make(Recipe { seed: 3, loops: 12, crossings: 7 }).loops.map(it => it.picture.diagram)
  expect diagrams.all(diagram => look_of(diagram) == look_of(diagrams[0]))
  expect diagrams[0].crossing_count() == 7
  expect Set.of(diagrams.map(diagram => diagram.fingerprint())).size == 12
}

test "with 7 or 8 crossings every knot is a trefoil, and both mirror images come up" {
  loops = make(Recipe { seed: 3, loops: 12, crossings: each(7, 8) }).loops
  found = loops.filter(it => it.is_knotted()).map(it => jones(it.picture.diagram.passes))
  trefoils = [polynomial(1, [1, 0, 1, -1]), polynomial(-4, [-1, 1, 0, 1])]
  expect found.all(it => trefoils.has(it)) and trefoils.all(it => found.has(it))
}

test "every page has both answers" (count: LoopCount, seed: u64) {
  var rng = random.new(seed)
  answers = choose_answers(count, edit rng)
  expect answers.size == count and answers.has(true) and answers.has(false)
}

test "neither a loop's place nor the other answers settle its answer" {
  var rng = random.new(1)
  pages = List.filled_by(1000, _ => choose_answers(6, edit rng))
  for place in 0..6 { expect 440 < pages.count(page => page[place]) < 560 }
  expect Set.of(pages.map(page => Int(page.count(it => it)))) == Set.of([2, 3, 4])
}

test "a look that nothing has ends in a failure, and not a hang" {
  var rng = random.new(1)
  look = Look { crossings: 2, curls: 0, overlaps: 0, weave: 4 }
  expect new_loop(false, look, [], edit rng) fails GaveUp {}
}

test "a loop whose cord collapses as it settles is passed over" {
  set_time_limit(120s)
  expect make(Recipe { seed: 11414, loops: 12, crossings: 14 }).loops.size == 12
}
