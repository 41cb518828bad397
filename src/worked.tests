import ./key
import ./marker { Findings, mark }
import ./practice
import ./sheet { read_sheet }
import ./starts
import ./worksheet

test "the steps under each loop can be followed to the key's coloring, or to the ringed clash" {
  recipe = Recipe { seed: 3, loops: 3, crossings: 13 }
  made = puzzle.make(recipe)
  exercises = starts.choose(made)
  posed = exercises.map(it => (it.solved.picture, it.start))
  found = mark(
    read_sheet(worksheet.page(recipe, made.loops.map(it => it.picture))),
    key.pages(made).map(svg => read_sheet(svg)),
    pages(recipe, exercises).map(svg => read_sheet(svg)),
    practice.pages(recipe, posed).map(svg => read_sheet(svg)),
  )
  expect found.per_page == [3]
}
