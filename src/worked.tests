import ./key
import ./practice
import ./starts
import ./testing/coloring_checks { mark }
import ./testing/page_checks { check_page }
import ./testing/page_reader { read_sheet }
import ./worksheet

fn check_printed(recipe: Recipe) {
  made = puzzle.make(recipe)
  exercises = starts.choose(made)
  worked = pages(recipe, exercises).map(svg => read_sheet(svg))
  posed = exercises.map(it => (it.solved.picture, it.start))
  coloring = practice.pages(recipe, posed).map(svg => read_sheet(svg))
  for page in worked + coloring { check_page(recipe, page) }

  asked = read_sheet(worksheet.page(recipe, made.loops.map(it => it.picture)))
  _ = mark(asked, key.pages(made).map(svg => read_sheet(svg)), worked, coloring)
}

test "the steps under each loop can be followed to the key's coloring, or to the ringed clash" {
  check_printed(Recipe { seed: 3, loops: 3, crossings: 13 })
}

test "a ring at the foot of a picture stays clear of the words below it" {
  set_time_limit(120s)
  check_printed(Recipe { seed: 50014, loops: 12, crossings: 7 })
}

// Of 300 seeds at this size, this one left a letter the least room.
test "the most crowded loops still have plain letters" {
  set_time_limit(300s)
  check_printed(Recipe { seed: 10, loops: 12, crossings: 20 })
}
