import ./paper
import ./puzzle { Recipe }
import ./testing/page_reader { read_sheet }

test "each letter plainly names its strand, and touches nothing" {
  set_time_limit(120s)
  recipe = Recipe { seed: 1, loops: 3, crossings: each(7, 13, 20) }
  for solved in puzzle.make(recipe).loops {
    picture = solved.picture
    scale = figures.fitting_scale(picture, 340.0)
    placement = Placement.of(picture, vec2(300.0, 400.0), scale)
    body = [Mark.figure(placement, figures.plain_cords(picture))]
      + printed(placement, place(picture, scale, 350.0))
    read_sheet(paper.page("Letters", [], recipe, body)).figures[0].check_letters()
  }
}

test "a picture that's too small for its letters is refused" {
  picture = puzzle.make(Recipe { seed: 1, loops: 2, crossings: 13 }).loops[0].picture
  expect place(picture, figures.fitting_scale(picture, 100.0), 200.0) fails NoRoom {}
}
