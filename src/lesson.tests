import ./geometry { Point }
import ./testing/coloring_checks { colors_of }
import ./testing/figure_reader { Figure }
import ./testing/jones { knot_name }
import ./testing/page_checks { check_in_gray }
import ./testing/page_reader { Sheet, read_sheet }

const recipe = Recipe { seed: 1, loops: 6, crossings: 10 }

fn figures_under(printed: Sheet, heading: Str) -> List<Figure> {
  printed.figures.filter(figure => printed.heading_over(figure).starts_with(heading))
}

fn ends_of(figure: Figure) -> List<Point> {
  figure.strands.flat_map(strand => strand.points[..1] + strand.points.last_items(1))
}

test "the lesson fits its page, with clear gaps, and only its footer depends on the puzzle" {
  printed = read_sheet(page(recipe))
  printed.check_layout()
  for figure in printed.figures {
    expect not figure.has_solid_crossing() and figure.least_between_strands() >= 0.3
  }

  expect printed.labels.last()?.words == "Seed 1, 6 loops, 10 crossings each"
  expect page(Recipe { seed: 5, loops: 2, crossings: 7 })
    == page(recipe).replace("Seed 1, 6 loops, 10", "Seed 5, 2 loops, 7")
}

test "the lesson's strands can be told apart in gray" {
  for figure in read_sheet(page(recipe)).figures { check_in_gray(figure) }
}

test "each move is shown before and after, with the ends of its cords left where they were" {
  (at, cords, crossings_before, crossings_after, words) = each(
    (0, 1, 1, 0, "Untwist a curl."),
    (2, 2, 2, 0, "Pull back an overlap."),
    (4, 3, 3, 3, "Slide over a crossing."),
  )
  printed = read_sheet(page(recipe))
  shown = figures_under(printed, "Three moves")
  (before, after) = (shown[at], shown[at + 1])
  expect before.strands.size == cords + crossings_before
  expect after.strands.size == cords + crossings_after
  expect ends_of(before).count(a => ends_of(after).any(b => a == b and a.length() > 200.0))
    == 2 * cords
  expect before.strands != after.strands and printed.block_under(before)[0] == words
}

test "each crossing has the colors that its caption says" {
  printed = read_sheet(page(recipe))
  found = figures_under(printed, "The coloring rule").map(figure => {
    "{printed.words_under(figure).join(" ")} {colors_of(figure).sorted().join(" ")}"
  })

  expect found == [
    "One strand, in red. red white white",
    "One color: allowed. blue blue blue",
    "All three: allowed. blue red yellow",
    "Just two: a clash! blue blue red",
    "A curl has one color. red red",
  ]
}

test "a real trefoil is colored a strand at a time" {
  printed = read_sheet(page(recipe))
  frames = figures_under(printed, "Coloring a trefoil")
  expect frames.map(it => "{printed.words_under(it).join(" ")} {colors_of(it).join(" ")}") == [
    "It has three strands. white white white",
    "Choose blue for A. blue white white",
    "Choose red for B. blue red white",
    "C is forced to be yellow. blue red yellow",
  ]
  for frame in frames {
    frame.check_letters()
    expect knot_name(frame.reading().passes) == "trefoil"
  }
}

test "the lesson says what proves a knot, and what doesn't" {
  words = read_sheet(page(recipe)).labels.map(label => label.words).join(" ")
  expect words.contains("more than one color, and no clash. It proves a knot.")
  expect words.contains("A clash proves nothing: try untangling that loop.")
}
