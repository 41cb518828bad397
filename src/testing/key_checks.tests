// Checks a puzzle and its key as a careful teacher would, with only the printed pages to go on.
import ../diagram { Diagram, Side }
import ../geometry
import ../moves { Move }
import ../puzzle { Recipe }
import ./figure_reader { Figure }
import ./jones { knot_name }
import ./page_checks { check_page }
import ./page_reader { Sheet, read_sheet }

// The Jones polynomial takes twice as long for each crossing.
const most_crossings_to_name = 13

// A figure in the key, with the words that are printed around it.
data Panel { heading: Text, figure: Figure, caption: Text, remarks: List<Text> }

fn panels(page: Sheet) -> List<Panel> {
  page.figures.map(figure => Panel {
    heading: page.heading_over(figure),
    figure,
    caption: page.words_under(figure).join(" "),
    remarks: page.words_beside(figure),
  })
}

// Takes the key's pages in order, and then the puzzle.
pub fn proofread(recipe: Recipe, files: [Text]) {
  pages = files.map(svg => read_sheet(svg))
  for page in pages {
    check_page(recipe, page)
    expect page.figures.all(figure => figure.letters.is_empty() and figure.rings.is_empty())
  }

  (puzzle, key) = (pages[pages.size - 1], pages[..pages.size - 1])
  shown = key.flat_map(page => panels(page))
  expect puzzle.figures.size == recipe.loops

  var at = 0, knots = List<Text>(), tangles = List<Text>()
  for i, asked in puzzle.figures {
    number = i + 1
    expect puzzle.words_under(asked)[0] == "{number}." and asked.gaps().size == recipe.crossings
    expect asked.strands.all(strand => strand.color == puzzle.figures[0].strands[0].color)
    expect shown[at].figure.strands.map(it => it.points) == asked.strands.map(it => it.points)

    if shown[at].heading == "Loop {number} is a knot" {
      knots.push("{number}")
      check_knot(shown[at])
      at += 1
    } else {
      tangles.push("{number}")
      length = shown[at..].find_where(it => it.figure.gaps().is_empty()) else panic("no circle")
      check_untangling(number, shown[at..at + length + 1])
      at += length + 1
    }
  }

  expect at == shown.size
  for i, page in key {
    expect page.labels[0].words == "Answer key, page {i + 1} of {key.size}"
    expect page.labels[1].words
      == "Knotted: {knots.join(", ")}. Just tangled: {tangles.join(", ")}."
  }
}

fn check_knot(panel: Panel) {
  figure = panel.figure
  expect Set.of(figure.strands.map(strand => strand.color)).size == 3

  color_counts = figure.gaps().map(gap => {
    Set.of([gap.before, gap.after, gap.over].map(i => figure.strands[i].color)).size
  })

  expect not color_counts.has(2)

  (mixed, crossings) = (color_counts.count(it => it == 3), color_counts.size)
  expect panel.remarks.has(
    "All three colors meet at {mixed} of the {crossings} crossings, and none shows just two."
  )
  if crossings <= most_crossings_to_name {
    name = knot_name(figure.reading().passes) else panic("an unknown knot")
    expect panel.remarks.last() == "It's a {name} in disguise."
  }
}

fn check_untangling(number: Int, steps: [Panel]) {
  start = steps[0].figure.reading()
  if start.crossing_count() <= most_crossings_to_name {
    expect knot_name(start.passes) == "plain circle"
  }

  title = "Loop {number} is just a tangle"
  expect steps[0].heading == title
  for i in 1..steps.size {
    expect steps[i].heading.trim_suffix(" (continued)") == title
    check_step(i, steps[i - 1], steps[i].figure)
  }

  expect steps[steps.size - 1].caption == "A plain circle!"
}

table first_word(move: Move) -> Str {
  :untwist(_)       => "Untwist"
  :pull_apart(_, _) => "Pull"
  :slide(_, _, _)   => "Slide"
}

// Whether a move turns one figure into the other, wherever its cord starts. A mirror image doesn't
// count, and neither does the same loop with a cord swung around the outside.
fn leads_to(figure: Figure, move: Move, next: Figure) -> Bool {
  before = figure.reading()
  (moved, drawn) = (moves.apply(before, move), next.reading())
  if moved.passes.is_empty() { return drawn == moved }

  unmoved = figure.outside().filter(side => not move.edges().has(side.edge))
  outside = next.outside()
  moved.edges().any(start => {
    Diagram(moved.passes[start..] + moved.passes[..start]).renumbered() == drawn.renumbered()
      and unmoved.all(side => {
        removed = before.passes[..side.edge + 1].count(pass => not moved.passes.has(pass))
        outside.has(Side {
          ..side,
          edge: (side.edge - removed - start).floor_mod(moved.passes.size),
        })
      })
  })
}

// The move that the caption names, made with the marked cord across the shaded patch, has to give
// the next picture.
fn check_step(number: Int, panel: Panel, next: Figure) {
  figure = panel.figure
  expect moves.available(figure.reading()).any(move => {
    figure.edges_along(figure.marked) == Set.of(move.edges()[..1])
      and figure.edges_along(figure.patch) == Set.of(move.edges())
      and panel.caption.starts_with("{number}. {first_word(move)} ")
      and leads_to(figure, move, next)
  })

  // The patch runs along the marked cord, and no cord lies within it.
  expect figure.patch.has(figure.marked[figure.marked.size / 2])
  for point in figure.strands.flat_map(strand => strand.points) {
    is_on_rim = figure.patch.any(corner => geometry.distance(corner, point) < 40.0)
    expect is_on_rim or not figure.is_shaded(point)
  }
}
