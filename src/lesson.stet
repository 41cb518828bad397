// The page that teaches the moves and the coloring rule. Only its footer depends on the puzzle.
import vectors { vec2 }
import ./closeups
import ./figures { Placement, Shape }
import ./forcing { Colors }
import ./knots { Knot }
import ./layout
import ./letters
import ./marks { Mark }
import ./paper { body_top, body_width }
import ./picture { Picture }
import ./puzzle { Recipe }
import ./tangle { Tangle }

const intro: List<Str> = [
  "A loop is just a tangle if it opens into a plain circle without cutting. If it can't, it's a knot.",
  "Where the cord has a gap, it passes underneath.",
]

const reasons: List<Str> = [
  "A finished coloring has every strand colored, more than one color, and no clash. It proves a knot.",
  "After any of the three moves, you could recolor just the part that moved, and still have a finished coloring.",
  "But a plain circle has just one strand, and so one color. No moves can ever turn your loop into that.",
]

const warning: List<Str> = [
  "A clash proves nothing: try untangling that loop.",
  "Other starting colors might have worked, and some knots can't be colored at all.",
  "To prove that a loop is just a tangle, find moves that open it into a plain circle.",
]

pub fn page(recipe: Recipe) -> Text {
  trefoil = layout.draw(Tangle(Knot.trefoil.diagram())) else panic("a trefoil can be drawn")
  body = [
    section(0.0, "Three moves", moves()),
    section(190.0, "The coloring rule", rule(trefoil)),
    section(430.0, "Coloring a trefoil, a strand at a time", example(trefoil)),
    section(670.0, "If you finish", prose(reasons)),
    section(770.0, "If you reach a clash", prose(warning)),
  ]
  paper.page("How to Prove a Knot", intro, recipe, body)
}

fn section(top: F64, title: Str, contents: [Mark]) -> Mark {
  Mark.lowered(
    body_top + top,
    [marks.rule(0.0, body_width), marks.heading(0.0, 21.0, 16, title)] + contents,
  )
}

fn prose(lines: [Str]) -> List<Mark> {
  List.filled_by(lines.size, i => marks.text(0.0, 42.0 + 18.0 * F64(i), 13, lines[i]))
}

fn caption(x: F64, y: F64, words: Str) -> Mark { marks.centered_text(x, y, 13, words) }

const closeup_scale = 0.17

fn closeup(x: F64, y: F64, shapes: [Shape]) -> Mark {
  Mark.figure(Placement { center: vec2(x, y), scale: closeup_scale }, shapes)
}

fn middle_of(column: Size, columns: Size) -> F64 { body_width * (F64(column) + 0.5) / F64(columns) }

fn moves() -> List<Mark> {
  shown = [
    (closeups.twist(), "Untwist a curl."),
    (closeups.overlap(), "Pull back an overlap."),
    (closeups.slide(), "Slide over a crossing."),
  ]

  var contents =
    prose(["Any way of moving the cord is made of these three moves, done forward or backward."])
  for i, (move, words) in shown {
    x = middle_of(i, shown.size)
    contents.push(closeup(x - 58.0, 106.0, move.before))
    contents.push(caption(x, 110.0, "→"))
    contents.push(closeup(x + 58.0, 106.0, move.after))
    contents.push(caption(x, 172.0, words))
  }

  contents
}

fn rule(trefoil: Picture) -> List<Mark> {
  crossings = [
    (closeups.crossing(:blue, :blue, :blue), "One color: allowed."),
    (closeups.crossing(:blue, :red, :yellow), "All three: allowed."),
    (closeups.crossing(:blue, :blue, :red), "Just two: a clash!"),
    (closeups.curl(:red), "A curl has one color."),
  ]

  var contents = prose([
    "A strand is a piece of cord from one gap to the next. Color each strand blue, red or yellow.",
    "A crossing has to show one color or all three. A fully colored crossing with exactly two colors is a clash.",
    "So where just one of a crossing's strands is blank, the rule forces its color.",
    "Where a strand passes over its own end, as at a curl, only two strands meet, and they have to match.",
  ])

  center = vec2(middle_of(0, crossings.size + 1), 156.0)
  one_strand = figures.colored_cords(trefoil, [:red, none, none])
  placement = Placement.of(trefoil, center, figures.fitting_scale(trefoil, 94.0))
  contents.push(Mark.figure(placement, one_strand))
  contents.push(caption(center.x, 222.0, "One strand, in red."))
  for i, (pieces, words) in crossings {
    x = middle_of(i + 1, crossings.size + 1)
    contents.extend([closeup(x, center.y, pieces), caption(x, 222.0, words)])
  }

  contents
}

fn example(trefoil: Picture) -> List<Mark> {
  frames: List<(Colors, Str)> = [
    ([none, none, none], "It has three strands."),
    ([:blue, none, none], "Choose blue for A."),
    ([:blue, :red, none], "Choose red for B."),
    ([:blue, :red, :yellow], "C is forced to be yellow."),
  ]

  scale = figures.fitting_scale(trefoil, 136.0)
  spots = letters.place(trefoil, scale, 150.0)
  var contents = prose([
    "At the end, check every crossing. Here each shows all three colors, so the trefoil is a knot.",
  ])
  for i, (colors, words) in frames {
    center = vec2(middle_of(i, frames.size), 128.0)
    placement = Placement.of(trefoil, center, scale)
    contents.push(Mark.figure(placement, figures.colored_cords(trefoil, colors)))
    contents.extend(letters.printed(placement, spots))
    contents.push(caption(center.x, 222.0, words))
  }

  contents
}
