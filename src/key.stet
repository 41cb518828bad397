// The answer key: each plain loop untangled a move at a time, and each knot colored.
import vectors { vec2 }
import ./answer { Loop, DrawnMove }
import ./coloring { Coloring, strand_colors }
import ./figures { Placement, Shape }
import ./inks
import ./knots { Knot }
import ./marks { Mark }
import ./moves { Move }
import ./paper { body_bottom, body_top, body_width }
import ./picture { Picture }
import ./puzzle { Puzzle }

// A band across the page, drawn with its top at 0.
type Row = List<Mark>

// The rows about one loop.
data Section { title: Text, rows: List<Row> }

const frames_per_row = 4
const frame_width = body_width / F64(frames_per_row)
const frame_side = frame_width - 22.0

// A page holds four rows and two titles.
const row_height = 202.0
const title_height = 30.0

table instruction(move: Move) -> Str {
  :untwist(_)       => "Untwist the curl."
  :pull_apart(_, _) => "Pull back the overlap."
  :slide(_, _, _)   => "Slide over the crossing."
}

pub fn pages(puzzle: Puzzle) -> List<Text> {
  intro = [
    summary(puzzle.loops),
    "In each step of an untangling, the green piece of cord moves across the shaded patch.",
  ]

  bodies = paginate(List.filled_by(puzzle.loops.size, i => section(i + 1, puzzle.loops[i])))
  List.filled_by(bodies.size, i => {
    title = "Answer key, page {i + 1} of {bodies.size}"
    paper.page(title, intro.map(line => line[..]), puzzle.recipe, bodies[i])
  })
}

fn summary(loops: [Loop]) -> Text {
  var knots = List<Text>(), tangles = List<Text>()
  for i, each in loops {
    match each.answer {
      :knotted(_, _) => knots.push("{i + 1}")
      :unknotted(_) => tangles.push("{i + 1}")
    }
  }

  "Knotted: {knots.join(", ")}. Just tangled: {tangles.join(", ")}."
}

fn section(number: Int, solved: Loop) -> Section {
  match solved.answer {
    :unknotted(steps) => Section {
      title: "Loop {number} is just a tangle",
      rows: untangling_rows(solved.picture, steps),
    }
    :knotted(knot, coloring) => Section {
      title: "Loop {number} is a knot",
      rows: [coloring_row(solved.picture, knot, coloring)],
    }
  }
}

fn coloring_row(picture: Picture, knot: Knot, coloring: Coloring) -> Row {
  cords = figures.colored_cords(picture, strand_colors(picture.diagram, coloring))
  side = row_height - 14.0
  center = vec2(frame_width / 2.0, side / 2.0 + 4.0)
  placement = Placement.of(picture, center, figures.fitting_scale(picture, side))
  var row: List<Mark> = [Mark.figure(placement, cords)]

  mixed = coloring.count(colors => colors.under_in != colors.under_out)
  lines = [
    "Each strand, from one gap to the next, has one color.",
    "All three colors meet at {mixed} of the {coloring.size} crossings, and none shows just two.",
    "",
    "After any twist, overlap or slide, the loop could be colored this way again.",
    "But a plain circle has just one strand and one color, so this can't become one.",
    "",
    "It's a {knot.title} in disguise.",
  ]
  for i, line in lines {
    if not line.is_empty() {
      row.push(marks.text(side + 36.0, 44.0 + 18.0 * F64(i), 13, line))
    }
  }

  row
}

// One picture of an untangling, with the move that comes next.
data Frame { picture: Picture, move: Move? }

fn untangling_rows(start: Picture, steps: [DrawnMove]) -> List<Row> {
  pictures = [start] + steps.map(step => step.after)
  frames =
    List.filled_by(pictures.size, i => Frame { picture: pictures[i], move: steps.get(i)?.move })

  // The loop is seen to shrink as it's untangled, since its cord stays about as thick.
  largest_scale = 1.3 * figures.fitting_scale(start, frame_side)

  var rows = List<Row>()
  for i, frame in frames {
    column = i % frames_per_row
    if column == 0 { rows.push([]) }

    center = vec2(frame_width * (F64(column) + 0.5), frame_side / 2.0 + 4.0)
    scale = min(figures.fitting_scale(frame.picture, frame_side), largest_scale)
    caption = if frame.move is some(move) {
      "{i + 1}. {instruction(move)}"
    } else {
      "A plain circle!"
    }

    edit row = rows[rows.size - 1]
    row.push(Mark.figure(Placement.of(frame.picture, center, scale), frame_shapes(frame)))
    row.push(marks.centered_text(center.x, frame_side + 22.0, 13, caption))
  }

  rows
}

fn frame_shapes(frame: Frame) -> List<Shape> {
  picture = frame.picture
  move = frame.move else return figures.plain_cords(picture)
  edges = move.edges()

  // Where the same edges bound two faces, the move is on the inner one.
  face = picture.inner_faces().first_where(face => moves.is_bounded_by(face, edges))
    else panic("a move is made on an inner face")

  // A move's first edge is the curl, or the cord on top.
  moving = picture.visible_between(edges[0], picture.diagram.next(edges[0]))
  [Shape.patch(picture.outline(face), inks.patch)]
    + figures.plain_cords(picture)
    + [Shape.dye(moving, inks.moving)]
}

// Fills each page with rows. A section that runs on to another page has its title there again.
fn paginate(sections: [Section]) -> List<List<Mark>> {
  var done = List<List<Mark>>(), page = List<Mark>(), y = body_top
  for section in sections {
    for i, row in section.rows {
      needed = row_height + if i == 0 { title_height } else { 0.0 }
      if y + needed > body_bottom {
        done.push(replace(edit page, []))
        y = body_top
      }

      if i == 0 or page.is_empty() {
        title = if i == 0 { section.title } else { "{section.title} (continued)" }
        page.extend([marks.rule(y, body_width), marks.heading(0.0, y + 21.0, 16, title)])
        y += title_height
      }

      page.push(Mark.lowered(y, row))
      y += row_height
    }
  }

  done + [page]
}
