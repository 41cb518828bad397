// These tests run the real main on a simulated machine.
import server/scenarios { CommandResult, read_file, run_command }
import ./geometry
import ./jones { jones, polynomial }
import ./moves { Move }
import ./reader { Figure }
import ./sheet { Sheet, read_sheet }

fn with_tool(scene: fn()) {
  scenarios.run(main, autostart: false, files: [("taken", "a file")], scene)
}

const small = "--loops 2 --crossings 7"

test "it saves its pages in a new folder, and prints their names" with scenarios {
  with_tool(() => {
    expect run_command("a/b --seed 5 {small}")
      == CommandResult { stdout: "a/b/knots-5-2x7-key-01.svg\na/b/knots-5-2x7-puzzle.svg\n" }
    for page in ["key-01", "puzzle"] {
      expect read_file("a/b/knots-5-2x7-{page}.svg") is some(svg)
        and svg.starts_with("<svg ")
        and svg.contains("Seed 5, 2 loops, 7 crossings each")
    }
  })
}

test "a seed that was chosen for the user makes the same files again" with scenarios {
  with_tool(() => {
    paths = run_command("first {small}").stdout
    seed = paths.split('-').get(1) else panic("no seed in the name")
    expect run_command("again --seed {seed} {small}").stdout == paths.replace("first/", "again/")
    for path in paths.lines() {
      expect read_file(path) is some(svg) and read_file(path.replace("first/", "again/")) == svg
    }
  })
}

test "other options in the same folder replace no page" with scenarios {
  other =
    each("--seed 6 {small}", "--seed 5 --loops 3 --crossings 7", "--seed 5 --loops 2 --crossings 8")
  with_tool(() => {
    first = run_command("out --seed 5 {small}").stdout
    second = run_command("out {other}").stdout
    expect second != "" and second.lines().all(path => not first.contains(path))
  })
}

test "if a page of the key can't be saved, the puzzle isn't saved either" with scenarios {
  scenarios.run(
    main,
    autostart: false,
    files: [("out/knots-5-2x7-key-01.svg/in the way", "")],
    () => {
      expect run_command("out --seed 5 {small}").exit_code == 1
      expect read_file("out/knots-5-2x7-puzzle.svg") is none
    },
  )
}

test "an option that's out of range is refused" with scenarios {
  option = each("--loops 1", "--loops 13", "--crossings 6", "--crossings 21", "--seed -1")
  with_tool(() => {
    result = run_command("out {option}")
    expect result.exit_code == 2 and result.stdout == ""
    expect result.stderr.contains(option.cut(' ').0)
  })
}

test "a folder that can't be made is reported" with scenarios {
  with_tool(() => {
    result = run_command("taken {small}")
    expect result.exit_code == 1 and result.stdout == ""
    expect result.stderr.starts_with("knots: \"taken\": ")
  })
}

fn check_coloring(figure: Figure) {
  expect Set.of(figure.strands.map(strand => strand.color)).size > 1
  for gap in figure.gaps() {
    expect Set.of([gap.before, gap.after, gap.over].map(i => figure.strands[i].color)).size != 2
  }
}

table first_word(move: Move) -> Str {
  :untwist(_)       => "Untwist"
  :pull_apart(_, _) => "Pull"
  :slide(_, _, _)   => "Slide"
}

// The move that the caption names, made with the marked cord, has to give the next picture.
fn check_step(number: Int, caption: Str, figure: Figure, next: Figure) {
  (diagram, marked_edge) = figure.reading()
  expect moves.available(diagram).any(move => {
    move.edges()[0] == marked_edge
      and caption.starts_with("{number}. {first_word(move)} ")
      and moves.apply(diagram, move).fingerprint() == next.reading().0.fingerprint()
  })

  // The patch runs along the marked cord, and no cord lies within it.
  expect figure.patch.has(figure.marked[figure.marked.size / 2])
  for point in figure.strands.flat_map(strand => strand.points) {
    is_on_rim = figure.patch.any(corner => geometry.distance(corner, point) < 40.0)
    expect is_on_rim or not figure.is_shaded(point)
  }
}

// A figure in the key, with the words that are printed around it.
data Panel { heading: Text, figure: Figure, caption: Text }

fn panels(page: Sheet) -> List<Panel> {
  page.figures.map(figure => Panel {
    heading: page.heading_over(figure),
    figure,
    caption: page.words_under(figure).join(" "),
  })
}

fn check_printed_pages(loops: Int, crossings: Int, files: [Text]) {
  pages = files.map(svg => read_sheet(svg))
  for page in pages {
    page.check_layout()
    expect page.figures.all(figure => not figure.has_solid_crossing())
  }

  (puzzle_page, key_pages) = (pages[pages.size - 1], pages[..pages.size - 1])
  shown = key_pages.flat_map(page => panels(page))
  expect puzzle_page.figures.size == loops

  var at = 0, knots = List<Text>(), tangles = List<Text>()
  for i, asked in puzzle_page.figures {
    expect puzzle_page.words_under(asked)[0] == "{i + 1}." and asked.gaps().size == crossings
    expect asked.strands.all(strand => strand.color == puzzle_page.figures[0].strands[0].color)

    first = shown[at]
    expect first.figure.strands.map(it => it.points) == asked.strands.map(it => it.points)
    is_knotted = first.heading == "Loop {i + 1} is a knot"
    if crossings <= 10 {
      expect is_knotted == (jones(asked.reading().0.passes) != polynomial(0, [1]))
    }

    if is_knotted {
      knots.push("{i + 1}")
      check_coloring(first.figure)
    } else {
      tangles.push("{i + 1}")
      expect first.heading == "Loop {i + 1} is just a tangle"
      start = at
      while not shown[at].figure.gaps().is_empty() {
        check_step(at - start + 1, shown[at].caption, shown[at].figure, shown[at + 1].figure)
        at += 1
      }
    }

    at += 1
  }

  expect at == shown.size
  expect files[0].contains(">Knotted: {knots.join(", ")}. Just tangled: {tangles.join(", ")}.<")
}

test "someone who reads only the printed pages finds every answer right" with scenarios {
  set_time_limit(120s)
  (seed, loops, crossings) = each((1, 6, 10), (2, 5, 7), (3, 3, 13), (4, 2, 20))
  with_tool(() => {
    paths = run_command("out --seed {seed} --loops {loops} --crossings {crossings}").stdout.lines()
    check_printed_pages(
      loops,
      crossings,
      paths.map(path => read_file(path) else panic("not saved")),
    )
  })
}
