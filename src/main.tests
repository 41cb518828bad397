// These tests run the real main on a simulated machine.
import server/scenarios {
  CommandResult, check_concurrent, power_loss, read_file, run_command, write_file,
}
import vectors { vec2 }
import ./knots { Knot }
import ./marker { Findings, mark }
import ./proofreader { check_copy, check_page, lightness, proofread }
import ./sheet { Sheet, read_sheet }

fn with_tool(scene: fn()) {
  scenarios.run(main, autostart: false, files: [("taken", "a file")], scene)
}

const small = "--loops 2 --crossings 7"

test "it saves its pages in a new folder, and prints their names" with scenarios {
  with_tool(() => {
    expect run_command("a/b --seed 5 {small}")
      == CommandResult { stdout: "a/b/knots-5-2x7-key-01.svg\na/b/knots-5-2x7-puzzle.svg\n" }
    for page in ["key-01", "puzzle"] {
      expect read_file("a/b/knots-5-2x7-{page}.svg") is some(svg)
        and svg.starts_with("<svg ")
        and svg.contains("Seed 5, 2 loops, 7 crossings each")
    }
  })
}

test "a seed that was chosen for the user makes the same files again" with scenarios {
  with_tool(() => {
    paths = run_command("first {small}").stdout
    seed = paths.split('-').get(1) else panic("no seed in the name")
    expect run_command("again --seed {seed} {small}").stdout == paths.replace("first/", "again/")
    for path in paths.lines() {
      expect read_file(path) is some(svg) and read_file(path.replace("first/", "again/")) == svg
    }
  })
}

test "other options in the same folder replace no page" with scenarios {
  other =
    each("--seed 6 {small}", "--seed 5 --loops 3 --crossings 7", "--seed 5 --loops 2 --crossings 8")
  with_tool(() => {
    first = run_command("out --seed 5 {small}").stdout
    second = run_command("out {other}").stdout
    expect second != "" and second.lines().all(path => not first.contains(path))
  })
}

test "if a page of the key can't be saved, the puzzle isn't saved either" with scenarios {
  scenarios.run(
    main,
    autostart: false,
    files: [("out/knots-5-2x7-key-01.svg/in the way", "")],
    () => {
      expect run_command("out --seed 5 {small}").exit_code == 1
      expect read_file("out/knots-5-2x7-puzzle.svg") is none
    },
  )
}

// Making real pages is too slow to repeat for every fault, so this saves short ones.
fn save_short_pages() -> u8 {
  save("out", ["key-01", "key-02", "puzzle"].map(name => (Text(name), "all of {name}"))) catch _ {
    return 1
  }

  0
}

test "whenever saving is cut short, it leaves no puzzle without its whole key" with scenarios {
  scenarios.run(save_short_pages, autostart: false, () => {
    var exit_code = -1
    simulate(() => { exit_code = run_command("").exit_code })
    power_loss()

    has_puzzle = read_file("out/puzzle") is not none
    expect has_puzzle or exit_code != 0
    for name in ["key-01", "key-02", "puzzle"] {
      saved = read_file("out/{name}")
      expect saved == "all of {name}" or (saved is none and not has_puzzle)
    }
  })
}

test "two runs can share a new folder at the same time" with scenarios {
  set_time_limit(120s)
  other_seed = each(5, 6)
  with_tool(() => check_concurrent("out --seed 5 {small}", "out --seed {other_seed} {small}"))
}

test "a second run replaces its own pages, and no other file" with scenarios {
  with_tool(() => {
    paths = run_command("out --seed 5 {small}").stdout
    pages = paths.lines().map(path => read_file(path))
    others = ["out/notes.txt", "out/knots-5-2x7-key-02.svg", "out/knots-6-2x7-puzzle.svg"]
    for path in others { write_file(path, "mine") }
    for path in paths.lines() { write_file(path, "spoiled") }

    expect run_command("out --seed 5 {small}") == CommandResult { stdout: paths }
    expect paths.lines().map(path => read_file(path)) == pages
    expect others.all(path => read_file(path) == "mine")
  })
}

test "an option that's out of range is refused" with scenarios {
  option = each("--loops 1", "--loops 13", "--crossings 6", "--crossings 21", "--seed -1")
  with_tool(() => {
    result = run_command("out {option}")
    expect result.exit_code == 2 and result.stdout == ""
    expect result.stderr.contains(option.cut(' ').0)
  })
}

test "a folder that can't be made is reported" with scenarios {
  with_tool(() => {
    result = run_command("taken {small}")
    expect result.exit_code == 1 and result.stdout == ""
    expect result.stderr.starts_with("knots: \"taken\": ")
  })
}

fn saved_pages(seed: Int, loops: Int, crossings: Int) -> List<Text> {
  paths = run_command("out --seed {seed} --loops {loops} --crossings {crossings}").stdout.lines()
  paths.map(path => read_file(path) else panic("not saved"))
}

test "someone who reads only the printed pages finds every answer right" with scenarios {
  set_time_limit(120s)
  (seed, loops, crossings) = each((1, 6, 10), (2, 5, 7), (3, 3, 13), (4, 2, 20))
  with_tool(() => proofread(seed, loops, crossings, saved_pages(seed, loops, crossings)))
}

test "the key calls each of the knots by its right name" with scenarios {
  set_time_limit(120s)
  with_tool(() => {
    files = saved_pages(5, 12, 10)
    proofread(5, 12, 10, files)
    expect Knot.all.all(knot => files.any(svg => svg.contains(knot.title)))
  })
}

// With every cord at its full width, this puzzle and its key had gaps of 0.19 mm.
test "the most crowded page has gaps that can be seen in print" with scenarios {
  set_time_limit(300s)
  with_tool(() => proofread(14, 12, 20, saved_pages(14, 12, 20)))
}

fn saved_sheets(paths: Str, kind: Str) -> List<Sheet> {
  paths.lines()
    .filter(path => path.contains(kind))
    .map(path => { read_sheet(read_file(path) else panic("not saved")) })
}

fn page_names(kind: Str, count: Size) -> List<Text> {
  List.filled_by(count, i => "{kind}-0{i + 1}")
}

test "a pupil who has only the printed pages can prove each knot, and no tangle" with scenarios {
  set_time_limit(300s)
  cases: List<(Int, Int, Int, Int, List<Int>, Int, List<Int>)> = [
    (1, 6, 10, 3, [4, 2], 3, [3, 4, 5]),
    (5, 2, 7, 1, [2], 2, [1]),
    (3, 4, 9, 2, [4], 3, [3, 4]),
    (3, 5, 9, 3, [4, 1], 3, [2, 4, 5]),
    (7, 12, 8, 6, [4, 4, 4], 2, [1, 2, 3, 6, 8]),
    (2, 2, 20, 2, [2], 3, [1]),
  ]
  (seed, loops, crossings, key_pages, per_page, in_each_start, without_clash) = cases[each(0..6)]
  names = page_names("key", key_pages)
    + page_names("worked", per_page.size)
    + ["lesson"]
    + page_names("color", per_page.size)
    + ["puzzle"]
  paths = names.map(name => "out/knots-{seed}-{loops}x{crossings}-{name}.svg\n").join("")

  with_tool(() => {
    expect run_command("out --lesson --seed {seed} --loops {loops} --crossings {crossings}")
      == CommandResult { stdout: paths }

    (answers, posed) = (saved_sheets(paths, "worked"), saved_sheets(paths, "color"))
    for page in answers + posed { check_page(seed, loops, crossings, page) }
    expect mark(saved_sheets(paths, "puzzle")[0], saved_sheets(paths, "key"), answers, posed)
      == Findings { per_page, in_each_start, without_clash }
  })
}

test "in gray, a start's yellow strand doesn't look blank" with scenarios {
  set_time_limit(120s)
  with_tool(() => {
    page = saved_sheets(run_command("out --seed 1 --lesson").stdout, "color")[0]
    for figure in page.figures[..2] {
      expect page.block_under(figure).any(line => line.contains("C yellow"))
      expect lightness(figure.strands[2].color) <= 255.0 - 50.0
    }
  })
}

test "a lesson leaves the puzzle and key as they are, and is the same each time" with scenarios {
  option = each("", "--lesson")
  with_tool(() => {
    paths = run_command("first --seed 5 {small} {option}").stdout.lines()
    expect paths.size >= 2 and run_command("--lesson again --seed 5 {small}").exit_code == 0
    for path in paths {
      expect read_file(path) is some(svg) and read_file(path.replace("first/", "again/")) == svg
    }
  })
}

test "whichever page can't be saved, pupils get none before the teacher has all" with scenarios {
  paths =
    ["key-01", "worked-01", "lesson", "color-01", "puzzle"].map(it => "out/knots-5-2x7-{it}.svg")
  blocked = each(0..5)
  scenarios.run(main, autostart: false, files: [("{paths[blocked]}/in the way", "")], () => {
    result = run_command("out --seed 5 {small} --lesson")
    expect result.exit_code == 1 and result.stdout == ""
    for i, path in paths { expect (read_file(path) is not none) == (i < blocked) }
  })
}

test "a lesson for too many loops is refused" with scenarios {
  with_tool(() => {
    result = run_command("out --lesson --loops 13")
    expect result.exit_code == 2 and result.stdout == "" and result.stderr.contains("--loops")
  })
}

test "a copy of the puzzle is saved last, at the width that was asked for" with scenarios {
  set_time_limit(300s)
  three_keys: List<Text> = ["key-01", "key-02", "key-03"]
  cases: List<(Text, Text, List<Text>, Int, F64)> = [
    ("out --seed 1 --width 128", "1-6x10", three_keys, 128, 168.4),
    ("out --seed 1 --width 190", "1-6x10", three_keys, 190, 250.0),
    (
      "out --seed 1 --loops 6 --crossings 10 --width 128 --lesson",
      "1-6x10",
      three_keys + ["worked-01", "worked-02", "lesson", "color-01", "color-02"],
      128,
      168.4,
    ),
    ("--width 120 out --seed 5 {small}", "5-2x7", ["key-01"], 120, 157.9),
    (
      "out --seed 3 --loops 4 --crossings 9 --lesson --width 280",
      "3-4x9",
      ["key-01", "key-02", "worked-01", "lesson", "color-01"],
      280,
      368.4,
    ),
    (
      "out --seed 7 --loops 12 --crossings 8 --width 277",
      "7-12x8",
      three_keys + ["key-04", "key-05", "key-06"],
      277,
      364.5,
    ),
    (
      "out --seed 776522 --loops 12 --crossings 12 --width 130",
      "776522-12x12",
      page_names("key", 7),
      130,
      171.1,
    ),
    (
      "out --seed 783047 --loops 12 --crossings 11 --width 122 --lesson",
      "783047-12x11",
      page_names("key", 8) + page_names("worked", 3) + ["lesson"] + page_names("color", 3),
      122,
      160.5,
    ),
  ]
  (command, stem, earlier, width, height) = cases[each(0..8)]
  paths =
    (earlier + ["puzzle", "puzzle-{width}mm"]).map(name => "out/knots-{stem}-{name}.svg\n").join("")

  with_tool(() => {
    expect run_command(command) == CommandResult { stdout: paths }

    [original, resized] = saved_sheets(paths, "puzzle") else panic("not two puzzle pages")
    expect resized.size == vec2(F64(width), height)
    check_copy(original, resized)
  })
}

test "a copy leaves every other page as it is, and copies of other widths alone" with scenarios {
  set_time_limit(120s)
  options = "--seed 5 {small} {each("", "--lesson")}"
  with_tool(() => {
    paths = run_command("first {options}").stdout.replace("first/", "again/")
    expect run_command("again {options} --width 277").exit_code == 0
    write_file("again/knots-5-2x7-puzzle-277mm.svg", "mine")

    expect run_command("again {options} --width 120")
      == CommandResult { stdout: "{paths}again/knots-5-2x7-puzzle-120mm.svg\n" }
    expect read_file("again/knots-5-2x7-puzzle-277mm.svg") == "mine"
    for path in paths.lines() {
      expect read_file(path) is some(svg) and read_file(path.replace("again/", "first/")) == svg
    }
  })
}

test "whichever page can't be saved, there's no copy without its puzzle and key" with scenarios {
  paths = ["key-01", "puzzle", "puzzle-128mm"].map(it => "out/knots-5-2x7-{it}.svg")
  blocked = each(0..3)
  scenarios.run(main, autostart: false, files: [("{paths[blocked]}/in the way", "")], () => {
    result = run_command("out --seed 5 {small} --width 128")
    expect result.exit_code == 1 and result.stdout == ""
    for i, path in paths { expect (read_file(path) is not none) == (i < blocked) }
  })
}

test "a width that isn't a whole number from 120 to 280 is refused" with scenarios {
  width = each("119", "281", "128.5", "128mm", "-128", "")
  with_tool(() => {
    result = run_command("out --seed 1 --width {width}")
    expect result.exit_code == 2 and result.stdout == "" and result.stderr.contains("--width")
  })
}

test "a copy that's too crowded is refused, with the least width that fits" with scenarios {
  set_time_limit(300s)
  (seed, options, width, least) = each(
    (776522, "--crossings 12", 128, 130),
    (776522, "--crossings 12", 129, 130),
    (783047, "--crossings 11 --lesson", 120, 122),
    (783047, "--crossings 11", 121, 122),
    (3, "--crossings 15", 120, 134),
  )
  with_tool(() => {
    expect run_command("out --seed {seed} --loops 12 {options} --width {width}") == CommandResult {
      exit_code: 1,
      stderr: "knots: the crossings would be too small to read at {width} mm with seed {seed}, so try --width {least} or more, or fewer loops or crossings\n",
    }
  })
}
