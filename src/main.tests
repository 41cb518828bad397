// These tests run the real main on a simulated machine.
import server/scenarios {
  CommandResult, check_concurrent, power_loss, read_file, run_command, write_file,
}
import vectors { vec2 }
import ./knots { Knot }
import ./marker { Findings, mark }
import ./proofreader { check_copy, check_page, proofread }
import ./sheet { Sheet, read_sheet }

fn with_tool(scene: fn()) {
  scenarios.run(main, autostart: false, files: [("taken", "a file")], scene)
}

// The pages that a run should save.
data Pages {
  recipe: Recipe,
  keys: Size,
  colorings: Size = 0,  // with --lesson, which saves as many worked pages
  copy_width: Int? = none,
}

// In the order that they're saved.
fn Pages.paths(self, folder: Str = "out") -> List<Text> {
  var names = page_names("key", @keys)
  if @colorings > 0 {
    names += page_names("worked", @colorings) + ["lesson"] + page_names("color", @colorings)
  }

  names.push("puzzle")
  if @copy_width is some(width) { names.push("puzzle-{width}mm") }

  stem = "{folder}/knots-{@recipe.seed}-{@recipe.loops}x{@recipe.crossings}"
  names.map(name => "{stem}-{name}.svg")
}

fn page_names(kind: Str, count: Size) -> List<Text> {
  List.filled_by(count, i => "{kind}-0{i + 1}")
}

// How a run that saves these pages ends.
fn Pages.success(self, folder: Str = "out") -> CommandResult {
  CommandResult { stdout: @paths(folder).map(path => "{path}\n").join("") }
}

fn options_for(recipe: Recipe) -> Text {
  "--seed {recipe.seed} --loops {recipe.loops} --crossings {recipe.crossings}"
}

const small = "--loops 2 --crossings 7"
const small_pages = Pages { recipe: Recipe { seed: 5, loops: 2, crossings: 7 }, keys: 1 }
const usual_pages = Pages { recipe: Recipe { seed: 1, loops: 6, crossings: 10 }, keys: 3 }

test "it saves its pages in a new folder, and prints their names" with scenarios {
  with_tool(() => {
    expect run_command("a/b --seed 5 {small}")
      == CommandResult { stdout: "a/b/knots-5-2x7-key-01.svg\na/b/knots-5-2x7-puzzle.svg\n" }
    for path in small_pages.paths("a/b") {
      expect read_file(path) is some(svg)
        and svg.starts_with("<svg ")
        and svg.contains("Seed 5, 2 loops, 7 crossings each")
    }
  })
}

test "a seed that was chosen for the user makes the same files again" with scenarios {
  with_tool(() => {
    paths = run_command("first {small}").stdout
    seed = paths.split('-').get(1) else panic("no seed in the name")
    expect run_command("again --seed {seed} {small}").stdout == paths.replace("first/", "again/")
    for path in paths.lines() {
      expect read_file(path) is some(svg) and read_file(path.replace("first/", "again/")) == svg
    }
  })
}

test "other options in the same folder replace no page" with scenarios {
  other =
    each("--seed 6 {small}", "--seed 5 --loops 3 --crossings 7", "--seed 5 --loops 2 --crossings 8")
  with_tool(() => {
    first = run_command("out --seed 5 {small}").stdout
    second = run_command("out {other}").stdout
    expect second != "" and second.lines().all(path => not first.contains(path))
  })
}

test "if a page of the key can't be saved, the puzzle isn't saved either" with scenarios {
  scenarios.run(
    main,
    autostart: false,
    files: [("out/knots-5-2x7-key-01.svg/in the way", "")],
    () => {
      expect run_command("out --seed 5 {small}").exit_code == 1
      expect read_file("out/knots-5-2x7-puzzle.svg") is none
    },
  )
}

// Making real pages is too slow to repeat for every fault, so this saves short ones.
fn save_short_pages() -> u8 {
  save("out", ["key-01", "key-02", "puzzle"].map(name => (Text(name), "all of {name}"))) catch _ {
    return 1
  }

  0
}

test "whenever saving is cut short, it leaves no puzzle without its whole key" with scenarios {
  scenarios.run(save_short_pages, autostart: false, () => {
    var exit_code = -1
    simulate(() => { exit_code = run_command("").exit_code })
    power_loss()

    has_puzzle = read_file("out/puzzle") is not none
    expect has_puzzle or exit_code != 0
    for name in ["key-01", "key-02", "puzzle"] {
      saved = read_file("out/{name}")
      expect saved == "all of {name}" or (saved is none and not has_puzzle)
    }
  })
}

test "two runs can share a new folder at the same time" with scenarios {
  set_time_limit(120s)
  other_seed = each(5, 6)
  with_tool(() => check_concurrent("out --seed 5 {small}", "out --seed {other_seed} {small}"))
}

test "a second run replaces its own pages, and no other file" with scenarios {
  with_tool(() => {
    paths = run_command("out --seed 5 {small}").stdout
    pages = paths.lines().map(path => read_file(path))
    others = ["out/notes.txt", "out/knots-5-2x7-key-02.svg", "out/knots-6-2x7-puzzle.svg"]
    for path in others { write_file(path, "mine") }
    for path in paths.lines() { write_file(path, "spoiled") }

    expect run_command("out --seed 5 {small}") == CommandResult { stdout: paths }
    expect paths.lines().map(path => read_file(path)) == pages
    expect others.all(path => read_file(path) == "mine")
  })
}

test "an option that's out of range is refused" with scenarios {
  option = each("--loops 1", "--loops 13", "--crossings 6", "--crossings 21", "--seed -1")
  with_tool(() => {
    result = run_command("out {option}")
    expect result.exit_code == 2 and result.stdout == ""
    expect result.stderr.contains(option.cut(' ').0)
  })
}

test "a folder that can't be made is reported" with scenarios {
  with_tool(() => {
    result = run_command("taken {small}")
    expect result.exit_code == 1 and result.stdout == ""
    expect result.stderr.starts_with("knots: \"taken\": ")
  })
}

fn saved_pages(recipe: Recipe) -> List<Text> {
  paths = run_command("out {options_for(recipe)}").stdout.lines()
  paths.map(path => read_file(path) else panic("not saved"))
}

test "someone who reads only the printed pages finds every answer right" with scenarios {
  set_time_limit(120s)
  recipe = each(
    Recipe { seed: 1, loops: 6, crossings: 10 },
    Recipe { seed: 2, loops: 5, crossings: 7 },
    Recipe { seed: 3, loops: 3, crossings: 13 },
    Recipe { seed: 4, loops: 2, crossings: 20 },
  )
  with_tool(() => proofread(recipe, saved_pages(recipe)))
}

test "the key calls each of the knots by its right name" with scenarios {
  set_time_limit(120s)
  recipe = Recipe { seed: 5, loops: 12, crossings: 10 }
  with_tool(() => {
    files = saved_pages(recipe)
    proofread(recipe, files)
    expect Knot.all.all(knot => files.any(svg => svg.contains(knot.title)))
  })
}

// With every cord at its full width, this puzzle and its key had gaps of 0.19 mm.
test "the most crowded page has gaps that can be seen in print" with scenarios {
  set_time_limit(300s)
  recipe = Recipe { seed: 14, loops: 12, crossings: 20 }
  with_tool(() => proofread(recipe, saved_pages(recipe)))
}

fn Pages.sheets(self, kind: Str) -> List<Sheet> {
  @paths()
    .filter(path => path.contains(kind))
    .map(path => read_sheet(read_file(path) else panic("not saved")))
}

data LessonCase { recipe: Recipe, keys: Size, findings: Findings }

const lesson_cases: List<LessonCase> = [
  LessonCase {
    recipe: Recipe { seed: 1, loops: 6, crossings: 10 },
    keys: 3,
    findings: Findings { per_page: [4, 2], in_each_start: 3, without_clash: [3, 4, 5] },
  },
  LessonCase {
    recipe: Recipe { seed: 5, loops: 2, crossings: 7 },
    keys: 1,
    findings: Findings { per_page: [2], in_each_start: 2, without_clash: [1] },
  },
  LessonCase {
    recipe: Recipe { seed: 3, loops: 4, crossings: 9 },
    keys: 2,
    findings: Findings { per_page: [4], in_each_start: 3, without_clash: [3, 4] },
  },
  LessonCase {
    recipe: Recipe { seed: 3, loops: 5, crossings: 9 },
    keys: 3,
    findings: Findings { per_page: [4, 1], in_each_start: 3, without_clash: [2, 4, 5] },
  },
  LessonCase {
    recipe: Recipe { seed: 7, loops: 12, crossings: 8 },
    keys: 6,
    findings: Findings { per_page: [4, 4, 4], in_each_start: 2, without_clash: [1, 2, 3, 6, 8] },
  },
  LessonCase {
    recipe: Recipe { seed: 2, loops: 2, crossings: 20 },
    keys: 2,
    findings: Findings { per_page: [2], in_each_start: 3, without_clash: [1] },
  },
]

test "a pupil who has only the printed pages can prove each knot, and no tangle" with scenarios {
  set_time_limit(300s)
  LessonCase { recipe, keys, findings } = each(lesson_cases)
  pages = Pages { recipe, keys, colorings: findings.per_page.size }
  with_tool(() => {
    expect run_command("out --lesson {options_for(recipe)}") == pages.success()

    (answers, posed) = (pages.sheets("worked"), pages.sheets("color"))
    for page in answers + posed { check_page(recipe, page) }
    expect mark(pages.sheets("puzzle")[0], pages.sheets("key"), answers, posed) == findings
  })
}

test "a lesson leaves the puzzle and key as they are, and is the same each time" with scenarios {
  option = each("", "--lesson")
  with_tool(() => {
    paths = run_command("first --seed 5 {small} {option}").stdout.lines()
    expect paths.size >= 2 and run_command("--lesson again --seed 5 {small}").exit_code == 0
    for path in paths {
      expect read_file(path) is some(svg) and read_file(path.replace("first/", "again/")) == svg
    }
  })
}

test "whichever page can't be saved, pupils get none before the teacher has all" with scenarios {
  paths =
    ["key-01", "worked-01", "lesson", "color-01", "puzzle"].map(it => "out/knots-5-2x7-{it}.svg")
  blocked = each(0..5)
  scenarios.run(main, autostart: false, files: [("{paths[blocked]}/in the way", "")], () => {
    result = run_command("out --seed 5 {small} --lesson")
    expect result.exit_code == 1 and result.stdout == ""
    for i, path in paths { expect (read_file(path) is not none) == (i < blocked) }
  })
}

test "a lesson for too many loops is refused" with scenarios {
  with_tool(() => {
    result = run_command("out --lesson --loops 13")
    expect result.exit_code == 2 and result.stdout == "" and result.stderr.contains("--loops")
  })
}

// The copy's size is in millimeters.
data CopyCase { command: Text, other_pages: Pages, width: Int, height: F64 }

const copy_cases: List<CopyCase> = [
  CopyCase {
    command: "out --seed 1 --width 128",
    other_pages: usual_pages,
    width: 128,
    height: 168.4,
  },
  CopyCase {
    command: "out --seed 1 --width 190",
    other_pages: usual_pages,
    width: 190,
    height: 250.0,
  },
  CopyCase {
    command: "out --seed 1 --loops 6 --crossings 10 --width 128 --lesson",
    other_pages: Pages { ..usual_pages, colorings: 2 },
    width: 128,
    height: 168.4,
  },
  CopyCase {
    command: "--width 120 out --seed 5 {small}",
    other_pages: small_pages,
    width: 120,
    height: 157.9,
  },
  CopyCase {
    command: "out --seed 3 --loops 4 --crossings 9 --lesson --width 280",
    other_pages: Pages {
      recipe: Recipe { seed: 3, loops: 4, crossings: 9 },
      keys: 2,
      colorings: 1,
    },
    width: 280,
    height: 368.4,
  },
  CopyCase {
    command: "out --seed 7 --loops 12 --crossings 8 --width 277",
    other_pages: Pages { recipe: Recipe { seed: 7, loops: 12, crossings: 8 }, keys: 6 },
    width: 277,
    height: 364.5,
  },
  CopyCase {
    command: "out --seed 776522 --loops 12 --crossings 12 --width 130",
    other_pages: Pages { recipe: Recipe { seed: 776522, loops: 12, crossings: 12 }, keys: 7 },
    width: 130,
    height: 171.1,
  },
  CopyCase {
    command: "out --seed 783047 --loops 12 --crossings 11 --width 122 --lesson",
    other_pages: Pages {
      recipe: Recipe { seed: 783047, loops: 12, crossings: 11 },
      keys: 8,
      colorings: 3,
    },
    width: 122,
    height: 160.5,
  },
]

test "a copy of the puzzle is saved last, at the width that was asked for" with scenarios {
  set_time_limit(300s)
  CopyCase { command, other_pages, width, height } = each(copy_cases)
  pages = Pages { ..other_pages, copy_width: width }
  with_tool(() => {
    expect run_command(command) == pages.success()

    [original, resized] = pages.sheets("puzzle") else panic("not two puzzle pages")
    expect resized.size == vec2(F64(width), height)
    check_copy(original, resized)
  })
}

test "a copy leaves every other page as it is, and copies of other widths alone" with scenarios {
  set_time_limit(120s)
  options = "--seed 5 {small} {each("", "--lesson")}"
  with_tool(() => {
    paths = run_command("first {options}").stdout.replace("first/", "again/")
    expect run_command("again {options} --width 277").exit_code == 0
    write_file("again/knots-5-2x7-puzzle-277mm.svg", "mine")

    expect run_command("again {options} --width 120")
      == CommandResult { stdout: "{paths}again/knots-5-2x7-puzzle-120mm.svg\n" }
    expect read_file("again/knots-5-2x7-puzzle-277mm.svg") == "mine"
    for path in paths.lines() {
      expect read_file(path) is some(svg) and read_file(path.replace("again/", "first/")) == svg
    }
  })
}

test "whichever page can't be saved, there's no copy without its puzzle and key" with scenarios {
  paths = ["key-01", "puzzle", "puzzle-128mm"].map(it => "out/knots-5-2x7-{it}.svg")
  blocked = each(0..3)
  scenarios.run(main, autostart: false, files: [("{paths[blocked]}/in the way", "")], () => {
    result = run_command("out --seed 5 {small} --width 128")
    expect result.exit_code == 1 and result.stdout == ""
    for i, path in paths { expect (read_file(path) is not none) == (i < blocked) }
  })
}

test "a width that isn't a whole number from 120 to 280 is refused" with scenarios {
  width = each("119", "281", "128.5", "128mm", "-128", "")
  with_tool(() => {
    result = run_command("out --seed 1 --width {width}")
    expect result.exit_code == 2 and result.stdout == "" and result.stderr.contains("--width")
  })
}

data CrowdedCase { seed: Int, options: Text, width: Int, least: Int }

test "a copy that's too crowded is refused, with the least width that fits" with scenarios {
  set_time_limit(300s)
  CrowdedCase { seed, options, width, least } = each(
    CrowdedCase { seed: 776522, options: "--crossings 12", width: 128, least: 130 },
    CrowdedCase { seed: 776522, options: "--crossings 12", width: 129, least: 130 },
    CrowdedCase { seed: 783047, options: "--crossings 11 --lesson", width: 120, least: 122 },
    CrowdedCase { seed: 783047, options: "--crossings 11", width: 121, least: 122 },
    CrowdedCase { seed: 3, options: "--crossings 15", width: 120, least: 134 },
  )
  with_tool(() => {
    expect run_command("out --seed {seed} --loops 12 {options} --width {width}") == CommandResult {
      exit_code: 1,
      stderr: "knots: the crossings would be too small to read at {width} mm with seed {seed}, so try --width {least} or more, or fewer loops or crossings\n",
    }
  })
}
