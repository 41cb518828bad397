// These tests run the real main on a simulated machine.
import server/scenarios {
  CommandResult, check_concurrent, main_host, power_loss, read_file, run_command, write_file,
}
import vectors { vec2 }
import ./knots { Knot }
import ./testing/coloring_checks { Findings, mark }
import ./testing/key_checks { proofread }
import ./testing/page_checks { check_copy, check_page }
import ./testing/page_reader { Sheet, read_sheet }

fn with_tool(scene: fn()) {
  scenarios.run(main, autostart: false, files: [("taken", "a file")], scene)
}

// The pages that a run should save.
data Pages {
  recipe: Recipe,
  keys: Size,
  colorings: Size = 0,  // with --lesson, which saves as many worked pages
  copy_width: Int? = none,
}

// In the order that they're saved.
fn Pages.paths(self, folder: Str = "out") -> List<Text> {
  var names = page_names("key", @keys)
  if @colorings > 0 {
    names += page_names("worked", @colorings) + ["lesson"] + page_names("color", @colorings)
  }

  names.push("puzzle")
  if @copy_width is some(width) { names.push("puzzle-{width}mm") }

  stem = "{folder}/knots-{@recipe.seed}-{@recipe.loops}x{@recipe.crossings}"
  names.map(name => "{stem}-{name}.svg")
}

fn page_names(kind: Str, count: Size) -> List<Text> {
  List.filled_by(count, i => "{kind}-0{i + 1}")
}

// How a run that saves these pages ends.
fn Pages.success(self, folder: Str = "out") -> CommandResult {
  CommandResult { stdout: @paths(folder).map(path => "{path}\n").join("") }
}

fn options_for(recipe: Recipe) -> Text {
  "--seed {recipe.seed} --loops {recipe.loops} --crossings {recipe.crossings}"
}

fn svg_files_on_disk() -> Set<Text> {
  Set.of(main_host().edit_disk(disk => disk.files.keys()).filter(path => path.ends_with(".svg")))
}

// Each of these pages in first/ has the same bytes in again/.
fn check_saved_again(paths: [Text]) {
  for path in paths {
    expect read_file(path) is some(svg) and read_file(path.replace("first/", "again/")) == svg
  }
}

const small = "--loops 2 --crossings 7"
const small_pages = Pages { recipe: Recipe { seed: 5, loops: 2, crossings: 7 }, keys: 1 }
const usual_pages = Pages { recipe: Recipe { seed: 1, loops: 6, crossings: 10 }, keys: 3 }

// Options to add to the small puzzle's, and the pages that it then has.
data Extras { options: Text, pages: Pages }

const no_extras = Extras { options: "", pages: small_pages }
const with_lesson = Extras { options: "--lesson", pages: Pages { ..small_pages, colorings: 1 } }

fn Extras.and_copy(self, width: Int) -> Extras {
  Extras { options: "{@options} --width {width}", pages: Pages { ..@pages, copy_width: width } }
}

fn Extras.run(self, folder: Str = "out") -> CommandResult {
  run_command("{@options} {folder} --seed 5 {small}")
}

test "it saves its pages in a new folder, and prints their names" with scenarios {
  with_tool(() => {
    expect run_command("a/b --seed 5 {small}")
      == CommandResult { stdout: "a/b/knots-5-2x7-key-01.svg\na/b/knots-5-2x7-puzzle.svg\n" }
    for path in small_pages.paths("a/b") {
      expect read_file(path) is some(svg)
        and svg.starts_with("<svg ")
        and svg.contains("Seed 5, 2 loops, 7 crossings each")
    }
  })
}

test "a seed can be the largest there is, or begin with a zero" with scenarios {
  largest = Pages { recipe: Recipe { seed: u64.max_value(), loops: 2, crossings: 10 }, keys: 1 }
  ten = Pages { recipe: Recipe { seed: 10, loops: 3, crossings: 7 }, keys: 2 }
  with_tool(() => {
    expect run_command("a/b --seed 18446744073709551615 --loops 2 --crossings 10")
      == largest.success("a/b")
    expect run_command("out --seed 010 --loops 3 --crossings 7") == ten.success()
  })
}

test "a seed that was chosen for the user makes the same files again" with scenarios {
  with_tool(() => {
    paths = run_command("first {small}").stdout
    seed = paths.split('-').get(1) else panic("no seed in the name")
    expect run_command("again --seed {seed} {small}").stdout == paths.replace("first/", "again/")
    check_saved_again(paths.lines().map(path => Text(path)))
  })
}

test "other options in the same folder replace no page" with scenarios {
  other =
    each("--seed 6 {small}", "--seed 5 --loops 3 --crossings 7", "--seed 5 --loops 2 --crossings 8")
  with_tool(() => {
    first = run_command("out --seed 5 {small}").stdout
    second = run_command("out {other}").stdout
    expect second != "" and second.lines().all(path => not first.contains(path))
  })
}

test "whichever page can't be saved, only the ones before it are" with scenarios {
  extras = each(no_extras, with_lesson, no_extras.and_copy(128))
  paths = extras.pages.paths()
  blocked = each(0..paths.size)
  scenarios.run(main, autostart: false, files: [("{paths[blocked]}/in the way", "")], () => {
    result = extras.run()
    expect result.exit_code == 1 and result.stdout == "" and result.stderr.contains(paths[blocked])
    expect svg_files_on_disk() == Set.of(paths[..blocked])
  })
}

// Making real pages is too slow to repeat for every fault, so this saves short ones.
fn save_short_pages() -> u8 {
  files = ["key-01", "key-02", "puzzle"].map(name => File { name, svg: "all of {name}" })
  save("out", files) catch _ { return 1 }
  0
}

test "whenever saving is cut short, it leaves no puzzle without its whole key" with scenarios {
  scenarios.run(save_short_pages, autostart: false, () => {
    var exit_code = -1
    simulate(() => { exit_code = run_command("").exit_code })
    power_loss()

    has_puzzle = read_file("out/puzzle") is not none
    expect has_puzzle or exit_code != 0
    for name in ["key-01", "key-02", "puzzle"] {
      saved = read_file("out/{name}")
      expect saved == "all of {name}" or (saved is none and not has_puzzle)
    }
  })
}

test "two runs can share a new folder at the same time" with scenarios {
  set_time_limit(120s)
  other_seed = each(5, 6)
  with_tool(() => check_concurrent("out --seed 5 {small}", "out --seed {other_seed} {small}"))
}

test "a second run replaces its own pages, and no other file" with scenarios {
  set_time_limit(120s)
  extras = each(no_extras, no_extras.and_copy(120), with_lesson.and_copy(120))
  paths = extras.pages.paths()
  others = [
    "out/notes.txt",
    "out/knots-5-2x7-key-02.svg",
    "out/knots-6-2x7-puzzle.svg",
    "out/knots-5-2x7-puzzle-277mm.svg",
  ]
  with_tool(() => {
    expect extras.run() == extras.pages.success()
    pages = paths.map(path => read_file(path))
    for path in others { write_file(path, "mine") }
    for path in paths { write_file(path, "spoiled") }

    expect extras.run() == extras.pages.success()
    expect paths.map(path => read_file(path)) == pages
    expect others.all(path => read_file(path) == "mine")
  })
}

test "a lesson or a copy changes no other page, and nor does a second run" with scenarios {
  set_time_limit(120s)
  first = each(no_extras, with_lesson)
  again = each(with_lesson, first.and_copy(120), first.and_copy(277))
  with_tool(() => {
    expect first.run("first") == first.pages.success("first")
    expect again.run("again") == again.pages.success("again")
    check_saved_again(first.pages.paths("first"))
  })
}

test "a wrong or missing argument is refused by its name, and nothing is saved" with scenarios {
  (arguments, name) = each(
    ("out --loops 1", "--loops"),
    ("out --loops 13", "--loops"),
    ("out --lesson --loops 13", "--loops"),
    ("out {each("", "--seed 1")} --crossings {each(6, 21)}", "--crossings"),
    ("out --seed -1", "--seed"),
    ("out --seed 18446744073709551616", "--seed"),
    ("--seed 1", "FOLDER"),
    ("out --seed 1 --width {each("119", "281", "128.5", "128mm", "-128", "")}", "--width"),
  )
  with_tool(() => {
    result = run_command(arguments)
    expect result.exit_code == 2 and result.stdout == "" and result.stderr.contains(name)
    expect svg_files_on_disk().is_empty()
  })
}

test "a folder that can't be made is reported" with scenarios {
  with_tool(() => {
    result = run_command("taken {each("", "--seed 5")} {small}")
    expect result.exit_code == 1 and result.stdout == ""
    expect result.stderr.starts_with("knots: \"taken\": ")
    expect svg_files_on_disk().is_empty()
  })
}

fn saved_pages(recipe: Recipe) -> List<Text> {
  paths = run_command("out {options_for(recipe)}").stdout.lines()
  paths.map(path => read_file(path) else panic("not saved"))
}

test "someone who reads only the printed pages finds every answer right" with scenarios {
  set_time_limit(120s)
  recipe = each(
    Recipe { seed: 1, loops: 6, crossings: 10 },
    Recipe { seed: 2, loops: 5, crossings: 7 },
    Recipe { seed: 3, loops: 3, crossings: 13 },
    Recipe { seed: 4, loops: 2, crossings: 20 },
  )
  with_tool(() => proofread(recipe, saved_pages(recipe)))
}

test "the key calls each of the knots by its right name" with scenarios {
  set_time_limit(120s)
  recipe = Recipe { seed: 5, loops: 12, crossings: 10 }
  with_tool(() => {
    files = saved_pages(recipe)
    proofread(recipe, files)
    expect Knot.all.all(knot => files.any(svg => svg.contains(knot.title)))
  })
}

// With every cord at its full width, this puzzle and its key had gaps of 0.19 mm.
test "the most crowded page has gaps that can be seen in print" with scenarios {
  set_time_limit(300s)
  recipe = Recipe { seed: 14, loops: 12, crossings: 20 }
  with_tool(() => proofread(recipe, saved_pages(recipe)))
}

fn Pages.sheets(self, kind: Str) -> List<Sheet> {
  @paths()
    .filter(path => path.contains(kind))
    .map(path => read_sheet(read_file(path) else panic("not saved")))
}

data LessonCase { recipe: Recipe, keys: Size, findings: Findings }

const lesson_cases: List<LessonCase> = [
  LessonCase {
    recipe: Recipe { seed: 1, loops: 6, crossings: 10 },
    keys: 3,
    findings: Findings { per_page: [4, 2], in_each_start: 3, without_clash: [3, 4, 5] },
  },
  LessonCase {
    recipe: Recipe { seed: 5, loops: 2, crossings: 7 },
    keys: 1,
    findings: Findings { per_page: [2], in_each_start: 2, without_clash: [1] },
  },
  LessonCase {
    recipe: Recipe { seed: 3, loops: 4, crossings: 9 },
    keys: 2,
    findings: Findings { per_page: [4], in_each_start: 3, without_clash: [3, 4] },
  },
  LessonCase {
    recipe: Recipe { seed: 3, loops: 5, crossings: 9 },
    keys: 3,
    findings: Findings { per_page: [4, 1], in_each_start: 3, without_clash: [2, 4, 5] },
  },
  LessonCase {
    recipe: Recipe { seed: 7, loops: 12, crossings: 8 },
    keys: 6,
    findings: Findings { per_page: [4, 4, 4], in_each_start: 2, without_clash: [1, 2, 3, 6, 8] },
  },
  LessonCase {
    recipe: Recipe { seed: 2, loops: 2, crossings: 20 },
    keys: 2,
    findings: Findings { per_page: [2], in_each_start: 3, without_clash: [1] },
  },
]

test "a pupil who has only the printed pages can prove each knot, and no tangle" with scenarios {
  set_time_limit(300s)
  LessonCase { recipe, keys, findings } = each(lesson_cases)
  pages = Pages { recipe, keys, colorings: findings.per_page.size }
  with_tool(() => {
    expect run_command("out --lesson {options_for(recipe)}") == pages.success()

    (answers, posed) = (pages.sheets("worked"), pages.sheets("color"))
    for page in answers + posed { check_page(recipe, page) }
    expect mark(pages.sheets("puzzle")[0], pages.sheets("key"), answers, posed) == findings
  })
}

// The copy's size is in millimeters.
data CopyCase { command: Text, other_pages: Pages, width: Int, height: F64 }

const copy_cases: List<CopyCase> = [
  CopyCase {
    command: "out --seed 1 --width 128",
    other_pages: usual_pages,
    width: 128,
    height: 168.4,
  },
  CopyCase {
    command: "out --seed 1 --width 190",
    other_pages: usual_pages,
    width: 190,
    height: 250.0,
  },
  CopyCase {
    command: "out --seed 1 --loops 6 --crossings 10 --width 128 --lesson",
    other_pages: Pages { ..usual_pages, colorings: 2 },
    width: 128,
    height: 168.4,
  },
  CopyCase {
    command: "--width 120 out --seed 5 {small}",
    other_pages: small_pages,
    width: 120,
    height: 157.9,
  },
  CopyCase {
    command: "out --seed 3 --loops 4 --crossings 9 --lesson --width 280",
    other_pages: Pages {
      recipe: Recipe { seed: 3, loops: 4, crossings: 9 },
      keys: 2,
      colorings: 1,
    },
    width: 280,
    height: 368.4,
  },
  CopyCase {
    command: "out --seed 7 --loops 12 --crossings 8 --width 277",
    other_pages: Pages { recipe: Recipe { seed: 7, loops: 12, crossings: 8 }, keys: 6 },
    width: 277,
    height: 364.5,
  },
  CopyCase {
    command: "out --seed 776522 --loops 12 --crossings 12 --width 130",
    other_pages: Pages { recipe: Recipe { seed: 776522, loops: 12, crossings: 12 }, keys: 7 },
    width: 130,
    height: 171.1,
  },
  CopyCase {
    command: "out --seed 783047 --loops 12 --crossings 11 --width 122 --lesson",
    other_pages: Pages {
      recipe: Recipe { seed: 783047, loops: 12, crossings: 11 },
      keys: 8,
      colorings: 3,
    },
    width: 122,
    height: 160.5,
  },
]

test "a copy of the puzzle is saved last, at the width that was asked for" with scenarios {
  set_time_limit(300s)
  CopyCase { command, other_pages, width, height } = each(copy_cases)
  pages = Pages { ..other_pages, copy_width: width }
  with_tool(() => {
    expect run_command(command) == pages.success()

    [original, resized] = pages.sheets("puzzle") else panic("not two puzzle pages")
    expect resized.size == vec2(F64(width), height)
    check_copy(original, resized)
  })
}

data CrowdedCase { seed: Int, options: Text, width: Int, least: Int }

test "a copy that's too crowded is refused, with the least width that fits" with scenarios {
  set_time_limit(300s)
  CrowdedCase { seed, options, width, least } = each(
    CrowdedCase { seed: 776522, options: "--crossings 12", width: 128, least: 130 },
    CrowdedCase { seed: 776522, options: "--crossings 12", width: 129, least: 130 },
    CrowdedCase { seed: 783047, options: "--crossings 11 --lesson", width: 120, least: 122 },
    CrowdedCase { seed: 783047, options: "--crossings 11", width: 121, least: 122 },
    CrowdedCase { seed: 3, options: "--crossings 15", width: 120, least: 134 },
  )
  with_tool(() => {
    expect run_command("out --seed {seed} --loops 12 {options} --width {width}") == CommandResult {
      exit_code: 1,
      stderr: "knots: the crossings would be too small to read at {width} mm with seed {seed}, so try --width {least} or more, or fewer loops or crossings\n",
    }
  })
}
