// knots FOLDER [--seed N] [--loops N] [--crossings N] [--lesson] [--width MM]
import cli
import io
import system
import ./gaps
import ./key
import ./lesson
import ./letters
import ./paper { PrintWidth }
import ./practice
import ./puzzle { CrossingCount, LoopCount, Recipe }
import ./starts
import ./worked
import ./worksheet

// It only makes its folder and saves pages, and it saves nothing after a save that has failed.
claim never uses files except [io.make_folders, io.save]
claim before io.save(_, _) { files_for returned _ and io.save never failed }

// Saves a page of tangled loops and its answer key in FOLDER as SVG, and lists the files.
data Options {
  folder: cli.File,
  seed: u64?,                     // make the same puzzle again (default: a new one)
  loops: LoopCount = 6,           // how many loops are on the page
  crossings: CrossingCount = 10,  // how many crossings each loop has
  lesson: Bool,                   // also save a lesson, pages to color and worked pages
  width: PrintWidth?,             // also save a copy of the puzzle that's MM millimeters wide
}

Options is cli.Cli { folder as "FOLDER", width as "--width MM" }

// A seed that's chosen for the user is short enough to copy from a printed page.
const fresh_seeds = 1_000_000

data File { name: Text, svg: Text }

// Each file's name holds the whole recipe, so a page is never replaced by one of another puzzle.
fn file(recipe: Recipe, page: Str, take svg: Text) -> File {
  File { name: "knots-{recipe.seed}-{recipe.loops}x{recipe.crossings}-{page}.svg", svg }
}

fn numbered(recipe: Recipe, kind: Str, pages: [Text]) -> List<File> {
  List.filled_by(pages.size, i => file(recipe, "{kind}-{(i + 1).zero_pad(2)}", pages[i]))
}

// The teacher's pages come first, so that a run that's cut short leaves no page for pupils without
// all of them.
fn files_for(recipe: Recipe, has_lesson: Bool, copy_width: PrintWidth?) -> List<File> {
  made = puzzle.make(recipe)
  var files = numbered(recipe, "key", key.pages(made))
  if has_lesson {
    exercises = starts.choose(made)
    posed = exercises.map(it => (it.solved.picture, it.start))
    files += numbered(recipe, "worked", worked.pages(recipe, exercises))
    files.push(file(recipe, "lesson", lesson.page(recipe)))
    files += numbered(recipe, "color", practice.pages(recipe, posed))
  }

  pictures = made.loops.map(it => it.picture)
  files.push(file(recipe, "puzzle", worksheet.page(recipe, pictures)))
  if copy_width is some(width) {
    files.push(file(recipe, "puzzle-{width}mm", worksheet.resized(recipe, pictures, width)))
  }

  files
}

// A copy adds one file at the end, and changes no other.
pub proof fn copy_changes_no_other_page(recipe: Recipe, has_lesson: Bool, width: PrintWidth) {
  claim if files_for(recipe, has_lesson, width) succeeds {
    files_for(recipe, has_lesson, none) succeeds
      and is_one_more(files_for(recipe, has_lesson, width), files_for(recipe, has_lesson, none))
  }
}

spec fn is_one_more(files: [File], others: [File]) -> Bool {
  files.size == others.size + 1 and files[..others.size] == others
}

fn save(folder: Path, files: [File]) {
  io.make_folders(folder)
  for each in files { io.save("{folder}/{each.name}", each.svg) }
}

fn main() -> u8 {
  options = cli.read<Options>("knots") catch e { return cli.report(e) }
  seed = options.seed else u64(Random.below(fresh_seeds))
  recipe = Recipe { seed, loops: options.loops, crossings: options.crossings }

  files = files_for(recipe, options.lesson, options.width) catch e {
    (problem, advice): (LogLine, LogLine) = match e {
      puzzle.GaveUp(_) | gaps.TooCrowded(_) | letters.NoRoom(_) =>
        ("couldn't fill the page", "another")
      starts.NoCommonMix(_) => ("the loops can't all start with the same colors", "another")
      worksheet.TooNarrow(narrow) => (
        "the crossings would be too small to read at {narrow.width} mm",
        "--width {narrow.least_width} or more, or fewer loops or crossings",
      )
    }

    return io.report(1, "knots: {problem} with seed {seed}, so try {advice}")
  }

  save(options.folder.path(), files) catch e { return io.report(1, "knots: {e}") }
  for each in files { Console.print("{options.folder}/{each.name}") }
  0
}
