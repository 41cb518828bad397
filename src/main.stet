// knots FOLDER [--seed N] [--loops N] [--crossings N] [--lesson]
import cli
import io
import system
import ./gaps
import ./key
import ./lesson
import ./practice
import ./puzzle { CrossingCount, LoopCount, Recipe }
import ./starts
import ./worked
import ./worksheet

// It only makes its folder and saves pages, and it saves nothing after a save that has failed.
claim never uses files except [io.make_folders, io.save]
claim before io.save(_, _) { files_for returned _ and io.save never failed }

// Saves a page of tangled loops and its answer key in FOLDER as SVG, and lists the files.
data Options {
  folder: cli.File,
  seed: u64?,                     // make the same puzzle again (default: a new one)
  loops: LoopCount = 6,           // how many loops are on the page
  crossings: CrossingCount = 10,  // how many crossings each loop has
  lesson: Bool,                   // also save a lesson, pages to color and worked pages
}

Options is cli.Cli { folder as "FOLDER" }

// A seed that's chosen for the user is short enough to copy from a printed page.
const fresh_seeds = 1_000_000

// Each file's name holds the whole recipe, so a page is never replaced by one of another puzzle.
fn file_name(recipe: Recipe, page: Str) -> Text {
  "knots-{recipe.seed}-{recipe.loops}x{recipe.crossings}-{page}.svg"
}

fn numbered(recipe: Recipe, kind: Str, pages: [Text]) -> List<(Text, Text)> {
  List.filled_by(pages.size, i => (file_name(recipe, "{kind}-{(i + 1).zero_pad(2)}"), pages[i]))
}

// The name and contents of each file. The teacher's pages come first, so that a run that's cut
// short leaves no page for pupils without all of them.
fn files_for(recipe: Recipe, has_lesson: Bool) -> List<(Text, Text)> {
  made = puzzle.make(recipe)
  var files = numbered(recipe, "key", key.pages(made))
  if has_lesson {
    exercises = starts.choose(made)
    posed = exercises.map(it => (it.solved.picture, it.start))
    files += numbered(recipe, "worked", worked.pages(recipe, exercises))
    files.push((file_name(recipe, "lesson"), lesson.page(recipe)))
    files += numbered(recipe, "color", practice.pages(recipe, posed))
  }

  files.push(
    (file_name(recipe, "puzzle"), worksheet.page(recipe, made.loops.map(it => it.picture)))
  )
  files
}

fn save(folder: Path, files: [(Text, Text)]) {
  io.make_folders(folder)
  for (name, svg) in files { io.save("{folder}/{name}", svg) }
}

fn main() -> u8 {
  options = cli.read<Options>("knots") catch e { return cli.report(e) }
  seed = options.seed else u64(Random.below(fresh_seeds))
  recipe = Recipe { seed, loops: options.loops, crossings: options.crossings }

  files = files_for(recipe, options.lesson) catch e {
    problem: LogLine = match e {
      puzzle.GaveUp(_) | gaps.TooCrowded(_) => "couldn't fill the page"
      starts.NoCommonMix(_) => "the loops can't all start with the same colors"
    }

    return io.report(1, "knots: {problem} with seed {seed}, so try another")
  }

  save(options.folder.path(), files) catch e { return io.report(1, "knots: {e}") }
  for (name, _) in files { Console.print("{options.folder}/{name}") }
  0
}
