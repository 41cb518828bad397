// knots FOLDER [--seed N] [--loops N] [--crossings N]
import cli
import io
import system
import ./gaps
import ./key
import ./puzzle { CrossingCount, LoopCount, Recipe }
import ./worksheet

// It only makes its folder and saves pages, and it saves nothing after a save that has failed.
claim never uses files except [io.make_folders, io.save]
claim before io.save(_, _) { files_for returned _ and io.save never failed }

// Saves a page of tangled loops and its answer key in FOLDER as SVG, and lists the files.
data Options {
  folder: cli.File,
  seed: u64?,                     // make the same puzzle again (default: a new one)
  loops: LoopCount = 6,           // how many loops are on the page
  crossings: CrossingCount = 10,  // how many crossings each loop has
}

Options is cli.Cli { folder as "FOLDER" }

// A seed that's chosen for the user is short enough to copy from a printed page.
const fresh_seeds = 1_000_000

// Each file's name holds the whole recipe, so a page is never replaced by one of another puzzle.
fn file_name(recipe: Recipe, page: Str) -> Text {
  "knots-{recipe.seed}-{recipe.loops}x{recipe.crossings}-{page}.svg"
}

// The name and contents of each file.
fn files_for(recipe: Recipe) -> List<(Text, Text)> {
  made = puzzle.make(recipe)
  var files = List<(Text, Text)>()
  for i, page in key.pages(made) {
    files.push((file_name(recipe, "key-{(i + 1).zero_pad(2)}"), page))
  }

  // This comes last, so that a run that's cut short leaves no puzzle without its key.
  files.push(
    (file_name(recipe, "puzzle"), worksheet.page(recipe, made.loops.map(it => it.picture)))
  )
  files
}

fn save(folder: Path, files: [(Text, Text)]) {
  io.make_folders(folder)
  for (name, svg) in files { io.save("{folder}/{name}", svg) }
}

fn main() -> u8 {
  options = cli.read<Options>("knots") catch e { return cli.report(e) }
  seed = options.seed else u64(Random.below(fresh_seeds))
  recipe = Recipe { seed, loops: options.loops, crossings: options.crossings }

  files = files_for(recipe) catch puzzle.GaveUp(_) | gaps.TooCrowded(_) {
    return io.report(1, "knots: couldn't fill the page with seed {seed}, so try another")
  }

  save(options.folder.path(), files) catch e { return io.report(1, "knots: {e}") }
  for (name, _) in files { Console.print("{options.folder}/{name}") }
  0
}
