// Checks the coloring and worked pages against each other, the puzzle and the key, with only the
// printed pages to go on. A color is its name here, and a blank strand is "white".
import random { Rng }
import ../geometry { average }
import ./figure_reader { Figure, Gap }
import ./page_reader { Sheet }

// A loop, and the words under it.
data Entry { figure: Figure, words: Text }

fn entries(pages: [Sheet]) -> List<Entry> {
  pages.flat_map(page => {
    page.figures.map(figure => Entry { figure, words: page.block_under(figure).join(" ") })
  })
}

table color_name(ink: Str) -> Str {
  "#1b3f9e" => "blue"
  "#f0604d" => "red"
  "#f0d500" => "yellow"
  "#ffffff" => "white"
  else      => panic("an unknown ink")
}

pub fn colors_of(figure: Figure) -> List<Text> {
  figure.strands.map(it => Text(color_name(it.color)))
}

fn given(figure: Figure) -> List<Text> { colors_of(figure).filter(it => it != "white").sorted() }

fn is_same_loop(a: Figure, b: Figure) -> Bool {
  a.strands.map(it => it.points) == b.strands.map(it => it.points)
}

fn strands_at(gap: Gap) -> List<Size> { Set.of([gap.before, gap.after, gap.over]).keys().sorted() }

fn blanks_at(gap: Gap, colors: [Text]) -> List<Size> {
  strands_at(gap).filter(strand => colors[strand] == "white")
}

fn is_clash(gap: Gap, colors: [Text]) -> Bool {
  blanks_at(gap, colors).is_empty() and Set.of(strands_at(gap).map(it => colors[it])).size == 2
}

// Makes forced steps in a random order, and goes on past any clash.
fn pupils_work(gaps: [Gap], start: [Text], edit rng: Rng) -> List<Text> {
  var colors = copy start
  while rng.choice(gaps.filter(it => blanks_at(it, colors).size == 1)) is some(gap) {
    strand = blanks_at(gap, colors)[0]
    for color in ["blue", "red", "yellow"] {
      colors[strand] = color
      if not is_clash(gap, colors) { break }
    }
  }

  colors
}

// What the pages were found to show, for a test to compare with what it expects.
pub data Findings {
  per_page: List<Int>,       // how many loops are on each coloring page
  in_each_start: Int,        // how many strands are colored
  without_clash: List<Int>,  // the numbers of the loops that are knots
}

pub fn mark(puzzle: Sheet, key: [Sheet], worked: [Sheet], coloring: [Sheet]) -> Findings {
  per_page = coloring.map(page => Int(page.figures.size))
  expect worked.map(page => Int(page.figures.size)) == per_page
  expect per_page.sum() == puzzle.figures.size

  (posed, answers) = (entries(coloring), entries(worked))
  key_figures = key.flat_map(page => page.figures)
  var without_clash = List<Int>()
  for i, asked in puzzle.figures {
    figure = posed[i].figure
    expect is_same_loop(figure, asked) and is_same_loop(answers[i].figure, asked)
    expect given(figure) == given(posed[0].figure)
    check_posed(i + 1, posed[i])

    in_key = key_figures.first_where(it => is_same_loop(it, asked)) else panic("not in the key")
    is_knot = in_key.strands.any(strand => strand.color != in_key.strands[0].color)
    key_colors: List<Text>? = if is_knot { colors_of(in_key) } else { none }
    check_any_order(figure, key_colors)
    check_worked(i + 1, figure, answers[i], key_colors)
    if is_knot { without_clash.push(i + 1) }
  }

  Findings { per_page, in_each_start: given(posed[0].figure).size, without_clash }
}

fn start_words(figure: Figure) -> Text {
  var items = List<Text>()
  for i, color in colors_of(figure) {
    if color != "white" { items.push("{figure.letters[i].name} {color}") }
  }

  "Start: {items.join(", ")}."
}

fn check_posed(number: Int, entry: Entry) {
  figure = entry.figure
  figure.check_letters()
  expect figure.marked.is_empty() and figure.patch.is_empty() and figure.rings.is_empty()
  expect entry.words == "{number}. [ ] knot [ ] just a tangle {start_words(figure)}"
  expect Set.of(given(figure)).size >= 2
  expect figure.gaps().all(gap => not blanks_at(gap, colors_of(figure)).is_empty())
}

fn check_any_order(figure: Figure, key: List<Text>?) {
  gaps = figure.gaps()
  var rng = random.new(1)
  for _ in 0..20 {
    end = pupils_work(gaps, colors_of(figure), edit rng)
    expect not end.has("white")
    expect gaps.any(gap => is_clash(gap, end)) == (key is none)
    expect key is none or key == end
  }
}

// Follows the listed steps. Each has to be forced, and none may come after a clash.
fn check_worked(number: Int, posed: Figure, entry: Entry, key: List<Text>?) {
  (figure, gaps) = (entry.figure, entry.figure.gaps())
  figure.check_letters()

  verdict = if key is none { "just a tangle" } else { "knot" }
  rest = entry.words.strip_prefix("{number}. {verdict} {start_words(posed)} Then: ")
    else panic("the wrong verdict or start")
  (steps, ending) = rest.cut('.')

  var colors = colors_of(posed)
  for step in steps.split(',') {
    (name, some(color)) = step.trim().cut(' ') else panic("a step has no color")
    strand = figure.letters.find_where(it => it.name == name) else panic("no such letter")
    expect not gaps.any(gap => is_clash(gap, colors))

    forcing = gaps.filter(gap => blanks_at(gap, colors) is [only] and only == strand)
    colors[strand] = color
    expect forcing.any(gap => not is_clash(gap, colors))
  }

  expect colors_of(figure) == colors
  if key is none {
    gap = ringed(figure)
    names = strands_at(gap).map(strand => figure.letters[strand].name)
    expect is_clash(gap, colors)
    expect ending?.replace(" and", ",") == " Clash where {names.join(", ")} meet."
  } else {
    expect key == colors and figure.rings.is_empty() and ending == ""
  }
}

// There has to be one ring, around one crossing, and clear of the letters.
fn ringed(figure: Figure) -> Gap {
  [ring] = figure.rings else panic("expected one ring")
  expect figure.letters.all(letter => letter.rim().all(point => ring.distance_to(point) > 0.0))

  [gap] = figure.gaps().filter(it => ring.distance_to(average(figure.bridge(it))) < 0.0)
    else panic("expected one crossing in the ring")
  gap
}
