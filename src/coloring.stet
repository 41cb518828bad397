// Three-colorings. Every "knotted" in a key rests on `shows_knotted`, and not on the search.
import ./diagram { Diagram, Pass }

pub type Color = blue | red | yellow

// The three strands that meet at a crossing.
pub data CrossingColors { over: Color, under_in: Color, under_out: Color }

// The colors at each crossing, by its number.
pub type Coloring = List<CrossingColors>

pub fn CrossingColors.is_one_or_all_three(self) -> Bool {
  (@over == @under_in and @over == @under_out)
    or (@over != @under_in and @over != @under_out and @under_in != @under_out)
}

pub fn color_before(coloring: [CrossingColors], pass: Pass) -> Color {
  if pass.is_over { coloring[pass.crossing].over } else { coloring[pass.crossing].under_in }
}

pub fn color_after(coloring: [CrossingColors], pass: Pass) -> Color {
  if pass.is_over { coloring[pass.crossing].over } else { coloring[pass.crossing].under_out }
}

// The color of each strand, by its number. A pupil's colors can be blank, but none of these is.
pub fn strand_colors(diagram: Diagram, coloring: [CrossingColors]) -> List<Color?> {
  diagram.strand_starts().map(at => some(color_after(coloring, diagram.passes[at])))
}

// Whether the cord changes color only where it goes under, every crossing shows one color or all
// three, and more than one color is used.
pub fn shows_knotted(diagram: Diagram, coloring: [CrossingColors]) -> Bool {
  passes = diagram.passes
  passes.all(pass => pass.crossing < coloring.size)
    and coloring.all(colors => colors.is_one_or_all_three())
    and every at in 0..passes.size {
      color_after(coloring, passes[at]) == color_before(coloring, passes[diagram.next(at)])
    }
    and passes.any(pass => color_before(coloring, pass) != color_after(coloring, pass))
}

// The color that a crossing's third strand must have.
pub table third(a: Color, b: Color) -> Color {
  :blue            | :blue            => :blue
  :red             | :red             => :red
  :yellow          | :yellow          => :yellow
  :blue or :red    | :blue or :red    => :yellow
  :blue or :yellow | :blue or :yellow => :red
  _                | _                => :blue
}

// Finds a coloring that shows the loop to be knotted, if there is one. The crossings have to be
// numbered from 0, with none left out.
pub fn find(diagram: Diagram) -> Coloring? {
  require diagram.passes.all(pass => pass.crossing < diagram.crossing_count())

  var search = Search {
    passes: diagram.passes,
    guesses: List.filled(diagram.crossing_count(), CrossingGuess {}),
  }

  if not search.follow(0, start_color, has_changed: false) { return none }

  search.guesses.map(guess => {
    CrossingGuess { over: some(over), under_in: some(under_in) } =
      guess else panic("the search has passed over and under every crossing")
    CrossingColors { over, under_in, under_out: third(over, under_in) }
  })
}

// Colors can be exchanged, so the first one is free.
const start_color = Color.blue

data CrossingGuess { over: Color? = none, under_in: Color? = none }
type Search { passes: List<Pass>, guesses: List<CrossingGuess> }

// Follows the cord from a pass that it reaches in `color`. Where it goes under a strand that has no
// color yet, this tries each one. It returns true if the cord can end in the color that it began.
fn Search.follow(edit self, at: Size, color: Color, has_changed: Bool) -> Bool {
  pass = @passes.get(at) else return has_changed and color == start_color
  earlier = @guesses[pass.crossing]
  for over in Color.all {
    if earlier.over is some(known) and known != over { continue }
    if pass.is_over and over != color { continue }

    @guesses[pass.crossing].over = over
    if not pass.is_over { @guesses[pass.crossing].under_in = color }
    if @follow(at + 1, third(over, color), has_changed or over != color) { return true }
  }

  @guesses[pass.crossing] = earlier
  false
}
