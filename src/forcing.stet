// Coloring as a pupil does it: a strand at a time, wherever the rule leaves no choice. Strands are
// numbered as in `Diagram.strand_starts`.
part any_order

import ./coloring { Color, third }
import ./diagram { Diagram }

// The strands that meet at a crossing. The one on top may also be one of the others, as at a curl.
pub data Crossing { over: Size, under_in: Size, under_out: Size }

// Each strand's color, or none where it's blank.
pub type Colors = List<Color?>

pub data Step { strand: Size, color: Color }

// Lists the crossings by their numbers, which have to run from 0 with none left out.
pub fn crossings_of(diagram: Diagram) -> List<Crossing> {
  List.filled_by(diagram.crossing_count(), number => {
    under = diagram.underpass(number)
    Crossing {
      over: diagram.strand_along(diagram.partner(under)),
      under_in: diagram.strand_along(diagram.previous(under)),
      under_out: diagram.strand_along(under),
    }
  })
}

// Each of the strands once, in order along the cord.
pub fn Crossing.strands(self) -> List<Size> {
  Set.of([@over, @under_in, @under_out]).keys().sorted()
}

// The step that the rule forces, if just one of the strands is blank.
pub fn Crossing.forced(self, colors: [Color?]) -> Step? {
  claim if result is some(step) { is_forced_at(self, colors, step) }

  match (colors[@over], colors[@under_in], colors[@under_out]) {
    (none, some(a), some(b)) => Step { strand: @over, color: third(a, b) }
    (some(a), none, some(b)) => Step { strand: @under_in, color: third(a, b) }
    (some(a), some(b), none) => Step { strand: @under_out, color: third(a, b) }
    // Two strands can't show three colors, so they have to match.
    (none, none, some(color)) if @over == @under_in => Step { strand: @over, color }
    (none, some(color), none) if @over == @under_out => Step { strand: @over, color }
    (some(color), none, none) if @under_in == @under_out => Step { strand: @under_in, color }
    else => none
  }
}

// Whether it's fully colored, with exactly two colors.
pub fn Crossing.clashes(self, colors: [Color?]) -> Bool {
  claim result == is_clash(self, colors)

  (colors[@over], colors[@under_in], colors[@under_out]) is (some(a), some(b), some(c))
    and third(a, b) != c
}

// Goes on past any clash, until nothing is forced. Of the strands on offer, it takes the first.
pub fn forced_steps(crossings: [Crossing], start: [Color?]) -> List<Step> {
  claim are_forced(crossings, start, result)

  var colors = copy start, steps = List<Step>()
  loop {
    invariant are_forced(crossings, start, steps) and colors == reached(start, steps)

    offered = crossings.filter_map(crossing => crossing.forced(colors))
    step = offered.min_by(it => it.strand) else return steps
    colors[step.strand] = step.color
    steps.push(step)
  }
}

pub fn after(start: [Color?], steps: [Step]) -> Colors {
  claim result == reached(start, steps)

  var colors = copy start
  for step in steps { colors[step.strand] = step.color }

  colors
}

// The colors when nothing more is forced.
pub fn filled_in(crossings: [Crossing], start: [Color?]) -> Colors {
  after(start, forced_steps(crossings, start))
}

// The forced steps, up to and including the first that makes a clash.
pub fn steps_until_clash(crossings: [Crossing], start: [Color?]) -> List<Step> {
  var colors = copy start, steps = List<Step>()
  for step in forced_steps(crossings, start) {
    if crossings.any(crossing => crossing.clashes(colors)) { break }
    colors[step.strand] = step.color
    steps.push(step)
  }

  steps
}
