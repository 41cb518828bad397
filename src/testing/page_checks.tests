// Checks that a printed page of any kind can be read, and that a copy matches its puzzle.
import ../geometry { Point }
import ../puzzle { Recipe }
import ./figure_reader { Figure }
import ./page_reader { Sheet }

// What has to be true of a page of any kind.
pub fn check_page(recipe: Recipe, page: Sheet) {
  page.check_layout()
  for figure in page.figures { check_legible(figure) }
  expect page.labels.last()?.words
    == "Seed {recipe.seed}, {recipe.loops} loops, {recipe.crossings} crossings each"
}

// The copy is the puzzle with everything in the same place, and can be read at its own size. A cord
// may be thinner, but only if a reduced copy's gaps need that.
pub fn check_copy(puzzle: Sheet, resized: Sheet) {
  ratio = resized.size.x / puzzle.size.x
  expect resized.labels.size == puzzle.labels.size and resized.figures.size == puzzle.figures.size

  for i, label in resized.labels {
    original = puzzle.labels[i]
    expect label.words == original.words and label.is_bold == original.is_bold
    expect is_same_place(label.area.low, original.area.low * ratio)
    expect is_same_place(label.area.high, original.area.high * ratio)
  }

  for i, figure in resized.figures {
    original = puzzle.figures[i]
    expect is_same_place(figure.origin, original.origin * ratio)
    expect (figure.scale / original.scale - ratio).abs() < 1e-9
    expect Figure {
      ..figure,
      origin: original.origin,
      scale: original.scale,
      cord_width: original.cord_width,
    } == original

    check_legible(figure)
    if figure.cord_width != original.cord_width {
      expect ratio < 1.0 and figure.cord_width < original.cord_width
      expect Figure { ..figure, cord_width: figure.cord_width + 1.0 }.narrowest_gap() is some(gap)
        and gap < 0.3
    }
  }
}

// A page's height is rounded by up to 0.05 mm, which moves what's centered on it by half of that.
fn is_same_place(a: Point, b: Point) -> Bool { geometry.distance(a, b) <= 0.025 }

// These sizes are in millimeters.
fn check_legible(figure: Figure) {
  expect not figure.has_solid_crossing()
  expect figure.cord_width * figure.scale >= 0.5
  if figure.narrowest_gap() is some(gap) { expect gap >= 0.3 }
  check_in_gray(figure)
}

// On a gray photocopy, none of the strands' inks looks like another, or like a blank strand.
pub fn check_in_gray(figure: Figure) {
  inks = Set.of(figure.strands.map(strand => strand.color) + ["#ffffff"]).keys()
  grays = inks.map(ink => lightness(ink)).sorted()
  for i in 1..grays.size { expect grays[i] - grays[i - 1] >= 50.0 }
}

// How light a color such as "#f0604d" comes out on a gray photocopy, from 0 to 255.
fn lightness(color: Str) -> F64 {
  rgb = color.trim_prefix("#").parse_digits(16) else panic("a bad color")
  0.30 * F64(rgb >> 16) + 0.59 * F64((rgb >> 8) & 255) + 0.11 * F64(rgb & 255)
}
