// The coloring pages, which pupils get.
import ./cards { Card }
import ./forcing { Colors }
import ./picture { Picture }
import ./puzzle { Recipe }

const intro: List<Str> = [
  "Where a crossing has just one blank strand, color that strand so the crossing shows one color or all three.",
  "If you color every strand with no clash, it's a knot. A clash proves nothing: try untangling that loop.",
]

// This is given the pictures and their starts alone, so that it can't give an answer away.
pub fn pages(recipe: Recipe, loops: [(Picture, Colors)]) -> List<Text> {
  posed = loops.map(((picture, start)) => Card {
    picture,
    colors: start,
    lines: cards.start_lines(start),
  })

  cards.pages("Color the loops", intro, recipe, posed)
}
