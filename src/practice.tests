import ./geometry
import ./testing/page_reader { read_sheet }
import ./testing/samples { pictures_for }

test "loops go four to a page, with their numbers, boxes and starts, and no hint" {
  recipe = Recipe { seed: 1, loops: 5, crossings: 7 }
  pictures = pictures_for(recipe)
  start: Colors = [:blue, none, none, :red, none, :yellow, none]
  sheets = pages(recipe, pictures.map(picture => (picture, start))).map(svg => read_sheet(svg))
  expect sheets.map(it => Int(it.figures.size)) == [4, 1]

  for page, printed in sheets {
    printed.check_layout()
    for i, figure in printed.figures {
      number = 4 * page + i + 1
      expect figure.strands.map(it => it.points)
        == pictures[number - 1].strands().map(strand => strand.map(it => it.map(F64.round)))
      expect figure.strands.map(it => it.color).join(" ")
        == "#1b3f9e #ffffff #ffffff #f0604d #ffffff #f0d500 #ffffff"

      // It fills nearly half of the page's width, or is as tall as that.
      inked = geometry.bounding_square(figure.strands.flat_map(it => it.points)).side
      expect (inked + figure.cord_width) * figure.scale > 0.47 * printed.size.x
      expect printed.block_under(figure).join(" ")
        == "{number}. [ ] knot [ ] just a tangle Start: A blue, D red, F yellow."
    }

    // The only other words are the title, the two lines below it and the footer.
    expect printed.labels.size == 6 * printed.figures.size + 4
  }
}

test "a start of any length fits under its loop" {
  recipe = Recipe { seed: 1, loops: 4, crossings: 20 }
  start: Colors = List.filled(20, :yellow)
  read_sheet(pages(recipe, pictures_for(recipe).map(picture => (picture, start)))[0]).check_layout()
}
