import ./testing/page_checks { check_copy }
import ./testing/page_reader { read_sheet }
import ./testing/samples { pictures_for }

test "on a page of any size, each loop has its own number and boxes under it, and no hint" {
  set_time_limit(120s)
  pictures = pictures_for(Recipe { seed: 1, loops: 12, crossings: 7 })
  for loops in 2..=12 {
    printed = read_sheet(page(Recipe { seed: 1, loops, crossings: 7 }, pictures[..loops]))
    printed.check_layout()
    expect printed.figures.size == loops

    for i, figure in printed.figures {
      expect figure.strands[0].points == pictures[i].strands()[0].map(it => it.map(F64.round))
      expect figure.marked.is_empty() and figure.patch.is_empty()
      expect figure.letters.is_empty() and figure.rings.is_empty()
      expect printed.words_under(figure) == ["{i + 1}.", "[ ]", "knot", "[ ]", "just a tangle"]
    }

    // The only other words are the title, the two lines below it and the footer.
    expect printed.labels.size == 5 * loops + 4
  }
}

test "at another width it's the same page, with gaps that can still be seen" {
  set_time_limit(120s)
  recipe = Recipe { seed: 7, loops: 12, crossings: 8 }
  pictures = pictures_for(recipe)
  expect least_width(recipe, pictures) == 120

  usual = read_sheet(page(recipe, pictures))
  for (width, height) in [(120, 157.9), (128, 168.4), (190, 250.0), (277, 364.5), (280, 368.4)] {
    resized = read_sheet(page(recipe, pictures, width))
    expect resized.size == vec2(F64(width), height)
    check_copy(usual, resized)

    // Reducing this page as it stands would make some of its gaps too narrow.
    expect resized.figures.any(figure => figure.cord_width < 40.0) == (width < 190)
  }
}

test "a crowded page is refused just where it's too small to read, and is enlarged as it stands" {
  set_time_limit(300s)
  recipe = Recipe { seed: 14, loops: 12, crossings: 20 }
  pictures = pictures_for(recipe)
  usual = read_sheet(page(recipe, pictures))
  expect usual.figures.any(figure => figure.cord_width < 40.0)

  for width in [120, 128, 143] { expect page(recipe, pictures, width) fails TooCrowded {} }
  for width in [144, 280] { check_copy(usual, read_sheet(page(recipe, pictures, width))) }
}

test "the least width works, and so does every larger one, but no smaller one" {
  set_time_limit(300s)
  (recipe, least) = each(
    (Recipe { seed: 776522, loops: 12, crossings: 12 }, 130),
    (Recipe { seed: 482800, loops: 9, crossings: 20 }, 121),
  )
  pictures = pictures_for(recipe)
  expect least_width(recipe, pictures) == least
  for width in 120..least { expect page(recipe, pictures, width) fails TooCrowded {} }
  for width in least..=280 {
    expect page(recipe, pictures, width).contains("width=\"{width}mm\"")
  }
}
