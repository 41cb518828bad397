import ./sheet { read_sheet }

test "on a page of any size, each loop has its own number and boxes under it, and no hint" {
  set_time_limit(120s)
  pictures = puzzle.make(Recipe { seed: 1, loops: 12, crossings: 7 }).loops.map(it => it.picture)
  for loops in 2..=12 {
    printed = read_sheet(page(Recipe { seed: 1, loops, crossings: 7 }, pictures[..loops]))
    printed.check_layout()
    expect printed.figures.size == loops

    for i, figure in printed.figures {
      expect figure.strands[0].points
        == pictures[i].strands()[0].points.map(it => it.map(F64.round))
      expect figure.marked.is_empty() and figure.patch.is_empty()
      expect figure.letters.is_empty() and figure.rings.is_empty()
      expect printed.words_under(figure) == ["{i + 1}.", "[ ]", "knot", "[ ]", "just a tangle"]
    }

    // The only other words are the title, the two lines below it and the footer.
    expect printed.labels.size == 5 * loops + 4
  }
}
