import markup

fn section_of(title: Str, row_count: Size) -> Section {
  Section { title, rows: List.filled(row_count, List<Mark>()) }
}

// There are no figures here, so the size of print doesn't matter.
fn printed(sections: [Section]) -> List<Html> {
  paginate(sections).map(page => marks.svg(page, 0.25))
}

test "a long section runs on to the next page, under its title again" {
  [first, second] =
    printed([section_of("One", 1), section_of("Two", 6)]) else panic("expected two pages")
  expect first.text().contains(">One<") and first.text().contains(">Two<")
  expect second.text().contains(">Two (continued)<")
  expect [first, second].map(page => Int(page.text().count("translate"))) == [4, 3]
}

test "a title is never left alone at the foot of a page" {
  [first, second] =
    printed([section_of("One", 4), section_of("Two", 1)]) else panic("expected two pages")
  expect not first.text().contains("Two") and second.text().contains(">Two<")
}
