fn section_of(title: Str, row_count: Size) -> Section {
  Section { title, rows: List.filled(row_count, List<Html>()) }
}

test "a long section runs on to the next page, under its title again" {
  [first, second] = paginate([section_of("One", 1), section_of("Two", 6)])
      .map(page => Html.join(page))
    else panic("expected two pages")
  expect first.text().contains(">One<") and first.text().contains(">Two<")
  expect second.text().contains(">Two (continued)<")
  expect [first, second].map(page => Int(page.text().count("translate"))) == [4, 3]
}

test "a title is never left alone at the foot of a page" {
  [first, second] = paginate([section_of("One", 4), section_of("Two", 1)])
      .map(page => Html.join(page))
    else panic("expected two pages")
  expect not first.text().contains("Two") and second.text().contains(">Two<")
}
