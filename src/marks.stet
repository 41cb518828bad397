// The things that go on a page: words, lines, boxes, rings and figures. They're in the page's
// units.
import markup
import ./figures { Placement, Shape }
import ./geometry { Point }
import ./inks

// A figure isn't drawn until its page is, since the thickness of its cords depends on how large the
// page is printed.
pub type Mark =
  | drawn(Html)
  | figure(Placement, List<Shape>)
  | lowered(F64, List<Mark>)  // these marks, this far down the page

// Fails if a figure's gaps would be too narrow to see, when each of the page's units is printed
// this many millimeters long.
pub fn svg(marks: [Mark], millimeters_per_unit: F64) -> Html {
  Html.join(marks.map(mark => match mark {
    :drawn(html) => html
    :figure(placement, shapes) => figures.svg(placement, shapes, millimeters_per_unit)
    :lowered(y, group) =>
      "<g transform='translate(0 {number(y)})'>\n{svg(group, millimeters_per_unit)}</g>\n"
  }))
}

pub fn text(x: F64, y: F64, size: Int, words: Str) -> Mark { :drawn(line_of(x, y, size, words)) }

pub fn centered_text(x: F64, y: F64, size: Int, words: Str) -> Mark {
  :drawn(centered(line_of(x, y, size, words)))
}

pub fn heading(x: F64, y: F64, size: Int, words: Str) -> Mark {
  :drawn(bold(line_of(x, y, size, words)))
}

pub fn centered_heading(x: F64, y: F64, size: Int, words: Str) -> Mark {
  :drawn(centered(bold(line_of(x, y, size, words))))
}

// One capital letter, with its middle at `center`.
pub fn capital(center: Point, size: F64, letter: Char) -> Mark {
  (x, y) = (number(center.x), number(center.y + 0.33 * size))
  :drawn(centered("<text x='{x}' y='{y}' font-size='{number(size)}'>{letter}</text>\n"))
}

// A line that runs from the left margin.
pub fn rule(y: F64, length: F64) -> Mark {
  :drawn("<line x2='{number(length)}' y1='{number(y)}' y2='{number(y)}' stroke='{inks.rule}'/>\n")
}

pub fn checkbox(x: F64, y: F64, label: Str) -> Mark {
  box: Html = "<rect x='{number(x)}' y='{number(y - 10.0)}' width='11' height='11' rx='2' fill='none' stroke='{inks.dark}'/>"
  :drawn(Html.join([box, line_of(x + 16.0, y, 13, label)]))
}

// All of its ink is within the radius.
pub fn ring(center: Point, radius: F64) -> Mark {
  :drawn(
    "<circle cx='{number(center.x)}' cy='{number(center.y)}' r='{number(radius - 1.0)}' fill='none' stroke='{inks.ring}' stroke-width='2'/>\n"
  )
}

fn line_of(x: F64, y: F64, size: Int, words: Str) -> Html {
  "<text x='{number(x)}' y='{number(y)}' font-size='{size}'>{words}</text>\n"
}

fn bold(words: Html) -> Html { "<g font-weight='bold'>{words}</g>" }

fn centered(words: Html) -> Html { "<g text-anchor='middle'>{words}</g>" }

fn number(value: F64) -> Text { value.to_fixed(1) }
