import ./diagram { Diagram }
import ./testing/samples { trefoil }

// Reads a letter for each strand's color, or a dot for a blank.
fn colors_in(code: Str) -> Colors {
  code.bytes.map(initial => Color.all.first_where(color => color.name[0] == initial))
}

fn is_accepted(code: Str, start: Str, key: Str?) -> Bool {
  is_sound(crossings_of(Diagram.from_code(code)), colors_in(start), key.map(it => colors_in(it)))
}

const curled_trefoil = "{trefoil} D< d>"
const granny = "{trefoil} D< e> F< d> E< f>"
const figure_eight = "A< b> C> d< B< a> D> c<"

test "a knot's start has to lead to the key's coloring, and not just to any" {
  expect is_accepted(curled_trefoil, "br..", "bryy")
  expect not is_accepted(curled_trefoil, "rb..", "bryy")
}

test "a start has to end in a clash just if the key has no coloring" {
  expect is_accepted(figure_eight, "br..", none)
  expect not is_accepted(curled_trefoil, "br..", none)
}

test "a start is refused if it has one color, fills a crossing or needs a guess" {
  expect not is_accepted(curled_trefoil, "bb..", "bbbb")
  expect not is_accepted(curled_trefoil, each("bry.", "b.yy"), "bryy")
  expect not is_accepted(granny, "br....", "bry..y")
}
