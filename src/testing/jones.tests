// The Jones polynomial, worked out the slow way from its definition. It tells the tests which knot
// a diagram is, using none of the program's moves, faces or colorings.
import ../diagram { Pass }

// The coefficient of each power, with no zeros.
pub type Polynomial = Map<Int, Int>

// The polynomial with these coefficients, from the lowest power up.
pub fn polynomial(lowest_power: Int, coefficients: [Int]) -> Polynomial {
  var terms = Map<Int, Int>()
  for i, coefficient in coefficients {
    if coefficient != 0 { terms[lowest_power + i] = coefficient }
  }

  terms
}

// From the standard knot tables, for one of each knot's two mirror images.
fn published() -> List<(Text, Polynomial)> {
  [
    ("plain circle", polynomial(0, [1])),
    ("trefoil", polynomial(1, [1, 0, 1, -1])),
    ("granny knot", polynomial(2, [1, 0, 2, -2, 1, -2, 1])),
    ("square knot", polynomial(-3, [-1, 1, -1, 3, -1, 1, -1])),
    ("stevedore knot", polynomial(-4, [1, -1, 1, -2, 2, -1, 1])),
  ]
}

// What the tables call a loop or its mirror image, whose polynomial has the opposite powers.
pub fn knot_name(passes: [Pass]) -> Text? {
  found = jones(passes)
  mirrored = Map.of_pairs(found.map((power, coefficient) => (-power, coefficient)))
  published().first_where(((_, known)) => known == found or known == mirrored)?.0
}

// Kauffman's sum over both ways of cutting each crossing open.
pub fn jones(passes: [Pass]) -> Polynomial {
  if passes.is_empty() { return polynomial(0, [1]) }

  var crossings = List<(Int, Int, Int)>()  // where it's passed over and under, and its sign
  for over, pass in passes {
    if not pass.is_over { continue }
    under = passes.find_where(p => p.crossing == pass.crossing and not p.is_over)
      else panic("a crossing has no underpass")
    crossings.push((over, under, if pass.other_heads_left { 1 } else { -1 }))
  }

  size = passes.size
  writhe = crossings.sum(crossing => crossing.2)
  var sum = Map<Int, Int>()
  for state in 0..(1 << crossings.size) {
    // Edge i ends at pass i here. Joined edges get the same label.
    var labels = List.filled_by(size, i => Int(i)), power = -3 * writhe
    for i, (over, under, sign) in crossings {
      cut = if ((state >> i) & 1) == 1 { 1 } else { -1 }
      power += cut
      (over_out, under_out) = ((over + 1) % size, (under + 1) % size)
      join(edit labels, over, if cut == sign { under_out } else { under })
      join(edit labels, over_out, if cut == sign { under } else { under_out })
    }

    // Each circle after the first multiplies the term by -A^2 - A^-2.
    extra = Set.of(labels).size - 1
    var coefficient = if (extra + writhe) % 2 == 0 { 1 } else { -1 }
    for k in 0..=extra {
      sum.get_or_insert(power + 2 * extra - 4 * k, 0) += coefficient
      coefficient = coefficient * (extra - k) / (k + 1)
    }
  }

  var in_t = Map<Int, Int>()
  for power, coefficient in sum {
    if coefficient != 0 { in_t[-power / 4] = coefficient }
  }

  in_t
}

fn join(edit labels: List<Int>, a: Int, b: Int) {
  (from, to) = (labels[a], labels[b])
  for edit label in labels {
    if label == from { label = to }
  }
}
