// The proof that no legal move destroys a coloring. A plain circle has none, so a loop that can be
// colored can't be untangled. This ties the two checks together: if either let a wrong move or a
// wrong coloring through, it would very likely be false. No legal move adds a crossing, so this
// says nothing of the twists and overlaps that a scramble adds.
part of moves

spec fn is_colorable(diagram: Diagram) -> Bool {
  any coloring: Coloring { is_witness(diagram.passes, coloring) }
}

// The colors at a pass's crossing. Every crossing that matters is in the list.
spec fn colors_at(coloring: [CrossingColors], pass: Pass) -> CrossingColors {
  coloring.get(pass.crossing) else CrossingColors { over: :blue, under_in: :blue, under_out: :blue }
}

spec fn entering(coloring: [CrossingColors], pass: Pass) -> Color {
  if pass.is_over { colors_at(coloring, pass).over } else { colors_at(coloring, pass).under_in }
}

spec fn leaving(coloring: [CrossingColors], pass: Pass) -> Color {
  if pass.is_over { colors_at(coloring, pass).over } else { colors_at(coloring, pass).under_out }
}

spec fn is_steady(coloring: [CrossingColors], pass: Pass) -> Bool {
  entering(coloring, pass) == leaving(coloring, pass)
}

// Whether a cord that starts in one color gets through these passes, and ends in another.
spec fn leads(coloring: [CrossingColors], from: Color, passes: [Pass], to: Color) -> Bool {
  if passes.size == 0 { return from == to }
  entering(coloring, passes[0]) == from
    and leaving(coloring, passes[passes.size - 1]) == to
    and every i in 1..passes.size {
      leaving(coloring, passes[i - 1]) == entering(coloring, passes[i])
    }
}

spec fn following(size: Int, at: Int) -> Int {
  if at + 1 == size { 0 } else { at + 1 }
}

spec fn is_ring(passes: [Pass], coloring: [CrossingColors]) -> Bool {
  every at in 0..passes.size {
    leaving(coloring, passes[at]) == entering(coloring, passes[following(passes.size, at)])
  }
}

spec fn keeps_the_rule(passes: [Pass], coloring: [CrossingColors]) -> Bool {
  every pass in passes {
    pass.crossing < coloring.size and colors_at(coloring, pass).is_one_or_all_three()
  }
}

spec fn changes_color(passes: [Pass], coloring: [CrossingColors]) -> Bool {
  any pass in passes { not is_steady(coloring, pass) }
}

spec fn is_witness(passes: [Pass], coloring: [CrossingColors]) -> Bool {
  keeps_the_rule(passes, coloring) and is_ring(passes, coloring) and changes_color(passes, coloring)
}

proof fn witnessed(diagram: Diagram, coloring: Coloring) {
  require is_witness(diagram.passes, coloring)
  claim is_colorable(diagram)
}

proof fn shown_is_colorable(diagram: Diagram, coloring: Coloring) {
  claim if shows_knotted(diagram, coloring) { is_colorable(diagram) }
}

spec fn without(passes: [Pass], a: Int, b: Int) -> [Pass] {
  passes.filter(pass => pass.crossing != a and pass.crossing != b)
}

// Passes at which the color doesn't change can be left out.
proof fn still_leads(coloring: Coloring, from: Color, passes: [Pass], to: Color, a: Size, b: Size) {
  require leads(coloring, from, passes, to)
  require every pass in passes {
    if pass.crossing == a or pass.crossing == b { is_steady(coloring, pass) }
  }

  claim leads(coloring, from, without(passes, a, b), to)
  decreases passes.size

  if passes.last() is some(last) {
    rest = passes[..passes.size - 1]
    still_leads(coloring, from, rest, entering(coloring, last), a, b)
  }
}

proof fn still_ring(passes: [Pass], coloring: Coloring, a: Size, b: Size) {
  require passes.size > 0, is_ring(passes, coloring)
  require every pass in passes {
    if pass.crossing == a or pass.crossing == b { is_steady(coloring, pass) }
  }

  claim is_ring(without(passes, a, b), coloring)

  color = entering(coloring, passes[0])
  still_leads(coloring, color, passes, color, a, b)
}

// A cord that never changes color has one color.
proof fn one_color(passes: [Pass], coloring: Coloring, at: Int) {
  require 0 <= at < passes.size, is_ring(passes, coloring)
  require every pass in passes { is_steady(coloring, pass) }
  claim entering(coloring, passes[at]) == entering(coloring, passes[0])
  decreases at

  if at > 0 { one_color(passes, coloring, at - 1) }
}

// A curl's crossing has one color.
proof fn untwisting_keeps_colors(before: Diagram, after: Diagram, edge: Size, coloring: Coloring) {
  require edge < before.passes.size, is_curl(before, edge), is_witness(before.passes, coloring)
  require after.passes
    == without(before.passes, before.passes[edge].crossing, before.passes[edge].crossing)
  claim is_colorable(after)

  first = before.passes[edge]

  // The cord on top is also one of the two underneath, so the third has its color too.
  prove coloring[first.crossing].under_in == coloring[first.crossing].under_out
  still_ring(before.passes, coloring, first.crossing, first.crossing)
  witnessed(after, coloring)
}

// The cord underneath has the same color before and after an overlap, so it can keep that color all
// the way through.
proof fn pulling_keeps_colors(
  before: Diagram,
  after: Diagram,
  top: Size,
  bottom: Size,
  coloring: Coloring,
) {
  require top < before.passes.size, bottom < before.passes.size, is_overlap(before, top, bottom)
  require is_witness(before.passes, coloring)
  require after.passes == without(before.passes, ends(before, top).0, ends(before, top).1)
  claim is_colorable(after)

  passes = before.passes
  (first, second) = (passes[bottom], passes[before.next(bottom)])
  over = coloring[first.crossing].over
  under = coloring[first.crossing].under_in
  prove leaving(coloring, passes[top]) == entering(coloring, passes[before.next(top)])
  prove leaving(coloring, first) == entering(coloring, second)

  through = CrossingColors { over, under_in: under, under_out: under }
  flat = coloring.with_item_at(first.crossing, through).with_item_at(second.crossing, through)
  (a, b) = ends(before, top)
  prove every i in 0..passes.size {
    (i == before.next(bottom) or entering(flat, passes[i]) == entering(coloring, passes[i]))
      and (i == bottom or leaving(flat, passes[i]) == leaving(coloring, passes[i]))
  }

  still_ring(passes, flat, a, b)
  prove keeps_the_rule(after.passes, flat)

  // If what's left had one color, the two cords would share it, and so would the whole loop before.
  if not changes_color(after.passes, flat) {
    one_color(passes, flat, top)
    prove over == under
    prove not changes_color(passes, coloring)
  }

  // So the flattened coloring serves for what's left.
  witnessed(after, flat)
}

// Where the pass that's at this place after a slide was before it.
spec fn source(size: Int, top: Int, middle: Int, bottom: Int, at: Int) -> Int {
  if at == top or at == middle or at == bottom { return following(size, at) }
  if at == following(size, top) { return top }
  if at == following(size, middle) { return middle }
  if at == following(size, bottom) { bottom } else { at }
}

spec fn is_slid(before: [Pass], after: [Pass], top: Int, middle: Int, bottom: Int) -> Bool {
  after.size == before.size and every at in 0..before.size {
    after[at] == before[source(before.size, top, middle, bottom, at)]
  }
}

// The three cords enter and leave the triangle in the same colors as before. The middle one now
// crosses the bottom one on the other side of the top one, and so in its other color.
proof fn sliding_keeps_colors(
  before: Diagram,
  after: Diagram,
  top: Size,
  middle: Size,
  bottom: Size,
  coloring: Coloring,
) {
  require has_pattern(before, :slide(top, middle, bottom)), is_witness(before.passes, coloring)
  require is_slid(before.passes, after.passes, top, middle, bottom)
  claim is_colorable(after)

  (passes, slid) = (before.passes, after.passes)
  (top_end, middle_end, bottom_end) = (before.next(top), before.next(middle), before.next(bottom))
  (first, second) = (passes[bottom], passes[bottom_end])
  (high, low) = if passes[middle].is_over {
    (passes[middle], passes[middle_end])
  } else {
    (passes[middle_end], passes[middle])
  }

  prove first.crossing != second.crossing
  prove low.crossing != first.crossing and low.crossing != second.crossing
  prove leaving(coloring, passes[top]) == entering(coloring, passes[top_end])
  prove leaving(coloring, passes[middle]) == entering(coloring, passes[middle_end])
  prove leaving(coloring, first) == entering(coloring, second)

  top_color = entering(coloring, passes[top])
  middle_color = third(top_color, entering(coloring, high))
  (first_over, second_over) = if first.crossing == high.crossing {
    (middle_color, top_color)
  } else {
    (top_color, middle_color)
  }

  (under_in, under_out) = (entering(coloring, first), leaving(coloring, second))
  between = third(second_over, under_in)
  now_first = CrossingColors { over: second_over, under_in, under_out: between }
  now_second = CrossingColors { over: first_over, under_in: between, under_out }
  prove colors_at(coloring, first).is_one_or_all_three()
    and colors_at(coloring, second).is_one_or_all_three()
    and colors_at(coloring, low).is_one_or_all_three()
  prove now_first.is_one_or_all_three()
  prove now_second.is_one_or_all_three()

  recolored =
    coloring.with_item_at(second.crossing, now_first).with_item_at(first.crossing, now_second)
  prove every i in 0..passes.size {
    if i != top
        and i != top_end
        and i != middle
        and i != middle_end
        and i != bottom
        and i != bottom_end {
      slid[i] == passes[i] and colors_at(recolored, slid[i]) == colors_at(coloring, passes[i])
    }
  }

  prove slid[top] == passes[top_end] and slid[top_end] == passes[top]
  prove slid[middle] == passes[middle_end] and slid[middle_end] == passes[middle]
  prove slid[bottom] == second and slid[bottom_end] == first
  prove every i in 0..passes.size {
    i == top_end
      or i == middle_end
      or i == bottom_end
      or entering(recolored, slid[i]) == entering(coloring, passes[i])
  }

  prove every i in 0..passes.size {
    i == top
      or i == middle
      or i == bottom
      or leaving(recolored, slid[i]) == leaving(coloring, passes[i])
  }

  prove leaving(recolored, slid[top]) == entering(recolored, slid[top_end])
  prove leaving(recolored, slid[middle]) == entering(recolored, slid[middle_end])
  prove leaving(recolored, slid[bottom]) == entering(recolored, slid[bottom_end])
  prove is_ring(slid, recolored)
  prove keeps_the_rule(slid, recolored)

  if not changes_color(slid, recolored) {
    prove is_steady(recolored, first) and is_steady(recolored, second) and is_steady(recolored, low)
    prove is_steady(coloring, first) and is_steady(coloring, second) and is_steady(coloring, low)
    prove not changes_color(passes, coloring)
  }

  witnessed(after, recolored)
}

spec fn is_result(before: Diagram, move: Move, after: Diagram) -> Bool {
  match move {
    :untwist(edge) | :pull_apart(edge, _) =>
      after.passes == without(before.passes, ends(before, edge).0, ends(before, edge).1)
    :slide(top, middle, bottom) => is_slid(before.passes, after.passes, top, middle, bottom)
  }
}

proof fn moving_keeps_colors(before: Diagram, move: Move, after: Diagram) {
  require has_pattern(before, move), is_result(before, move, after)
  claim if is_colorable(before) { is_colorable(after) }

  prove every coloring: Coloring {
    if is_witness(before.passes, coloring) { is_colorable(after) }
  } by {
    match move {
      :untwist(edge) => untwisting_keeps_colors(before, after, edge, coloring)
      :pull_apart(top, bottom) => pulling_keeps_colors(before, after, top, bottom, coloring)
      :slide(top, middle, bottom) =>
        sliding_keeps_colors(before, after, top, middle, bottom, coloring)
    }
  }
}
