// The proof that the order of forced steps doesn't matter. If one order colors every strand, none
// gets stuck. If one does so with no clash, every order gives the same colors. The rule is stated
// again here, in the lesson's words, so that a slip in the code can't change it.
part of forcing

spec fn color_of(colors: [Color?], strand: Int) -> Color? {
  if 0 <= strand < colors.size { colors[strand] } else { none }
}

// A fully colored crossing with exactly two colors.
spec fn is_clash(crossing: Crossing, colors: [Color?]) -> Bool {
  a = color_of(colors, crossing.over) else return false
  b = color_of(colors, crossing.under_in) else return false
  c = color_of(colors, crossing.under_out) else return false
  (a == b or b == c or a == c) and not (a == b and b == c)
}

pub spec fn has_clash(crossings: [Crossing], colors: [Color?]) -> Bool {
  any crossing in crossings { is_clash(crossing, colors) }
}

// Another strand has to be there to force it, as one is on any loop with two crossings or more.
spec fn is_only_blank(crossing: Crossing, colors: [Color?], strand: Int) -> Bool {
  (strand == crossing.over or strand == crossing.under_in or strand == crossing.under_out)
    and (crossing.over != crossing.under_in or crossing.over != crossing.under_out)
    and (color_of(colors, crossing.over) is none) == (strand == crossing.over)
    and (color_of(colors, crossing.under_in) is none) == (strand == crossing.under_in)
    and (color_of(colors, crossing.under_out) is none) == (strand == crossing.under_out)
}

spec fn painted(colors: [Color?], step: Step) -> [Color?] {
  if step.strand < colors.size { colors.with_item_at(step.strand, step.color) } else { colors }
}

spec fn is_forced_at(crossing: Crossing, colors: [Color?], step: Step) -> Bool {
  step.strand < colors.size
    and is_only_blank(crossing, colors, step.strand)
    and not is_clash(crossing, painted(colors, step))
}

pub spec fn can_go_on(crossings: [Crossing], colors: [Color?]) -> Bool {
  any crossing in crossings {
    any strand in 0..colors.size { is_only_blank(crossing, colors, strand) }
  }
}

pub spec fn reached(start: [Color?], steps: [Step]) -> [Color?] {
  claim result.size == start.size

  last = steps.last() else return start
  painted(reached(start, steps[..steps.size - 1]), last)
}

pub spec fn are_forced(crossings: [Crossing], start: [Color?], steps: [Step]) -> Bool {
  last = steps.last() else return true
  earlier = steps[..steps.size - 1]
  are_forced(crossings, start, earlier)
    and any crossing in crossings { is_forced_at(crossing, reached(start, earlier), last) }
}

pub spec fn is_full(colors: [Color?]) -> Bool {
  every i in 0..colors.size { colors[i] is not none }
}

pub spec fn is_part_of(some_colors: [Color?], whole: [Color?]) -> Bool {
  some_colors.size == whole.size
    and every i in 0..whole.size { some_colors[i] is none or some_colors[i] == whole[i] }
}

proof fn start_is_kept(crossings: [Crossing], start: [Color?], steps: [Step]) {
  require are_forced(crossings, start, steps)
  claim is_part_of(start, reached(start, steps))
  decreases steps.size

  if steps.size > 0 { start_is_kept(crossings, start, steps[..steps.size - 1]) }
}

// A forced color is the only one that doesn't clash, so a finished coloring has it too.
proof fn stays_within(crossings: [Crossing], start: [Color?], steps: [Step], finished: [Color?]) {
  require are_forced(crossings, start, steps), is_part_of(start, finished)
  require is_full(finished), not has_clash(crossings, finished)
  claim is_part_of(reached(start, steps), finished)
  decreases steps.size

  if steps.size > 0 {
    stays_within(crossings, start, steps[..steps.size - 1], finished)
  }
}

// Someone who can't go on has colored every strand that any steps reach. Otherwise the first one
// that they lacked would be forced for them too.
proof fn misses_nothing(crossings: [Crossing], start: [Color?], steps: [Step], stuck: [Color?]) {
  require are_forced(crossings, start, steps), is_part_of(start, stuck)
  require not can_go_on(crossings, stuck)
  claim every i in 0..start.size { reached(start, steps)[i] is none or stuck[i] is not none }
  decreases steps.size

  if steps.size > 0 {
    misses_nothing(crossings, start, steps[..steps.size - 1], stuck)
  }
}

// What follows for any steps, if some others are known to color every strand.
pub proof fn orders_agree(crossings: [Crossing], start: [Color?], known: [Step], steps: [Step]) {
  require are_forced(crossings, start, known), are_forced(crossings, start, steps)
  require is_full(reached(start, known))
  claim is_full(reached(start, steps)) or can_go_on(crossings, reached(start, steps))
  claim if has_clash(crossings, reached(start, known)) {
    has_clash(crossings, reached(start, steps)) or not is_full(reached(start, steps))
  } else {
    is_part_of(reached(start, steps), reached(start, known))
      and not has_clash(crossings, reached(start, steps))
  }

  (end, colors) = (reached(start, known), reached(start, steps))
  start_is_kept(crossings, start, known)
  start_is_kept(crossings, start, steps)
  if not can_go_on(crossings, colors) { misses_nothing(crossings, start, known, colors) }
  if not has_clash(crossings, end) { stays_within(crossings, start, steps, end) }

  // If these steps had finished with no clash, the known ones would have too.
  if is_full(colors) and not has_clash(crossings, colors) {
    stays_within(crossings, start, known, colors)
  }
}
