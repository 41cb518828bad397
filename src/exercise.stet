// A loop with its start. One can't be made unless forced steps from that start give its answer.
import ./answer { Loop }
import ./coloring { Color, strand_colors }
import ./forcing {
  Colors, Crossing, Step, are_forced, can_go_on, crossings_of, filled_in, has_clash, is_full,
  is_part_of, reached,
}

pub type Exercise {
  pub readonly solved: Loop,
  pub readonly crossings: List<Crossing>,
  pub readonly start: Colors,
}
  claim @crossings == crossings_of(@solved.picture.diagram)
  claim is_sound(@crossings, @start, key_colors(@solved))

// Wherever a pupil's forced steps have got to, they can go on, or else they've reached the key's
// coloring on a knot, or a clash on a tangle. On a knot they never leave the key, or meet a clash.
pub proof fn no_pupil_is_misled(posed: Exercise, steps: [Step]) {
  require are_forced(posed.crossings, posed.start, steps)
  claim is_on_course(posed.crossings, reached(posed.start, steps), key_colors(posed.solved))
}

spec fn is_on_course(crossings: [Crossing], colors: [Color?], key: Colors?) -> Bool {
  finished = key else return can_go_on(crossings, colors) or has_clash(crossings, colors)
  is_part_of(colors, finished)
    and not has_clash(crossings, colors)
    and (can_go_on(crossings, colors) or is_full(colors))
}

// A bad start could only come from a bug, so it stops the program before anything is saved.
pub fn Exercise.new(take solved: Loop, take start: Colors) -> Exercise {
  crossings = crossings_of(solved.picture.diagram)
  if not is_sound(crossings, start, key_colors(solved)) { panic("a start failed its check") }
  Exercise { solved, crossings, start }
}

// The color that the key gives each of a knot's strands. It's none for a tangle.
pub fn key_colors(solved: Loop) -> Colors? {
  :knotted(_, coloring) = solved.answer else return none
  strand_colors(solved.picture.diagram, coloring)
}

fn is_sound(crossings: [Crossing], start: [Color?], key: Colors?) -> Bool {
  // It tries one order of steps, which settles them all.
  claim every steps: List<Step> {
    if result and are_forced(crossings, start, steps) {
      is_on_course(crossings, reached(start, steps), key)
    }
  } by {
    forcing.orders_agree(crossings, start, forcing.forced_steps(crossings, start), steps)
  }

  end = filled_in(crossings, start)
  clashes = crossings.any(crossing => crossing.clashes(end))
  Color.all.count(color => start.has(color)) >= 2
    and crossings.all(crossing => crossing.strands().any(strand => start[strand] is none))
    and not end.has(none)
    and if key is some(colors) { end == colors and not clashes } else { clashes }
}
