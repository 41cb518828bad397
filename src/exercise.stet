// A loop with its start. One can't be made unless forced steps from that start give its answer.
import ./answer { Loop }
import ./coloring { Color, color_after }
import ./forcing { Colors, Crossing, crossings_of, filled_in }

pub type Exercise {
  pub readonly solved: Loop,
  pub readonly crossings: List<Crossing>,
  pub readonly start: Colors,
}

// A bad start could only come from a bug, so it stops the program before anything is saved.
pub fn Exercise.new(take solved: Loop, take start: Colors) -> Exercise {
  crossings = crossings_of(solved.picture.diagram)
  if not is_sound(crossings, start, key_colors(solved)) { panic("a start failed its check") }
  Exercise { solved, crossings, start }
}

// The color that the key gives each of a knot's strands. It's none for a tangle.
pub fn key_colors(solved: Loop) -> Colors? {
  :knotted(_, coloring) = solved.answer else return none
  underpasses = solved.picture.diagram.passes.filter(pass => not pass.is_over)
  underpasses.map(pass => some(color_after(coloring, pass)))
}

fn is_sound(crossings: [Crossing], start: [Color?], key: Colors?) -> Bool {
  end = filled_in(crossings, start)
  has_clash = crossings.any(crossing => crossing.clashes(end))
  Color.all.count(color => start.has(color)) >= 2
    and crossings.all(crossing => crossing.strands().any(strand => start[strand] is none))
    and not end.has(none)
    and if key is some(colors) { end == colors and not has_clash } else { has_clash }
}
