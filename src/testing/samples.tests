// Loops that several tests use. The codes are for `Diagram.from_code`.
import ../picture { Picture }
import ../puzzle { Recipe }

pub const trefoil = "A< b> C< a> B< c>"

// A trefoil's curve with one crossing switched, so that it's a plain loop.
pub const false_trefoil = "A< B> C< a> b< c>"

pub fn pictures_for(recipe: Recipe) -> List<Picture> {
  puzzle.make(recipe).loops.map(it => it.picture)
}
