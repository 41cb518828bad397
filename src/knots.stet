// The simple knots that a knotted loop starts from. Each can be three-colored.
import ./diagram { Diagram }

pub table Knot | title: Str       | code: Str {
  trefoil      | "trefoil"        | "A< b> C< a> B< c>"
  granny       | "granny knot"    | "A< b> C< a> B< c> D< e> F< d> E< f>"
  square       | "square knot"    | "A< b> C< a> B< c> D> e< F> d< E> f<"
  stevedore    | "stevedore knot" | "A< b< C> a> D< e> F< c< B> f> E< d>"
}

pub fn Knot.diagram(self) -> Diagram { Diagram.from_code(@code) }
