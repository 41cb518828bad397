// Finds a spot for each strand's letter: right beside that strand, and plainly farther from the
// others.
import vectors { vec2 }
import ./figures { Placement }
import ./geometry { Circle, Point, Polyline, bounding_square, distance }
import ./marks { Mark }
import ./picture { Picture, cord_width }

// In the page's units, this is just over 7 points. A roomy picture gets larger type.
const least_type_size = 10.2

// The widest capital fits in a circle of this radius, for each unit of its type's size.
const radius_per_size = 0.6

// How many times as far as its own strand any other has to be from a letter's center, and how many
// are so plain that more wouldn't help.
const least_plainness = 1.2
const ample_plainness = 3.0

// A letter has no spot where it plainly names its strand. No recipe is known to end this way.
pub data NoRoom {}

pub fn name(strand: Size) -> Char { Char(u8('A' + strand)) }

// Prints the letters for a figure that has this placement.
pub fn printed(placement: Placement, letters: [Circle]) -> List<Mark> {
  List.filled_by(letters.size, strand => {
    spot = placement.on_page(letters[strand].center)
    marks.capital(spot, letters[strand].radius * placement.scale / radius_per_size, name(strand))
  })
}

// Returns the circle that each strand's letter fills, in the picture's units. On the page, they all
// stay within a square of this `side` around the picture's center.
pub fn place(picture: Picture, scale: F64, side: F64) -> List<Circle> {
  radius = radius_per_size * max(least_type_size / scale, 1.1 * cord_width)
  center = bounding_square(picture.points()).center
  strands = picture.strands().map(strand => Polyline(strand))
  var taken = List.filled_by(picture.diagram.crossing_count(), number => picture.gap_at(number))
  var letters = List.filled(strands.size, Circle { center, radius })

  // Short strands have the fewest spots, so they choose first.
  for strand in strands.sorted_indexes((a, b) => a.length() < b.length()) {
    free = spots_beside(strands[strand], radius).filter(spot => {
      (spot - center).max_abs_component() + radius <= side / scale / 2.0
        and taken.all(circle => circle.distance_to(spot) >= radius)
    })

    rated = free.map(spot => (spot, room_from_others(spot, strands, strand) / radius))
    (spot, plainness) = rated.max_by(it => min(it.1, ample_plainness)) else fail NoRoom {}
    if plainness < least_plainness { fail NoRoom {} }

    letters[strand].center = spot
    taken.push(letters[strand])
  }

  letters
}

// Where a circle would just touch a strand on either side, from the strand's middle outward.
fn spots_beside(strand: Polyline, radius: F64) -> List<Point> {
  var spots = List<Point>(), way = 0.0
  middle = strand.length() / 2.0
  while way + cord_width / 4.0 < middle {
    for place in [middle - way, middle + way] {
      along = strand.point_at(place + cord_width / 5.0) - strand.point_at(place - cord_width / 5.0)
      aside = vec2(-along.y, along.x).normalize_or_zero() * (cord_width / 2.0 + radius)
      spots.extend([strand.point_at(place) + aside, strand.point_at(place) - aside])
    }

    way += cord_width / 5.0
  }

  // A tight bend comes back toward a spot on its inside.
  spots.filter(spot => room_from(spot, strand) >= 0.95 * radius)
}

// The blank paper between a point and a strand, whose own points are close together.
fn room_from(spot: Point, strand: Polyline) -> F64 {
  var least = F64.infinity()
  for point in strand.points { least = min(least, distance(spot, point)) }
  least - cord_width / 2.0
}

fn room_from_others(spot: Point, strands: [Polyline], own: Size) -> F64 {
  var least = F64.infinity()
  for i, strand in strands {
    if i != own { least = min(least, room_from(spot, strand)) }
  }

  least
}
