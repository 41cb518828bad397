// Small drawings of a few pieces of cord, for the lesson. They're in a picture's units, around 0.
import math { pi }
import vectors { vec2 }
import ./coloring { Color }
import ./figures { Shape }
import ./geometry { Point, distance }
import ./inks
import ./picture { cord_width }

type Cord = List<Point>

pub data BeforeAndAfter { before: List<Shape>, after: List<Shape> }

pub fn twist() -> BeforeAndAfter {
  BeforeAndAfter { before: moving_over([], curled()), after: moving_over([], hump(60.0)) }
}

pub fn overlap() -> BeforeAndAfter {
  still = [straight(vec2(220.0, 0.0))]
  BeforeAndAfter { before: moving_over(still, hump(290.0)), after: moving_over(still, hump(40.0)) }
}

pub fn slide() -> BeforeAndAfter {
  BeforeAndAfter {
    before: moving_over(crossed(), bow(-170.0)),
    after: moving_over(crossed(), bow(170.0)),
  }
}

pub fn crossing(over: Color, under_in: Color, under_out: Color) -> List<Shape> {
  strands = laid(crossed())
  colors = [under_in, under_out, over]
  List.filled_by(strands.size, i => Shape.cord(strands[i], inks.strand(colors[i])))
}

pub fn curl(color: Color) -> List<Shape> {
  laid([curled()]).map(strand => Shape.cord(strand, inks.strand(color)))
}

fn moving_over(still: [Cord], moving: Cord) -> List<Shape> {
  on_top = laid([moving])
  laid(still + [moving]).map(strand => {
    Shape.cord(strand, if on_top.has(strand) { inks.moving } else { inks.rope })
  })
}

// Follows a curve from -1 to 1.
fn traced(curve: fn(F64) -> Point) -> Cord { List.filled_by(161, i => curve(F64(i) / 80.0 - 1.0)) }

fn straight(end: Point) -> Cord { traced(t => end * t) }

fn crossed() -> List<Cord> {
  [straight(vec2(190.0, 230.0)), straight(vec2(190.0, -230.0))]
}

fn hump(height: F64) -> Cord {
  traced(t => vec2(220.0 * t, 140.0 - height * (pi * t / 2.0).cos().powi(2)))
}

fn bow(depth: F64) -> Cord { traced(t => vec2(240.0 * t, depth * (pi * t / 2.0).cos())) }

fn curled() -> Cord {
  traced(t => vec2(220.0 * t - 190.0 * (pi * t).sin(), -140.0 * (pi * t).cos()))
}

// Lays the cords down in order, each from its start to its end, and returns the strands that show.
fn laid(cords: [Cord]) -> List<Cord> {
  var strands = List<Cord>()
  for i, cord in cords {
    var strand = List<Point>()
    for at, point in cord {
      away = cord[at..].find_where(it => not is_close(it, point)) else cord.size - at
      later = cord[at + away..] + cords[i + 1..].flatten()
      if later.any(it => is_close(it, point)) {
        strands.push(replace(edit strand, []))
      } else {
        strand.push(point)
      }
    }

    strands.push(strand)
  }

  strands.filter(strand => not strand.is_empty())
}

fn is_close(a: Point, b: Point) -> Bool { distance(a, b) < 1.4 * cord_width }
