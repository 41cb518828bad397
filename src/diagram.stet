// A knot diagram with no geometry: the crossings that you meet as you follow the cord once around.
// Knot theorists call this a signed Gauss code.

// One trip through a crossing. The cord makes two trips through each, one over and one under.
pub data Pass {
  crossing: Size,
  is_over: Bool,
  other_heads_left: Bool,  // which way the other cord runs, as seen by someone following this one
}

// The other trip through the same crossing.
pub fn Pass.opposite(self) -> Pass {
  Pass { crossing: @crossing, is_over: not @is_over, other_heads_left: not @other_heads_left }
}

// Edge i is the stretch of cord from pass i to the next. A plain circle has no passes.
pub type Diagram { pub readonly passes: List<Pass> }
  where has_no_repeats(passes) and passes.all(pass => passes.has(pass.opposite()))

fn has_no_repeats(passes: [Pass]) -> Bool {
  every i in 0..passes.size {
    every j in 0..i {
      passes[i].crossing != passes[j].crossing or passes[i].is_over != passes[j].is_over
    }
  }
}

// One side of an edge.
pub data Side { edge: Size, is_left: Bool }

// An empty region of the paper, as the sides that you follow to walk around it, with the region on
// your left.
pub type Face = List<Side>

pub fn Diagram.new(take passes: List<Pass>) -> Diagram { Diagram { passes } }

pub fn Diagram.circle() -> Diagram { Diagram { passes: [] } }

// Reads passes such as "A< b>". A capital goes over and a small letter goes under, and the arrow
// shows which way the other cord runs. This is for codes in the source, so a bad one panics.
pub fn Diagram.from_code(code: Str) -> Diagram {
  Diagram(code.words().map(word => Pass {
    crossing: word[0].lower_ascii() - 'a',
    is_over: word[0] is 'A'..='Z',
    other_heads_left: word[1] == '<',
  }))
}

pub fn Diagram.crossing_count(self) -> Size { @passes.size / 2 }

pub fn Diagram.edges(self) -> List<Size> { List.filled_by(@passes.size, edge => edge) }

// The passes and edges are numbered in a ring.
pub fn Diagram.next(self, at: Size) -> Size {
  if at + 1 == @passes.size { 0 } else { at + 1 }
}

pub fn Diagram.previous(self, at: Size) -> Size {
  if at == 0 { @passes.size - 1 } else { at - 1 }
}

// Where the cord makes its other trip through the crossing of this pass.
pub fn Diagram.partner(self, at: Size) -> Size {
  @passes.find(@passes[at].opposite()) else panic("every pass has its opposite")
}

pub fn Diagram.underpass(self, crossing: Size) -> Size {
  @passes.find_where(pass => pass.crossing == crossing and not pass.is_over)
    else panic("the diagram has this crossing")
}

// A strand is the cord from one underpass to the next. This lists the pass where each begins, and
// so gives the strands their numbers, which pictures, colors, letters and crossings all go by.
pub fn Diagram.strand_starts(self) -> List<Size> { @edges().filter(at => not @passes[at].is_over) }

// The number of the strand that an edge is part of. The last strand runs on past the first pass.
pub fn Diagram.strand_along(self, edge: Size) -> Size {
  starts = @strand_starts()
  starts.find_last_where(start => start <= edge) else starts.size - 1
}

// Walks to the end of a side, and turns left onto the other cord.
fn Diagram.side_after(self, side: Side) -> Side {
  corner = if side.is_left { @next(side.edge) } else { side.edge }
  other = @partner(corner)
  if @passes[corner].other_heads_left == side.is_left {
    Side { edge: other, is_left: true }
  } else {
    Side { edge: @previous(other), is_left: false }
  }
}

pub fn Diagram.face(self, start: Side) -> Face {
  var face: Face = [start], side = @side_after(start)
  while side != start {
    face.push(side)
    side = @side_after(side)
  }

  face
}

// A plain circle has no edges, so no faces are listed for it.
pub fn Diagram.faces(self) -> List<Face> {
  var faces = List<Face>()
  for edge in 0..@passes.size {
    for is_left in [true, false] {
      side = Side { edge, is_left }
      if not faces.any(face => face.has(side)) { faces.push(@face(side)) }
    }
  }

  faces
}

// Whether the diagram can be drawn on paper with no other crossings, by Euler's formula.
pub fn Diagram.is_planar(self) -> Bool {
  @passes.is_empty() or @faces().size == @crossing_count() + 2
}

// The same curve with over and under exchanged, which is the knot's mirror image.
pub fn Diagram.mirrored(self) -> Diagram {
  Diagram(@passes.map(pass => Pass { ..pass, is_over: not pass.is_over }))
}

// Numbers the crossings from 0, in the order that the cord first meets them.
pub fn Diagram.renumbered(self) -> Diagram {
  claim result.passes.size == @passes.size

  var numbers = Map<Size, Size>(), passes = List<Pass>()
  for pass in @passes {
    unused = numbers.size
    passes.push(Pass { ..pass, crossing: numbers.get_or_insert(pass.crossing, unused) })
  }

  Diagram(passes)
}

// Two diagrams have the same fingerprint if they differ only in where the cord starts, which way it
// runs, or by a mirror.
pub fn Diagram.fingerprint(self) -> List<(Int, Bool)> {
  size = @passes.size
  var readings = List<List<(Int, Bool)>>()
  for start, first in @passes {
    for direction in [1, -1] {
      readings.push(List.filled_by(size, i => {
        at = (start + i * direction).floor_mod(size)
        (((@partner(at) - at) * direction).floor_mod(size), @passes[at].is_over == first.is_over)
      }))
    }
  }

  readings.min() else []
}
