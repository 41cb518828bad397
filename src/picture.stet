// A drawn loop. A Picture can only be made by reading the crossings back from the drawn line, and
// finding that they're the diagram's, so a fault in the layout can't make a key wrong.
import ./diagram { Diagram, Face }
import ./geometry { Circle, Point, Polyline, distance }

pub const cord_width = 40.0

// The blank paper on each side of a cord where another goes under it.
const gap = 0.4 * cord_width

// The least blank paper between cords that run past each other.
const clearance = 0.6 * cord_width

// Cords cross at 45 degrees or more.
const min_crossing_sine = 0.7

// Two cords may be close together for this far on each side of their crossing.
const crossing_reach = 3.0 * cord_width

// One trip through a place where the drawn line meets itself.
data Meeting {
  place: F64,
  other_place: F64,  // of the other trip
  sine: F64,         // of the angle between them, which is negative if the other heads left
}

pub type Picture {
  pub readonly diagram: Diagram,
  line: Polyline,
  meetings: List<Meeting>,  // one for each of the diagram's passes
}

// Takes the points of a closed line that starts on the diagram's last edge. Returns none if it
// doesn't show that diagram, or would be hard to read.
pub fn Picture.of(diagram: Diagram, points: [Point]) -> Picture? {
  claim if result is some(picture) { picture.diagram == diagram }

  // Whole coordinates are what's printed, so they're what's checked.
  var whole = points.map(point => point.map(F64.round))
  whole.push(whole[0])
  whole.dedup()

  line = Polyline(whole)
  picture = Picture { diagram, meetings: meetings_of(line), line }
  if picture.shows_its_diagram() and picture.is_legible() { picture } else { none }
}

// Every place where a closed line meets itself, in order along it.
fn meetings_of(line: Polyline) -> List<Meeting> {
  var meetings = List<Meeting>()
  for i in 0..line.segment_count() {
    for j in 0..i {
      (a, b) = (line.segment(i), line.segment(j))
      (along_a, along_b) = a.meeting(b) else continue
      place = line.places[i] + along_a * a.vector().length()
      other_place = line.places[j] + along_b * b.vector().length()
      sine = a.vector().cross(b.vector()) / (a.vector().length() * b.vector().length())
      meetings.push(Meeting { place, other_place, sine })
      meetings.push(Meeting { place: other_place, other_place: place, sine: -sine })
    }
  }

  meetings.sorted_by(meeting => meeting.place)
}

fn Picture.shows_its_diagram(self) -> Bool {
  if @meetings.size != @diagram.passes.size { return false }
  for at, meeting in @meetings {
    if meeting.other_place != @meetings[@diagram.partner(at)].place { return false }
    if (meeting.sine < 0.0) != @diagram.passes[at].other_heads_left { return false }
  }

  true
}

fn Picture.is_legible(self) -> Bool {
  @meetings.all(meeting => meeting.sine.abs() >= min_crossing_sine)
    and @diagram.edges().all(edge => @visible_length(edge) >= cord_width)
    and @has_clearance()
}

// How much of the line is left out on each side of a pass. It's none for an overpass.
fn Picture.cut(self, at: Size) -> F64 {
  if @diagram.passes[at].is_over { 0.0 } else { (cord_width + gap) / @meetings[at].sine.abs() }
}

fn Picture.visible_length(self, edge: Size) -> F64 {
  end = @diagram.next(edge)
  lap = if end == 0 { @line.length() } else { 0.0 }
  @meetings[end].place + lap - @meetings[edge].place - @cut(edge) - @cut(end)
}

// Whether cords come close to each other only where they cross.
fn Picture.has_clearance(self) -> Bool {
  for i in 0..@line.segment_count() {
    for j in 0..i {
      if distance(@line.points[i], @line.points[j]) >= cord_width + clearance { continue }

      (a, b) = (@line.places[i], @line.places[j])
      is_excused = @is_near(a, b)
        or @meetings.any(meeting => @is_near(a, meeting.place) and @is_near(b, meeting.other_place))
      if not is_excused { return false }
    }
  }

  true
}

fn Picture.is_near(self, a: F64, b: F64) -> Bool { @line.separation(a, b) <= crossing_reach }

// The whole closed line, with no gaps.
pub fn Picture.points(self) -> [Point] { @line.points }

// The point that's some way along the cord from a pass.
pub fn Picture.point_past(self, at: Size, way: F64) -> Point {
  @line.point_at(@line.wrapped(@meetings[at].place + way))
}

// The circle around a crossing that reaches the ends of the two strands that stop there.
pub fn Picture.gap_at(self, crossing: Size) -> Circle {
  under = @diagram.underpass(crossing)
  Circle { center: @point_past(under, 0.0), radius: @cut(under) }
}

// All of the cord that's drawn, as the points of each strand, by its number. A plain circle is one
// strand, whose ends meet.
pub fn Picture.strands(self) -> List<List<Point>> {
  if @meetings.is_empty() { return [@line.points] }

  starts = @diagram.strand_starts()
  List.filled_by(starts.size, i => @visible_between(starts[i], starts[(i + 1) % starts.size]))
}

// The cord from one pass to another, stopping short of either if it's an underpass.
pub fn Picture.visible_between(self, from: Size, to: Size) -> List<Point> {
  @line.stretch(@meetings[from].place + @cut(from), @meetings[to].place - @cut(to))
}

pub fn Picture.outline(self, face: Face) -> List<Point> {
  face.flat_map(side => {
    edge = @line.stretch(@meetings[side.edge].place, @meetings[@diagram.next(side.edge)].place)
    if side.is_left { edge } else { edge.reversed() }
  })
}

// The faces that the drawn line encloses. A walk around the outer one turns the other way.
pub fn Picture.inner_faces(self) -> List<Face> {
  @diagram.faces().filter(face => {
    corners = @outline(face)
    List.filled_by(corners.size, i => corners[(i + 1) % corners.size].cross(corners[i])).sum() > 0.0
  })
}
