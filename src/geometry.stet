// Points and straight segments on the seabed. Everything is in whole centimetres, so that whether
// two things touch never depends on rounding.
import json { Json }

part meeting

pub const metre = 100

// 10,000 km. That has room for UTM coordinates, and keeps a cross product within an Int.
pub const max_distance = 1_000_000_000

pub type Coordinate = Int where -max_distance <= it <= max_distance
pub type Distance = Int where 1 <= it <= max_distance

pub data Point { east: Coordinate, north: Coordinate }

pub Point is Json {
  east as "east_cm"
  north as "north_cm"
}

pub data Segment { from: Point, to: Point }

// Returns none for a point that's off the chart.
pub fn Point.of(east: Int, north: Int) -> Point? {
  Point { east: try Coordinate.of(east), north: try Coordinate.of(north) }
}

// The distance is rounded up.
pub fn distance(a: Point, b: Point) -> Size {
  spec squared = (a.east - b.east) * (a.east - b.east) + (a.north - b.north) * (a.north - b.north)
  claim result * result >= squared
  claim result == 0 or (result - 1) * (result - 1) < squared

  square = dot(a, b, b)
  root = square.isqrt()
  if root * root == square { root } else { root + 1 }
}

// A route has thousands of steps, and a centimetre's rounding on each would add up to metres. So
// its length is counted in *ticks*, which are this many to the centimetre.
pub const ticks_per_cm = 1000

// This is never less than the true distance, so a route is never longer than it's said to be.
pub fn distance_in_ticks(a: Point, b: Point) -> Size {
  spec squared = (a.east - b.east) * (a.east - b.east) + (a.north - b.north) * (a.north - b.north)
  claim result * result >= squared * ticks_per_cm * ticks_per_cm
  claim result <= distance(a, b) * ticks_per_cm

  square = dot(a, b, b)
  root = square.isqrt()
  if root == 0 { return 0 }

  // One step of Newton's method, which can only overshoot.
  root * ticks_per_cm + ((square - root * root) * ticks_per_cm).ceil_div(2 * root)
}

// The dot product of the vectors from `origin` to a and to b.
fn dot(origin: Point, a: Point, b: Point) -> Int {
  (a.east - origin.east) * (b.east - origin.east)
    + (a.north - origin.north) * (b.north - origin.north)
}

// Positive if the point is to the left of the segment's line, negative to the right and 0 on it.
fn Segment.side(self, point: Point) -> Int {
  (@to.east - @from.east) * (point.north - @from.north)
    - (@to.north - @from.north) * (point.east - @from.east)
}

// Whole degrees, clockwise from north.
pub type Heading = Int where 0 <= it <= 359

// Returns none for a segment that has no length.
pub fn Segment.heading(self) -> Heading? {
  if @from == @to { return none }
  degrees = F64(@to.east - @from.east).atan2(F64(@to.north - @from.north)).to_degrees()
  (degrees.round().to_int() else panic("an angle is at most half a turn")).floor_mod(360)
}

// The smallest upright rectangle around something.
pub data Bounds { west: Coordinate, east: Coordinate, south: Coordinate, north: Coordinate }

pub fn Segment.bounds(self) -> Bounds {
  Bounds {
    west: min(@from.east, @to.east),
    east: max(@from.east, @to.east),
    south: min(@from.north, @to.north),
    north: max(@from.north, @to.north),
  }
}

pub fn Bounds.has(self, point: Point) -> Bool {
  @west <= point.east <= @east and @south <= point.north <= @north
}

// Returns none if there are no points.
pub fn Bounds.around(points: [Point]) -> Bounds? {
  claim if result is some(bounds) {
    points.all(point => bounds.has(point))
  } else {
    points.is_empty()
  }

  first = try points.first()
  var bounds = Segment { from: first, to: first }.bounds()
  for point in points {
    bounds = Bounds {
      west: min(bounds.west, point.east),
      east: max(bounds.east, point.east),
      south: min(bounds.south, point.north),
      north: max(bounds.north, point.north),
    }
  }

  bounds
}

// Whether the rectangles are at most `gap` apart along each axis.
pub fn Bounds.is_within(self, other: Bounds, gap: Size) -> Bool {
  @west - other.east <= gap
    and other.west - @east <= gap
    and @south - other.north <= gap
    and other.south - @north <= gap
}

pub fn Bounds.overlaps(self, other: Bounds) -> Bool { @is_within(other, 0) }

// Whether the other segment reaches this one's line.
fn Segment.is_straddled_by(self, other: Segment) -> Bool {
  start = @side(other.from)
  end = @side(other.to)
  not (start > 0 and end > 0) and not (start < 0 and end < 0)
}

// A point on each of two segments, which is p/whole of the way along the first and q/whole of the
// way along the second.
pub spec data Fractions { p: Int, q: Int, whole: Int }

// Whether those two points are the same. This is what it means for segments to meet, and it shares
// no code with the tests below.
pub spec fn meet_at(s: Segment, t: Segment, at: Fractions) -> Bool {
  Fractions { p, q, whole } = at
  whole > 0
    and 0 <= p <= whole
    and 0 <= q <= whole
    and s.from.east * (whole - p) + s.to.east * p == t.from.east * (whole - q) + t.to.east * q
    and s.from.north * (whole - p) + s.to.north * p == t.from.north * (whole - q) + t.to.north * q
}

pub spec fn meet(s: Segment, t: Segment) -> Bool {
  any at: Fractions { meet_at(s, t, at) }
}

// Whether they meet anywhere but at the first one's start.
pub spec fn meet_past_start(s: Segment, t: Segment) -> Bool {
  s.to != s.from and any at: Fractions { meet_at(s, t, at) and at.p > 0 }
}

// Whether the segments have any point in common, even just an end.
pub fn Segment.touches(self, other: Segment) -> Bool {
  @bounds().overlaps(other.bounds()) and @is_straddled_by(other) and other.is_straddled_by(self)
}

// Whether the segments start at the same point, and have no other in common.
pub fn Segment.forks_from(self, other: Segment) -> Bool {
  @from == other.from and not (@side(other.to) == 0 and dot(@from, @to, other.to) > 0)
}

// Returns where two segments that touch do so, to within a centimetre. If they run along each
// other, it's one end of that stretch.
pub fn Segment.contact_with(self, other: Segment) -> Point {
  start = i128(other.side(@from))
  whole = start - other.side(@to)
  if whole == 0 {
    if other.bounds().has(@to) { return @to }
    return if @bounds().has(other.to) { other.to } else { @from }
  }

  Point {
    east: @from.east + Int(start * (@to.east - @from.east) / whole),
    north: @from.north + Int(start * (@to.north - @from.north) / whole),
  }
}

// Whether any of the segment is less than `radius` from `centre`.
pub fn Segment.enters_circle(self, centre: Point, radius: Distance) -> Bool {
  if dot(@from, @to, centre) <= 0 { return dot(centre, @from, @from) < radius * radius }
  if dot(@to, @from, centre) <= 0 { return dot(centre, @to, @to) < radius * radius }

  // `side` is the distance from the line, multiplied by the segment's length.
  offset = i128(@side(centre))
  offset * offset < i128(radius * radius) * dot(@from, @to, @to)
}

// Returns the parts of the segment that are outside the circle. It's cut at the nearest centimetre.
pub fn Segment.outside_circle(self, centre: Point, radius: Distance) -> List<Segment> {
  if not @enters_circle(centre, radius) { return [self] }

  var parts = List<Segment>()
  if dot(centre, @from, @from) > radius * radius {
    parts.push(Segment { from: @from, to: @entry_to_circle(centre, radius) })
  }

  if dot(centre, @to, @to) > radius * radius {
    back = Segment { from: @to, to: @from }
    parts.push(Segment { from: back.entry_to_circle(centre, radius), to: @to })
  }

  parts
}

// Returns where a segment that starts outside a circle, and enters it, does so.
fn Segment.entry_to_circle(self, centre: Point, radius: Distance) -> Point {
  // `side`, `dot` and `half_chord` are distances, multiplied by the segment's length.
  (offset, square) = (i128(@side(centre)), dot(@from, @to, @to))
  half_chord = F64(i128(radius * radius) * square - offset * offset).sqrt()
  fraction = (F64(dot(@from, @to, centre)) - half_chord) / F64(square)
  Point {
    east: part_way(@from.east, @to.east, fraction),
    north: part_way(@from.north, @to.north, fraction),
  }
}

fn part_way(from: Coordinate, to: Coordinate, fraction: F64) -> Coordinate {
  from + ((fraction * F64(to - from)).round().to_int() else panic("it's between them"))
}
