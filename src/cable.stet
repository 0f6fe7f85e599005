// One fixed-length cable, and the route that it takes from its box to its anchor.
import ./geometry { Distance, Point, Segment, distance }

// What the engineer has chosen for a route. The bends divide it into straight *legs*.
pub data Course { pub bends: List<Point> = [] }

// The ends of the legs, in order.
pub fn Course.corners(self, box: Point, anchor: Point) -> List<Point> { [box] + @bends + [anchor] }

// Adds a bend to the leg that it lengthens least, and returns its position among the bends.
pub fn Course.add_bend(edit self, box: Point, anchor: Point, at: Point) -> Size {
  leg = segments(@corners(box, anchor)).find_min_by(each => detour(each, at))
    else panic("a course has a leg")
  @bends.insert(leg, at)
  leg
}

fn detour(leg: Segment, via: Point) -> Int {
  distance(leg.from, via) + distance(via, leg.to) - distance(leg.from, leg.to)
}

pub fn Course.remove_bend(edit self, bend: Size) {
  require bend < @bends.size

  @bends.remove(bend)
}

pub fn segments(points: [Point]) -> List<Segment> {
  require points.size >= 1

  List.filled_by(points.size - 1, i => Segment { from: points[i], to: points[i + 1] })
}

pub spec fn length_of(points: [Point]) -> Int {
  if points.size < 2 { return 0 }
  length_of(points[..points.size - 1]) + distance(points[points.size - 2], points[points.size - 1])
}

fn measure(points: [Point]) -> Size {
  claim result == length_of(points)

  if points.size < 2 { return 0 }
  var total: Size = 0
  for i in 1..points.size {
    invariant total == length_of(points[..i])

    total += distance(points[i - 1], points[i])
  }

  total
}

// `route` is every point that the cable is laid through. It's frozen so that the versions of a plan
// that are kept for undo can share it.
pub type Cable {
  pub readonly length: Distance,
  pub readonly course: Course,
  pub readonly route: Frozen<List<Point>>,
}
  claim @route.size >= 2
  // **Every cable reaches.**
  claim length_of(@route.value) <= @length

pub data TooShort { needed: Size }

pub fn Cable.lay(box: Point, anchor: Point, length: Distance, take course: Course) -> Cable {
  claim succeeds == (length_of([box] + course.bends + [anchor]) <= length)
  claim if succeeds { result.length == length and result.course == course }
  claim if succeeds { result.start() == box and result.end() == anchor }

  corners = course.corners(box, anchor)
  needed = measure(corners)
  if needed > length { fail TooShort { needed } }
  Cable { length, course, route: Frozen.of(corners) }
}

pub fn Cable.start(self) -> Point { @route.value[0] }
pub fn Cable.end(self) -> Point { @route.value[@route.size - 1] }

// The length that the route leaves unused.
pub fn Cable.spare(self) -> Size { @length - measure(@route.value) }
