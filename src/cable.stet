// One fixed-length cable, and the route that it takes from its box to its anchor.
import ./geometry { Distance, Point, Segment, distance, distance_in_ticks, ticks_per_cm }
import ./loops { Loops, Sway, max_loops, max_sway, room_on }

// What the engineer has chosen for a route. The bends divide it into straight *legs*, and each leg
// has an entry in `loops`.
pub data Course { bends: List<Point> = [], loops: List<Loops> = [Loops {}] }
  where loops.size == bends.size + 1, "needs one more entry in loops than in bends"

// The ends of the legs, in order.
pub fn Course.corners(self, box: Point, anchor: Point) -> List<Point> { [box] + @bends + [anchor] }

// Returns the leg that would be lengthened least by going through the point.
pub fn Course.leg_beside(self, box: Point, anchor: Point, point: Point) -> Size {
  segments(@corners(box, anchor)).find_min_by(leg => detour(leg, point))
    else panic("a course has a leg")
}

// Adds a bend to the leg that's beside it, and returns its position among the bends. The two new
// legs share that leg's loops.
pub fn Course.add_bend(edit self, box: Point, anchor: Point, at: Point) -> Size {
  claim @has_bend_added(old self, result) and @bends[result] == at

  // A loop is left off the route only if neither leg has room for it.
  spec corners = (old self).corners(box, anchor)
  claim are_well_shared(
    @loops[result],
    Segment { from: corners[result], to: at },
    @loops[result + 1],
    Segment { from: at, to: corners[result + 1] },
  )

  leg = @leg_beside(box, anchor, at)
  Segment { from, to } = segments(@corners(box, anchor))[leg]
  (first, second) = @loops[leg].split(Segment { from, to: at }, Segment { from: at, to })
  self = Course {
    bends: @bends[..leg] + [at] + @bends[leg..],
    loops: @loops[..leg] + [first, second] + @loops[leg + 1..],
  }

  leg
}

// Whether the only change is that this bend now splits a leg, and no loop was lost or flipped.
pub spec fn Course.has_bend_added(self, earlier: Course, bend: Size) -> Bool {
  @has_other_legs_of(earlier, bend)
    and @loops[bend].count + @loops[bend + 1].count == earlier.loops[bend].count
    and @loops[bend].side == @loops[bend + 1].side == earlier.loops[bend].side
}

// Whether two legs lay all of their loops, or else as many as both have room for.
spec fn are_well_shared(a: Loops, first: Segment, b: Loops, second: Segment) -> Bool {
  a.count_on(first) + b.count_on(second) == min(a.count + b.count, room_on(first) + room_on(second))
}

// Whether the courses are the same, apart from this one's extra bend and the loops beside it.
pub spec fn Course.has_other_legs_of(self, shorter: Course, bend: Size) -> Bool {
  bend < @bends.size
    and @bends.without(bend) == shorter.bends
    and @loops[..bend] == shorter.loops[..bend]
    and @loops[bend + 2..] == shorter.loops[bend + 1..]
}

fn detour(leg: Segment, via: Point) -> Int {
  distance(leg.from, via) + distance(via, leg.to) - distance(leg.from, leg.to)
}

// The joined leg gets the loops of both, on the side of the one that had more.
pub fn Course.remove_bend(edit self, bend: Size) {
  require bend < @bends.size

  claim @has_bend_removed(old self, bend)

  (first, second) = (@loops[bend], @loops[bend + 1])
  joined = Loops {
    count: min(first.count + second.count, max_loops),
    side: if second.count > first.count { second.side } else { first.side },
  }

  self = Course {
    bends: @bends[..bend] + @bends[bend + 1..],
    loops: @loops[..bend] + [joined] + @loops[bend + 2..],
  }
}

// Whether the only change is that two legs were joined, and kept as many loops as one may have.
pub spec fn Course.has_bend_removed(self, earlier: Course, bend: Size) -> Bool {
  earlier.has_other_legs_of(self, bend)
    and @loops[bend].count
      == min(earlier.loops[bend].count + earlier.loops[bend + 1].count, max_loops)
}

// Returns the route with its loops at this sway, or none if they'd go off the chart.
fn Course.route(self, box: Point, anchor: Point, sway: Sway) -> List<Point>? {
  claim if result is some(route) {
    runs_between(route, box, anchor) and goes_through(route, @bends)
  }

  var middle = List<Point>()
  spec var places = List<Int>()
  for i, leg in segments(@corners(box, anchor)) {
    invariant is_found_at([box] + middle, @bends[..max(i - 1, 0)], places)

    if i > 0 {
      middle.push(leg.from)
      spec places = places + [middle.size]
    }

    middle.append(try @loops[i].points(leg, sway))
  }

  [box] + middle + [anchor]
}

pub spec fn runs_between(route: [Point], box: Point, anchor: Point) -> Bool {
  route.size >= 2 and route[0] == box and route[route.size - 1] == anchor
}

// Whether the route has each of the bends, in their order.
spec fn goes_through(route: [Point], bends: [Point]) -> Bool {
  any places: List<Int> { is_found_at(route, bends, places) }
}

spec fn is_found_at(route: [Point], bends: [Point], places: [Int]) -> Bool {
  places.size == bends.size and every i in 0..bends.size {
    0 <= places[i] < route.size
      and route[places[i]] == bends[i]
      and (i == 0 or places[i - 1] < places[i])
  }
}

pub fn segments(points: [Point]) -> List<Segment> {
  require points.size >= 1

  List.filled_by(points.size - 1, i => Segment { from: points[i], to: points[i + 1] })
}

// In ticks, as `measure` is.
pub spec fn length_of(points: [Point]) -> Int {
  if points.size < 2 { return 0 }
  length_of(points[..points.size - 1])
    + distance_in_ticks(points[points.size - 2], points[points.size - 1])
}

fn measure(points: [Point]) -> Size {
  claim result == length_of(points)

  if points.size < 2 { return 0 }
  var total: Size = 0
  for i in 1..points.size { total += distance_in_ticks(points[i - 1], points[i]) }

  total
}

// Whether a cable of this length can follow the course, with its loops pulled straight.
pub spec fn reaches(box: Point, anchor: Point, length: Distance, course: Course) -> Bool {
  length_of([box] + course.bends + [anchor]) <= length * ticks_per_cm
}

// `route` is every point that the cable is laid through. It's frozen so that the versions of a plan
// that are kept for undo can share it.
pub type Cable {
  pub readonly length: Distance,
  pub readonly course: Course,
  pub readonly route: Frozen<List<Point>>,
}
  claim @route.size >= 2
  // **Every cable reaches.**
  claim length_of(@route.value) <= @length * ticks_per_cm
  // So it can be laid again from the same choices, as it is when a plan is read.
  claim reaches(@route.value[0], @route.value[@route.size - 1], @length, @course)
  claim goes_through(@route.value, @course.bends)

pub data TooShort { needed: Size }

// The loops grow until they've used up the spare length, or are as wide as they can be.
pub fn Cable.lay(box: Point, anchor: Point, length: Distance, take course: Course) -> Cable {
  claim succeeds == reaches(box, anchor, length, course)
  claim if succeeds { result.length == length and result.course == course }
  claim if succeeds { runs_between(result.route.value, box, anchor) }

  var best = course.corners(box, anchor)
  available = length * ticks_per_cm
  needed = measure(best)
  if needed > available { fail TooShort { needed: needed.ceil_div(ticks_per_cm) } }

  prove is_found_at(best, course.bends, range_list(1, course.bends.size + 1))

  // A binary search for the greatest sway that fits.
  var fits = 0, too_wide = max_sway + 1
  while too_wide - fits > 1 {
    // Only a route that has been measured is kept, so nothing depends on the loops' floats.
    invariant runs_between(best, box, anchor) and length_of(best) <= available

    sway = (fits + too_wide) / 2
    if course.route(box, anchor, sway) is some(route) and measure(route) <= available {
      (best, fits) = (route, sway)
    } else {
      too_wide = sway
    }
  }

  Cable { length, course, route: Frozen.of(best) }
}

pub fn Cable.start(self) -> Point { @route.value[0] }
pub fn Cable.end(self) -> Point { @route.value[@route.size - 1] }
pub fn Cable.corners(self) -> List<Point> { @course.corners(@start(), @end()) }

// The length that the route leaves unused.
pub fn Cable.spare(self) -> Size { @length - measure(@route.value).ceil_div(ticks_per_cm) }
