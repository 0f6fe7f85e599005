// A route with rectangles around its parts, for finding the steps that are close without trying
// every pair. A route with loops has thousands. Step i ends at the route's point i.
import ./geometry { Bounds, Point, Segment }

const steps_per_stretch = 32

// `stretches` has the rectangle around each run of that many steps.
pub type Track { pub readonly route: Frozen<List<Point>>, bounds: Bounds, stretches: List<Bounds> }
  claim @route.size >= 1 and every point in @route.value { @bounds.has(point) }
  claim @stretches.size == (@route.size - 1).ceil_div(steps_per_stretch)
  claim every i in 1..@route.size {
    @stretches[(i - 1) / steps_per_stretch].has(@route.value[i - 1])
      and @stretches[(i - 1) / steps_per_stretch].has(@route.value[i])
  }

pub fn Track.of(take route: Frozen<List<Point>>) -> Track {
  require route.size >= 1

  claim result.route == route

  stretches = List.filled_by((route.size - 1).ceil_div(steps_per_stretch), stretch => {
    (first, end) = steps_of(stretch, route.size)
    around(route.value[first - 1..end])
  })

  bounds = around(route.value)
  Track { route, bounds, stretches }
}

fn around(points: [Point]) -> Bounds { Bounds.around(points) else panic("there's a point") }

// Returns the range of a stretch's steps, in a route with this many points.
fn steps_of(stretch: Size, points: Size) -> (Size, Size) {
  first = stretch * steps_per_stretch + 1
  (first, min(first + steps_per_stretch, points))
}

pub fn Track.step(self, i: Size) -> Segment {
  require 1 <= i < @route.size

  Segment { from: @route.value[i - 1], to: @route.value[i] }
}

spec fn Track.is_near(self, i: Int, area: Bounds, gap: Size) -> Bool {
  1 <= i < @route.size and @step(i).bounds().is_within(area, gap)
}

// Returns the steps whose rectangles are within `gap` of this one, in order.
fn Track.steps_near(self, area: Bounds, gap: Size) -> List<Size> {
  claim every i in result { 1 <= i < @route.size }
  claim every i in 1..@route.size {
    if @is_near(i, area, gap) { result.has(i) }
  }

  var found = List<Size>()
  for stretch, bounds in @stretches {
    invariant every done in 1..stretch * steps_per_stretch + 1 {
      if @is_near(done, area, gap) { found.has(done) }
    }

    if not bounds.is_within(area, gap) { continue }
    (first, end) = steps_of(stretch, @route.size)
    for i in first..end {
      if @step(i).bounds().is_within(area, gap) { found.push(i) }
    }
  }

  found
}

// Whether `pairs` has all that are close, for this track's steps before `end`.
pub spec fn Track.has_close_steps_in(
  self,
  other: Track,
  gap: Size,
  pairs: [(Size, Size)],
  end: Int,
) -> Bool {
  every i in 1..min(end, @route.size) {
    every j in 1..other.route.size {
      if @step(i).bounds().is_within(other.step(j).bounds(), gap) { pairs.has((i, j)) }
    }
  }
}

// Returns each pair of a step of this track and one of the other whose rectangles are within
// `gap` of each other, in order.
pub fn Track.close_steps(self, other: Track, gap: Size) -> List<(Size, Size)> {
  claim every (i, j) in result { 1 <= i < @route.size and 1 <= j < other.route.size }
  claim @has_close_steps_in(other, gap, result, @route.size)

  var found = List<(Size, Size)>()
  if not @bounds.is_within(other.bounds, gap) { return found }
  for stretch, bounds in @stretches {
    if not bounds.is_within(other.bounds, gap) { continue }
    near = other.steps_near(bounds, gap)
    (first, end) = steps_of(stretch, @route.size)
    for i in first..end {
      for at, j in near {
        invariant @has_close_steps_in(other, gap, found, i)
        invariant every done in near[..at] {
          if @step(i).bounds().is_within(other.step(done).bounds(), gap) { found.has((i, done)) }
        }

        if @step(i).bounds().is_within(other.step(j).bounds(), gap) { found.push((i, j)) }
      }
    }
  }

  found
}
