fn segment(a: Coordinate, b: Coordinate, c: Coordinate, d: Coordinate) -> Segment {
  Segment { from: Point { east: a, north: b }, to: Point { east: c, north: d } }
}

// Every segment on a grid of 4 by 4 points, including those with no length.
fn small_segments() -> List<Segment> {
  List.filled_by(256, n => segment(n % 4, n / 4 % 4, n / 16 % 4, n / 64))
}

// Looks for a shared point by walking along s in equal steps. On that grid, segments can only begin
// to meet at a fraction of s whose denominator is at most 18.
fn share_a_point(s: Segment, t: Segment) -> Bool {
  for steps in 1..=18 {
    for step in 0..=steps {
      x = s.from.east * (steps - step) + s.to.east * step
      y = s.from.north * (steps - step) + s.to.north * step
      (ax, ay) = (t.from.east * steps - x, t.from.north * steps - y)
      (bx, by) = (t.to.east * steps - x, t.to.north * steps - y)
      if ax * by == ay * bx and ax * bx + ay * by <= 0 { return true }
    }
  }

  false
}

test "segments touch just when they share a point" {
  segments = small_segments()
  for s in segments {
    for t in segments { expect s.touches(t) == share_a_point(s, t) }
  }
}

test "a distance is rounded up" {
  origin = Point { east: 0, north: 0 }
  expect distance(origin, origin) == 0
  expect distance(origin, Point { east: 3, north: -4 }) == 5
  expect distance(origin, Point { east: 1, north: 1 }) == 2
}

test "a segment may graze a circle without entering it" {
  centre = Point { east: 0, north: 0 }
  expect not segment(-9, 5, 9, 5).enters_circle(centre, 5)
  expect segment(-9, 4, 9, 4).enters_circle(centre, 5)
  expect not segment(3, 4, 30, 40).enters_circle(centre, 5)
  expect not segment(30, 40, 3, 4).enters_circle(centre, 5)
  expect segment(30, 40, 3, 3).enters_circle(centre, 5)
  expect segment(1, 1, 1, 1).enters_circle(centre, 5)
}

test "the corners of the chart don't overflow" {
  far = max_distance
  diagonal = segment(-far, -far, far, far)
  expect distance(diagonal.from, diagonal.to) == 2_828_427_125
  expect diagonal.touches(segment(-far, far, far, -far))
  expect not diagonal.enters_circle(Point { east: far, north: -far }, far)
}

test "a contact is on both segments" {
  segments = small_segments().map(s => {
    segment(s.from.east * 1000, s.from.north * 1000, s.to.east * 1000, s.to.north * 1000)
  })

  for s in segments {
    for t in segments.filter(other => s.touches(other)) {
      contact = s.contact_with(t)
      expect s.enters_circle(contact, 2) and t.enters_circle(contact, 2)
    }
  }
}

test "segments fork unless they set off the same way" {
  expect segment(0, 0, 4, 0).forks_from(segment(0, 0, 4, 1))
  expect segment(0, 0, 4, 0).forks_from(segment(0, 0, -4, 0))
  expect segment(0, 0, 4, 0).forks_from(segment(0, 0, 0, 0))
  expect not segment(0, 0, 4, 0).forks_from(segment(0, 0, 2, 0))
  expect not segment(0, 0, 4, 0).forks_from(segment(2, 0, 2, 2))
}

test "a circle is cut out of a segment" {
  centre = Point { east: 0, north: 0 }
  expect segment(-9, 3, 9, 3).outside_circle(centre, 5)
    == [segment(-9, 3, -4, 3), segment(4, 3, 9, 3)]
  expect segment(0, 0, 30, 40).outside_circle(centre, 5) == [segment(3, 4, 30, 40)]
  expect segment(30, 40, 0, 0).outside_circle(centre, 5) == [segment(30, 40, 3, 4)]
  expect segment(-9, 5, 9, 5).outside_circle(centre, 5) == [segment(-9, 5, 9, 5)]
  expect each(segment(0, 0, 3, 4), segment(1, 1, 1, 1)).outside_circle(centre, 5).is_empty()
}

test "any segment is cut on the circle" (s: Segment, centre: Point, radius: Distance) {
  for part in s.outside_circle(centre, radius) {
    for end in [part.from, part.to] {
      expect end == s.from or end == s.to or (distance(end, centre) - radius).abs() <= 1
      expect s.enters_circle(end, 1)
    }
  }
}

test "a heading is clockwise from north, to the nearest degree, and is never 360" {
  (east, north, heading) = each(
    (0, 1, 0),
    (1, 1, 45),
    (1, 0, 90),
    (0, -1, 180),
    (-3, -4, 217),
    (-1, 0, 270),
    (87, 10_000, 0),
    (88, 10_000, 1),
    (-87, 10_000, 0),
    (-88, 10_000, 359),
    (-1, -10_000, 180),
  )

  expect segment(5, -7, 5 + east, north - 7).heading() == heading
}

expect segment(5, -7, 5, -7).heading() is none

test "steering by a heading is at most half a degree off" (step: Segment) {
  heading = step.heading() else {
    expect step.from == step.to
    return
  }

  (east, north) = (F64(step.to.east - step.from.east), F64(step.to.north - step.from.north))
  angle = F64(heading).to_radians()
  ahead = east * angle.sin() + north * angle.cos()
  aside = east * angle.cos() - north * angle.sin()
  expect ahead > 0.0 and aside.abs() <= ahead * 0.500001.to_radians().tan()
}
