type Offset = Int where -30_000 <= it <= 30_000

const origin = Point { east: 0, north: 0 }

fn path(loops: Loops, leg: Segment, sway: Sway) -> List<Point> {
  [leg.from] + (loops.points(leg, sway) else panic("it's on the chart")) + [leg.to]
}

// Whether the circle through three points has a radius of at least 2 m.
fn is_gentle(a: Point, b: Point, c: Point) -> Bool {
  area =
    F64((b.east - a.east) * (c.north - a.north) - (b.north - a.north) * (c.east - a.east)) / 2.0
  F64(distance(a, b) * distance(b, c) * distance(a, c)) >= 200.0 * 4.0 * area.abs()
}

fn expect_gentle(points: [Point]) {
  for i in 2..points.size { expect is_gentle(points[i - 2], points[i - 1], points[i]) }
}

test "loops are gentle" (east: Offset, north: Offset, loops: Loops, sway: Sway) {
  expect_gentle(path(loops, Segment { from: origin, to: Point { east, north } }, sway))
}

test "the narrowest loops are gentle at every sway and bearing" {
  for degrees in 0..90 {
    angle = F64(degrees).to_radians()
    to = Point {
      east: (2401.0 * angle.cos()).to_int_clamped(0, 2401),
      north: (2401.0 * angle.sin()).to_int_clamped(0, 2401),
    }

    for sway in 0..=max_sway by 25_000 {
      expect_gentle(path(Loops { count: 9 }, Segment { from: origin, to }, sway))
    }
  }
}

test "the widest loops keep to their side, and don't cross themselves" {
  side = each(Side.all)
  leg = Segment { from: origin, to: Point { east: 3600, north: 0 } }
  points = path(Loops { count: 3, side }, leg, max_sway)
  expect points.size == 73
  expect points.all(point => if side is :left { point.north >= 0 } else { point.north <= 0 })

  for i in 1..points.size {
    for j in i + 2..points.size {
      step = Segment { from: points[i - 1], to: points[i] }
      expect not step.touches(Segment { from: points[j - 1], to: points[j] })
    }
  }
}

test "a short leg has fewer loops" {
  loops = Loops { count: 3 }
  expect loops.count_on(Segment { from: origin, to: Point { east: 3599, north: 0 } }) == 2
  expect path(loops, Segment { from: origin, to: origin }, max_sway) == [origin, origin]
}
