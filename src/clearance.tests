import ./geometry { max_distance }
import ./helpers/samples { at }

fn step(from: Point, to: Point) -> Segment { Segment { from, to } }

test "steps nearly miss if an end of either is less than a metre from the other" {
  (north, is_near) = each((1, true), (99, true), (100, false))
  end = Point { east: 50 * metre, north }
  (long, short) = (step(at(0, 0), at(100, 0)), each(step(end, at(50, 40)), step(at(50, 40), end)))
  expect near_miss(long, short, none) == if is_near { some(end) } else { none }
  expect near_miss(short, long, none) == near_miss(long, short, none)
}

test "the later step is excused within 10 m of a shared box, and the earlier one isn't" {
  inside = step(at(0, 0), Point { east: 950, north: 0 })
  outside = step(Point { east: 1020, north: -500 }, Point { east: 1020, north: 500 })
  expect near_miss(inside, outside, at(0, 0)) is none
  expect near_miss(outside, inside, at(0, 0)) == inside.to
}

test "a step that passes by its box counts on both sides of it" {
  passing = step(at(-50, 6), at(50, 6))
  (east, is_near) = each((-20, true), (-7, false), (0, false), (7, false), (20, true))
  other = step(at(0, 0), Point { east: east * metre, north: 550 })
  expect (near_miss(passing, other, at(0, 0)) is not none) == is_near
}

test "steps across the whole chart are measured to the centimetre" {
  far = max_distance
  box = Point { east: -far, north: -far }
  later = step(box, Point { east: far, north: far })
  beside = step(Point { east: 0, north: 140 }, Point { east: -far, north: far })
  expect near_miss(later, beside, box) == beside.from
  expect near_miss(later, step(box, Point { east: far, north: far - 1 }), box)
    == Point { east: 707 - far, north: 707 - far }
}

test "steps from anywhere on the chart can be measured" (later: Segment, earlier: Segment) {
  if near_miss(later, earlier, each(later.from, later.to)) is some(place) {
    expect [later, earlier].all(both => both.enters_circle(place, min_clearance + 1))
  }
}
