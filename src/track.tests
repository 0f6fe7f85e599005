import random

// A walk that strays slowly, so that some of its stretches are apart and others overlap.
fn wander(edit rng: random.Rng, steps: Size) -> Track {
  var points: List<Point> = [Point { east: 0, north: 0 }]
  for i in 0..steps {
    Point { east, north } = points[i]
    points.push(Point { east: east + rng.below(7) - 3, north: north + rng.below(7) - 3 })
  }

  Track.of(Frozen.of(points))
}

test "the close steps are those that trying every pair finds" (seed: u32, sizes: (u8, u8)) {
  var rng = random.new(seed)
  (a, b) = (wander(edit rng, sizes.0), wander(edit rng, sizes.1))
  gap = each(0, 4)
  var plain = List<(Size, Size)>()
  for i in 1..a.route.size {
    for j in 1..b.route.size {
      if a.step(i).bounds().is_within(b.step(j).bounds(), gap) { plain.push((i, j)) }
    }
  }

  expect a.close_steps(b, gap) == plain
}
