import ./cable
import ./loops
import ./helpers/samples { add_anchor, add_cabled, at, crowded_plan, with_boxes }

import ./helpers/samples { add_anchor, add_cabled, at, with_boxes }
import ./cable
import ./loops

fn crossings(built: Plan) -> List<Text> {
  var found = List<Text>()
  for upper, beneath in Pile.of(built).beneath {
    for Crossing { lower, at: place } in beneath {
      names = "{built.anchors[upper].id} on {built.anchors[lower].id}"
      found.push("{names} at {place.east / 100},{place.north / 100}")
    }
  }

  found
}

test "the later voyage is on top, and then the later turn" {
  var built = with_boxes([at(0, 0), at(100, 0)])
  add_cabled(edit built, 1, [at(100, 100)], 2028)
  add_cabled(edit built, 2, [at(0, 100)], 2027)
  expect crossings(built) == ["A1 on A2 at 50,50"]
  built.set_year(0, 2028)
  expect crossings(built) == ["A2 on A1 at 50,50"]
  built.lay_later(0)
  expect crossings(built) == ["A1 on A2 at 50,50"]
}

test "cables that leave one box cross only if they meet again or run together" {
  var built = with_boxes([at(0, 0)])
  add_cabled(edit built, 1, [at(100, 0)])
  add_cabled(edit built, 1, [at(0, 0), at(-100, 0)])
  add_cabled(edit built, 1, [at(100, 1)])
  _ = add_anchor(edit built, at(50, 0))
  expect crossings(built).is_empty()

  add_cabled(edit built, 1, [at(-40, 0)])
  add_cabled(edit built, 1, [at(-70, 30), at(-70, -30)])
  expect crossings(built) == ["A5 on A2 at -40,0", "A6 on A2 at -70,0"]
}

test "cables that leave different boxes at one place do touch there" {
  var built = with_boxes([at(0, 0), at(0, 0)])
  add_cabled(edit built, 1, [at(100, 0)])
  add_cabled(edit built, 2, [at(0, 100)])
  expect crossings(built) == ["A2 on A1 at 0,0"]
}

test "each place is listed once, even at a bend" {
  var built = with_boxes([at(0, 0), at(20, -50)])
  add_cabled(edit built, 1, [at(20, 0), at(100, 0)])
  add_cabled(edit built, 2, [at(20, 0), at(20, 50), at(60, 50), at(60, -50)])
  expect crossings(built) == ["A2 on A1 at 20,0", "A2 on A1 at 60,0"]
}

test "a loop can make a crossing" {
  var built = with_boxes([at(0, 0), at(0, 20)])
  add_cabled(edit built, 2, [at(100, 20)])
  add_cabled(edit built, 1, [at(100, 0)])
  expect crossings(built).is_empty()
  built.connect(1, samples.plug(1, 1), 15_000, cable.Course { loops: [loops.Loops { count: 1 }] })
  expect crossings(built).size == 2
}

test "a loop can make a near miss" {
  var built = with_boxes([at(0, 0), at(0, 20)])
  add_cabled(edit built, 2, [at(100, 20)])
  add_cabled(edit built, 1, [at(100, 0)])
  expect not Pile.of(built).passes_near(1, 0)
  built.connect(1, samples.plug(1, 1), 10_880, cable.Course { loops: [loops.Loops { count: 1 }] })
  expect Pile.of(built).passes_near(1, 0) and crossings(built).is_empty()
}

// Returns the distance from a point to a route, in centimetres.
fn distance_to(route: [Point], east: F64, north: F64) -> F64 {
  var least = F64.infinity()
  for Segment { from, to } in cable.segments(route) {
    (run, rise) = (F64(to.east - from.east), F64(to.north - from.north))
    (x, y) = (east - F64(from.east), north - F64(from.north))
    part = ((x * run + y * rise) / max(run * run + rise * rise, 1.0)).clamp(0.0, 1.0)
    least = min(least, (x - run * part).hypot(y - rise * part))
  }

  least
}

// Walks along the later cable a centimetre at a time, and returns how close it comes to the other.
// If they share a box, it leaves out the points that are within `excused` of that.
fn least_gap(later: plan.Link, earlier: plan.Link, excused: F64) -> F64 {
  var least = F64.infinity()
  for Segment { from, to } in cable.segments(later.cable.route.value) {
    steps = max(geometry.distance(from, to), 1)
    for step in 0..=steps {
      part = F64(step) / F64(steps)
      east = F64(from.east) + F64(to.east - from.east) * part
      north = F64(from.north) + F64(to.north - from.north) * part
      box = later.cable.start()
      from_box = (east - F64(box.east)).hypot(north - F64(box.north))
      if later.plug.box == earlier.plug.box and from_box <= excused { continue }
      least = min(least, distance_to(earlier.cable.route.value, east, north))
    }
  }

  least
}

test "the near misses are those that a walk along each route finds, to a centimetre" (seed: u32) {
  built = crowded_plan(seed)
  pile = Pile.of(built)
  links = built.anchors.filter_map(anchor => anchor.link)
  for turn, later in links {
    for other, earlier in links[..turn] {
      misses = pile.beside[turn].filter(miss => miss.earlier == other)
      if pile.lies_on(turn, other) {
        expect misses.is_empty()
      } else if misses is [NearMiss { at: place, .. }] {
        expect least_gap(later, earlier, 999.0) < 101.0
        for link in [later, earlier] {
          expect distance_to(link.cable.route.value, F64(place.east), F64(place.north)) < 101.0
        }
      } else {
        expect misses.is_empty() and least_gap(later, earlier, 1001.0) > 99.0
      }
    }
  }
}
