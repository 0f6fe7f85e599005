import ./cable { Course }
import ./loops { Loops }
import ./helpers/samples {
  Sketch, add_anchor, add_cabled, add_measured, at, dipping, plug, side_by_side, through,
  with_boxes,
}

fn problems(built: Plan) -> List<Text> {
  Survey.of(built).problems.map(problem => "{problem.site} {problem.fault}")
}

fn faults(built: Plan) -> List<Fault> {
  Survey.of(built).problems
    .map(problem => problem.fault)
    .filter(fault => fault is not :spare_length(_))
}

test "a cable is bent around a landing area, and its spare length is laid in loops" {
  var built = with_boxes([at(0, 0), at(50, 5)])
  turn = add_anchor(edit built, at(100, 0))
  expect problems(built) == ["A1 has no cable"]

  built.connect(turn, plug(1, 1), 12_000, Course {})
  expect problems(built) == ["A1 runs through J2's landing area", "A1 has 20 m to lay in loops"]

  bends: List<Point> = [at(50, -10)]
  built.connect(turn, plug(1, 1), 12_000, Course { bends, loops: [Loops { count: 1 }, Loops {}] })
  expect problems(built).is_empty()

  // With more to use up, the loops swing back into the landing area.
  built.connect(turn, plug(1, 1), 15_000, Course { bends, loops: [Loops {}, Loops { count: 4 }] })
  expect problems(built) == ["A1 runs through J2's landing area"]
}

test "a later voyage's landing area counts, and so does an earlier one's" {
  var built = with_boxes([at(0, 0)])
  add_cabled(edit built, 1, [at(100, 0)], 2028)
  _ = add_anchor(edit built, at(50, 9), each(2027, 2029))
  expect problems(built).has("A1 runs through A2's landing area")
}

test "a cable that crosses itself or doubles back is a problem" {
  var built = with_boxes([at(0, 0)])
  add_cabled(edit built, 1, [at(50, 0), at(50, 0), at(100, 0)])
  expect faults(built).is_empty()

  bends: List<Point> = if each(true, false) { [at(50, 20), at(20, 20)] } else { [at(150, 0)] }
  built.connect(0, plug(1, 1), 90_000, through(bends))
  expect faults(built) == [:crosses_itself]
}

test "a cable that crosses itself far from its ends is a problem there" {
  var built = with_boxes([at(0, 0)])
  route = [at(20, 0), at(80, 0), at(80, 30), at(50, 30), at(50, -30), at(100, -30)]
  add_cabled(edit built, 1, route)
  expect Survey.of(built).problems.first_where(problem => problem.fault is :crosses_itself)?.at
    == at(50, 0)
}

test "landing areas may touch, but not overlap" {
  expect problems(with_boxes([at(0, 0), at(20, 0), at(35, 15)])).is_empty()
  expect problems(with_boxes([at(0, 0), at(19, 0)])) == ["J2 overlaps J1's landing area"]
}

test "a metre may lie slack, and no more" {
  var built = with_boxes([at(0, 0)])
  turn = add_anchor(edit built, at(100, 0))
  built.connect(turn, plug(1, 1), 10_100, Course {})
  expect problems(built).is_empty()
  built.connect(turn, plug(1, 1), 10_101, Course {})
  expect problems(built) == ["A1 has 1.01 m to lay in loops"]
}

test "a near miss is one problem, of the later cable" {
  var built = side_by_side()
  expect problems(built) == ["A2 passes within 1 m of A1"]
  built.set_year(0, 2029)
  expect problems(built) == ["A1 passes within 1 m of A2"]
}

test "a cable that's a metre away, or that crosses, doesn't nearly miss" {
  expect faults(dipping(each(102, 0))).is_empty()
  expect faults(dipping(98)) == [:nearly_misses(AnchorId { number: 1 })]
}

test "cables from one box have 10 m in which to part" {
  (north, is_near) = each((60, false), (30, true))
  var built = with_boxes([at(0, 0)])
  add_measured(edit built, 1, [at(400, 0)], 400, 2027)
  add_measured(edit built, 1, [at(400, north)], 405, 2027)
  expect problems(built).has("A2 passes within 1 m of A1") == is_near
}

test "cables from different boxes have no such allowance" {
  var built = with_boxes([at(0, 0), Point { east: 0, north: 50 }])
  add_cabled(edit built, 1, [at(0, -100)])
  add_cabled(edit built, 2, [at(0, 100)])
  expect problems(built).has("A2 passes within 1 m of A1")
}

// Finds the step's nearest point to the centre. It's all multiplied by the square of the step's
// length, to stay in whole numbers.
fn comes_within(step: Segment, centre: Point, radius: Int) -> Bool {
  (east, north) = (step.to.east - step.from.east, step.to.north - step.from.north)
  (x, y) = (centre.east - step.from.east, centre.north - step.from.north)
  whole = max(east * east + north * north, 1)
  part = (x * east + y * north).clamp(0, whole)
  (x * whole - east * part).pow(2) + (y * whole - north * part).pow(2) < (radius * whole).pow(2)
}

fn turns_back(a: Segment, b: Segment) -> Bool {
  (x, y) = (a.to.east - a.from.east, a.to.north - a.from.north)
  (east, north) = (b.to.east - b.from.east, b.to.north - b.from.north)
  x * north == y * east and x * east + y * north < 0
}

// This relies on `touches`, which is proved.
fn returns_to_itself(route: [Point]) -> Bool {
  steps = segments(route).filter(step => step.from != step.to)
  for i, later in steps {
    for j, earlier in steps[..i] {
      if (if j == i - 1 { turns_back(earlier, later) } else { earlier.touches(later) }) {
        return true
      }
    }
  }

  false
}

// Tries every pair, with no shortcuts. Spare length is left out. Near misses are taken from the
// pile, whose tests have a plain search for them.
fn plain_problems(built: Plan) -> List<Text> {
  areas = built.boxes.map((id, box) => ("{id}", box.at, box.radius))
    + built.anchors.map(anchor => ("{anchor.id}", anchor.at, anchor.radius))

  var found = List<Text>()
  for i, (name, centre, radius) in areas {
    for (other, other_centre, other_radius) in areas[..i] {
      if comes_within(Segment { from: centre, to: centre }, other_centre, radius + other_radius) {
        found.push("{name} overlaps {other}'s landing area")
      }
    }
  }

  pile = Pile.of(built)
  for turn, anchor in built.anchors {
    link = anchor.link else {
      found.push("{anchor.id} has no cable")
      continue
    }

    route = link.cable.route.value
    if returns_to_itself(route) { found.push("{anchor.id} crosses itself") }
    for earlier, other in built.anchors {
      if pile.passes_near(turn, earlier) {
        found.push("{anchor.id} passes within 1 m of {other.id}")
      }
    }

    for (name, centre, radius) in areas {
      if name == "{anchor.id}" or name == "{link.plug.box}" { continue }
      if segments(route).any(step => comes_within(step, centre, radius)) {
        found.push("{anchor.id} runs through {name}'s landing area")
      }
    }
  }

  found
}

test "the problems are those that a plain search finds" (sketch: Sketch) {
  built = sketch.plan()
  listed = problems(built).filter(problem => not problem.ends_with("to lay in loops"))
  expect listed.sorted() == plain_problems(built).sorted()
}

test "sailing hands a laid site's problems to the planned site that they name, or drops them" (
  sketch: Sketch,
  voyages: samples.Few,
) {
  built = sketch.sailed_to(2026 + voyages)
  var ashore = copy built, laid = Set<Text>()
  while ashore.last_sailed is not none { ashore.take_back_sailing() }
  for anchor in built.anchors.filter(each => each.year <= 2026 + voyages) {
    laid.add("{anchor.id}")
    laid.add("{(anchor.link else panic("it's laid")).plug.box}")
  }

  var expected = List<Text>()
  for problem in plain_problems(ashore) {
    words = problem.replace("'s", "").words().map(word => copy word)
    match words {
      [site, ..] if not laid.has(site) => expected.push(problem)
      [site, "runs", _, other, ..] if not laid.has(other) =>
        expected.push("{other} would land on {site}'s cable")
      [site, "overlaps", other, ..] if not laid.has(other) =>
        expected.push("{other} overlaps {site}'s landing area")
      else => {}
    }
  }

  expect Survey.of(built).problems.all(problem => not laid.has("{problem.site}"))
  listed = problems(built).filter(problem => not problem.ends_with("to lay in loops"))
  expect listed.sorted() == expected.sorted()
}
