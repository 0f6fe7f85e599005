import ./cable { Course }
import ./loops { Loops }
import ./samples { add_anchor, add_cabled, at, plug, through, with_boxes }

fn problems(built: Plan) -> List<Text> {
  Survey.of(built).problems.map(problem => "{problem.site} {problem.fault}")
}

fn faults(built: Plan) -> List<Fault> {
  Survey.of(built).problems
    .map(problem => problem.fault)
    .filter(fault => fault is not :spare_length(_))
}

test "a cable is bent around a landing area, and its spare length is laid in loops" {
  var built = with_boxes([at(0, 0), at(50, 5)])
  turn = add_anchor(edit built, at(100, 0))
  expect problems(built) == ["A1 has no cable"]

  built.connect(turn, plug(1, 1), 12_000, Course {})
  expect problems(built) == ["A1 runs through J2's landing area", "A1 has 20 m to lay in loops"]

  bends: List<Point> = [at(50, -10)]
  built.connect(turn, plug(1, 1), 12_000, Course { bends, loops: [Loops { count: 1 }, Loops {}] })
  expect problems(built).is_empty()

  // With more to use up, the loops swing back into the landing area.
  built.connect(turn, plug(1, 1), 15_000, Course { bends, loops: [Loops {}, Loops { count: 4 }] })
  expect problems(built) == ["A1 runs through J2's landing area"]
}

test "a later voyage's landing area counts, and so does an earlier one's" {
  var built = with_boxes([at(0, 0)])
  add_cabled(edit built, 1, [at(100, 0)], 2028)
  _ = add_anchor(edit built, at(50, 9), each(2027, 2029))
  expect problems(built).has("A1 runs through A2's landing area")
}

test "a cable that crosses itself or doubles back is a problem" {
  var built = with_boxes([at(0, 0)])
  add_cabled(edit built, 1, [at(50, 0), at(50, 0), at(100, 0)])
  expect faults(built).is_empty()

  bends: List<Point> = if each(true, false) { [at(50, 20), at(20, 20)] } else { [at(150, 0)] }
  built.connect(0, plug(1, 1), 90_000, through(bends))
  expect faults(built) == [:crosses_itself]
}

test "landing areas may touch, but not overlap" {
  expect problems(with_boxes([at(0, 0), at(20, 0), at(35, 15)])).is_empty()
  expect problems(with_boxes([at(0, 0), at(19, 0)])) == ["J2 overlaps J1's landing area"]
}
