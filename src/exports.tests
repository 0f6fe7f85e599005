import ./cable { Course, segments }
import ./geometry { Segment }
import ./loops { Loops }
import ./helpers/samples {
  Few, Sketch, add_anchor, add_cabled, add_measured, at, chain, looped, plug, sailed, side_by_side,
  with_boxes,
}

test "waypoints are in laying order, with any problems" {
  expect waypoints(Survey.of(chain())).lines() == [
    "voyage,order,cable,box,socket,waypoint,kind,east_m,north_m,paid_out_m,problems",
    "2027,1,A2,J2,1,1,box,40,-40,0,",
    "2027,1,A2,J2,1,2,anchor,40,40,80,",
    "2028,1,A1,J1,5,1,box,0,0,0,",
    "2028,1,A1,J1,5,2,anchor,100,0,100,",
    "2028,2,A3,J3,1,1,box,70,-40,0,has 30 m to lay in loops",
    "2028,2,A3,J3,1,2,bend,85,-20,25,",
    "2028,2,A3,J3,1,3,bend,85,20,65,",
    "2028,2,A3,J3,1,4,anchor,70,40,90,",
    "2029,1,A4,,,1,anchor,0,60,,has no cable",
  ]
}

test "crossings say which cable is on top" {
  expect crossings(Survey.of(chain())).lines() == [
    "on_top,on_top_voyage,beneath,beneath_voyage,east_m,north_m",
    "A1,2028,A2,2027,40,0",
    "A3,2028,A1,2028,85,0",
  ]
}

test "each cable has a recovery list" {
  expect recovery(Survey.of(chain())).lines() == [
    "cable,voyage,lifts,lift_first,check_first,laid,lift_now,check_now",
    "A2,2027,2,A3 A1,,no,,",
    "A1,2028,1,A3,,no,,",
    "A3,2028,0,,,no,,",
  ]
}

pub fn recovery_rows(built: Plan) -> Text { recovery(Survey.of(built)).lines()[1..].join(" ") }

test "a cable that nearly misses an earlier one is in that one's check list" {
  var built = side_by_side()
  expect recovery_rows(built) == "A1,2027,0,,A2,no,, A2,2028,0,,,no,,"
  built.set_year(0, 2029)
  expect recovery_rows(built) == "A2,2028,0,,A1,no,, A1,2029,0,,,no,,"
}

test "a cable that touches is lifted, and isn't just checked" {
  expect recovery_rows(samples.dipping(0)) == "A1,2027,1,A2,,no,, A2,2028,0,,,no,,"
}

test "a check list covers the cables that have to be lifted first" {
  expect recovery_rows(samples.dipping_over_another())
    == "A3,2026,1,A1,A2,no,, A1,2027,0,,A2,no,, A2,2028,0,,,no,,"
}

test "a laid cable's lists for now leave out the cables that are still ashore" {
  expect recovery(Survey.of(sailed(samples.example()))).lines()[1..] == [
    "A1,2027,0,,,yes,,",
    "A2,2027,2,A6 A5,,yes,,",
    "A3,2027,0,,,yes,,",
    "A4,2028,1,A6,,no,,",
    "A5,2028,1,A6,,no,,",
    "A6,2029,0,,,no,,",
  ]

  expect recovery_rows(sailed(samples.example(), 2)).contains(" A2,2027,2,A6 A5,,yes,A5, ")
  expect recovery_rows(sailed(samples.dipping(98))).starts_with("A1,2027,0,,A2,yes,, ")
  expect recovery_rows(sailed(samples.dipping(98), 2)).starts_with("A1,2027,0,,A2,yes,,A2 ")
}

test "the lists for now are those of a plan that has only the laid cables" (
  sketch: Sketch,
  voyages: Few,
) {
  built = sketch.sailed_to(2026 + voyages)
  var seabed = copy built
  while seabed.anchors.last() is some(last) and last.year > 2026 + voyages {
    seabed.remove_anchor(seabed.anchors.size - 1)
  }

  alone = csv.rows(recovery(Survey.of(seabed)), ',')
  for row in csv.rows(recovery(Survey.of(built)), ',')[1..] {
    expect row[5..].join(",") == match alone.first_where(other => other[0] == row[0]) {
      some(other) => "yes,{other[3]},{other[4]}"
      none => "no,,"
    }
  }
}

type Spare = Int where 0 <= it <= 8000

test "following the exported waypoints takes no more than the cable" (spare: Spare, loops: Loops) {
  var built = with_boxes([at(-30, -40)])
  turn = add_anchor(edit built, at(30, 40))
  built.connect(turn, plug(1, 1), 10_000 + spare, Course { loops: [loops] })

  rows = csv.rows(waypoints(Survey.of(built)), ',')
  points = rows[1..].map(
    row => (row[7].to_float() else panic("east"), row[8].to_float() else panic("north"))
  )
  expect points.first() == (-30.0, -40.0) and points.last() == (30.0, 40.0)

  var length = 0.0
  for i in 1..points.size {
    length += (
      (points[i].0 - points[i - 1].0).powi(2) + (points[i].1 - points[i - 1].1).powi(2)
    ).sqrt()
  }

  expect length <= F64(10_000 + spare) / 100.0
}

fn point_in(east: Str, north: Str) -> Point {
  Point {
    east: metres.read(east) else panic("east"),
    north: metres.read(north) else panic("north"),
  }
}

test "every point of a route is exported, and its kind is given" {
  rows = csv.rows(waypoints(Survey.of(looped())), ',')
  for anchor in looped().anchors {
    own = rows.filter(row => row[2] == "{anchor.id}")
    expect own.map(row => point_in(row[7], row[8])) == anchor.link?.cable.route.value
    expect own.map(row => row[5]) == List.filled_by(own.size, i => "{i + 1}")
    expect own.chunks_by(row => copy row[6]).map(run => "{run.size} {run[0][6]}")
      == ["1 box", "71 loop", "1 bend", "23 loop", "1 anchor"]
  }
}

test "all of a cable's problems are on its first row" {
  var built = with_boxes([at(0, 0), at(50, 0)])
  add_cabled(edit built, 1, [at(100, 0)])
  expect csv.rows(waypoints(Survey.of(built)), ',')[1][10]
    == "runs through J2's landing area; has 9900 m to lay in loops"
}

test "a near miss is among the later cable's problems, and isn't a crossing" {
  survey = Survey.of(side_by_side())
  expect waypoints(survey).lines().filter(row => row.contains("passes"))
    == ["2028,1,A2,J1,2,1,box,0,0,0,passes within 1 m of A1"]
  expect crossings(survey).lines().size == 1
}

// Returns where two steps pass through each other, away from their ends.
fn clean_crossing(a: Segment, b: Segment) -> Point? {
  (x, y) = (F64(a.to.east - a.from.east), F64(a.to.north - a.from.north))
  (u, v) = (F64(b.to.east - b.from.east), F64(b.to.north - b.from.north))
  (east, north) = (F64(b.from.east - a.from.east), F64(b.from.north - a.from.north))
  along_a = (east * v - north * u) / (x * v - y * u)
  along_b = (east * y - north * x) / (x * v - y * u)
  if not (0.0 < along_a < 1.0 and 0.0 < along_b < 1.0) { return none }
  Point.of(
    a.from.east + try (along_a * x).round().to_int(),
    a.from.north + try (along_a * y).round().to_int(),
  )
}

test "every place where two cables cross is exported, and is on both of them" (sketch: Sketch) {
  built = sketch.plan()
  rows = csv.rows(crossings(Survey.of(built)), ',')
  for turn, later in built.anchors {
    for earlier in built.anchors[..turn] {
      top = segments((later.link else continue).cable.route.value)
      bottom = segments((earlier.link else continue).cable.route.value)
      places = rows
        .filter(row => row[0] == "{later.id}" and row[2] == "{earlier.id}")
        .map(row => point_in(row[4], row[5]))

      for place in places {
        expect top.any(step => step.enters_circle(place, 2))
        expect bottom.any(step => step.enters_circle(place, 2))
      }

      for exact in top.flat_map(a => bottom.filter_map(b => clean_crossing(a, b))) {
        expect places.any(place => geometry.distance(place, exact) <= 2)
      }
    }
  }
}

test "a cable that weaves over another is listed at each place" {
  var built = with_boxes([at(0, 0), at(20, -20)])
  add_cabled(edit built, 1, [at(100, 0)])
  add_cabled(edit built, 2, [at(30, 20), at(40, -20), at(50, 20), at(60, -20)])
  expect csv.rows(crossings(Survey.of(built)), ',')[1..].map(row => copy row[4])
    == ["25", "35", "45", "55"]
}

fn ship_rows(built: Plan) -> List<Text> {
  lines = voyage(Survey.of(built)).lines().map(line => "{line}")
  expect lines[0]
    == "voyage,order,cable,box,socket,waypoint,kind,east_m,north_m,paid_out_m,problems,heading"
  copy lines[1..]
}

// Such as "73 A1 2027", for each run of rows.
fn cables_in(rows: [Text]) -> List<Text> {
  cells = rows.map(row => row.split(',').map(cell => "{cell}"))
  cells.chunks_by(row => "{row[2]} {row[0]}").map(run => "{run.size} {run[0][2]} {run[0][0]}")
}

test "the ship's table has the first voyage, until that has sailed" {
  first = ship_rows(samples.example())
  expect cables_in(first) == ["73 A1 2027", "97 A2 2027", "73 A3 2027"]
  expect [0, 73, 170, 242].map(i => copy first[i]) == [
    "2027,1,A1,J1,1,1,box,0,0,0,,60",
    "2027,2,A2,J1,2,1,box,0,0,0,,97",
    "2027,3,A3,J2,1,1,box,0,-90,0,,120",
    "2027,3,A3,J2,1,73,anchor,90,-130,120,,",
  ]

  second = ship_rows(sailed(samples.example()))
  expect cables_in(second) == ["73 A4 2028", "74 A5 2028"]
  expect [73, 145, 146].map(i => copy second[i]) == [
    "2028,2,A5,J2,3,1,box,0,-90,0,runs through A2's landing area,87",
    "2028,2,A5,J2,3,73,bend,140,-75,147.94,,27",
    "2028,2,A5,J2,3,74,anchor,210,60,300,,",
  ]
}

test "there's no ship's table if nothing is planned" {
  built = each(Plan.new(), with_boxes([at(0, 0)]), sailed(samples.example(), 3))
  expect voyage(Survey.of(built)) fails :nothing_planned
}

test "recovered cables are in the ship's table in their new order" {
  var built = sailed(samples.example(), 3)
  built.recover(5)
  built.recover(4)
  rows = ship_rows(built)
  expect cables_in(rows) == ["97 A6 2030", "74 A5 2030"]
  expect rows[0] == "2030,1,A6,J1,3,1,box,0,0,0,,110"
}

fn headings_through(points: [Point]) -> List<Text> {
  var built = with_boxes([at(0, 0)])
  add_measured(edit built, 1, points, 200, 2027)
  csv.rows(voyage(Survey.of(built)), ',')[1..].map(row => copy row[11])
}

test "a heading leads to the next waypoint, unless that's at the same place" {
  expect headings_through([at(0, 30), at(40, 60), at(100, 60), at(100, 0)])
    == ["0", "53", "90", "180", ""]
  expect headings_through([at(0, 0), at(0, 30), at(0, 30), at(-9, 30), at(-9, 30)])
    == ["", "0", "", "270", "", ""]
}

test "the ship's table has an anchor with no cable, and nothing of a later voyage" {
  var built = with_boxes([at(0, 0)])
  add_measured(edit built, 1, [Point { east: -50, north: 10_000 }], 101, 2027)
  add_measured(edit built, 1, [at(-30, -40)], 50, 2027)
  _ = add_anchor(edit built, at(200, 200))
  add_measured(edit built, 1, [at(100, 0)], 100, 2028)
  expect ship_rows(built) == [
    "2027,1,A1,J1,1,1,box,0,0,0,,0",
    "2027,1,A1,J1,1,2,anchor,-0.5,100,100.01,,",
    "2027,2,A2,J1,2,1,box,0,0,0,,217",
    "2027,2,A2,J1,2,2,anchor,-30,-40,50,,",
    "2027,3,A3,,,1,anchor,200,200,,has no cable,",
  ]
}

test "a box's problems follow those of the voyage's first cable from it" {
  var built = with_boxes([at(0, 0), at(50, 5)])
  add_measured(edit built, 1, [at(100, 0)], 100, 2027)
  add_measured(edit built, 2, [at(50, 105)], 105, 2028)
  add_measured(edit built, 2, [at(110, 85)], 100, 2028)
  built.sail()
  expect ship_rows(built) == [
    "2028,1,A2,J2,1,1,box,50,5,0,has 5 m to lay in loops; J2 would land on A1's cable,0",
    "2028,1,A2,J2,1,2,anchor,50,105,100,,",
    "2028,2,A3,J2,2,1,box,50,5,0,,37",
    "2028,2,A3,J2,2,2,anchor,110,85,100,,",
  ]

  expect not waypoints(Survey.of(built)).contains("would land")

  // J2 has no cable on this voyage.
  _ = add_anchor(edit built, at(200, 200), 2028)
  built.set_year(1, 2029)
  built.set_year(1, 2029)
  expect ship_rows(built) == ["2028,1,A4,,,1,anchor,200,200,,has no cable,"]
}

test "the ship's table is what's cut out of waypoints.csv, with the boxes' problems" (
  sketch: Sketch,
  voyage_number: Few,
) {
  survey = Survey.of(sketch.sailed_to(2025 + voyage_number))
  all = csv.rows(waypoints(survey), ',')[1..]
  years = all.map(row => row[0].to_int() else panic("a year"))
  year = years.filter(year => year > 2025 + voyage_number).min() else {
    expect voyage(survey) fails :nothing_planned
    return
  }

  var cut = all.filter(row => row[0] == "{year}")
  for problem in survey.problems {
    edit row = cut.first_where(row => row[3] == "{problem.site}") else continue
    if row[10] != "" { row[10].add("; ") }
    row[10].add("{problem.site} {problem.fault}")
  }

  rows = csv.rows(voyage(survey), ',')[1..]
  expect rows.map(row => copy row[..11]) == cut
  for i, row in rows {
    expect (row[11] == "") == (row[6] == "anchor" or row[7..9] == rows[i + 1][7..9])
  }
}
