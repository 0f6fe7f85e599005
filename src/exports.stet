// The tables that go to sea, as CSV. Each has its cables in laying order.
import csv
import ./geometry { Heading, Point, Segment, distance_in_ticks, ticks_per_cm }
import ./metres
import ./pile { Crossing, Obstacles }
import ./plan { Anchor, BoxId, Plan, Refusal, Year }
import ./survey { Survey }

pub type Table = voyage | waypoints | crossings | recovery

// The tables that one key writes. Its counterpart is the other key's export.
pub table Export | counterpart: Export {
  whole_plan     | :next_voyage
  next_voyage    | :whole_plan
}

pub fn Export.tables(self) -> List<Table> {
  match self {
    :whole_plan => [:waypoints, :crossings, :recovery]
    :next_voyage => [:voyage]
  }
}

pub fn Table.rows(self, survey: Survey) -> Text {
  match self {
    :voyage => voyage(survey)
    :waypoints => waypoints(survey)
    :crossings => crossings(survey)
    :recovery => recovery(survey)
  }
}

// What a folder is known to have: no table at all, one or both exports of one plan, or anything
// else, which is out of date whatever the plan.
pub type Exported = nothing | tables_of(Frozen<Survey>) | out_of_date

// This compares plans, since writing a large plan's tables after each edit would be slow.
pub fn Exported.is_out_of_date(self, plan: Plan) -> Bool {
  claim result
    == not (self is :nothing or (self is :tables_of(survey) and identical(survey.plan, plan)))

  proof maps_go_by_entries()
  match self {
    :nothing => false
    // `==` ignores the order of the boxes, and waypoints.csv lists problems in that order.
    :tables_of(survey) => survey.plan != plan or survey.plan.boxes.keys() != plan.boxes.keys()
    :out_of_date => true
  }
}

fn table_with(header: [Text]) -> csv.Writer {
  var out = csv.Writer.for_programs(',', line_ending: :lf)
  out.write_row(header)
  out
}

fn position(point: Point) -> List<Text> { [metres.text(point.east), metres.text(point.north)] }

// The columns of waypoints.csv, in order, each by its heading.
type WaypointColumn =
  | voyage
  | order
  | cable
  | box
  | socket
  | waypoint
  | kind
  | east_m
  | north_m
  | paid_out_m
  | problems

const waypoint_columns: List<Text> = WaypointColumn.all.map(column => "{column.name}")

// Every point of every route, from the box to the anchor.
pub fn waypoints(survey: Survey) -> Text {
  var out = table_with(waypoint_columns)
  for turn in 0..survey.plan.anchors.size {
    for row in waypoint_rows(survey.plan, turn, own_problems(survey, turn)) { out.write_row(row) }
  }

  out.take_text()
}

fn own_problems(survey: Survey, turn: Size) -> List<Text> {
  survey.faults_of(:anchor(survey.plan.anchors[turn].id)).map(fault => "{fault}")
}

// The crew may see only one table, so a cable's problems are on its first row. An anchor with no
// cable has one row.
fn waypoint_rows(plan: Plan, turn: Size, problems: [Text]) -> List<List<Text>> {
  claim result.size == points_of(plan.anchors[turn]).size
  claim every i in 0..result.size { is_row_of(result[i], plan.anchors[turn], i) }

  anchor = plan.anchors[turn]
  cable: List<Text> = ["{anchor.year}", "{plan.place_in_voyage(turn)}", "{anchor.id}"]
  link = anchor.link
    else return [cable + ["", "", "1", "anchor"] + position(anchor.at) + ["", problems.join("; ")]]

  route = link.cable.route.value
  var rows = List<List<Text>>(), paid_out = 0
  for i, point in route {
    invariant rows.size == i and every j in 0..i { is_row_of(rows[j], anchor, j) }

    if i > 0 { paid_out += distance_in_ticks(route[i - 1], point) }
    kind = match i {
      0 => "box"
      _ if i == route.size - 1 => "anchor"
      _ if link.cable.course.bends.has(point) => "bend"
      else => "loop"
    }

    remarks = if i == 0 { problems.join("; ") } else { "" }
    rows.push(
      cable[..]
        + ["{link.plug.box}", "{link.plug.socket}", "{i + 1}", kind]
        + position(point)
        + [metres.text(paid_out.ceil_div(ticks_per_cm)), remarks]
    )
  }

  rows
}

spec fn points_of(anchor: Anchor) -> [Point] {
  if anchor.link is some(link) { link.cable.route.value } else { [anchor.at] }
}

// Whether the row has the voyage, cable, number and position of this one of the anchor's waypoints.
spec fn is_row_of(row: [Text], anchor: Anchor, i: Int) -> Bool {
  0 <= i < points_of(anchor).size
    and has_cell(row, :voyage, "{anchor.year}")
    and has_cell(row, :cable, "{anchor.id}")
    and has_cell(row, :waypoint, "{i + 1}")
    and has_cell(row, :east_m, metres.text(points_of(anchor)[i].east))
    and has_cell(row, :north_m, metres.text(points_of(anchor)[i].north))
}

spec fn has_cell(row: [Text], column: WaypointColumn, text: Text) -> Bool {
  Int(column) < row.size and row[Int(column)] == text
}

// Whether the rows are all the waypoints of those of the anchors that are of this year, in order.
spec fn are_rows_of(rows: [List<Text>], anchors: [Anchor], year: Year) -> Bool {
  decreases anchors.size

  last = anchors.last() else return rows.is_empty()
  count = if last.year == year { points_of(last).size } else { 0 }
  start = rows.size - count
  start >= 0
    and are_rows_of(rows[..start], anchors[..anchors.size - 1], year)
    and every i in 0..count { is_row_of(rows[start + i], last, i) }
}

// The ship's table. It's refused if nothing is planned.
pub fn voyage(survey: Survey) -> Text {
  var out = table_with(waypoint_columns + ["heading"])
  for row in voyage_rows(survey) { out.write_row(row) }
  out.take_text()
}

fn voyage_rows(survey: Survey) -> List<List<Text>> {
  claim fails == every anchor in survey.plan.anchors { survey.plan.has_sailed(anchor.year) }

  // **The crew gets every waypoint of the next voyage, in laying order, and none of any other.**
  claim if succeeds {
    any next: Year {
      survey.plan.is_next_voyage(next) and are_rows_of(result, survey.plan.anchors, next)
    }
  }

  plan = survey.plan
  year = plan.first_planned_year() else fail Refusal.nothing_planned
  var rows = List<List<Text>>(), mentioned = Set<BoxId>()
  for turn, anchor in plan.anchors {
    // The claim holds for the anchors so far.
    invariant are_rows_of(rows, plan.anchors[..turn], year)

    if anchor.year != year { continue }
    var problems = own_problems(survey, turn)
    if anchor.link?.plug.box is some(box) and not mentioned.has(box) {
      mentioned.add(box)
      problems.append(survey.faults_of(:box(box)).map(fault => "{box} {fault}"))
    }

    spec earlier = rows
    for i, row in waypoint_rows(plan, turn, problems) {
      invariant rows.size == earlier.size + i and rows[..earlier.size] == earlier
      invariant every j in 0..i { is_row_of(rows[earlier.size + j], anchor, j) }

      rows.push(row + [heading_at(anchor, i).map(degrees => "{degrees}") else ""])
    }
  }

  rows
}

fn heading_at(anchor: Anchor, waypoint: Size) -> Heading? {
  route = (try anchor.link).cable.route.value
  Segment { from: route[waypoint], to: try route.get(waypoint + 1) }.heading()
}

pub fn crossings(survey: Survey) -> Text {
  anchors = survey.plan.anchors
  var out =
    table_with(["on_top", "on_top_voyage", "beneath", "beneath_voyage", "east_m", "north_m"])
  for turn, beneath in survey.pile.beneath {
    for Crossing { lower, at } in beneath {
      (top, bottom) = (anchors[turn], anchors[lower])
      cables: List<Text> = ["{top.id}", "{top.year}", "{bottom.id}", "{bottom.year}"]
      out.write_row(cables + position(at))
    }
  }

  out.take_text()
}

// `lift_first` is the cable's recovery list, and `check_first` is its check list.
pub fn recovery(survey: Survey) -> Text {
  plan = survey.plan
  var out = table_with([
    "cable", "voyage", "lifts", "lift_first", "check_first", "laid", "lift_now", "check_now",
  ])

  for turn, anchor in plan.anchors {
    if anchor.link is none { continue }
    whole = survey.pile.obstacles(turn)
    cable: List<Text> = ["{anchor.id}", "{anchor.year}", "{whole.lift.size}"]
    laid = if plan.is_laid(turn) { "yes" } else { "no" }
    out.write_row(cable + lists(plan, whole) + [laid] + lists(plan, whole.now(plan)))
  }

  out.take_text()
}

fn lists(plan: Plan, obstacles: Obstacles) -> List<Text> {
  [plan.names(obstacles.lift).join(" "), plan.names(obstacles.check).join(" ")]
}
