// The tables that go to sea, as CSV. Each has its cables in laying order.
import csv
import ./geometry { Heading, Point, Segment, distance_in_ticks, ticks_per_cm }
import ./metres
import ./pile { Crossing, Obstacles }
import ./plan { Anchor, BoxId, Plan, Refusal }
import ./survey { Survey }

pub type Table = voyage | waypoints | crossings | recovery

// The tables that one key writes.
pub table Export | other: Export {
  whole_plan     | :next_voyage
  next_voyage    | :whole_plan
}

pub fn Export.tables(self) -> List<Table> {
  match self {
    :whole_plan => [:waypoints, :crossings, :recovery]
    :next_voyage => [:voyage]
  }
}

pub fn Table.rows(self, survey: Survey) -> Text {
  match self {
    :voyage => voyage(survey)
    :waypoints => waypoints(survey)
    :crossings => crossings(survey)
    :recovery => recovery(survey)
  }
}

// What a folder is known to have: no table at all, one or both exports of one plan, or anything
// else.
pub type Exported = nothing | tables_of(Frozen<Survey>) | other

// This compares plans, since writing a large plan's tables after each edit would be slow.
pub fn Exported.is_out_of_date(self, plan: Plan) -> Bool {
  claim result
    == not (self is :nothing or (self is :tables_of(survey) and identical(survey.plan, plan)))

  proof maps_go_by_entries()
  match self {
    :nothing => false
    // `==` ignores the order of the boxes, and waypoints.csv lists problems in that order.
    :tables_of(survey) => survey.plan != plan or survey.plan.boxes.keys() != plan.boxes.keys()
    :other => true
  }
}

fn table_with(header: [Text]) -> csv.Writer {
  var out = csv.Writer.for_programs(',', line_ending: :lf)
  out.write_row(header)
  out
}

fn position(point: Point) -> List<Text> { [metres.text(point.east), metres.text(point.north)] }

const waypoint_columns: List<Text> = [
  "voyage", "order", "cable", "box", "socket", "waypoint", "kind", "east_m", "north_m",
  "paid_out_m", "problems",
]

// Every point of every route, from the box to the anchor.
pub fn waypoints(survey: Survey) -> Text {
  var out = table_with(waypoint_columns)
  for turn in 0..survey.plan.anchors.size {
    for row in waypoint_rows(survey.plan, turn, own_problems(survey, turn)) { out.write_row(row) }
  }

  out.take_text()
}

fn own_problems(survey: Survey, turn: Size) -> List<Text> {
  survey.faults_of(:anchor(survey.plan.anchors[turn].id)).map(fault => "{fault}")
}

// The crew may see only one table, so a cable's problems are on its first row. An anchor with no
// cable has one row.
fn waypoint_rows(plan: Plan, turn: Size, problems: [Text]) -> List<List<Text>> {
  anchor = plan.anchors[turn]
  cable: List<Text> = ["{anchor.year}", "{plan.place_in_voyage(turn)}", "{anchor.id}"]
  link = anchor.link
    else return [cable + ["", "", "1", "anchor"] + position(anchor.at) + ["", problems.join("; ")]]

  route = link.cable.route.value
  var rows = List<List<Text>>(), paid_out = 0
  for i, point in route {
    if i > 0 { paid_out += distance_in_ticks(route[i - 1], point) }
    kind = match i {
      0 => "box"
      _ if i == route.size - 1 => "anchor"
      _ if link.cable.course.bends.has(point) => "bend"
      else => "loop"
    }

    remarks = if i == 0 { problems.join("; ") } else { "" }
    rows.push(
      cable[..]
        + ["{link.plug.box}", "{link.plug.socket}", "{i + 1}", kind]
        + position(point)
        + [metres.text(paid_out.ceil_div(ticks_per_cm)), remarks]
    )
  }

  rows
}

// The ship's table. It's refused if nothing is planned.
pub fn voyage(survey: Survey) -> Text {
  var out = table_with(waypoint_columns + ["heading"])
  for row in voyage_rows(survey) { out.write_row(row) }
  out.take_text()
}

fn voyage_rows(survey: Survey) -> List<List<Text>> {
  plan = survey.plan
  year = plan.first_planned_year() else fail Refusal.nothing_planned
  var rows = List<List<Text>>(), mentioned = Set<BoxId>()
  for turn, anchor in plan.anchors {
    if anchor.year != year { continue }
    var problems = own_problems(survey, turn)
    if anchor.link?.plug.box is some(box) and not mentioned.has(box) {
      mentioned.add(box)
      problems.append(survey.faults_of(:box(box)).map(fault => "{box} {fault}"))
    }

    for i, row in waypoint_rows(plan, turn, problems) {
      rows.push(row + [heading_at(anchor, i).map(degrees => "{degrees}") else ""])
    }
  }

  rows
}

fn heading_at(anchor: Anchor, waypoint: Size) -> Heading? {
  route = (try anchor.link).cable.route.value
  Segment { from: route[waypoint], to: try route.get(waypoint + 1) }.heading()
}

pub fn crossings(survey: Survey) -> Text {
  anchors = survey.plan.anchors
  var out =
    table_with(["on_top", "on_top_voyage", "beneath", "beneath_voyage", "east_m", "north_m"])
  for turn, beneath in survey.pile.beneath {
    for Crossing { lower, at } in beneath {
      (top, bottom) = (anchors[turn], anchors[lower])
      cables: List<Text> = ["{top.id}", "{top.year}", "{bottom.id}", "{bottom.year}"]
      out.write_row(cables + position(at))
    }
  }

  out.take_text()
}

// `lift_first` is the cable's recovery list, and `check_first` is its check list.
pub fn recovery(survey: Survey) -> Text {
  plan = survey.plan
  var out = table_with([
    "cable", "voyage", "lifts", "lift_first", "check_first", "laid", "lift_now", "check_now",
  ])

  for turn, anchor in plan.anchors {
    if anchor.link is none { continue }
    whole = survey.pile.obstacles(turn)
    cable: List<Text> = ["{anchor.id}", "{anchor.year}", "{whole.lift.size}"]
    laid = if plan.is_laid(turn) { "yes" } else { "no" }
    out.write_row(cable + lists(plan, whole) + [laid] + lists(plan, whole.now(plan)))
  }

  out.take_text()
}

fn lists(plan: Plan, obstacles: Obstacles) -> List<Text> {
  [plan.names(obstacles.lift).join(" "), plan.names(obstacles.check).join(" ")]
}
