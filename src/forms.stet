// The forms in which numbers are typed. A field that's left blank takes the value that it offers.
import ./app { Answers, App, Field, Form, Purpose }
import ./cable { Course }
import ./edits { Mistake }
import ./geometry { Distance, Point, distance, max_distance, metre }
import ./metres
import ./plan { Anchor, BoxId, JunctionBox, Number, Plan, Plug, Refusal, Year }

pub data Question { field: Field, offer: Text }

// A new cable is offered a tenth more than the straight distance, rounded up to this.
const length_step = 10 * metre

const farthest = "{(max_distance / metre / 1000).with_commas()} km"

pub fn open(edit app: App, purpose: Purpose) { app.mode = :filling_in(Form { purpose }) }

pub fn open_for_site(edit app: App) {
  match edits.selected_site(app) {
    :box(id) => open(edit app, :box(id))
    :anchor(_) => open(edit app, :anchor(edits.selected_turn(app)))
  }
}

pub fn title(plan: Plan, purpose: Purpose) -> Text {
  match purpose {
    :go_to => "Go to"
    :box(id) => "Junction box {id}"
    :anchor(turn) => "Anchor {plan.anchors[turn].id}"
    :cable(turn) => "Cable for {plan.anchors[turn].id}"
  }
}

pub fn questions(app: App, form: Form) -> List<Question> {
  plan = app.survey.plan
  match form.purpose {
    :go_to => position_questions(app.viewport.cursor)
    :box(id) => {
      box = plan.boxes.get(id) else panic("the plan can't change under a form")
      site_questions(box.at, box.radius) + [Question { field: :sockets, offer: "{box.sockets}" }]
    }
    :anchor(turn) => {
      anchor = plan.anchors[turn]
      site_questions(anchor.at, anchor.radius)
        + [Question { field: :voyage, offer: "{anchor.year}" }]
    }
    :cable(turn) => cable_questions(plan, plan.anchors[turn], form.typed.to(:box))
  }
}

fn position_questions(at: Point) -> List<Question> {
  [
    Question { field: :east, offer: metres.text(at.east) },
    Question { field: :north, offer: metres.text(at.north) },
  ]
}

fn site_questions(at: Point, radius: Distance) -> List<Question> {
  position_questions(at) + [Question { field: :radius, offer: metres.text(radius) }]
}

// The socket and the length that are offered follow the box that has been typed.
fn cable_questions(plan: Plan, anchor: Anchor, typed_box: Str) -> List<Question> {
  current = anchor.link?.plug
  usual_box = current?.box else nearest_box_with_room(plan, anchor.at)
  box = if typed_box.is_blank() { usual_box } else { read_box(typed_box.trim()) }
  plug = if current?.box == box {
    current
  } else if box is some(id) {
    plan.free_plug(id)
  } else {
    none
  }

  length = anchor.link?.cable.length else ample_length(plan, box, anchor.at)
  [
    Question { field: :box, offer: usual_box.map(id => "{id}") else "" },
    Question { field: :socket, offer: plug.map(free => "{free.socket}") else "" },
    Question { field: :length, offer: length.map(metres.text) else "" },
  ]
}

fn nearest_box_with_room(plan: Plan, at: Point) -> BoxId? {
  with_room = plan.boxes.entry_list().filter(entry => plan.free_plug(entry.key) is not none)
  with_room.min_by(entry => distance(entry.value.at, at))?.key
}

fn ample_length(plan: Plan, box: BoxId?, at: Point) -> Distance? {
  straight = distance((try plan.boxes.get(try box)).at, at)
  Distance.of((straight + straight / 10).round_up(length_step))
}

// The form stays open if this fails.
pub fn submit(edit app: App, form: Form) {
  claim app.follows(old app)
  claim if fails { identical(app, old app) }

  var answers = Answers()
  for Question { field, offer } in questions(app, form) {
    typed = form.typed.to(field)
    answers.to(field) = if typed.is_blank() { offer } else { typed.trim() }
  }

  match form.purpose {
    :go_to => app.viewport.move_to(read_point(answers))
    :box(id) => submit_box(edit app, id, answers)
    :anchor(turn) => submit_anchor(edit app, turn, answers)
    :cable(turn) => submit_cable(edit app, turn, answers)
  }

  app.mode = :browsing
}

fn submit_box(edit app: App, id: BoxId, answers: Answers) {
  claim if fails { identical(app, old app) }
  claim app.survey.plan.has_other_boxes_of(old app.survey.plan, id)
  claim app.survey.plan.has_anchors_of(old app.survey.plan)

  box = JunctionBox {
    at: read_point(answers),
    radius: read_distance(answers.to(:radius), "the landing radius"),
    sockets: read_number(answers.to(:sockets))
      else fail Mistake { text: "a box has 1 or more sockets" },
  }

  app.change((edit plan) => plan.set_box(id, box))
  app.viewport.move_to(box.at)
}

fn submit_anchor(edit app: App, turn: Size, answers: Answers) {
  require turn < app.survey.plan.anchors.size

  claim if fails { identical(app, old app) }
  claim app.survey.plan.changes_only_site(old app.survey.plan, turn)

  at = read_point(answers)
  radius = read_distance(answers.to(:radius), "the landing radius")
  year = read_year(answers.to(:voyage)) else fail Mistake { text: "a year has four digits" }
  app.change((edit plan) => {
    plan.move_anchor(turn, at)
    plan.set_landing_radius(turn, radius)
    plan.set_year(turn, year)
  })

  app.viewport.move_to(at)
}

fn submit_cable(edit app: App, turn: Size, answers: Answers) {
  require turn < app.survey.plan.anchors.size

  spec was = (old app).survey.plan.anchors[turn]
  claim if fails { identical(app, old app) }
  claim app.survey.plan.differs_only_at((old app).survey.plan, turn)
  claim app.survey.plan.anchors[turn].has_site_of(was)

  // The cable keeps its bends and loops, whatever its new socket and length.
  claim if was.link is some(link) {
    app.survey.plan.anchors[turn].link?.cable.course == link.cable.course
  }

  box = read_box(answers.to(:box))
    else fail Mistake { text: "name a box that has a free socket, such as J1" }
  if not app.survey.plan.boxes.has(box) { fail Refusal.no_such_box(box) }
  if answers.to(:socket).is_empty() { fail Mistake { text: "{box} has no free socket" } }
  socket = read_number(answers.to(:socket))
    else fail Mistake { text: "sockets are numbered from 1" }
  length = read_distance(answers.to(:length), "the length")
  course = copy (app.survey.plan.anchors[turn].link?.cable.course else Course {})
  app.change((edit plan) => plan.connect(turn, Plug { box, socket }, length, course))
}

fn read_number(typed: Str) -> Number? { Number.of(try typed.to_int()) }
fn read_year(typed: Str) -> Year? { Year.of(try typed.to_int()) }

fn read_box(typed: Str) -> BoxId? {
  BoxId { number: try read_number(typed.upper_ascii().trim_prefix("J")) }
}

fn read_point(answers: Answers) -> Point {
  if metres.read(answers.to(:east)) is some(east)
      and metres.read(answers.to(:north)) is some(north) {
    return Point.of(east, north) else fail Mistake { text: "the chart ends {farthest} from 0" }
  }

  fail Mistake { text: "give a position in metres, with at most two decimal places" }
}

fn read_distance(typed: Str, what: Str) -> Distance {
  centimetres = metres.read(typed)
    else fail Mistake { text: "give {what} in metres, with at most two decimal places" }
  Distance.of(centimetres) else fail Mistake { text: "{what} has to be from 1 cm to {farthest}" }
}
