// The commands that shape the selected cable's route, and that move a bend or a site with the
// cursor.
import ./app { App, Grip, Move }
import ./cable { Course, segments }
import ./edits { Mistake }
import ./geometry { Point, Segment, distance, metre }
import ./loops { Loops, max_loops, min_loop_width, room_on }
import ./plan { JunctionBox, Link, Plan }

// Returns the selected anchor's turn and its cable.
fn selected_link(app: App) -> (Size, Link) {
  turn = edits.selected_turn(app)
  anchor = app.survey.plan.anchors[turn]
  (turn, anchor.link else fail Mistake { text: "{anchor.id} has no cable. Press c to give it one" })
}

fn reroute(edit plan: Plan, turn: Size, change: fn(edit Course)) {
  Link { plug, cable } = plan.anchors[turn].link else panic("only a cable is rerouted")
  var course = cable.course
  change(edit course)
  plan.connect(turn, plug, cable.length, course)
}

pub fn add_bend(edit app: App) {
  (turn, Link { cable, .. }) = selected_link(app)
  at = app.viewport.cursor
  if cable.corners().has(at) {
    fail Mistake { text: "move the cursor to where the bend should be" }
  }

  app.change((edit plan) => reroute(edit plan, turn, (edit course) => {
    _ = course.add_bend(cable.start(), cable.end(), at)
  }))
}

// Returns the position of the selected cable's bend that's under the cursor.
fn bend_under_cursor(app: App) -> Size? {
  bends = (try app.survey.plan.anchors[try app.selected_turn()].link).cable.course.bends
  under = bends.filter(bend => app.viewport.is_under_cursor(bend))
  bends.find(try under.min_by(bend => distance(bend, app.viewport.cursor)))
}

// Moves the cursor to the next bend, from the box toward the anchor.
pub fn visit_next_bend(edit app: App) {
  bends = selected_link(app).1.cable.course.bends
  if bends.is_empty() { fail Mistake { text: "this cable has no bends" } }
  next = if bend_under_cursor(app) is some(bend) { (bend + 1) % bends.size } else { 0 }
  app.viewport.move_to(bends[next])
}

pub fn remove_bend(edit app: App) {
  (turn, _) = selected_link(app)
  bend = bend_under_cursor(app) else fail Mistake { text: "put the cursor on a bend first, with n" }
  app.change((edit plan) => reroute(edit plan, turn, (edit course) => course.remove_bend(bend)))
}

// Changes the loops on the leg that's beside the cursor. `change` gets those that are laid there.
fn change_loops(edit app: App, change: fn(Loops, Segment) -> Loops fails Mistake) {
  (turn, Link { cable, .. }) = selected_link(app)
  legs = segments(cable.corners())
  leg = cable.course.leg_beside(cable.start(), cable.end(), app.viewport.cursor)
  asked = cable.course.loops[leg]
  changed = change(Loops { ..asked, count: asked.count_on(legs[leg]) }, legs[leg])
  app.change((edit plan) => reroute(edit plan, turn, (edit course) => course.loops[leg] = changed))
  app.tell(
    "leg {leg + 1} of {legs.size} has {changed.count.with_noun("loop", "loops")}, on the {changed.side.name}"
  )
}

pub fn add_loop(edit app: App) {
  change_loops(edit app, (laid, leg) => {
    if laid.count == max_loops {
      fail Mistake { text: "add a bend for more than {max_loops} loops" }
    }

    if laid.count >= room_on(leg) {
      fail Mistake {
        text: "there's no room: a gentle loop needs {min_loop_width / metre} m of its leg",
      }
    }

    Loops { ..laid, count: laid.count + 1 }
  })
}

pub fn remove_loop(edit app: App) {
  change_loops(edit app, (laid, _) => {
    if laid.count == 0 { fail Mistake { text: "this leg has no loops" } }
    Loops { ..laid, count: laid.count - 1 }
  })
}

pub fn flip_loops(edit app: App) {
  change_loops(edit app, (laid, _) => Loops { ..laid, side: laid.side.opposite })
}

// Picks up the bend that's under the cursor, or else the selected site.
pub fn begin_move(edit app: App) {
  claim identical(app.survey, old app.survey) and app.has_history_of(old app)
  claim if succeeds {
    app.mode is :moving(move) and identical(move.before, app.survey)
  }

  var grip: Grip = match edits.selected_site(app) {
    :box(id) => :box(id)
    :anchor(_) => :anchor(edits.selected_turn(app))
  }

  var at = (app.selected_site() else panic("a selected site exists")).at
  if bend_under_cursor(app) is some(bend) {
    (turn, link) = selected_link(app)
    (grip, at) = (:bend(turn, bend), link.cable.course.bends[bend])
  }

  app.viewport.move_to(at)
  app.mode = :moving(Move { grip, from: at, before: app.survey })
}

// If a cable won't reach, this fails and the cursor stays where it is.
pub fn drag(edit app: App, grip: Grip, to: Point) {
  claim if fails { identical(app, old app) }
  claim app.has_history_of(old app) and identical(app.mode, old app.mode)

  app.preview((edit plan) => match grip {
    :box(id) =>
      plan.set_box(id, JunctionBox { ..plan.boxes.get(id) else panic("it's held"), at: to })
    :anchor(turn) => plan.move_anchor(turn, to)
    :bend(turn, bend) => reroute(edit plan, turn, (edit course) => course.bends[bend] = to)
  })

  app.viewport.move_to(to)
}

// The whole move is one change.
pub fn finish_move(edit app: App, move: Move) {
  claim identical(app.survey, old app.survey) and app.is_one_step_on(old app, move.before)

  app.record_change_from(move.before)
  app.mode = :browsing
}

pub fn cancel_move(edit app: App, move: Move) {
  claim identical(app.survey, move.before) and app.has_history_of(old app)

  app.show_version(move.before)
  app.viewport.move_to(move.from)
  app.mode = :browsing
}
