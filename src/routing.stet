// The commands that shape the selected cable's route, with bends and loops.
import ./app { App }
import ./cable { Course, segments }
import ./edits { Mistake }
import ./geometry { Segment, distance, metre }
import ./loops { Loops, max_loops, min_loop_width, room_on }
import ./plan { Link, Plan }

// Returns the selected anchor's turn and its cable.
pub fn selected_link(app: App) -> (Size, Link) {
  turn = edits.selected_turn(app)
  anchor = app.survey.plan.anchors[turn]
  (turn, anchor.link else fail Mistake { text: "{anchor.id} has no cable. Press c to give it one" })
}

// The same, for a cable that's about to be changed.
fn planned_link(app: App) -> (Size, Link) {
  _ = edits.planned_turn(app)
  selected_link(app)
}

pub spec fn course_at(plan: Plan, turn: Size) -> Course? {
  plan.anchors.get(turn)?.link?.cable.course
}

// Whether the only change is that the cable with this turn has been given this course.
pub spec fn is_rerouted(before: Plan, after: Plan, turn: Size, course: Course) -> Bool {
  before.anchors.get(turn) is some(was)
    and was.link is some(link)
    and after.differs_only_at(before, turn)
    and after.anchors[turn].has_site_of(was)
    and after.anchors[turn].is_cabled(link.plug, link.cable.length, course)
}

// The same for the selected cable, whatever its new course. Returns the old course and the new.
spec fn selected_courses(before: App, after: App) -> (Course, Course)? {
  turn = try before.selected_turn()
  (was, now) = (try course_at(before.survey.plan, turn), try course_at(after.survey.plan, turn))
  if is_rerouted(before.survey.plan, after.survey.plan, turn, now) { (was, now) } else { none }
}

pub fn reroute(edit plan: Plan, turn: Size, course: Course) {
  claim if fails { identical(plan, old plan) } else { is_rerouted(old plan, plan, turn, course) }

  Link { plug, cable } = plan.anchors[turn].link else panic("only a cable is rerouted")
  plan.connect(turn, plug, cable.length, course)
}

fn set_course(edit app: App, turn: Size, course: Course) {
  claim if fails { identical(app, old app) }
  claim if succeeds {
    is_rerouted(old app.survey.plan, app.survey.plan, turn, course)
  }

  claim app.follows(old app)

  app.change((edit plan) => reroute(edit plan, turn, course))
}

pub fn add_bend(edit app: App) {
  claim app.follows(old app)
  claim if fails { identical(app, old app) }
  claim if succeeds {
    selected_courses(old app, app) is some((was, now)) and any bend in 0..now.bends.size {
      now.has_bend_added(was, bend) and now.bends[bend] == old app.viewport.cursor
    }
  }

  (turn, Link { cable, .. }) = planned_link(app)
  at = app.viewport.cursor
  if cable.corners().has(at) {
    fail Mistake { text: "move the cursor to where the bend should be" }
  }

  var course = copy cable.course
  _ = course.add_bend(cable.start(), cable.end(), at)
  set_course(edit app, turn, course)
}

// Returns the position of the selected cable's bend that's under the cursor.
pub fn bend_under_cursor(app: App) -> Size? {
  bends = (try app.survey.plan.anchors[try app.selected_turn()].link).cable.course.bends
  under = bends.filter(bend => app.viewport.is_under_cursor(bend))
  bends.find(try under.min_by(bend => distance(bend, app.viewport.cursor)))
}

// Moves the cursor to the next bend, from the box toward the anchor. It stops just once at a place
// that has several.
pub fn visit_next_bend(edit app: App) {
  bends = selected_link(app).1.cable.course.bends
  if bends.is_empty() { fail Mistake { text: "this cable has no bends" } }
  stops = Set.of(bends).keys()
  here = bend_under_cursor(app).map(bend => bends[bend])
  next = if stops.find_where(stop => stop == here) is some(i) { (i + 1) % stops.size } else { 0 }
  app.viewport.move_to(stops[next])
}

pub fn remove_bend(edit app: App) {
  claim app.follows(old app)
  claim if fails { identical(app, old app) }
  claim if succeeds {
    selected_courses(old app, app) is some((was, now))
      and bend_under_cursor(old app) is some(bend)
      and now.has_bend_removed(was, bend)
  }

  (turn, Link { cable, .. }) = planned_link(app)
  bend = bend_under_cursor(app) else fail Mistake { text: "put the cursor on a bend first, with n" }
  var course = copy cable.course
  course.remove_bend(bend)
  set_course(edit app, turn, course)
}

// Changes the loops on the leg that's beside the cursor. `change` gets those that were asked for,
// which may be more than the leg has room for.
fn change_loops(edit app: App, change: fn(Loops, Segment) -> Loops fails Mistake) {
  claim app.follows(old app)
  claim if fails { identical(app, old app) }

  // Nothing changes but the loops of one leg.
  claim if succeeds {
    selected_courses(old app, app) is some((was, now))
      and now.bends == was.bends
      and every i in 0..now.loops.size {
        every j in 0..i { now.loops[i] == was.loops[i] or now.loops[j] == was.loops[j] }
      }
  }

  (turn, Link { cable, .. }) = planned_link(app)
  legs = segments(cable.corners())
  leg = cable.course.leg_beside(cable.start(), cable.end(), app.viewport.cursor)
  changed = change(cable.course.loops[leg], legs[leg])
  var course = copy cable.course
  course.loops[leg] = changed
  set_course(edit app, turn, course)
  laid = changed.count_on(legs[leg]).with_noun("loop", "loops")
  app.tell("leg {leg + 1} of {legs.size} has {laid}, on the {changed.side.name}")
}

pub fn add_loop(edit app: App) {
  change_loops(edit app, (asked, leg) => {
    laid = asked.count_on(leg)
    if laid == max_loops {
      fail Mistake { text: "add a bend for more than {max_loops} loops" }
    }

    if laid >= room_on(leg) {
      fail Mistake {
        text: "there's no room: a gentle loop needs {min_loop_width / metre} m of its leg",
      }
    }

    Loops { ..asked, count: laid + 1 }
  })
}

pub fn remove_loop(edit app: App) {
  change_loops(edit app, (asked, leg) => {
    laid = asked.count_on(leg)
    if laid == 0 { fail Mistake { text: "this leg has no loops" } }
    Loops { ..asked, count: laid - 1 }
  })
}

pub fn flip_loops(edit app: App) {
  // No leg gains or loses a loop, even one that it has no room for.
  claim if succeeds {
    selected_courses(old app, app) is some((was, now))
      and every i in 0..now.loops.size { now.loops[i].count == was.loops[i].count }
  }

  change_loops(edit app, (asked, _) => Loops { ..asked, side: asked.side.opposite })
}
