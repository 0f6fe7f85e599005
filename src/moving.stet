// Picking up a box, an anchor or a bend, dragging it with the cursor, and putting it back.
import ./app { App, Grip, Move }
import ./edits
import ./geometry { Point }
import ./plan { Anchor, JunctionBox, Plan, Refusal }
import ./routing

// Picks up the bend that's under the cursor, or else the selected site. The site's mark hides any
// bend in its cell, so there the cursor has to be exactly on the bend, as n leaves it.
pub fn begin_move(edit app: App) {
  claim identical(app.survey, old app.survey) and app.has_history_of(old app)
  claim if succeeds {
    app.move is not none and identical(app.settled(), (old app).settled())
  }

  var grip: Grip = match edits.selected_site(app) {
    :box(id) if app.survey.plan.is_box_laid(id) => fail Refusal.box_laid(id)
    :box(id) => :box(id)
    :anchor(_) => :anchor(edits.planned_turn(app))
  }

  var at = (app.selected_site() else panic("a selected site exists")).at
  if routing.bend_under_cursor(app) is some(bend) {
    (turn, link) = routing.selected_link(app)
    place = link.cable.course.bends[bend]
    if place == app.viewport.cursor or not app.viewport.is_under_cursor(at) {
      (grip, at) = (:bend(turn, bend), place)
    }
  }

  app.viewport.move_to(at)
  app.pick_up(grip, at)
}

// If a cable won't reach, this fails and the cursor stays where it is.
pub fn drag(edit app: App, grip: Grip, to: Point) {
  claim if fails { identical(app, old app) }
  claim app.has_history_of(old app) and identical(app.move, old app.move)
  claim if succeeds { moves_only(old app.survey.plan, app.survey.plan, grip, to) }

  app.preview((edit plan) => match grip {
    :box(id) =>
      plan.set_box(id, JunctionBox { ..plan.boxes.get(id) else panic("it's held"), at: to })
    :anchor(turn) => plan.move_anchor(turn, to)
    :bend(turn, bend) => {
      var course = copy (plan.anchors[turn].link else panic("it's held")).cable.course
      course.bends[bend] = to
      routing.reroute(edit plan, turn, course)
    }
  })

  app.viewport.move_to(to)
}

// Whether what's held is now at `to`, and all else that the engineer chose is as it was.
spec fn moves_only(before: Plan, after: Plan, grip: Grip, to: Point) -> Bool {
  match grip {
    :box(id) => before.boxes.get(id) is some(was)
      and after.boxes.get(id) == JunctionBox { ..was, at: to }
      and after.has_other_boxes_of(before, id)
      and after.has_anchors_of(before)
    :anchor(turn) => before.anchors.get(turn) is some(was)
      and after.differs_only_at(before, turn)
      and after.anchors[turn].has_site_of(Anchor { ..was, at: to })
      and after.anchors[turn].has_cable_of(was)
    :bend(turn, bend) => routing.course_at(before, turn) is some(was)
      and routing.course_at(after, turn) is some(now)
      and routing.is_rerouted(before, after, turn, now)
      and bend < was.bends.size
      and now.bends == was.bends.with_item_at(bend, to)
      and now.loops == was.loops
  }
}

pub fn cancel_move(edit app: App, move: Move) {
  claim identical(app.survey, (old app).settled()) and app.has_history_of(old app)

  app.put_back()
  app.viewport.move_to(move.from)
}
