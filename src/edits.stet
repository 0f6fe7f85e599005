// The commands that change sites and voyages. Each either makes one change that can be undone, or
// fails with a reason to show.
import ./app { App }
import ./geometry { metre }
import ./pile { is_under_laid_cable }
import ./plan { Anchor, JunctionBox, Year }
import ./sites { SiteId }

// A command can't be used as things stand, and `text` says why.
pub data Mistake { text: Text }

pub Mistake is Shown {
  fn text(self) -> Text { @text }
}

const first_radius = 10 * metre
const first_sockets = 12

pub fn selected_site(app: App) -> SiteId {
  app.selected else fail Mistake { text: "select a site first, with Tab or Enter" }
}

pub fn selected_turn(app: App) -> Size {
  app.selected_turn() else fail Mistake { text: "select an anchor first, with Tab or Enter" }
}

// The plan would refuse the edit anyway. Asking first puts that reason ahead of any lesser one.
pub fn planned_turn(app: App) -> Size {
  turn = selected_turn(app)
  app.survey.plan.refuse_if_laid(turn)
  turn
}

// A new box is like the last one.
pub fn add_box(edit app: App) {
  at = app.viewport.cursor
  box = match app.survey.plan.boxes.values().last() {
    some(last) => JunctionBox { ..last, at }
    none => JunctionBox { at, radius: first_radius, sockets: first_sockets }
  }

  id = app.survey.plan.unused_box_id()
  app.change((edit plan) => plan.add_box(id, box))
  app.select(:box(id))
}

// A new anchor is like the selected one, or else the last to be laid. If that one's year has
// sailed, it joins the next voyage.
pub fn add_anchor(edit app: App) {
  anchors = app.survey.plan.anchors
  model: read Anchor? = anchors.get(app.selected_turn() else anchors.size - 1)
  (radius, inherited) = (model?.radius else first_radius, model?.year else app.this_year)
  year = if app.survey.plan.has_sailed(inherited) {
    app.survey.plan.next_voyage()
  } else {
    inherited
  }

  (id, at) = (app.survey.plan.unused_anchor_id(), app.viewport.cursor)
  app.change((edit plan) => _ = plan.add_anchor(id, at, radius, year))
  app.select(:anchor(id))
}

pub fn remove_site(edit app: App) {
  site = selected_site(app)
  match site {
    :box(id) => app.change((edit plan) => plan.remove_box(id))
    :anchor(_) => {
      turn = selected_turn(app)
      app.change((edit plan) => plan.remove_anchor(turn))
    }
  }

  app.tell("removed {site}. Press u to undo that")
}

pub fn remove_cable(edit app: App) {
  turn = selected_turn(app)
  app.change((edit plan) => plan.disconnect(turn))
}

pub fn shift_year(edit app: App, years: Int) {
  turn = planned_turn(app)
  year = Year.of(app.survey.plan.anchors[turn].year + years)
    else fail Mistake { text: "a year has four digits" }
  app.change((edit plan) => plan.set_year(turn, year))
}

pub fn lay_earlier(edit app: App) {
  turn = selected_turn(app)
  app.change((edit plan) => plan.lay_earlier(turn))
}

pub fn lay_later(edit app: App) {
  turn = selected_turn(app)
  app.change((edit plan) => plan.lay_later(turn))
}

pub fn sail(edit app: App) {
  app.change((edit plan) => plan.sail())
  year = app.survey.plan.last_sailed else panic("a voyage has just sailed")
  app.tell("the voyage of {year} is now laid. Press S to take that back")
}

pub fn take_back_sailing(edit app: App) {
  year = app.survey.plan.last_sailed
  app.change((edit plan) => plan.take_back_sailing())
  app.tell("took back the mark on {year else panic("there was one")}")
}

pub fn recover(edit app: App) {
  turn = selected_turn(app)
  before = copy app.survey
  record_recovery(edit app, turn)

  plan = before.plan
  to_check = plan.names(before.pile.obstacles(turn).now(plan).check)
  var message = "recovered {plan.anchors[turn].id}, to be laid again in {plan.next_voyage()}"
  if not to_check.is_empty() {
    message.add(". Check the near misses: {to_check.join(", ")}")
  }

  // Nothing else shows this check-now list any more.
  app.tell(message, wraps: true)
}

fn record_recovery(edit app: App, turn: Size) {
  require turn < app.survey.plan.anchors.size

  spec was = (old app).survey.plan
  spec is_free = was.is_laid(turn) and not is_under_laid_cable(was, turn)
  claim if is_free { succeeds or was.last_sailed == 9999 } else { fails }
  claim if fails { identical(app, old app) } else { app.survey.plan.is_recovery_of(was, turn) }
  claim app.follows(old app)

  proof pile.lift_now_is_empty_when_uncovered(app.survey.plan, app.survey.pile, turn)
  if app.survey.pile.obstacles(turn).now(app.survey.plan).lift.first() is some(uppermost) {
    anchors = app.survey.plan.anchors
    fail Mistake {
      text: "{anchors[turn].id} is pinned down. Recover {anchors[uppermost].id} first",
    }
  }

  app.change((edit plan) => plan.recover(turn))
}
