// The commands that change sites. Each either makes one change that can be undone, or fails with a
// reason to show.
import ./app { App }
import ./geometry { metre }
import ./plan { Anchor, JunctionBox, Year }
import ./sites { SiteId }

// A command can't be used as things stand, and `text` says why.
pub data Mistake { text: Text }

pub Mistake is Shown {
  fn text(self) -> Text { @text }
}

const first_radius = 10 * metre
const first_sockets = 12

pub fn selected_site(app: App) -> SiteId {
  app.selected else fail Mistake { text: "select a site first, with Tab or Enter" }
}

pub fn selected_turn(app: App) -> Size {
  app.selected_turn() else fail Mistake { text: "select an anchor first, with Tab or Enter" }
}

// A new box is like the last one.
pub fn add_box(edit app: App) {
  at = app.viewport.cursor
  box = match app.survey.plan.boxes.values().last() {
    some(last) => JunctionBox { ..last, at }
    none => JunctionBox { at, radius: first_radius, sockets: first_sockets }
  }

  id = app.survey.plan.unused_box_id()
  app.change((edit plan) => plan.add_box(id, box))
  app.select(:box(id))
}

// A new anchor is like the selected one, or else the last to be laid.
pub fn add_anchor(edit app: App) {
  anchors = app.survey.plan.anchors
  model: read Anchor? = anchors.get(app.selected_turn() else anchors.size - 1)
  (radius, year) = (model?.radius else first_radius, model?.year else app.this_year)
  (id, at) = (app.survey.plan.unused_anchor_id(), app.viewport.cursor)
  app.change((edit plan) => _ = plan.add_anchor(id, at, radius, year))
  app.select(:anchor(id))
}

pub fn remove_site(edit app: App) {
  site = selected_site(app)
  match site {
    :box(id) => app.change((edit plan) => plan.remove_box(id))
    :anchor(_) => {
      turn = selected_turn(app)
      app.change((edit plan) => plan.remove_anchor(turn))
    }
  }

  app.tell("removed {site}. Press u to undo that")
}

pub fn remove_cable(edit app: App) {
  turn = selected_turn(app)
  app.change((edit plan) => plan.disconnect(turn))
}

pub fn shift_year(edit app: App, years: Int) {
  turn = selected_turn(app)
  year = Year.of(app.survey.plan.anchors[turn].year + years)
    else fail Mistake { text: "a year has four digits" }
  app.change((edit plan) => plan.set_year(turn, year))
}

pub fn lay_earlier(edit app: App) {
  turn = selected_turn(app)
  app.change((edit plan) => plan.lay_earlier(turn))
}

pub fn lay_later(edit app: App) {
  turn = selected_turn(app)
  app.change((edit plan) => plan.lay_later(turn))
}
