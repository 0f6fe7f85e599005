// Helpers for the tests that run the view with no terminal and no files.
import extra/term_ui as ui
import ../app { App }
import ../geometry { Point }
import ../plan { Plan }
import ../sites
import ../view
import ./samples { Spot, add_cabled, at, with_boxes }

pub data Desk { app: App, session: ui.Session }

pub fn Desk.new(take plan: Plan) -> Desk {
  var desk = Desk.not_yet_drawn(plan, (80, 24))
  _ = desk.screen()
  desk
}

pub fn Desk.not_yet_drawn(take plan: Plan, size: (Int, Int)) -> Desk {
  Desk { app: App.new(plan, 2027), session: ui.Session.new(size) }
}

pub fn Desk.screen(edit self) -> Text {
  @session.render((edit provider) => with ui.View = edit provider { view.show(edit @app) }).text()
}

// Returns the text on the screen after these keys are typed.
pub fn Desk.press(edit self, typed: Str) -> Text {
  @session.send_keys(typed, uses_alt: false)
  @screen()
}

// Selects a site, wherever it is in the laying order, and returns the screen.
pub fn Desk.select(edit self, name: Str) -> Text {
  all = sites.all(@app.survey.plan)
  @app.select((all.first_where(site => "{site.id}" == name) else panic("there's no {name}")).id)
  @screen()
}

// Returns the words in the side panel after its first blank row.
pub fn Desk.recovery_advice(edit self) -> Text {
  screen = @screen()
  rows = screen.lines().filter_map(line => line.cut_text("││").1).map(row => row.trim_suffix("│"))
  gap = rows.find_where(row => row.is_blank()) else panic("the panel is full")
  rows[gap..].join(" ").words().list().join(" ")
}

pub fn Desk.bends(self) -> List<Point> {
  @app.survey.plan.anchors[0].link?.cable.course.bends else []
}

// A1 is selected. It's 100 m east of J1, on a straight cable of 120 m.
pub fn one_cable() -> Desk {
  var desk = Desk.new(Plan.new())
  _ = desk.press("jg100\rac\t\t120\r")
  desk
}

// A1 is selected. Its cable is so cramped that its corners often share a cell, or a place.
pub fn cramped_cable(end: Spot, bends: [Spot], zoom: i8) -> Desk {
  var built = with_boxes([at(0, 0)])
  add_cabled(edit built, 1, bends.first_items(8).map(spot => spot.point()) + [end.point()])
  var desk = Desk.new(built)
  desk.app.viewport.zoom_out(zoom)
  _ = desk.press("\t\t")
  desk
}
