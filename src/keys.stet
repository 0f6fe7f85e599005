// What each key does on the chart.
import extra/term_ui as ui
import extra/tui { Key }
import ./app { App, Move }
import ./edits
import ./forms
import ./geometry { Point }
import ./routing
import ./viewport { Viewport }

const directions: [(Key, Int, Int); 4] = [
  (:left, -1, 0),
  (:right, 1, 0),
  (:up, 0, 1),
  (:down, 0, -1),
]

const long_step = 5

pub fn handle(edit app: App) {
  navigate(edit app)
  change_plan(edit app) catch e { app.warn("{e}") }
  change_route(edit app) catch e { app.warn("{e}") }
  if is_typed('q') { ui.quit() }
}

pub fn handle_move(edit app: App, move: Move) {
  if arrow_target(app.viewport) is some(point) {
    routing.drag(edit app, move.grip, point) catch e { app.warn("{e}") }
  }

  zoom(edit app.viewport)
  if ui.is_pressed(:enter) or is_typed('m') { routing.finish_move(edit app, move) }
  if ui.is_pressed(:escape) { routing.cancel_move(edit app, move) }
}

// If an arrow key has been pressed, returns where it leads.
fn arrow_target(viewport: Viewport) -> Point? {
  for (key, east, north) in directions {
    if ui.is_pressed(key) { return viewport.step(east, north) }
    if ui.is_pressed(key, mods: :shift) {
      return viewport.step(east * long_step, north * long_step)
    }
  }

  none
}

fn zoom(edit viewport: Viewport) {
  if is_typed('+') or is_typed('=') { viewport.zoom_out(-1) }
  if is_typed('-') { viewport.zoom_out(1) }
}

fn navigate(edit app: App) {
  if arrow_target(app.viewport) is some(point) { app.viewport.move_to(point) }
  zoom(edit app.viewport)
  if is_typed('0') { app.show_all() }
  if is_typed('g') { forms.open(edit app, :go_to) }

  if ui.is_pressed(:tab) { app.select_next(1) }
  if ui.is_pressed(:tab, mods: :shift) { app.select_next(-1) }
  if ui.is_pressed(:enter) { app.select_under_cursor() }
  if ui.is_pressed(:escape) { app.selected = none }
}

fn change_plan(edit app: App) {
  if is_typed('j') { edits.add_box(edit app) }
  if is_typed('a') { edits.add_anchor(edit app) }
  if is_typed('e') { forms.open_for_site(edit app) }
  if is_typed('c') { forms.open(edit app, :cable(edits.selected_turn(app))) }
  if is_typed('C') { edits.remove_cable(edit app) }
  if is_typed('d') { edits.remove_site(edit app) }
  if is_typed('[') { edits.shift_year(edit app, -1) }
  if is_typed(']') { edits.shift_year(edit app, 1) }
  if is_typed('<') { edits.lay_earlier(edit app) }
  if is_typed('>') { edits.lay_later(edit app) }
  if is_typed('u') { app.undo() }
  if is_typed('U') { app.redo() }
}

fn change_route(edit app: App) {
  if is_typed('b') { routing.add_bend(edit app) }
  if is_typed('n') { routing.visit_next_bend(edit app) }
  if is_typed('x') { routing.remove_bend(edit app) }
  if is_typed('m') { routing.begin_move(edit app) }
  if is_typed('l') { routing.add_loop(edit app) }
  if is_typed('L') { routing.remove_loop(edit app) }
  if is_typed('f') { routing.flip_loops(edit app) }
}

fn is_typed(char: Char) -> Bool { ui.is_pressed(:char(char)) }
