// What each key does on the chart.
import extra/term_ui as ui
import extra/tui { Key }
import ./app { App }

const directions: [(Key, Int, Int); 4] = [
  (:left, -1, 0),
  (:right, 1, 0),
  (:up, 0, 1),
  (:down, 0, -1),
]

const long_step = 5

pub fn handle(edit app: App) {
  for (key, east, north) in directions {
    if ui.is_pressed(key) { app.step(east, north) }
    if ui.is_pressed(key, mods: :shift) { app.step(east * long_step, north * long_step) }
  }

  if is_typed('+') or is_typed('=') { app.viewport.zoom_out(-1) }
  if is_typed('-') { app.viewport.zoom_out(1) }
  if is_typed('0') { app.show_all() }

  if ui.is_pressed(:tab) { app.select_next(1) }
  if ui.is_pressed(:tab, mods: :shift) { app.select_next(-1) }
  if ui.is_pressed(:enter) { app.select_under_cursor() }
  if ui.is_pressed(:escape) { app.selected = none }
  if is_typed('q') { ui.quit() }
}

fn is_typed(char: Char) -> Bool { ui.is_pressed(:char(char)) }
